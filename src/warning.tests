// Warning the holders that the voting may close early.
import test_tabs
import server/scenarios { checkpoint, set_peer, wait }
import ./main { play }
import ./poll
import ./helpers/calendar { on_march, wait_until }
import ./helpers/company { three_in_draft, three_opened }
import ./helpers/inbox { mail_to }

with scenarios

test "a warning is mailed to every holder once, and shown on the meeting's page" with test_tabs {
  play(() => {
    (firm, since) = (three_opened(), checkpoint())
    wait_until(on_march(1, "10:00:00"))
    (sue, bo) = (firm.page_of(firm.sue), firm.page_of(firm.bo))
    expect not bo.screen().contains("may close early")
    sue.click("Warn the holders")
    sue.click("Send the warning")
    wait(1h)
    firm.warn()
    wait(1m)

    for name in ["ann", "bo", "cy"] {
      expect mail_to(name, since).map(it => it.contains("from 2027-03-02 at 10:00 UTC.")) == [true]
    }

    expect since.outgoing_calls("MAIL ").size == 3
    for tab in [sue, bo] {
      expect tab.is_visible("The voting may close early, at any time from Mar 2, 2027, 10:00 AM.")
      expect tab.is_visible("Closes Mar 8, 2027, 9:00 AM")
        and not tab.is_visible("Warn the holders")
      tab.close()  // The simulation would take a day of its polling for a loop.
    }

    wait(25h)
    expect firm.papers().stage is :open
  })
}

test "only a secretary warns, and only while the voting is open" {
  play(() => {
    firm = three_in_draft()
    expect firm.warn() fails e and e.message == "The voting hasn't opened yet."
    firm.open()
    expect firm.ann.client.send(Server.poll.warn(firm.id)) fails e and e.kind is :forbidden
    firm.close()
    expect firm.warn() fails e and e.message == "The voting has closed."
  })
}

test "a warning needs more than 24 hours to be left" {
  play(() => {
    (firm, left) = (three_opened(), each(24h + 1m, 24h, 1h))
    wait_until(firm.papers().details.closes_at - left)
    if left > 24h {
      firm.warn()
      expect firm.papers().may_close_from == on_march(8, "08:59:00")
    } else {
      expect firm.warn() fails e and e.message.contains("closes within 24 hours anyway")
    }
  })
}

test "a warning that's held up is dropped if it's canceled, and only a later one is sent" {
  play(() => {
    (firm, warns_again) = (three_opened(), each(false, true))
    set_peer("smtp", :down)
    firm.warn()
    wait_until(on_march(1, "10:00:00"))
    firm.extend(24h)
    if warns_again { firm.warn() }
    since = checkpoint()
    set_peer("smtp", :ok)
    wait(30m)
    warnings = mail_to("bo", since).filter(it => it.contains("may close"))
    expect warnings.size == if warns_again { 1 } else { 0 }
    expect warnings.all(it => it.contains("2027-03-02 at 10:00 UTC"))
  })
}

test "the results of a meeting that was closed early give its warning, if that still stood"
    with test_tabs {
  play(() => {
    (firm, is_canceled) = (three_opened(), each(false, true))
    wait_until(on_march(1, "10:00:00"))
    firm.warn()
    if is_canceled { firm.extend(1h) }
    firm.close()
    page = firm.page_of(firm.cy).screen()
    expect page.contains("The holders were warned Mar 1, 2027, 10:00 AM") == not is_canceled
    expect not page.contains("The voting may close early")
  })
}
