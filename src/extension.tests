// What the holders are told when the closing time is put later.
import test_tabs { css }
import server/scenarios { checkpoint, set_peer, wait }
import ./main { play }
import ./helpers/calendar { on_march, wait_until }
import ./helpers/company { four_opened, three_opened }
import ./helpers/inbox { mail_to }

with scenarios

test "an extension is mailed, and cancels a warning, but saving the same time does neither"
    with test_tabs {
  play(() => {
    firm = three_opened()
    firm.warn()
    wait(1h)
    (since, bo) = (checkpoint(), firm.page_of(firm.bo))
    firm.extend(0s)
    wait(1m)
    expect since.outgoing_calls("MAIL ").is_empty() and bo.screen().contains("may close early")

    firm.extend(24h)
    wait(1m)
    expect not bo.screen().contains("may close early")
    for name in ["ann", "bo", "cy"] {
      expect mail_to(name, since).map(it => it.contains("on 2027-03-09 at 09:00 UTC.")) == [true]
    }
  })
}

test "of the extensions that were held up, only the last is mailed" {
  play(() => {
    firm = three_opened()
    set_peer("smtp", :down)
    firm.extend(24h)
    firm.extend(24h)
    since = checkpoint()
    set_peer("smtp", :ok)
    wait(30m)
    expect mail_to("bo", since).map(it => it.contains("on 2027-03-10 at 09:00 UTC.")) == [true]
  })
}

test "the results give the first closing time, and no warning that came to nothing" with test_tabs {
  play(() => {
    (firm, later_by) = (three_opened(), each(24h, 0h))
    firm.extend(later_by)
    firm.extend(later_by)
    firm.warn()
    wait_until(on_march(10, "09:01:00"))
    var notes: List<Text> = ["The voting opened Mar 1, 2027, 9:00 AM."]
    if later_by > 0h {
      notes.push(
        "The voting was extended. The closing time announced at its opening was Mar 8, 2027, 9:00 AM."
      )
    }

    expect firm.page_of(firm.cy).texts(css(".note, .disabled-holders"))
      == notes + ["Time zone: UTC"]
  })
}

test "saving the form untouched keeps a warning, though the field can't show seconds"
    with test_tabs {
  play(() => {
    firm = four_opened()
    firm.extend(30s)
    firm.warn()
    (before, sue) = (firm.papers(), firm.page_of(firm.sue))
    sue.click("Extend")
    sue.click("Save")
    expect not sue.is_visible("Save") and firm.papers() == before
  })
}
