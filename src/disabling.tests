import test_tabs { css }
import server/scenarios { kill, move_clock, start, wait }
import ./account { signed_in }
import ./company { Company, of_three, on_march, three_opened, wait_until }
import ./count { Outcome, Tally }
import ./early_closing { first_decision, vote_in_favor }
import ./main { play }
import ./proxies { name_proxy }
import ./results { set_disabled }

with scenarios

fn named(firm: Company) -> List<Text> {
  firm.sue.client.send(Server.results.get(firm.id))?.exceptions.disabled_ids
    else panic("it's still open")
}

test "the results name a holder who was disabled for a day, and nobody who's disabled later"
    with test_tabs {
  play(() => {
    firm = three_opened()
    name_proxy(firm, firm.cy, firm.bo)
    vote_in_favor(firm, firm.ann)
    set_disabled(firm, firm.bo, true)
    wait(24h)
    set_disabled(firm, firm.bo, false)
    wait_until(on_march(8, "09:01:00"))
    expect first_decision(firm) == (Tally { in_favor: 500, absent: 500 }, Outcome.passed)
    for name in ["sue", "ann", "bo", "cy"] {
      expect signed_in(name).open_tab("/meetings/{firm.id}").texts(css(".exception li")) == ["Bo"]
    }

    before = firm.ann.client.send(Server.results.get(firm.id))
    set_disabled(firm, firm.cy, true)
    kill()
    start([])
    expect firm.ann.client.send(Server.results.get(firm.id)) == before
  })
}

test "a holder who's disabled from before the opening is named, whenever they're enabled" {
  play(() => {
    firm = of_three()
    set_disabled(firm, firm.bo, true)
    set_disabled(firm, firm.cy, true)
    set_disabled(firm, firm.cy, false)
    firm.open()
    if each(false, true) { set_disabled(firm, firm.bo, false) }
    if each(false, true) { firm.close() } else { wait(169h) }
    expect named(firm) == [firm.bo.id]
    set_disabled(firm, firm.bo, false)
    expect named(firm) == [firm.bo.id]
  })
}

test "if no holder was disabled, the results say nothing of it" with test_tabs {
  play(() => {
    firm = three_opened()
    set_disabled(firm, firm.di, true)  // Di holds no shares.
    set_disabled(firm, firm.bo, false)
    firm.close()
    expect named(firm).is_empty() and not firm.page_of(firm.ann).screen().contains("disabled")
  })
}

test "what happens after the closing time isn't recorded, even if the closing runs late" {
  play(() => {
    firm = of_three()
    set_disabled(firm, firm.bo, true)
    firm.open()
    wait(1m)
    move_clock(168h)
    expect firm.papers().stage is :open
    if each(false, true) {
      set_disabled(firm, firm.cy, true)
    } else {
      set_disabled(firm, firm.bo, false)
    }

    wait(1m)
    expect named(firm) == [firm.bo.id]
    expect firm.papers().stage == :closed(on_march(8, "09:00:00"))
  })
}
