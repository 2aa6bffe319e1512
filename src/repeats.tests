// What a second press does, after a first that was saved but got no answer.
import test_server
import test_tabs { BrowserTab }
import server/scenarios { checkpoint, wait }
import ./company { on_march, paper_opened, wait_until, with_paper }
import ./main { play }
import ./notices { mail_to }

with scenarios, test_tabs

fn click_each(tab: BrowserTab, buttons: [Str]) {
  for button in buttons {
    tab.click(button)
    wait(1s)
  }
}

fn with_replies_lost(tab: BrowserTab, press: fn()) {
  tab.set_network(:lost_reply(test_server.every_time))
  press()
  wait(1m)
  tab.set_network(:ok)
  wait(10s)
}

fn add_holder(tab: BrowserTab, name: Str, email: Str, shares: Int) {
  tab.type("Holder's name", name)
  tab.type("Email", email)
  tab.type("Shares held", "{shares}")
  click_each(tab, ["Add holder"])
}

test "a new warning stands, though an extension canceled one that got no answer" {
  set_time_limit(2m)
  play(() => {
    firm = paper_opened()
    sue = firm.page_of(firm.sue)
    with_replies_lost(sue, () => click_each(sue, ["Warn the holders", "Send the warning"]))
    wait_until(on_march(1, "09:07:00"))
    sue.click("Extend")
    sue.type("Voting closes", "2027-03-09T09:00")
    click_each(sue, ["Save"])
    since = checkpoint()
    click_each(sue, ["Warn the holders", "Send the warning"])
    wait(1m)
    for name in ["ann", "bo"] {
      expect mail_to(name, since).count(it => it.contains("from 2027-03-02 at 09:07 UTC.")) == 1
    }

    for tab in [sue, firm.page_of(firm.ann), firm.page_of(firm.bo)] {
      expect tab.is_visible("The voting may close early, at any time from Mar 2, 2027, 9:07 AM.")
    }
  })
}

test "a holder whose entry got no answer is on the register once, even if removed in between" {
  play(() => {
    firm = with_paper()
    sue = firm.page_of(firm.sue)
    sue.click("Register")
    with_replies_lost(sue, () => add_holder(sue, "Ed", "", 50))
    if each(false, true) {
      click_each(sue, ["Remove Ed", "Remove"])
      expect firm.papers().total_shares == 1_000
    }

    click_each(sue, ["Add holder"])
    expect firm.papers().total_shares == 1_050 and sue.value("Holder's name") == ""
  })
}
