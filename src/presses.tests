// However slowly its votes are saved, a holding ends up voted the way that was pressed last.
import calls { Seen }
import test_server
import test_tabs { BrowserTab, css }
import server/scenarios { wait }
import ../share/shares { Choice, Split }
import ./ballot { Form }
import ./main { play }
import ./proxies
import ./voting { changed_elsewhere }
import ./helpers/company { Company, four_opened, paper_opened }
import ./helpers/counts { final_results, final_totals }
import ./helpers/midway { ann_carries_all }
import ./helpers/paper_forms { save_form }
import ./helpers/tabs { anns_proxy_tab, click_each }
import ./helpers/votes { all_against, name_proxy, own_vote_call, vote_of }

with scenarios

data Press { is_on_articles: Bool, choice: Choice }

// Has Bo vote 100 for and 200 against.
fn divide(tab: BrowserTab, subject: Str) -> Split {
  tab.click("Divide shares: {subject}")
  tab.type("Shares for", "100")
  tab.type("Shares against", "200")
  tab.click("Save vote")
  Split { in_favor: 100, against: 200 }
}

test "the last press on each resolution counts, whether it's a holder's or a proxy's" (
  is_by_proxy: Bool,
  divides_first: Bool,
  presses: [Press; 4],
  loses_replies: Bool,
  moves_on: Bool,
) with test_tabs {
  set_time_limit(5m)
  play(() => {
    firm = four_opened()
    name_proxy(firm, firm.bo, firm.cy)
    tab = firm.page_of(if is_by_proxy { firm.cy } else { firm.bo })
    if is_by_proxy { tab.click("As proxy") }
    whose = if is_by_proxy { ", for Bo" } else { "" }
    subjects: List<Text> = ["Accounts{whose}", "Articles{whose}"]

    tab.set_network(if loses_replies { :lost_reply(3) } else { :lost_request(3) })
    var wanted: List<Split?> = [none, none]
    if divides_first { wanted[0] = divide(tab, subjects[0]) }
    for press in presses {
      at = if press.is_on_articles { 1 } else { 0 }
      wait(600ms)  // Any sooner would be a double click.
      tab.click("{press.choice.label}: {subjects[at]}")
      wanted[at] = Split.whole(press.choice, 300)
    }

    if moves_on { tab.click("Register") }
    wait(30s)
    expect [firm.accounts, firm.articles].map(it => vote_of(firm, firm.bo, it)?.split) == wanted
    expect not tab.screen().contains(changed_elsewhere)
  })
}

type ProxyPress = for_all(Choice?) | for_bo(Choice) | for_cy(Choice) | on_articles(Choice)

test "the last press counts, however a proxy mixes those for one holding and for all" (
  divides_first: Bool,
  presses: [ProxyPress; 6],
  loses_replies: Bool,
  moves_on: Bool,
) with test_tabs {
  set_time_limit(5m)
  play(() => {
    firm = ann_carries_all()
    tab = anns_proxy_tab(firm)
    tab.set_network(if loses_replies { :lost_reply(3) } else { :lost_request(3) })
    var bos: Split? = none, cys: Split? = none, cys_on_articles: Split? = none
    if divides_first { bos = divide(tab, "Accounts, for Bo") }
    for press in presses {
      wait(600ms)
      match press {
        :for_all(choice) => {
          tab.click("{choice?.label else "Withdraw"}: Accounts, all at once")
          bos = choice.map(it => Split.whole(it, 300))
          cys = choice.map(it => Split.whole(it, 200))
        }
        :for_bo(choice) => {
          tab.click("{choice.label}: Accounts, for Bo")
          bos = Split.whole(choice, 300)
        }
        :for_cy(choice) => {
          tab.click("{choice.label}: Accounts, for Cy")
          cys = Split.whole(choice, 200)
        }
        :on_articles(choice) => {
          tab.click("{choice.label}: Articles, for Cy")
          cys_on_articles = Split.whole(choice, 200)
        }
      }
    }

    if moves_on { tab.click("Register") }
    wait(30s)
    expect [firm.bo, firm.cy].map(it => vote_of(firm, it, firm.accounts)?.split) == [bos, cys]
    expect vote_of(firm, firm.cy, firm.articles)?.split == cys_on_articles
    expect not tab.screen().contains(changed_elsewhere)
  })
}

// Two buttons that both vote Cy's shares. The first votes them for.
table Pair     | first: Str                   | second: Str {
  all_then_one | "For: Accounts, all at once" | "Against: Accounts, for Cy"
  all_then_all | "For: Accounts, all at once" | "Withdraw: Accounts, all at once"
  one_then_all | "For: Accounts, for Cy"      | "Withdraw: Accounts, all at once"
}

test "a press counts though it's just like an unanswered one, which another has undone"
    with test_tabs {
  (pair, has_given_up) =
    (each(Pair.all_then_one, Pair.all_then_all, Pair.one_then_all), each(false, true))
  play(() => {
    firm = ann_carries_all()
    tab = anns_proxy_tab(firm)
    tab.set_network(:lost_reply(if has_given_up { test_server.every_time } else { 3 }))
    tab.click(pair.first)
    if has_given_up {
      wait(1m)
      tab.set_network(:ok)
      wait(10s)
    }

    tab.click(pair.second)
    if not has_given_up {
      for name in ["Register", "As proxy"] { tab.click(name) }  // This draws the buttons afresh.
    }

    wait(600ms)
    tab.click(pair.first)
    wait(30s)
    expect vote_of(firm, firm.cy, firm.accounts)?.split == Split { in_favor: 200 }
  })
}

test "a proxy's second try at a press that failed takes its notice away" with test_tabs {
  button = each("For: Accounts, all at once", "For: Accounts, for Cy")
  play(() => {
    firm = ann_carries_all()
    tab = anns_proxy_tab(firm)
    tab.set_network(:offline)
    tab.click(button)
    wait(1m)
    expect tab.screen().contains("The server can't be reached")
    tab.set_network(:ok)
    wait(10s)
    tab.click(button)
    expect vote_of(firm, firm.cy, firm.accounts)?.split == Split { in_favor: 200 }
    expect not tab.screen().contains("The server can't be reached")
  })
}

// ## Changing a vote on a bad connection

// Ann and Bo have voted against the accounts.
fn both_against() -> Company {
  firm = paper_opened()
  for holder in [firm.bo, firm.ann] {
    holder.client.send(own_vote_call(firm, firm.accounts, all_against(holder)))
  }

  firm
}

// Waits, and checks all the while that the page doesn't blame another tab or an earlier try.
fn wait_unblamed(tab: BrowserTab, seconds: Int) {
  for waited in 0..seconds by 5 {
    wait(1s * min(seconds - waited, 5))
    screen = tab.screen()
    expect not screen.contains(changed_elsewhere) and not screen.contains("earlier try")
  }
}

test "a holder's last press counts after a visit to the register" with test_tabs {
  play(() => {
    firm = both_against()
    tab = firm.page_of(firm.ann)
    tab.set_network(each(:lost_request(5), :lost_reply(5)))
    click_each(tab, ["For: Accounts", "Against: Accounts", "Register", "Your ballot"])
    tab.click("For: Accounts")
    wait_unblamed(tab, 40)
    tab.close()
    expect final_totals(firm)[0] == (400, 300, 0, 300)
    expect final_results(firm).decisions[0].outcome is :passed
  })
}

test "so does a proxy's for one holding" with test_tabs {
  play(() => {
    firm = paper_opened()
    name_proxy(firm, firm.bo, firm.ann)
    firm.ann.client.send(own_vote_call(firm, firm.accounts, all_against(firm.ann)))
    tab = anns_proxy_tab(firm)
    if each(false, true) { click_each(tab, ["Against: Accounts, for Bo"]) }
    tab.set_network(each(:lost_request(5), :lost_reply(5)))
    click_each(tab, ["For: Accounts, for Bo", "Against: Accounts, for Bo", "Register"])
    click_each(tab, ["As proxy", "For: Accounts, for Bo"])
    wait_unblamed(tab, 40)
    tab.close()
    expect final_totals(firm)[0] == (300, 400, 0, 300)
  })
}

type Outage = offline | lost_requests | lost_replies | all_replies_lost

fn Outage.begin(self, tab: BrowserTab) {
  match self {
    :offline => tab.set_network(:offline)
    :lost_requests => tab.set_network(:lost_request(test_server.every_time))
    :lost_replies => tab.set_network(:lost_reply(test_server.every_time))
    :all_replies_lost => tab.set_network(:lost_reply(test_server.every_time), only: "/_calls/")
  }
}

test "a press counts though the one before it was given up" with test_tabs {
  (outage, seconds) = (Outage.all[each(0..4)], each(15, 25))
  play(() => {
    firm = both_against()
    tab = firm.page_of(firm.ann)
    outage.begin(tab)
    tab.click("Abstain: Accounts")
    wait_unblamed(tab, 20)
    tab.click("For: Accounts")
    wait_unblamed(tab, seconds)
    tab.set_network(:ok)
    wait_unblamed(tab, 30)
    tab.close()
    expect final_totals(firm)[0] == (400, 300, 0, 300)
  })
}

test "so does a proxy's after a press for all, unless the holder has voted" with test_tabs {
  (outage, bo_abstains) = (each(Outage.offline, Outage.lost_replies), each(false, true))
  play(() => {
    firm = paper_opened()
    name_proxy(firm, firm.bo, firm.ann)
    save_form(firm, firm.di, Form { proxy_id: firm.ann.id })
    tab = anns_proxy_tab(firm)
    outage.begin(tab)
    tab.click("For: Accounts, all at once")
    wait_unblamed(tab, 20)
    tab.click("Against: Accounts, for Bo")
    if bo_abstains {
      firm.bo.client.send(own_vote_call(firm, firm.accounts, Split { abstain: 300 }))
    }

    wait_unblamed(tab, 15)
    tab.set_network(:ok)
    wait_unblamed(tab, 30)
    expect tab.screen().contains("They've left their own instructions") == bo_abstains
    expect vote_of(firm, firm.bo, firm.accounts)?.split
      == Split.whole(if bo_abstains { :abstain } else { :against }, 300)
  })
}

// ## Any run of presses, on any connection

type Button = own(Choice) | own_division | for_bo(Choice) | for_cy(Choice) | for_all(Choice?)

table Pause      | seconds: Int {
  short          | 1
  long           | 20
  past_giving_up | 45
}

// `outage` is the state of the network from this press to the next.
data Step { outage: Outage?, leaves_first: Bool, button: Button, pause: Pause }

// Returns the vote that the press asks for, by the holder's position among Ann, Bo and Cy.
fn Button.press(self, tab: BrowserTab) -> List<(Int, Split?)> {
  tab.click(if self is :own(_) | :own_division { "Your ballot" } else { "As proxy" })
  wait(1s)
  match self {
    :own(choice) => {
      tab.click("{choice.label}: Accounts")
      [(0, Split.whole(choice, 400))]
    }
    :own_division => {
      // A form that's waiting for an answer takes no presses.
      if tab.count(css(".division[aria-busy=true]")) > 0 { return [] }
      if not tab.is_visible("Save vote") { tab.click("Divide shares: Accounts") }
      for (field, text) in [("for", "100"), ("against", "300"), ("abstaining", "0")] {
        tab.type("Shares {field}", text)
      }

      tab.click("Save vote")
      [(0, Split { in_favor: 100, against: 300 })]
    }
    :for_bo(choice) => {
      tab.click("{choice.label}: Accounts, for Bo")
      [(1, Split.whole(choice, 300))]
    }
    :for_cy(choice) => {
      tab.click("{choice.label}: Accounts, for Cy")
      [(2, Split.whole(choice, 200))]
    }
    :for_all(choice) => {
      tab.click("{choice?.label else "Withdraw"}: Accounts, all at once")
      [(1, choice.map(it => Split.whole(it, 300))), (2, choice.map(it => Split.whole(it, 200)))]
    }
  }
}

fn admits_failure(tab: BrowserTab) -> Bool {
  screen = tab.screen()
  screen.contains("server can't be reached") or screen.contains("may not have been saved")
}

test "on any connection, the last press for each holding counts, or the page says truly why not" (
  steps: [Step; 5],
) with test_tabs {
  set_time_limit(5m)
  play(() => {
    firm = ann_carries_all()
    tab = firm.page_of(firm.ann)
    var wanted: List<Split?> = [none, none, none], is_excused = [false, false, false]
    for i, step in steps {
      if step.outage is some(outage) { outage.begin(tab) } else { tab.set_network(:ok) }
      if step.leaves_first { click_each(tab, ["Register"]) }

      // Only an outage that goes on for half a minute after a press may lose it.
      lasting = steps[i..].find_where(it => it.outage is none) else steps.size - i
      may_be_lost = steps[i..i + lasting].sum(it => it.pause.seconds + 2) > 25
      for (holder, vote) in step.button.press(tab) {
        wanted[holder] = vote
        is_excused[holder] = may_be_lost
      }

      wait_unblamed(tab, step.pause.seconds)
    }

    tab.set_network(:ok)
    wait_unblamed(tab, 40)
    for i, holder in [firm.ann, firm.bo, firm.cy] {
      expect vote_of(firm, holder, firm.accounts)?.split == wanted[i]
        or (is_excused[i] and admits_failure(tab))
    }
  })
}

test "a vote that's changed on another device meanwhile stands, and the tab is told so"
    with test_tabs {
  (is_by_proxy, loses_replies) = (each(false, true), each(false, true))
  play(() => {
    firm = ann_carries_all()
    (holder, subject) = if is_by_proxy {
      (firm.bo, "Accounts, for Bo")
    } else {
      (firm.ann, "Accounts")
    }

    tab = if is_by_proxy { anns_proxy_tab(firm) } else { firm.page_of(firm.ann) }
    click_each(tab, ["Against: {subject}"])
    tab.set_network(if loses_replies { :lost_reply(test_server.every_time) } else { :offline })
    tab.click("Abstain: {subject}")
    wait(20s)
    tab.click("For: {subject}")

    // Where the abstention was saved, she puts back the very vote that the tab still shows.
    meant = if loses_replies { some(all_against(holder)) } else { none }
    seen = Seen.of(vote_of(firm, holder, firm.accounts)?.split)
    firm.ann.client.send(
      if is_by_proxy {
        Server.proxies.cast(firm.id, holder.id, firm.accounts, seen, meant)
      } else {
        Server.voting.cast(firm.id, firm.accounts, seen, meant)
      }
    )

    wait(15s)
    tab.set_network(:ok)
    wait(30s)
    expect vote_of(firm, holder, firm.accounts)?.split == meant
    expect tab.screen().contains(changed_elsewhere)
  })
}
