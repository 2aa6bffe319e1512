// However slowly its votes are saved, a holding ends up voted the way that was pressed last.
import test_tabs { BrowserTab }
import server/scenarios { wait }
import ../share/shares { Choice, Split }
import ./company { opened }
import ./main { play }
import ./proxies { name_proxy }
import ./voting { changed_elsewhere, vote_of }

with scenarios

data Press { is_on_articles: Bool, choice: Choice }

// Has Bo vote 100 for and 200 against.
fn divide(tab: BrowserTab, subject: Str) -> Split {
  tab.click("Divide shares: {subject}")
  tab.type("Shares for", "100")
  tab.type("Shares against", "200")
  tab.click("Save vote")
  Split { in_favor: 100, against: 200 }
}

test "the last press on each resolution counts, whether it's a holder's or a proxy's" (
  is_by_proxy: Bool,
  divides_first: Bool,
  presses: [Press; 4],
  loses_replies: Bool,
  moves_on: Bool,
) with test_tabs {
  set_time_limit(5m)
  play(() => {
    firm = opened()
    name_proxy(firm, firm.bo, firm.cy)
    tab = firm.page_of(if is_by_proxy { firm.cy } else { firm.bo })
    if is_by_proxy { tab.click("As proxy") }
    whose = if is_by_proxy { ", for Bo" } else { "" }
    subjects: List<Text> = ["Accounts{whose}", "Articles{whose}"]

    tab.set_network(if loses_replies { :lost_reply(3) } else { :lost_request(3) })
    var wanted: List<Split?> = [none, none]
    if divides_first { wanted[0] = divide(tab, subjects[0]) }
    for press in presses {
      at = if press.is_on_articles { 1 } else { 0 }
      wait(600ms)  // Any sooner would be a double click.
      tab.click("{press.choice.label}: {subjects[at]}")
      wanted[at] = Split.whole(press.choice, 300)
    }

    if moves_on { tab.click("Register") }
    wait(30s)
    expect [firm.accounts, firm.articles].map(it => vote_of(firm, firm.bo, it)?.split) == wanted
    expect not tab.screen().contains(changed_elsewhere)
  })
}
