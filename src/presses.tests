// However slowly its votes are saved, a holding ends up voted the way that was pressed last.
import test_tabs { BrowserTab }
import server/scenarios { wait }
import ../share/shares { Choice, Split }
import ./company { opened }
import ./main { play }
import ./proxies { name_proxy }
import ./voting { changed_elsewhere, vote_of }
import ./voting_for_all { ann_carries_all, anns_tab }

with scenarios

data Press { is_on_articles: Bool, choice: Choice }

// Has Bo vote 100 for and 200 against.
fn divide(tab: BrowserTab, subject: Str) -> Split {
  tab.click("Divide shares: {subject}")
  tab.type("Shares for", "100")
  tab.type("Shares against", "200")
  tab.click("Save vote")
  Split { in_favor: 100, against: 200 }
}

test "the last press on each resolution counts, whether it's a holder's or a proxy's" (
  is_by_proxy: Bool,
  divides_first: Bool,
  presses: [Press; 4],
  loses_replies: Bool,
  moves_on: Bool,
) with test_tabs {
  set_time_limit(5m)
  play(() => {
    firm = opened()
    name_proxy(firm, firm.bo, firm.cy)
    tab = firm.page_of(if is_by_proxy { firm.cy } else { firm.bo })
    if is_by_proxy { tab.click("As proxy") }
    whose = if is_by_proxy { ", for Bo" } else { "" }
    subjects: List<Text> = ["Accounts{whose}", "Articles{whose}"]

    tab.set_network(if loses_replies { :lost_reply(3) } else { :lost_request(3) })
    var wanted: List<Split?> = [none, none]
    if divides_first { wanted[0] = divide(tab, subjects[0]) }
    for press in presses {
      at = if press.is_on_articles { 1 } else { 0 }
      wait(600ms)  // Any sooner would be a double click.
      tab.click("{press.choice.label}: {subjects[at]}")
      wanted[at] = Split.whole(press.choice, 300)
    }

    if moves_on { tab.click("Register") }
    wait(30s)
    expect [firm.accounts, firm.articles].map(it => vote_of(firm, firm.bo, it)?.split) == wanted
    expect not tab.screen().contains(changed_elsewhere)
  })
}

type ProxyPress = for_all(Choice?) | for_bo(Choice) | for_cy(Choice) | on_articles(Choice)

test "the last press counts, however a proxy mixes those for one holding and for all" (
  divides_first: Bool,
  presses: [ProxyPress; 6],
  loses_replies: Bool,
  moves_on: Bool,
) with test_tabs {
  set_time_limit(5m)
  play(() => {
    firm = ann_carries_all()
    tab = anns_tab(firm)
    tab.set_network(if loses_replies { :lost_reply(3) } else { :lost_request(3) })
    var bos: Split? = none, cys: Split? = none, cys_on_articles: Split? = none
    if divides_first { bos = divide(tab, "Accounts, for Bo") }
    for press in presses {
      wait(600ms)
      match press {
        :for_all(choice) => {
          tab.click("{choice?.label else "Withdraw"}: Accounts, all at once")
          bos = choice.map(it => Split.whole(it, 300))
          cys = choice.map(it => Split.whole(it, 200))
        }
        :for_bo(choice) => {
          tab.click("{choice.label}: Accounts, for Bo")
          bos = Split.whole(choice, 300)
        }
        :for_cy(choice) => {
          tab.click("{choice.label}: Accounts, for Cy")
          cys = Split.whole(choice, 200)
        }
        :on_articles(choice) => {
          tab.click("{choice.label}: Articles, for Cy")
          cys_on_articles = Split.whole(choice, 200)
        }
      }
    }

    if moves_on { tab.click("Register") }
    wait(30s)
    expect [firm.bo, firm.cy].map(it => vote_of(firm, it, firm.accounts)?.split) == [bos, cys]
    expect vote_of(firm, firm.cy, firm.articles)?.split == cys_on_articles
    expect not tab.screen().contains(changed_elsewhere)
  })
}
