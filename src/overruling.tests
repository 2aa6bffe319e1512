// A holder who has both an account and a paper form.
import calls { Seen }
import tasks
import test_tabs { css }
import server/scenarios { wait }
import ../share/shares { Split }
import ./ballot { Form }
import ./main { play }
import ./proxies
import ./voting
import ./helpers/accounts { Member }
import ./helpers/company { Company, paper_opened }
import ./helpers/counts { final_results, final_totals }
import ./helpers/paper_forms {
  form_in_favor_of_both, form_of, form_on_file, save_form, save_form_call,
}
import ./helpers/votes {
  all_against, all_in_favor, name_proxy, own_vote_call, proxy_vote_call, vote_of,
}

with scenarios

fn expect_no_more_forms(firm: Company, holder: Member) {
  for form in [some(form_in_favor_of_both(firm, holder)), none] {
    expect save_form(firm, holder, form) fails e and e.message.contains("used their ballot online")
  }
}

test "a holder sees what came from their form, and overrules one vote of it" with test_tabs {
  play(() => {
    firm = paper_opened()
    save_form(firm, firm.bo, form_in_favor_of_both(firm, firm.bo))
    (bo, marked) = (firm.page_of(firm.bo), "From your paper form: 300 for.")
    expect bo.texts(css(".receipt")) == [marked, marked]
    bo.click("Against: Accounts")
    expect bo.texts(css(".receipt")) == ["You voted 300 against.", marked]
    withdraws = each(false, true)
    if withdraws { bo.click("Withdraw: Accounts") }
    bo.close()

    expect form_on_file(firm, firm.bo).form == form_in_favor_of_both(firm, firm.bo)
    expect_no_more_forms(firm, firm.bo)
    for item in [firm.accounts, firm.articles] {
      firm.ann.client.send(own_vote_call(firm, item, Split { abstain: 400 }))
    }

    first = if withdraws { (0, 0, 400, 600) } else { (0, 300, 400, 300) }
    expect final_totals(firm) == [first, (300, 0, 400, 300)]
    expect final_results(firm).decisions.map(it => it.outcome is :passed) == [false, true]
  })
}

test "a holder withdraws their form's vote or removes its proxy, and the rest stands"
    with test_tabs {
  play(() => {
    firm = paper_opened()
    save_form(firm, firm.bo, form_of(firm, all_in_favor(firm.bo), none, firm.ann.id))
    firm.ann.client.send(proxy_vote_call(firm, firm.bo, firm.articles, all_against(firm.bo)))
    (bo, keeps_proxy) = (firm.page_of(firm.bo), each(true, false))
    if keeps_proxy {
      bo.click("Withdraw: Accounts")
    } else {
      bo.click("Remove proxy")
      bo.click("Remove")
    }

    expect bo.is_visible("Named on your paper form.") == keeps_proxy
    bo.close()
    expect_no_more_forms(firm, firm.bo)
    expect final_totals(firm)
      == if keeps_proxy {
        [(0, 0, 0, 1_000), (0, 300, 0, 700)]
      } else {
        [(300, 0, 0, 700), (0, 0, 0, 1_000)]
      }
  })
}

test "a vote or a proxy that was taken back online still rules out a form" {
  play(() => {
    firm = paper_opened()
    ann = firm.ann.client
    if each(true, false) {
      ann.send(own_vote_call(firm, firm.accounts, all_in_favor(firm.ann)))
      ann.send(
        Server.voting.cast(firm.id, firm.accounts, Seen.of(some(all_in_favor(firm.ann))), none)
      )
    } else {
      name_proxy(firm, firm.ann, firm.bo)
      ann.send(Server.proxies.appoint(firm.id, Seen.of(some(copy firm.bo.id)), none))
    }

    expect_no_more_forms(firm, firm.ann)
  })
}

test "voting as a proxy doesn't, for the proxy or for the holder" {
  play(() => {
    firm = paper_opened()
    save_form(firm, firm.bo, Form { proxy_id: firm.ann.id })
    firm.ann.client.send(proxy_vote_call(firm, firm.bo, firm.accounts, all_against(firm.bo)))
    for holder in [firm.ann, firm.bo] {
      save_form(firm, holder, form_in_favor_of_both(firm, holder))
    }

    expect final_totals(firm) == [(700, 0, 0, 300), (700, 0, 0, 300)]
  })
}

test "a vote that races a form counts, whichever is saved first" {
  play(() => {
    firm = paper_opened()
    racers = [
      (copy firm.bo.client, own_vote_call(firm, firm.accounts, all_against(firm.bo))),
      (
        copy firm.sue.client,
        save_form_call(firm, firm.bo, form_of(firm, all_in_favor(firm.bo), none)),
      ),
    ]
    simulate(only: [], () => {
      statuses = tasks.map_index(2, i => racers[i].0.post_call(racers[i].1).status())
      expect statuses == [200, if form_on_file(firm, firm.bo).form is none { 403 } else { 200 }]
      firm.close()
      expect final_totals(firm) == [(0, 300, 0, 700), (0, 0, 0, 1_000)]
    })
  })
}

type Press = against | withdraw | remove_proxy

test "a press that's on its way while the form is replaced or withdrawn still counts"
    with test_tabs {
  play(() => {
    (firm, press) = (paper_opened(), each(Press.all))
    save_form(firm, firm.bo, form_of(firm, all_in_favor(firm.bo), none, firm.ann.id))
    bo = firm.page_of(firm.bo)
    if press is :remove_proxy { bo.click("Remove proxy") }
    bo.set_network(:offline)
    bo.click(match press {
      :against => "Against: Accounts"
      :withdraw => "Withdraw: Accounts"
      :remove_proxy => "Remove"
    })

    save_form(firm, firm.bo, each(some(form_of(firm, Split { abstain: 300 }, none)), none))
    bo.set_network(:ok)
    wait(20s)
    expect_no_more_forms(firm, firm.bo)
    if press is :against {
      expect vote_of(firm, firm.bo, firm.accounts)?.split == all_against(firm.bo)
    }

    if press is :withdraw { expect vote_of(firm, firm.bo, firm.accounts) is none }
  })
}
