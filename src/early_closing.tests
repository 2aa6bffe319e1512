import calls { Seen }
import tasks
import test_tabs { BrowserTab, css }
import server/scenarios { wait }
import ../share/shares { Split }
import ./count { Outcome, Tally }
import ./main { play }
import ./poll
import ./voting
import ./helpers/calendar { on_march, wait_until }
import ./helpers/company { Company, close_call, mill_opened, paper_opened, three_opened }
import ./helpers/counts { final_results, final_totals, first_decision, results_seen_by }
import ./helpers/paper_forms { form_in_favor_of_both, form_of, save_form }
import ./helpers/votes {
  all_in_favor, name_proxy, own_vote_call, proxy_vote_call, vote_in_favor_of_accounts,
  vote_in_favor_of_both,
}

with scenarios

fn expect_refusal(firm: Company) {
  expect firm.close() fails e and e.message.contains("they need 24 hours' warning")
  expect firm.papers().stage is :open
}

fn advice(tab: BrowserTab) -> Text { tab.texts(css(".advice")).join("") }

test "with a quorum and votes still to come, closing takes a full 24 hours' warning" {
  play(() => {
    firm = three_opened()
    vote_in_favor_of_accounts(firm, firm.ann)
    expect_refusal(firm)
    wait_until(on_march(1, "10:00:00"))
    firm.warn()
    wait(1h)
    firm.warn()
    wait_until(on_march(2, "09:59:59"))
    expect_refusal(firm)
    wait(1s)
    firm.close()

    // Each call takes a few milliseconds to arrive.
    expect firm.papers().stage is :closed(at) and at.round_down(1s) == on_march(2, "10:00:00")
    expect first_decision(firm) == (Tally { in_favor: 500, absent: 500 }, Outcome.passed)
    expect results_seen_by(firm, firm.bo).exceptions.warned_at?.round_down(1s)
      == on_march(1, "10:00:00")
  })
}

test "with no warning, every holding has to have voted on everything as it closes" with test_tabs {
  play(() => {
    firm = three_opened(has_articles: true)
    (ann, cy) = (firm.ann.client, firm.cy.client)
    for resolution_id in [firm.accounts, firm.articles] {
      ann.send(own_vote_call(firm, resolution_id, Split { in_favor: 500 }))
      cy.send(own_vote_call(firm, resolution_id, Split { against: 100 }))
    }

    name_proxy(firm, firm.bo, firm.cy)
    cy.send(proxy_vote_call(firm, firm.bo, firm.accounts, Split { against: 400 }))
    expect_refusal(firm)
    cy.send(proxy_vote_call(firm, firm.bo, firm.articles, Split { abstain: 400 }))
    sue = firm.page_of(firm.sue)
    expect advice(sue)
      == "You can close the voting now, since every holding has voted on everything."
    sue.click("Close and count")
    ann.send(
      Server.voting.cast(firm.id, firm.accounts, Seen.of(some(Split { in_favor: 500 })), none)
    )
    wait(3s)
    sue.click("Close it")
    expect sue.screen().contains("they need 24 hours' warning") and firm.papers().stage is :open

    vote_in_favor_of_accounts(firm, firm.ann)
    wait(3s)
    sue.click("Close and count")
    sue.click("Close it")
    expect sue.is_visible("1 of 2 resolutions passed")
    expect sue.texts(css(".note, .disabled-holders")) == [
      "The voting opened Mar 1, 2027, 9:00 AM. It was open for less than 24 hours.",
      "The secretary closed the voting early. It was due to close Mar 8, 2027, 9:00 AM.",
      "Time zone: UTC",
    ]
  })
}

test "with no quorum it closes at once, unless one is made while the secretary is confirming"
    with test_tabs {
  play(() => {
    (firm, cy_votes) = (three_opened(), each(false, true))
    vote_in_favor_of_accounts(firm, firm.bo)
    sue = firm.page_of(firm.sue)
    expect advice(sue) == "You can close the voting now, but with no quorum, nothing would pass."
    sue.click("Close and count")
    if cy_votes { vote_in_favor_of_accounts(firm, firm.cy) }
    sue.click("Close it")
    if cy_votes {
      expect sue.screen().contains("they need 24 hours' warning") and firm.papers().stage is :open
    } else {
      expect first_decision(firm) == (Tally { in_favor: 400, absent: 600 }, Outcome.no_quorum)
    }
  })
}

test "a warning that an extension has canceled doesn't allow closing" {
  play(() => {
    firm = three_opened()
    vote_in_favor_of_accounts(firm, firm.ann)
    firm.warn()
    wait(each(1h, 25h))
    firm.extend(24h)
    wait(24h)
    expect_refusal(firm)
    firm.extend(24h)
    wait_until(on_march(10, "09:01:00"))
    expect results_seen_by(firm, firm.bo).exceptions.extended_from == on_march(8, "09:00:00")
  })
}

test "the secretary's screen says what they can do or when, and follows the clock" with test_tabs {
  play(() => {
    firm = three_opened()
    vote_in_favor_of_accounts(firm, firm.ann)
    wait_until(on_march(1, "10:00:00"))
    monday = firm.page_of(firm.sue)
    expect advice(monday)
      == "You can't close the voting until every holding has voted on everything, "
        + "or until 24 hours after you warn the holders."
    monday.click("Warn the holders")
    monday.click("Send the warning")
    monday.close()

    wait_until(on_march(2, "09:59:50"))
    tuesday = firm.page_of(firm.sue)
    expect advice(tuesday)
      == "You can't close the voting until every holding has voted on everything, "
        + "or until Mar 2, 2027, 10:00 AM."
    expect tuesday.is_disabled("Close and count")
    wait(15s)
    expect advice(tuesday).ends_with("now, since the holders have had 24 hours' warning.")
    tuesday.click("Close and count")
    tuesday.click("Close it")
    expect tuesday.is_visible("1 of 1 resolution passed")
  })
}

test "on the last day, the screen offers no warning" with test_tabs {
  play(() => {
    firm = three_opened()
    vote_in_favor_of_accounts(firm, firm.ann)
    wait_until(on_march(7, "09:00:00"))
    sue = firm.page_of(firm.sue)
    expect advice(sue)
      == "You can't close the voting until every holding has voted on everything. "
        + "It closes by itself within 24 hours, so it's too late for a warning."
    expect sue.is_disabled("Close and count") and not sue.is_visible("Warn the holders")
    expect firm.ann.client.send(Server.poll.choices(firm.id)) fails e and e.kind is :forbidden
  })
}

test "a closing that races the vote that makes the quorum never passes anything" {
  play(() => {
    firm = three_opened()
    racers = [
      (copy firm.sue.client, close_call(firm.sue.client, firm.id)),
      (copy firm.ann.client, own_vote_call(firm, firm.accounts, Split { in_favor: 500 })),
    ]
    simulate(only: [], () => {
      statuses = tasks.map_index(2, i => racers[i].0.post_call(racers[i].1).status())
      if firm.papers().stage is :open {
        expect statuses == [400, 200]
      } else {
        expect statuses == [200, 403] and first_decision(firm).1 is :no_quorum
      }
    })
  })
}

// ## With paper forms

// Everyone but Di, who is on paper, has voted on everything.
fn waiting_for_di() -> Company {
  firm = paper_opened()
  for holder in [firm.ann, firm.bo] { vote_in_favor_of_both(firm, holder) }
  save_form(firm, firm.cy, form_in_favor_of_both(firm, firm.cy))
  firm
}

test "a warning is a ground only while every paper holder has a form" with test_tabs {
  play(() => {
    firm = waiting_for_di()
    partial = form_of(firm, all_in_favor(firm.di), none)
    if each(false, true) {
      save_form(firm, firm.di, partial)
      save_form(firm, firm.di, none)
    }

    expect firm.warn_and_close() fails e and e.message.contains("some paper holders have no form")
    sue = firm.page_of(firm.sue)
    expect advice(sue)
      == "You can't close the voting yet, though the warning has stood for 24 hours."
    expect sue.texts(css(".missing-forms li")) == ["Di"] and sue.is_disabled("Close and count")
    expect sue.screen().contains("takes a form from each. 1 is still missing:")

    save_form(firm, firm.di, partial)
    wait(3s)
    expect sue.count(css(".missing-forms")) == 0
    sue.click("Close and count")
    sue.click("Close it")
    expect firm.papers().stage is :closed(_)
      and final_totals(firm) == [(1_000, 0, 0, 0), (900, 0, 0, 100)]
  })
}

test "paper holders' forms count toward every holding's having voted" {
  play(() => {
    firm = waiting_for_di()
    save_form(firm, firm.di, form_of(firm, all_in_favor(firm.di), none))
    expect_refusal(firm)
    save_form(firm, firm.di, form_in_favor_of_both(firm, firm.di))
    firm.close()
  })
}

test "while a holder with an account has a form, it takes a warning" with test_tabs {
  play(() => {
    firm = paper_opened(has_bo_joined: false)
    vote_in_favor_of_both(firm, firm.ann)
    for holder in [firm.cy, firm.di, firm.bo] {
      save_form(firm, holder, form_in_favor_of_both(firm, holder))
    }

    expect_refusal(firm)
    sue = firm.page_of(firm.sue)
    expect advice(sue)
      == "A holder with an account needs time to object to their paper form, so it takes a warning. "
        + "You can't close the voting until 24 hours after you warn the holders."
    sue.click("Warn the holders")
    sue.click("Send the warning")
    expect advice(sue)
      == "A holder with an account needs time to object to their paper form, so it takes a warning. "
        + "You can't close the voting until Mar 2, 2027, 9:01 AM."
    sue.close()
    expect_refusal(firm)
    wait(24h)
    firm.close()
    expect final_results(firm).present == 1_000
  })
}

test "on the last day, a form from a holder with an account leaves no way to close early"
    with test_tabs {
  play(() => {
    firm = mill_opened()
    vote_in_favor_of_accounts(firm, firm.ann)
    save_form(firm, firm.bo, form_of(firm, all_in_favor(firm.bo), none))
    wait_until(on_march(7, "21:00:00"))
    sue = firm.page_of(firm.sue)
    expect advice(sue)
      == "A holder with an account needs time to object to their paper form, so it takes a warning. "
        + "It closes by itself within 24 hours, so it's too late for a warning."
    expect sue.screen().contains("2 are still missing:")
    expect sue.texts(css(".missing-forms li")) == ["Cy", "Di"]
    expect sue.is_disabled("Close and count") and not sue.is_visible("Warn the holders")
  })
}
