// A proxy votes all that they carry in one press.
import calls { ExportCall, Seen }
import tasks
import test_tabs { BrowserTab, css }
import server/scenarios { anonymous, checkpoint, wait }
import ../share/shares { Choice, Split }
import ./ballot { Form }
import ./count { Outcome }
import ./drafting
import ./forms
import ./main { play }
import ./meeting { Holding, Motion }
import ./proxies
import ./register
import ./resolutions
import ./voting { Vote, changed_elsewhere }
import ./helpers/accounts { Member, new_account }
import ./helpers/calendar { on_march, wait_until }
import ./helpers/company { Company, enter_holder, mill_opened, paper_in_draft }
import ./helpers/counts { final_record_of_forms, final_results, final_totals }
import ./helpers/midway { ann_carries_all }
import ./helpers/paper_forms { form_of, form_on_file, save_form }
import ./helpers/tabs { anns_proxy_tab }
import ./helpers/votes {
  all_against, all_in_favor, name_proxy, own_vote_call, press_for_all_call, proxy_vote_call,
  vote_in_favor_of_both, vote_of,
}

with scenarios

fn removing_ann(firm: Company) -> ExportCall<()> {
  Server.proxies.appoint(firm.id, Seen.of(some(copy firm.ann.id)), none)
}

fn outcomes(firm: Company) -> List<Outcome> { final_results(firm).decisions.map(it => it.outcome) }

const all_absent = (0, 0, 0, 1_000)

test "a press votes each holding by proxy, leaves the proxy's own vote, and mails nobody" {
  play(() => {
    (firm, since) = (ann_carries_all(), checkpoint())
    firm.ann.client.send(own_vote_call(firm, firm.accounts, all_against(firm.ann)))
    firm.ann.client.send(press_for_all_call(firm, firm.accounts, :in_favor))
    expect vote_of(firm, firm.bo, firm.accounts)
      == Vote { split: all_in_favor(firm.bo), is_by_proxy: true }
    wait(1m)
    expect since.outgoing_calls("MAIL ").is_empty()
    expect final_totals(firm) == [(600, 400, 0, 0), all_absent]
      and outcomes(firm) == [:passed, :rejected]
  })
}

test "a press replaces a divided vote, and leaves the other resolution" {
  play(() => {
    firm = ann_carries_all()
    ann = firm.ann.client
    ann.send(proxy_vote_call(firm, firm.bo, firm.accounts, Split { in_favor: 100, against: 200 }))
    ann.send(proxy_vote_call(firm, firm.cy, firm.articles, all_in_favor(firm.cy)))
    ann.send(press_for_all_call(firm, firm.accounts, :against))
    expect final_totals(firm) == [(0, 600, 0, 400), (200, 0, 0, 800)]
    expect outcomes(firm) == [:rejected, :passed]
  })
}

test "withdrawing for all clears one resolution, and the quorum goes with the last" {
  play(() => {
    firm = ann_carries_all()
    ann = firm.ann.client
    for item in [firm.accounts, firm.articles] {
      ann.send(press_for_all_call(firm, item, :abstain))
    }

    ann.send(press_for_all_call(firm, firm.accounts, none))
    if each(false, true) {
      ann.send(press_for_all_call(firm, firm.articles, none))
      expect final_totals(firm) == [all_absent, all_absent] and not final_results(firm).has_quorum
    } else {
      expect final_totals(firm) == [all_absent, (0, 0, 600, 400)] and final_results(firm).has_quorum
      expect outcomes(firm) == [:rejected, :rejected]
    }
  })
}

test "a press never touches a holder's own vote, given online or on a form, before or after it" {
  (choice, is_pressed_first) = (each(some(Choice.in_favor), none), each(false, true))
  play(() => {
    firm = ann_carries_all()
    press = press_for_all_call(firm, firm.accounts, choice)
    if is_pressed_first { firm.ann.client.send(press) }
    firm.bo.client.send(own_vote_call(firm, firm.accounts, all_against(firm.bo)))
    save_form(firm, firm.di, form_of(firm, Split { abstain: 100 }, none, firm.ann.id))
    if not is_pressed_first { firm.ann.client.send(press) }
    expect final_totals(firm)[0]
      == if choice is none { (0, 300, 100, 600) } else { (200, 300, 100, 400) }
  })
}

test "a press that finds only instructions changes nothing, even once they're withdrawn" {
  play(() => {
    firm = ann_carries_all()
    for holder in [firm.bo, firm.cy] { vote_in_favor_of_both(firm, holder) }
    save_form(firm, firm.di, none)
    firm.ann.client.send(press_for_all_call(firm, firm.accounts, :against))
    seen = Seen.of(some(all_in_favor(firm.bo)))
    firm.bo.client.send(Server.voting.cast(firm.id, firm.accounts, seen, none))
    expect final_totals(firm) == [(200, 0, 0, 800), (500, 0, 0, 500)]
  })
}

test "a press does nothing for a holder who has left, even if they name the proxy again" {
  (is_pressed_first, further_steps) = (each(false, true), each(0, 1, 2))
  play(() => {
    firm = ann_carries_all()
    press = press_for_all_call(firm, firm.accounts, :in_favor)
    if is_pressed_first { firm.ann.client.send(press) }
    firm.cy.client.send(removing_ann(firm))
    if not is_pressed_first { firm.ann.client.send(press) }
    if further_steps > 0 { name_proxy(firm, firm.cy, firm.ann) }
    if further_steps > 1 { firm.ann.client.send(press) }
    expect final_totals(firm)[0]
      == if further_steps > 1 { (600, 0, 0, 400) } else { (400, 0, 0, 600) }
    expect final_results(firm).has_quorum == (further_steps > 1)
  })
}

fn carried_votes(firm: Company) -> List<Split?> {
  firm.ann.client.send(Server.proxies.carried(firm.id))
    .map(it => it.votes.get(firm.accounts)?.split)
}

test "holders who leave or vote at the same moment as a press prevail, and it isn't refused" {
  play(() => {
    firm = ann_carries_all()
    racers = [
      (copy firm.ann.client, press_for_all_call(firm, firm.accounts, :in_favor)),
      (copy firm.bo.client, own_vote_call(firm, firm.accounts, all_against(firm.bo))),
      (copy firm.cy.client, removing_ann(firm)),
    ]
    simulate(only: [], () => {
      expect tasks.map_index(3, i => racers[i].0.post_call(racers[i].1).status()) == [200, 200, 200]
      expect carried_votes(firm) == [some(all_against(firm.bo)), some(all_in_favor(firm.di))]
      expect vote_of(firm, firm.cy, firm.accounts) is none
    })
  })
}

test "a press is saved whole or not at all, even if the server crashes or its disk fails" {
  play(() => {
    firm = ann_carries_all()
    same_call = firm.ann.client.with_header("idempotency-key", "first-press")
    press = press_for_all_call(firm, firm.accounts, :in_favor)
    whole = [firm.bo, firm.cy, firm.di].map(it => some(all_in_favor(it)))
    _ = simulate(() => same_call.post_call(press))
    expect carried_votes(firm) == whole or carried_votes(firm) == [none, none, none]
    same_call.send(press)
    expect carried_votes(firm) == whole
  })
}

test "a press is refused unless its sender carries someone and the voting is open" {
  play(() => {
    firm = ann_carries_all()
    press = press_for_all_call(firm, firm.accounts, :in_favor)
    for sender in [firm.bo, firm.sue] {
      expect sender.client.send(press) fails e
        and e.message == "You aren't anyone's proxy at this meeting."
    }

    expect new_account("mal").client.send(press) fails e and e.kind is :not_found
    expect anonymous().send(press) fails e and e.kind is :signed_out
    expect firm.ann.client.send(press_for_all_call(firm, "made-up", :in_favor)) fails e
      and e.message == "This meeting has no such resolution."
    wait_until(on_march(8, "09:00:00"))
    expect firm.ann.client.send(press) fails e and e.message == "The voting has closed."
    expect final_totals(firm) == [all_absent, all_absent]
  })
}

test "a press on a draft is refused" {
  play(() => {
    firm = paper_in_draft()
    expect firm.sue.client.send(press_for_all_call(firm, firm.accounts, :in_favor)) fails e
      and e.message == "The voting hasn't opened yet."
  })
}

test "presses count toward closing at once, and leave a form and its record alone" {
  play(() => {
    firm = ann_carries_all()
    filed = form_on_file(firm, firm.di)
    vote_in_favor_of_both(firm, firm.ann)
    for item in [firm.accounts, firm.articles] {
      firm.ann.client.send(press_for_all_call(firm, item, :in_favor))
    }

    firm.close()
    expect final_totals(firm) == [(1_000, 0, 0, 0), (1_000, 0, 0, 0)]
    expect form_on_file(firm, firm.di) == filed and filed.form == Form { proxy_id: firm.ann.id }
    expect final_record_of_forms(firm) == ["recorded by sue"]
  })
}

// ## Through the page

fn rows(tab: BrowserTab) -> List<Text> { tab.texts(css(".for-all strong")) }
fn marked(tab: BrowserTab) -> List<Text> { tab.texts(css(".for-all [aria-pressed=true]")) }

test "each resolution has a row that says what it covers, and marks a choice that all are under"
    with test_tabs {
  play(() => {
    tab = anns_proxy_tab(ann_carries_all())
    expect rows(tab) == List.filled(2, Text("All at once: 3 holdings, 600 shares"))
    expect tab.texts(css("article:first-of-type .for-all button"))
      == ["For", "Against", "Abstain", "Withdraw"]
    expect marked(tab).is_empty() and tab.count(css(".for-all p")) == 0

    tab.click("For: Accounts, all at once")
    tab.click("Abstain: Articles, all at once")
    expect marked(tab) == ["For", "Abstain"]
    tab.click("Against: Accounts, for Cy")
    expect marked(tab) == ["Abstain"]
    tab.click("Withdraw: Articles, all at once")
    expect tab.texts(css(".receipt"))[..3]
      == ["You voted 300 for.", "You voted 200 against.", "You voted 100 for."]
    expect marked(tab).is_empty() and tab.texts(css("[role=tab] .badge")) == ["3 to decide"]
  })
}

test "a row leaves out the holdings with instructions, and is off if that's all of them"
    with test_tabs {
  play(() => {
    firm = ann_carries_all()
    tab = anns_proxy_tab(firm)
    vote_in_favor_of_both(firm, firm.bo)
    firm.cy.client.send(own_vote_call(firm, firm.accounts, all_in_favor(firm.cy)))
    save_form(
      firm,
      firm.di,
      form_of(firm, all_in_favor(firm.di), all_in_favor(firm.di), firm.ann.id),
    )
    wait(5s)
    expect rows(tab) == ["All at once: 0 holdings, 0 shares", "All at once: 1 holding, 200 shares"]
    expect tab.texts(css(".for-all p")) == [
      "This leaves out 3 holdings with instructions.",
      "This leaves out 2 holdings with instructions.",
    ]
    expect tab.count(css("article:first-of-type .for-all button:disabled")) == 4
    tab.click("Against: Articles, all at once")
    expect marked(tab) == ["Against"]
    expect tab.texts(css(".receipt"))[3..]
      == ["They instructed 300 for.", "You voted 200 against.", "They instructed 100 for."]
  })
}

test "the row goes when one holding is left, which can still be voted" with test_tabs {
  play(() => {
    firm = ann_carries_all()
    tab = anns_proxy_tab(firm)
    firm.bo.client.send(removing_ann(firm))
    wait(5s)
    expect rows(tab) == List.filled(2, Text("All at once: 2 holdings, 300 shares"))
    firm.cy.client.send(removing_ann(firm))
    wait(5s)
    expect rows(tab).is_empty()
    tab.click("For: Accounts, for Di")
    expect carried_votes(firm) == [some(all_in_favor(firm.di))]
  })
}

test "the row goes at closing, and a press that comes too late is refused with the reason"
    with test_tabs {
  play(() => {
    firm = ann_carries_all()
    tab = anns_proxy_tab(firm)
    tab.set_network(:late_request(5s))
    tab.click("For: Accounts, all at once")
    firm.close()
    wait(20s)
    expect tab.is_visible("The voting has closed.")
      and final_totals(firm) == [all_absent, all_absent]
    tab.click("As proxy")
    expect rows(tab).is_empty() and tab.is_visible("You carry 600 shares for Bo, Cy, and Di")
  })
}

test "of a press for all and one for a holding, the later counts, even on a slow connection"
    with test_tabs {
  (is_for_all_first, fault) = (each(true, false), each(0..5))
  play(() => {
    firm = ann_carries_all()
    tab = anns_proxy_tab(firm)
    tab.set_network(match fault {
      0 => :ok
      1 => :late_request(5s)
      2 => :late_reply(5s)
      3 => :lost_reply(2)
      else => :repeat(5s)
    })

    presses = ["For: Accounts, all at once", "Against: Accounts, for Cy"]
    tab.click(presses[if is_for_all_first { 0 } else { 1 }])
    tab.click(presses[if is_for_all_first { 1 } else { 0 }])
    wait(30s)
    expect not tab.screen().contains(changed_elsewhere)
    tab.close()
    expect final_totals(firm)[0]
      == if is_for_all_first { (400, 200, 0, 400) } else { (600, 0, 0, 400) }
  })
}

test "a press covers 499 of the largest holdings, though the screen shows ten" with test_tabs {
  set_time_limit(5m)
  play(() => {
    firm = ann_carries_499()
    tab = anns_proxy_tab(firm)
    expect tab.count(css("article:last-of-type .carried")) == 10
    expect rows(tab)
      == List.filled(50, Text("All at once: 499 holdings, 499,000,000,000,000 shares"))
    tab.click("For: Item 50, all at once")
    expect marked(tab) == ["For"]
    tab.close()
    others = List.filled(49, (0, 0, 0, 499_000_000_000_001))
    expect final_totals(firm) == others + [(499_000_000_000_000, 0, 0, 1)]
  })
}

// A meeting with 50 resolutions, at which Ann holds one share and the rest are on paper.
fn ann_carries_499() -> Company {
  earlier = paper_in_draft()
  sue = earlier.sue.client
  id = sue.send(Server.drafting.create(earlier.papers().details))
  for number in 1..=50 {
    sue.send(Server.resolutions.add(id, Motion { title: "Item {number}" }))
  }

  enter_holder(sue, id, "Ann", 1)
  for seat in 0..499 {
    sue.send(Server.register.add(id, none, Holding { name: "h{seat}", shares: 1_000_000_000_000 }))
  }

  firm = Company { ..earlier, id }
  firm.open()
  for holder in firm.papers().holders[1..] {
    sue.send(Server.forms.save(id, holder.id, Seen.of(0), Form { proxy_id: firm.ann.id }))
  }

  firm
}

fn divide_all(tab: BrowserTab, subject: Str, field: Str, holder: Member) {
  tab.click("Divide shares: {subject}")
  tab.type(field, "{holder.shares}")
  tab.click("Save vote")
}

test "a division that puts a whole holding under one choice is marked as that choice"
    with test_tabs {
  play(() => {
    firm = mill_opened()
    for holder in [firm.bo, firm.di] { save_form(firm, holder, Form { proxy_id: firm.ann.id }) }
    ann = firm.page_of(firm.ann)
    divide_all(ann, "Accounts", "Shares against", firm.ann)
    expect ann.texts(css("[aria-pressed=true]")) == ["Against"]

    ann.click("As proxy")
    divide_all(ann, "Accounts, for Bo", "Shares abstaining", firm.bo)
    expect marked(ann).is_empty()
    divide_all(ann, "Accounts, for Di", "Shares abstaining", firm.di)
    expect marked(ann) == ["Abstain"]
  })
}
