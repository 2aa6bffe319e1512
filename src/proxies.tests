import tasks
import test_tabs { css }
import server/scenarios { TestClient, wait }
import ./main { play }
import ./people
import ./poll
import ./voting { Vote }
import ./helpers/accounts { new_account }
import ./helpers/company { Company, enter_holder, four_in_draft, four_opened }
import ./helpers/votes { name_proxy, own_vote_call, proxy_vote_call, vote_of }

with scenarios

const anns_wish = Split { in_favor: 400, abstain: 100 }
const bos_wish = Split { against: 500 }

fn bo_carries_ann() -> Company {
  firm = four_opened()
  name_proxy(firm, firm.ann, firm.bo)
  firm
}

test "a proxy sees the instructions that they carry, and decides only the rest" {
  play(() => {
    firm = bo_carries_ann()
    bo = firm.bo.client
    firm.ann.client.send(own_vote_call(firm, firm.accounts, anns_wish))
    attempt = each(some(bos_wish), none)
    expect bo.send(
      Server.proxies.cast(firm.id, firm.ann.id, firm.accounts, Seen.of(some(anns_wish)), attempt)
    ) fails e
      and e.message == "They've left their own instructions on this resolution, and those stand."
    bo.send(proxy_vote_call(firm, firm.ann, firm.articles, bos_wish))

    [paper] = bo.send(Server.proxies.carried(firm.id)) else panic("Bo carries one ballot")
    expect paper.holder_id == firm.ann.id and paper.shares == 500
    expect paper.votes.values() == [
      Vote { split: anns_wish, is_by_proxy: false },
      Vote { split: bos_wish, is_by_proxy: true },
    ]
    expect vote_of(firm, firm.bo, firm.articles) is none
  })
}

test "a holder overrules their proxy, even from a screen that doesn't show the proxy's vote" {
  play(() => {
    firm = bo_carries_ann()
    firm.bo.client.send(proxy_vote_call(firm, firm.ann, firm.accounts, bos_wish))
    firm.ann.client.send(own_vote_call(firm, firm.accounts, anns_wish))
    expect vote_of(firm, firm.ann, firm.accounts) == Vote { split: anns_wish, is_by_proxy: false }
  })
}

test "if a holder and their proxy vote at the same moment, the holder's vote counts" {
  play(() => {
    firm = bo_carries_ann()
    racers = [
      (copy firm.ann.client, own_vote_call(firm, firm.accounts, anns_wish)),
      (copy firm.bo.client, proxy_vote_call(firm, firm.ann, firm.accounts, bos_wish)),
    ]
    simulate(only: [], () => {
      replies = tasks.map_index(2, i => racers[i].0.post_call(racers[i].1))
      expect replies[0].status() == 200
    })

    expect vote_of(firm, firm.ann, firm.accounts) == Vote { split: anns_wish, is_by_proxy: false }
  })
}

test "a proxy who's removed or replaced loses their votes, and their sight of the ballot" {
  play(() => {
    firm = bo_carries_ann()
    (ann, bo) = (firm.ann.client, firm.bo.client)
    ann.send(own_vote_call(firm, firm.articles, anns_wish))
    bo.send(proxy_vote_call(firm, firm.ann, firm.accounts, bos_wish))
    expect name_proxy(firm, firm.ann, firm.di) fails e and e.code == "changed_elsewhere"
    successor = if each(true, false) { some(copy firm.cy.id) } else { none }
    ann.send(Server.proxies.appoint(firm.id, Seen.of(some(copy firm.bo.id)), successor))

    expect vote_of(firm, firm.ann, firm.accounts) is none
    expect vote_of(firm, firm.ann, firm.articles)?.split == anns_wish
    expect bo.send(Server.proxies.carried(firm.id)).is_empty()
    expect bo.send(proxy_vote_call(firm, firm.ann, firm.accounts, bos_wish)) fails e
      and e.message.contains("You aren't their proxy")
  })
}

test "shares don't pass along a chain of proxies, or to anyone who wasn't named" {
  play(() => {
    firm = bo_carries_ann()
    name_proxy(firm, firm.bo, firm.cy)
    name_proxy(firm, firm.cy, firm.ann)
    expect firm.cy.client.send(Server.proxies.carried(firm.id)).map(it => it.shares) == [300]
    vote = proxy_vote_call(firm, firm.ann, firm.accounts, bos_wish)
    for other in [firm.cy, firm.di, firm.sue] {
      expect other.client.send(vote) fails e and e.kind is :forbidden
    }

    expect new_account("mal").client.send(vote) fails e and e.kind is :not_found
    firm.bo.client.send(vote)
  })
}

test "a proxy has to be another holder, whose account works" {
  play(() => {
    firm = four_opened()
    firm.sue.client.send(Server.people.set_disabled(firm.di.id, true))
    for unfit in [firm.ann, firm.sue] {
      expect name_proxy(firm, firm.ann, unfit) fails e and e.message.contains("another holder")
    }

    expect name_proxy(firm, firm.ann, firm.di) fails e and e.message.contains("has been disabled")
  })
}

test "a proxy votes the holder's number of shares, and only until closing" {
  play(() => {
    firm = bo_carries_ann()
    bo = firm.bo.client
    expect bo.send(proxy_vote_call(firm, firm.ann, firm.accounts, Split { against: 300 })) fails e
      and e.message == "That adds up to 300 shares, but it has to be exactly 500."
    wait(48h)
    expect bo.send(proxy_vote_call(firm, firm.ann, firm.accounts, bos_wish)) fails e
      and e.message == "The voting has closed."
    expect name_proxy(firm, firm.cy, firm.bo) fails e and e.message == "The voting has closed."
  })
}

// ## Through the page

test "a holder names a proxy, sees how they voted, and removes them" with test_tabs {
  play(() => {
    firm = four_opened()
    ann = firm.page_of(firm.ann)
    ann.click("Proxy")
    expect ann.texts(css("[role=option]")) == ["Bo", "Cy", "Di"]
    ann.click(css("[role=option]", text: "Cy"))
    ann.click("Appoint proxy")
    expect ann.texts(css(".person strong")) == ["Cy"]
    firm.cy.client.send(proxy_vote_call(firm, firm.ann, firm.accounts, Split { against: 500 }))
    wait(2s)
    expect ann.texts(css(".receipt"))
      == ["Your proxy voted 500 against.", "Your proxy decides, unless you vote."]

    firm.cy.client.send(proxy_vote_call(firm, firm.ann, firm.articles, Split { against: 500 }))
    wait(2s)
    ann.click("For: Articles")
    ann.click("Remove proxy")
    ann.click("Remove")
    expect ann.texts(css(".receipt")) == ["You haven't voted yet.", "You voted 500 for."]
  })
}

test "a proxy's page shows whose shares they carry, with buttons only where they decide"
    with test_tabs {
  play(() => {
    firm = bo_carries_ann()
    name_proxy(firm, firm.di, firm.bo)
    name_proxy(firm, firm.bo, firm.cy)
    firm.ann.client.send(own_vote_call(firm, firm.accounts, anns_wish))
    bo = firm.page_of(firm.bo)
    bo.click("As proxy")
    expect bo.is_visible("You carry 550 shares for Ann and Di")
    expect bo.is_visible("Your own proxy can't vote these shares. Only you can.")
    expect not bo.is_visible("For: Accounts, for Ann")
    bo.click("Against: Accounts, for Di")
    bo.click("Abstain: Articles, for Ann")
    bo.click("For: Articles, for Ann")
    expect bo.texts(css("[role=tab] .badge")) == ["1 to decide"]
    expect bo.texts(css(".carried strong"))[..2] == ["Ann, 500 shares", "Di, 50 shares"]
    expect bo.texts(css(".receipt")) == [
      "They instructed 400 for, 100 abstaining.",
      "You voted 50 against.",
      "You voted 500 for.",
      "No instructions, so this is yours to decide.",
    ]
  })
}

test "a proxy's vote that's overtaken by the holder's is refused, and they're told why"
    with test_tabs {
  play(() => {
    firm = bo_carries_ann()
    (ann, bo) = (firm.page_of(firm.ann), firm.page_of(firm.bo))
    bo.click("As proxy")
    bo.set_network(:late_request(2s))
    bo.click("Against: Accounts, for Ann")
    ann.click("For: Accounts")
    wait(5s)
    expect bo.is_visible("They've left their own instructions on this resolution, and those stand.")
    expect bo.is_visible("They instructed 500 for.") and ann.is_visible("You voted 500 for.")
  })
}

test "a holder's open page tells them when their proxy is disabled" with test_tabs {
  play(() => {
    firm = bo_carries_ann()
    ann = firm.page_of(firm.ann)
    firm.sue.client.send(Server.people.set_disabled(firm.bo.id, true))
    wait(5s)
    expect ann.texts(css("#proxy .warning"))
      == ["Their account has been disabled, so they can't vote for you."]
    firm.sue.client.send(Server.people.set_disabled(firm.bo.id, false))
    wait(5s)
    expect ann.count(css("#proxy .warning")) == 0
  })
}

test "no screen leaves a vote to a proxy unless they can sign in" with test_tabs {
  (has_joined, is_disabled) = (each(true, false), each(false, true))
  play(() => {
    firm = four_in_draft()
    sue = firm.sue.client
    if has_joined { _ = new_account("ed") }
    enter_holder(sue, firm.id, "Ed", 1)
    ed_id = copy firm.papers().holders[4].id
    sue.send(Server.poll.open(firm.id, firm.revision()))
    firm.ann.client.send(Server.proxies.appoint(firm.id, Seen<Text?>.of(none), ed_id))
    if is_disabled { sue.send(Server.people.set_disabled(ed_id, true)) }

    can_sign_in = has_joined and not is_disabled
    ann = firm.ann.client.open_tab("/")
    expect ann.is_visible(
      if can_sign_in { "2 left to your proxy" } else { "2 waiting for your vote" }
    )
    ann.click("AGM")
    expect ann.screen().contains("Your proxy decides") == can_sign_in
    expect ann.screen().contains("they can't vote for you") == not can_sign_in
  })
}

// Has that many more holders, called h0, h1 and so on, each name Bo.
fn bo_carries_many(count: Size) -> (Company, List<TestClient>) {
  firm = four_in_draft()
  holders = List.filled_by(count, seat => new_account("h{seat}").client)
  for seat in 0..count { enter_holder(firm.sue.client, firm.id, "h{seat}", 2) }
  firm.sue.client.send(Server.poll.open(firm.id, firm.revision()))
  for holder in holders {
    holder.send(Server.proxies.appoint(firm.id, Seen<Text?>.of(none), firm.bo.id))
  }

  (firm, holders)
}

test "a proxy for many holders is shown ten at a time" with test_tabs {
  play(() => {
    (firm, _) = bo_carries_many(12)
    bo = firm.page_of(firm.bo)
    bo.click("As proxy")
    expect bo.count(css("article:first-of-type .carried")) == 10
    expect bo.is_visible("You carry 24 shares for 12 holders")
    expect bo.texts(css("[role=tab] .badge")) == ["24 to decide"]
  })
}

test "however many a proxy carries, each is on just one short page, even if the last leaves"
    with test_tabs {
  count = each(2, 10, 11, 20, 21)
  play(() => {
    (firm, holders) = bo_carries_many(count)
    bo = firm.page_of(firm.bo)
    bo.click("As proxy")
    rows = css("article:first-of-type .carried strong")
    var listed = List<Text>()
    for page in 0..count.ceil_div(10) {
      if page > 0 { bo.click("Next page") }
      expect bo.count(rows) <= 10
      listed.extend(bo.texts(rows))
    }

    expect listed == List.filled_by(count, seat => "h{seat}, 2 shares")
    last = holders[count - 1]
    bo.click("For: Accounts, for h{count - 1}")
    expect last.send(Server.voting.my_ballot(firm.id))?.unvoted == 1
    last.send(Server.proxies.appoint(firm.id, Seen.of(some(copy firm.bo.id)), none))
    wait(3s)
    expect bo.texts(rows).last() == listed[count - 2]
  })
}
