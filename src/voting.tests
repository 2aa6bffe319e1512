import test_tabs { css }
import server/scenarios { anonymous, kill, start, wait }
import ./main { play }
import ./people
import ./helpers/accounts { new_account }
import ./helpers/company { enter_holder, four_in_draft, four_opened }
import ./helpers/votes { own_vote_call, vote_of }

with scenarios

test "a holder divides their shares, changes their mind, and withdraws the vote" {
  play(() => {
    firm = four_opened()
    (ann, id, accounts) = (firm.ann.client, firm.id, firm.accounts)
    (divided, opposed) =
      (Split { in_favor: 350, against: 100, abstain: 50 }, Split { against: 500 })
    ann.send(own_vote_call(firm, accounts, divided))
    expect vote_of(firm, firm.ann, accounts) == Vote { split: divided, is_by_proxy: false }
    expect vote_of(firm, firm.ann, firm.articles) is none
      and vote_of(firm, firm.bo, accounts) is none

    expect ann.send(own_vote_call(firm, accounts, opposed)) fails e
      and e.message == changed_elsewhere
    ann.send(Server.voting.cast(id, accounts, Seen.of(some(divided)), opposed))
    expect vote_of(firm, firm.ann, accounts)?.split == opposed
    ann.send(Server.voting.cast(id, accounts, Seen.of(some(opposed)), none))
    expect vote_of(firm, firm.ann, accounts) is none
  })
}

test "a vote has to place exactly the holder's shares, on one of the meeting's resolutions" {
  play(() => {
    firm = four_opened()
    di = firm.di.client
    expect di.send(own_vote_call(firm, firm.accounts, Split { in_favor: 50, abstain: 1 })) fails e
      and e.message == "That adds up to 51 shares, but it has to be exactly 50."
    expect di.send(own_vote_call(firm, firm.accounts, Split { against: 49 })) fails e
      and e.kind is :invalid
    expect di.send(own_vote_call(firm, "made-up", Split { against: 50 })) fails e
      and e.message == "This meeting has no such resolution."

    // These add up to 50 too, but no page could send them.
    ids = `"id":"` + firm.id + `","resolution_id":"` + firm.accounts + `","seen":null`
    expect di.post("/_calls/voting/cast", `{` + ids + `,"vote":{"in_favor":950,"against":-900}}`)
        .status()
      == 400
    expect di.post("/_calls/voting/cast", `{` + ids + `,"vote":{"in_favor":40,"against":10}}`)
        .status()
      == 200
  })
}

test "only someone on the register can vote" {
  play(() => {
    firm = four_opened()
    vote = own_vote_call(firm, firm.accounts, Split { in_favor: 50 })
    expect anonymous().send(vote) fails e and e.kind is :signed_out
    expect new_account("mal").client.send(vote) fails e and e.kind is :not_found
    expect firm.sue.client.send(vote) fails e and e.message == "You hold no shares at this meeting."
    expect firm.sue.client.send(Server.voting.my_ballot(firm.id)) is none
  })
}

test "nobody votes before the voting opens" {
  play(() => {
    firm = four_in_draft()
    enter_holder(firm.sue.client, firm.id, "Sue", 50)
    vote = own_vote_call(firm, firm.accounts, Split { in_favor: 50 })
    expect firm.di.client.send(vote) fails e and e.kind is :not_found
    expect firm.sue.client.send(vote) fails e and e.message == "The voting hasn't opened yet."
  })
}

test "nobody votes once the secretary has closed the voting, or its time has passed" {
  play(() => {
    firm = four_opened()
    if each(true, false) { firm.close() } else { wait(48h) }
    expect firm.di.client.send(own_vote_call(firm, firm.accounts, Split { in_favor: 50 })) fails e
      and e.message == "The voting has closed."
  })
}

test "a vote outlasts a restart, and can be sent again if its reply was lost" {
  play(() => {
    firm = four_opened()
    same_call = firm.di.client.with_header("idempotency-key", "first-vote")
    vote = own_vote_call(firm, firm.accounts, Split { in_favor: 50 })
    same_call.send(vote)
    kill()
    start([])
    expect vote_of(firm, firm.di, firm.accounts)?.split == Split { in_favor: 50 }
    same_call.send(vote)
  })
}

// ## Through the page

test "a holder's ballot shows each vote as they make it" with test_tabs {
  play(() => {
    firm = four_opened()
    tab = firm.page_of(firm.bo)
    expect tab.is_visible("Your 300 shares: voted on 0 of 2 resolutions")
    tab.click("Against: Accounts")
    expect tab.texts(css(".receipt")) == ["You voted 300 against.", "You haven't voted yet."]

    tab.click("Divide shares: Articles")
    tab.type("Shares for", "200")
    expect tab.is_visible("100 shares still to place")
    tab.type("Shares against", "70")
    tab.type("Shares abstaining", "40")
    expect tab.is_visible("10 shares too many")
    tab.click("Save vote")
    expect tab.is_visible("That adds up to 310 shares, but it has to be exactly 300.")
    tab.type("Shares abstaining", "30")
    tab.click("Save vote")
    expect tab.is_visible("Your 300 shares: voted on 2 of 2 resolutions")
    expect tab.texts(css("[aria-pressed=true]")) == ["Against", "Divide shares"]

    tab.click("Withdraw: Accounts")
    expect tab.texts(css(".receipt"))
      == ["You haven't voted yet.", "You voted 200 for, 70 against, 30 abstaining."]
  })
}

test "a choice that's left blank in a division gets no shares" with test_tabs {
  play(() => {
    firm = four_opened()
    tab = firm.page_of(firm.di)
    tab.click("For: Accounts")
    tab.click("Divide shares: Accounts")
    tab.type("Shares for", "")
    tab.type("Shares against", "20")
    tab.type("Shares abstaining", "30")
    tab.click("Save vote")
    expect tab.is_visible("You voted 20 against, 30 abstaining.")
    wait(2s)
    expect not tab.screen().contains("may not have been saved")
    tab.click("Divide shares: Accounts")
    expect tab.value("Shares against") == "20" and tab.is_visible("All placed")
  })
}

test "a vote gets through a bad network, and isn't shown as saved if it doesn't" with test_tabs {
  play(() => {
    firm = four_opened()
    tab = firm.page_of(firm.di)
    tab.set_network(each(:lost_request(1), :lost_reply(1), :repeat(5s)))
    tab.click("For: Accounts")
    wait(45s)
    expect not tab.screen().contains(changed_elsewhere)
    tab.set_network(:offline)
    tab.click("For: Articles")
    wait(1m)
    expect tab.screen().contains("The server can't be reached")
    expect tab.texts(css(".receipt")) == ["You voted 50 for.", "You haven't voted yet."]
  })
}

test "a holder can correct a vote that's still being saved" with test_tabs {
  play(() => {
    firm = four_opened()
    tab = firm.page_of(firm.di)
    tab.set_network(:late_request(2s))
    tab.click("For: Accounts")
    wait(1s)
    tab.click("Against: Accounts")
    wait(20s)
    expect vote_of(firm, firm.di, firm.accounts)?.split == Split { against: 50 }
  })
}

test "a vote that arrives after closing is refused, and the holder is told" with test_tabs {
  play(() => {
    firm = four_opened()
    tab = firm.page_of(firm.di)
    tab.set_network(:late_request(5s))
    tab.click("For: Accounts")
    firm.close()
    wait(20s)
    expect tab.is_visible("The voting has closed.") and not tab.is_visible("For: Accounts")
    expect vote_of(firm, firm.di, firm.accounts) is none
  })
}

test "a page that's open stops showing a holder's votes when they're disabled" with test_tabs {
  set_time_limit(2m)
  play(() => {
    firm = four_opened()
    tab = firm.page_of(firm.di)
    tab.click("For: Accounts")
    expect tab.is_visible("You voted 50 for.")
    firm.sue.client.send(Server.people.set_disabled(firm.di.id, true))
    wait(90s)
    expect tab.title() == "Sign in again" and not tab.is_visible("You voted 50 for.")
  })
}
