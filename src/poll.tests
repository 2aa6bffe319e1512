import test_tabs { css }
import time
import server/scenarios { anonymous, checkpoint, kill, start, wait }
import ../share/shares { Split }
import ./drafting
import ./main { play }
import ./meeting { Details, Holding, Motion }
import ./meetings
import ./people
import ./register
import ./reset
import ./resolutions
import ./roles
import ./voting
import ./helpers/accounts { new_account, sign_in_by_form, signed_in }
import ./helpers/company {
  Company, agm_details, close_call, enter_holder, four_in_draft, four_opened,
}
import ./helpers/inbox { invitation_codes_to }
import ./helpers/votes { own_vote_call }

with scenarios

test "a meeting opens only with a resolution, a holder and time left to vote" {
  play(() => {
    sue = signed_in("admin")
    id = sue.send(Server.drafting.create(agm_details()))
    expect sue.send(Server.poll.open(id, Seen.of(0))) fails e
      and e.message == "Add a resolution first."
    sue.send(Server.resolutions.add(id, Motion { title: "Accounts" }))
    expect sue.send(Server.poll.open(id, Seen.of(1))) fails e
      and e.message == "Put the holders on the register first."
    enter_holder(sue, id, "Ann", 500)
    expect sue.send(Server.poll.open(id, Seen.of(1))) fails e and e.code == "changed_elsewhere"
    wait(49h)
    expect sue.send(Server.poll.open(id, Seen.of(2))) fails e
      and e.message.contains("The closing time has passed")
  })
}

test "holders see a meeting once it opens, but can't run it, and a stranger never sees it" {
  play(() => {
    (firm, stranger) = (four_in_draft(), new_account("mal").client)
    ann = firm.ann.client
    expect ann.send(Server.meetings.papers(firm.id)) fails e and e.kind is :not_found
    for member in [ann, stranger] {
      expect member.send(Server.poll.open(firm.id, firm.revision())) fails e
        and e.kind is :forbidden
    }

    firm.sue.client.send(Server.poll.open(firm.id, firm.revision()))

    due = ann.send(Server.meetings.papers(firm.id)).details.closes_at
    for member in [ann, stranger] {
      expect member.send(close_call(ann, firm.id)) fails e and e.kind is :forbidden
      expect member.send(Server.poll.extend(firm.id, Edit.of(due, due + 1h))) fails e
        and e.kind is :forbidden
    }

    expect stranger.send(Server.meetings.list()).is_empty()
    expect stranger.send(Server.meetings.papers(firm.id)) fails e and e.kind is :not_found
  })
}

// Opens a draft for 48 hours, however long it has been waiting.
fn open_afresh(firm: Company) {
  _ = firm.sue.client.send(
    Server.drafting.update(firm.id, Edit.of(firm.papers().details, agm_details()))
  )
  firm.sue.client.send(Server.poll.open(firm.id, firm.revision()))
  wait(1m)
}

test "a holder can still join if the voting opens over a week after they were entered" {
  play(() => {
    (firm, since) = (four_in_draft(), checkpoint())
    enter_holder(firm.sue.client, firm.id, "Ed", 5_000)
    wait(200h)
    open_afresh(firm)
    code = invitation_codes_to("ed", since).last() else panic("Ed was invited")
    anonymous().send(Server.reset.set_password(code, "a-password"))
    expect signed_in("ed").send(Server.meetings.list()).size == 1
  })
}

type WayIn = entered | invited_first | copied

test "however and whenever a holder was entered, opening leaves them a link with days to run" {
  (way, age) = (each(WayIn.all), each(1h, 23h, 25h, 167h, 169h, 600h))
  play(() => {
    var firm = four_in_draft()
    (sue, since) = (copy firm.sue.client, checkpoint())
    if way is :invited_first {
      sue.send(Server.people.invite("Ed", "ed@example.com", :member))
    }

    enter_holder(sue, firm.id, "Ed", 5_000)
    if way is :copied {
      next = sue.send(Server.drafting.create(agm_details()))
      sue.send(Server.resolutions.add(next, Motion { title: "Accounts" }))
      sue.send(Server.register.copy_from(next, firm.id))
      firm.id = next
    }

    wait(age)
    open_afresh(firm)
    codes = invitation_codes_to("ed", since)
    expect codes.size == if age < 24h { 1 } else { 2 }  // A new link would end one that's fresh.
    expect invitation_codes_to("ann", since).is_empty()
    wait(47h)
    anonymous().send(Server.reset.set_password(codes[codes.size - 1], "a-password"))
  })
}

test "opening doesn't invite anyone again whom the secretary couldn't invite by hand" {
  play(() => {
    (firm, admin) = (four_in_draft(), signed_in("admin"))
    role = each(roles.Role.all)
    admin.send(Server.people.invite("Ed", "ed@example.com", role))
    enter_holder(admin, firm.id, "Ed", 5_000)
    if role is :member {
      admin.send(Server.people.set_disabled(firm.papers().holders[4].id, true))
    }

    wait(200h)
    since = checkpoint()
    open_afresh(firm)
    expect invitation_codes_to("ed", since).is_empty()
  })
}

fn is_too_late<T>(call: fn() -> T fails calls.CallError) -> Bool {
  call() fails e and e.message.contains("The voting has already been opened")
}

test "nothing in a meeting can be edited once it has opened" {
  play(() => {
    firm = four_opened()
    if each(false, true) { firm.close() }
    (sue, id, papers) = (firm.sue.client, firm.id, firm.papers())
    (first, ann) = (papers.resolutions[0], papers.holders[0])
    lower_quorum = Edit.of(papers.details, Details { ..papers.details, quorum: 1 })
    reworded = Edit.of(first.motion, Motion { title: "Sell up" })
    more_shares = Edit.of(ann.holding, Holding { name: "Ann", shares: 9_000 })
    expect is_too_late(() => sue.send(Server.drafting.update(id, lower_quorum)))
    expect is_too_late(() => sue.send(Server.drafting.delete(id, firm.revision())))
    expect is_too_late(() => sue.send(Server.resolutions.add(id, first.motion)))
    expect is_too_late(() => sue.send(Server.resolutions.update(id, first.id, reworded)))
    expect is_too_late(() => sue.send(Server.resolutions.move(id, first.id, none)))
    expect is_too_late(() => sue.send(Server.resolutions.remove(id, Seen.of(first))))
    expect is_too_late(() => enter_holder(sue, id, "Ed", 1))
    expect is_too_late(() => sue.send(Server.register.update(id, ann.id, more_shares)))
    expect is_too_late(() => sue.send(Server.register.remove(id, ann.id, Seen.of(ann.holding))))
    expect is_too_late(() => sue.send(Server.poll.open(id, firm.revision())))
  })
}

test "the voting closes by itself at its latest closing time, even if the server was down" {
  play(() => {
    firm = four_opened()
    (sue, due) = (firm.sue.client, firm.papers().details.closes_at)
    expect sue.send(Server.poll.extend(firm.id, Edit.of(due, due - 1h))) fails e
      and e.message.contains("it can only be put later")
    later = sue.send(Server.poll.extend(firm.id, Edit.of(due, due + 2h)))
    wait(49h)
    expect firm.papers().stage is :open

    kill()
    wait(2h)
    start([])
    wait(5s)
    expect firm.papers().stage == :closed(later)
    expect sue.send(Server.poll.extend(firm.id, Edit.of(later, later + 9h))) fails e
      and e.message == "The voting has closed."
  })
}

test "a secretary opens, extends and closes the voting, and a holder's page follows"
    with test_tabs {
  play(() => {
    firm = four_in_draft()
    (sue, ann) = (firm.page_of(firm.sue), firm.ann.client.open_tab("/"))
    sue.click("Open the voting")
    expect sue.screen().contains("4 holders with 1,000 shares will vote on 2 resolutions.")
    sue.click("Open it")
    wait(3s)
    expect ann.screen().contains("2 resolutions · 4 holders")
    ann.click("AGM")
    ann.click("Register")
    expect ann.texts(css("td:nth-child(1)")) == ["Ann", "Bo", "Cy", "Di"]
    expect ann.texts(css("td:nth-child(2)")) == ["500", "300", "150", "50"]
    expect ann.texts(css("td:nth-child(3)")) == ["50%", "30%", "15%", "5%"]
    expect not ann.is_visible("Close and count")

    sue.click("Extend")
    sue.type("Voting closes", "2027-03-19T17:00")
    sue.click("Save")
    wait(3s)
    expect ann.is_visible("Closes Mar 19, 2027, 5:00 PM")
    sue.click("Close and count")
    sue.click("Close it")
    wait(3s)
    expect ann.is_visible("Closed Mar 1, 2027, 9:00 AM")
  })
}

// Ann's shares are exactly the quorum.
const anns_vote = Split { in_favor: 500 }

fn withdraw_anns_vote(firm: Company) {
  firm.ann.client.send(Server.voting.cast(firm.id, firm.accounts, Seen.of(some(anns_vote)), none))
}

test "the voting isn't closed early if its quorum goes while the secretary is confirming"
    with test_tabs {
  play(() => {
    firm = four_opened()
    firm.warn()
    wait(24h)
    firm.ann.client.send(own_vote_call(firm, firm.accounts, anns_vote))
    sue = firm.page_of(firm.sue)
    sue.click("Close and count")
    withdraw_anns_vote(firm)
    wait(3s)
    sue.click("Close it")
    expect firm.papers().stage is :open
  })
}

type Meanwhile = nothing | another_vote | quorum_flips | extension

test "after a warning, closing goes ahead just if what the secretary confirmed still holds"
    with test_tabs {
  (had_quorum, meanwhile, is_late) = (each(true, false), each(Meanwhile.all), each(false, true))
  play(() => {
    firm = four_opened()
    firm.warn()
    wait(24h)
    (ann, due) = (firm.ann.client, firm.papers().details.closes_at)
    if had_quorum { ann.send(own_vote_call(firm, firm.accounts, anns_vote)) }
    sue = firm.page_of(firm.sue)
    sue.click("Close and count")
    question = sue.screen()
    if is_late {
      sue.set_network(:late_request(1s))
      sue.click("Close it")
    }

    match meanwhile {
      :nothing => {}
      :another_vote =>
        firm.di.client.send(own_vote_call(firm, firm.accounts, Split { against: 50 }))
      :quorum_flips if had_quorum => withdraw_anns_vote(firm)
      :quorum_flips => ann.send(own_vote_call(firm, firm.accounts, anns_vote))
      :extension => _ = firm.sue.client.send(Server.poll.extend(firm.id, Edit.of(due, due + 1h)))
    }

    wait(3s)
    if not is_late { sue.click("Close it") }
    is_stopped = meanwhile is :extension or (meanwhile is :quorum_flips and had_quorum)
    expect (firm.papers().stage is :open) == is_stopped
    expect question.contains("nothing will pass") == not had_quorum
    if meanwhile is :extension and had_quorum {
      expect sue.is_disabled("Close and count")  // The extension has canceled the warning.
    } else if is_stopped {
      sue.click("Close and count")
      sue.click("Close it")
      expect firm.papers().stage is :closed(_)
    }
  })
}

test "a closing time that's far in the future is shown, and doesn't close anything" with test_tabs {
  play(() => {
    firm = four_opened()
    (sue, due) = (firm.sue.client, firm.papers().details.closes_at)
    last = time.parse("9999-12-31T23:59:59.999Z") else panic("that's a time")
    _ = sue.send(Server.poll.extend(firm.id, Edit.of(due, last)))
    expect sue.send(
      Server.poll.extend(firm.id, Edit.of(last, last + each(1ms, 80_000_000h)))
    ) fails e and e.message.contains("by the end of the year 9999")
    wait(72h)
    expect firm.page_of(firm.ann).is_visible("Voting open")
    expect firm.ann.client.open_tab("/").is_visible("AGM")
  })
}

fn expect_year_10000_refused(tab: test_tabs.BrowserTab, button: Str) {
  refusal = "The voting has to close by the end of the year 9999, in UTC."
  tab.type("Voting closes", "10000-01-01T00:00")
  tab.click(button)
  expect tab.is_visible(refusal) and tab.count(css(".field-error")) == 1
  tab.type("Voting closes", "9999-12-31T19:00")  // In New York, that's midnight UTC.
  tab.click(button)
  expect tab.is_visible(refusal)
}

test "no form takes a closing time in the year 10000, and the minute before is mailed properly"
    with test_tabs {
  set_time_limit(2m)
  play(() => {
    (firm, since) = (four_in_draft(), checkpoint())
    sue = test_tabs.open_blank_tab()
    sue.set_time_zone("America/New_York")
    sue.visit("/new-meeting")
    sign_in_by_form(sue, "sue", "a-password")
    sue.type("Title", "EGM")
    expect_year_10000_refused(sue, "Create draft")

    sue.visit("/meetings/{firm.id}/details")
    expect_year_10000_refused(sue, "Save")
    sue.type("Voting closes", "9999-12-31T18:59")
    sue.click("Save")
    sue.click("Open the voting")
    sue.click("Open it")
    wait(1m)
    [opening] = since.outgoing_calls("MAIL bo@example.com") else panic("Bo gets one email")
    expect opening.contains("before 9999-12-31 at 23:59 UTC.")

    sue.click("Extend")
    expect_year_10000_refused(sue, "Save")
  })
}
