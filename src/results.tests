import calls { Edit, Seen }
import tasks
import test_tabs { css }
import server/scenarios { anonymous, kill, move_clock, start, wait }
import ../share/shares { Split }
import ./account
import ./drafting
import ./main { play }
import ./meeting { Details }
import ./poll
import ./proxies
import ./helpers/accounts { new_account, signed_in }
import ./helpers/company { four_in_draft, four_opened, set_disabled }
import ./helpers/counts { results_seen_by }
import ./helpers/midway { contested_meeting }
import ./helpers/votes { name_proxy, own_vote_call, proxy_vote_call }

with scenarios

test "the results come only at closing, are the same for everyone, and outlast a restart" {
  play(() => {
    firm = contested_meeting()
    asking = Server.results.get(firm.id)
    expect firm.sue.client.send(asking) is none and firm.ann.client.send(asking) is none
    firm.warn_and_close()
    results = results_seen_by(firm, firm.di)
    expect results.present == 950 and results.has_quorum
    expect results.decisions.map(it => (it.tally, it.needed, it.outcome)) == [
      (Tally { in_favor: 410, against: 340, abstain: 200, absent: 50 }, 376, Outcome.passed),
      (Tally { in_favor: 599, against: 201, abstain: 0, absent: 200 }, 600, Outcome.rejected),
    ]
    kill()
    start([])
    expect firm.sue.client.send(asking) == results
    expect new_account("mal").client.send(asking) fails e and e.kind is :not_found
  })
}

test "exactly the quorum is enough, and abstaining counts toward it" {
  play(() => {
    firm = four_opened()
    firm.ann.client.send(own_vote_call(firm, firm.accounts, Split { in_favor: 1, abstain: 499 }))
    firm.warn_and_close()
    expect results_seen_by(firm, firm.di).decisions.map(it => it.outcome) == [:passed, :rejected]
  })
}

test "a disabled holder is shut out, but their votes and their proxy stand" {
  play(() => {
    firm = four_opened()
    (ann, bo) = (firm.ann.client, firm.bo.client)
    name_proxy(firm, firm.ann, firm.bo)
    ann.send(own_vote_call(firm, firm.accounts, Split { in_favor: 400, against: 100 }))
    set_disabled(firm, firm.ann, true)
    expect ann.send(own_vote_call(firm, firm.articles, Split { in_favor: 500 })) fails e
      and e.kind is :signed_out
    expect anonymous().send(Server.account.sign_in("ann@example.com", "a-password")) fails e
      and e.message == "That account has been disabled."

    expect bo.send(Server.proxies.carried(firm.id)).map(it => it.shares) == [500]
    expect bo.send(proxy_vote_call(firm, firm.ann, firm.accounts, Split { against: 500 })) fails e
      and e.message.contains("They've left their own instructions")
    bo.send(proxy_vote_call(firm, firm.ann, firm.articles, Split { against: 500 }))
    firm.warn_and_close()
    results = results_seen_by(firm, firm.di)
    expect results.present == 500 and results.has_quorum
    expect results.decisions.map(it => (it.tally, it.outcome)) == [
      (Tally { in_favor: 400, against: 100, absent: 500 }, Outcome.passed),
      (Tally { against: 500, absent: 500 }, Outcome.rejected),
    ]
  })
}

test "disabling a voter, a proxy or someone who's absent changes no vote that's been cast" {
  play(() => {
    firm = contested_meeting()
    set_disabled(firm, each(firm.ann, firm.bo, firm.cy, firm.di), true)
    firm.warn_and_close()
    results = results_seen_by(firm, firm.sue)
    expect results.present == 950
    expect results.decisions.map(it => it.tally) == [
      Tally { in_favor: 410, against: 340, abstain: 200, absent: 50 },
      Tally { in_favor: 599, against: 201, abstain: 0, absent: 200 },
    ]
  })
}

test "a holder who's enabled again can overrule their proxy, and replace one who's disabled" {
  play(() => {
    firm = contested_meeting()
    set_disabled(firm, firm.ann, true)
    set_disabled(firm, firm.bo, true)
    set_disabled(firm, firm.ann, false)
    ann = signed_in("ann")
    ann.send(own_vote_call(firm, firm.articles, Split { abstain: 500 }))
    ann.send(Server.proxies.appoint(firm.id, Seen.of(some(copy firm.bo.id)), firm.di.id))
    expect firm.di.client.send(Server.proxies.carried(firm.id)).map(it => it.shares) == [500]
    firm.warn_and_close()
    expect results_seen_by(firm, firm.di).decisions[1].tally
      == Tally { in_favor: 99, against: 201, abstain: 500, absent: 200 }
  })
}

test "a proxy's vote that races their removal never counts" {
  play(() => {
    firm = four_opened()
    name_proxy(firm, firm.ann, firm.bo)
    racers = [
      (copy firm.ann.client, Server.proxies.appoint(firm.id, Seen.of(some(copy firm.bo.id)), none)),
      (
        copy firm.bo.client,
        proxy_vote_call(firm, firm.ann, firm.accounts, Split { in_favor: 500 }),
      ),
    ]
    simulate(only: [], () => {
      statuses = tasks.map_index(2, i => racers[i].0.post_call(racers[i].1).status())
      expect statuses[0] == 200 and statuses[1] is 200 | 403
    })

    firm.close()
    expect results_seen_by(firm, firm.di).present == 0
    expect results_seen_by(firm, firm.di).decisions[0].tally == Tally { absent: 1_000 }
  })
}

test "a vote that races the closing is either counted or refused" {
  play(() => {
    firm = four_opened()
    firm.warn()
    move_clock(24h)
    holders = [copy firm.ann, copy firm.bo, copy firm.cy, copy firm.di]
    simulate(only: [], () => {
      accepted = tasks.map_index(5, i => {
        holder = holders.get(i) else {
          firm.close()
          return 0
        }

        vote = own_vote_call(firm, firm.accounts, Split { in_favor: holder.shares })
        if holder.client.post_call(vote).status() == 200 { holder.shares } else { 0 }
      })

      expect results_seen_by(firm, firm.di).decisions[0].tally
        == Tally { in_favor: accepted.sum(), absent: 1_000 - accepted.sum() }
    })
  })
}

test "a vote counts once, even if the server crashes or its disk fails while it's saved" {
  play(() => {
    firm = four_opened()
    same_call = firm.bo.client.with_header("idempotency-key", "first-vote")
    vote = own_vote_call(firm, firm.accounts, Split { in_favor: 300 })
    _ = simulate(() => same_call.post_call(vote))
    same_call.send(vote)
    firm.close()
    expect results_seen_by(firm, firm.di).decisions[0].tally == Tally { in_favor: 300, absent: 700 }
  })
}

// ## Through the page

test "at closing, a holder's page turns to the results" with test_tabs {
  play(() => {
    firm = contested_meeting()
    firm.warn()
    wait(24h)
    tab = firm.page_of(firm.cy)
    expect not tab.is_visible("Results")
    firm.close()
    wait(3s)
    expect tab.is_visible("1 of 2 resolutions passed")
    expect tab.is_visible("950 of 1,000 shares (95%). The quorum is 500.")
    expect tab.screen().contains("closed the voting early. It was due to close Mar 3, 2027")
    expect tab.texts(css(".outcome")) == ["Passed", "Not passed"]
    expect tab.texts(css(".legend dt"))[..4] == ["For", "Against", "Abstaining", "Absent"]
    expect tab.texts(css(".legend dd"))
      == ["410 41%", "340 34%", "200 20%", "50 5%", "599 59.9%", "201 20.1%", "0 0%", "200 20%"]
    expect tab.texts(css(".margin")) == [
      "410 of the 750 that count were for it (54.66%). It needed 376.",
      "599 of the 800 that count were for it (74.87%). It needed 600.",
    ]

    expect width_of(tab, ".present") == "95%" and width_of(tab, ".mark") == "50%"
    parts = [1, 2, 3, 4].map(n => width_of(tab, "article:first-of-type .tally > :nth-child({n})"))
    expect parts == ["41%", "34%", "20%", "5%"]

    tab.click("Your ballot")
    expect tab.texts(css(".receipt")) == ["You voted 150 for.", "Your shares were absent."]
  })
}

fn width_of(tab: test_tabs.BrowserTab, selector: Str) -> Text {
  (tab.attribute(css(selector), "style") else "").replace("width:", "").replace(";", "").trim()
}

test "a proxy's votes alone can make the quorum, and pass everything" with test_tabs {
  play(() => {
    firm = four_in_draft()
    (sue, details) = (firm.sue.client, firm.papers().details)
    _ = sue.send(Server.drafting.update(firm.id, Edit.of(details, Details {
      ..details,
      quorum: 40,
    })))

    sue.send(Server.poll.open(firm.id, firm.revision()))
    name_proxy(firm, firm.bo, firm.di)
    name_proxy(firm, firm.cy, firm.di)
    firm.di.client.send(proxy_vote_call(firm, firm.bo, firm.accounts, Split { in_favor: 300 }))
    firm.di.client.send(proxy_vote_call(firm, firm.cy, firm.articles, Split { in_favor: 150 }))
    firm.warn_and_close()

    tab = firm.ann.client.open_tab("/")
    expect tab.is_visible("2 of 2 passed")
    tab.click("AGM")
    expect tab.is_visible("2 of 2 resolutions passed") and tab.is_visible("Quorum of 40%")
    expect tab.is_visible("450 of 1,000 shares (45%). The quorum is 400.")
    expect width_of(tab, ".present") == "45%" and width_of(tab, ".mark") == "40%"
    tab.click("Register")
    expect tab.texts(css("td .status")) == ["Absent", "By proxy", "By proxy", "Absent"]
  })
}

test "with too few shares, even a unanimous vote passes nothing" with test_tabs {
  play(() => {
    firm = four_opened()
    name_proxy(firm, firm.ann, firm.bo)
    for resolution_id in [firm.accounts, firm.articles] {
      firm.bo.client.send(own_vote_call(firm, resolution_id, Split { in_favor: 300 }))
      firm.cy.client.send(own_vote_call(firm, resolution_id, Split { in_favor: 150 }))
    }

    wait(48h)
    tab = firm.page_of(firm.di)
    expect tab.is_visible("Too few shares took part, so nothing passed.")
    expect tab.is_visible("450 of 1,000 shares (45%). The quorum is 500.")
    expect tab.texts(css(".outcome")) == ["No quorum", "No quorum"]
    expect not tab.screen().contains("closed the voting early")
    tab.click("Download CSV")
    rows = tab.downloads()[0].text().replace(`"`, "")
    expect rows.lines()[1..].map(it => it.ends_with(",No quorum")) == [true, true]
  })
}

test "the spreadsheet has each resolution's figures" with test_tabs {
  play(() => {
    firm = contested_meeting()
    firm.warn_and_close()
    tab = firm.page_of(firm.sue)
    tab.click("Download CSV")
    [file] = tab.downloads() else panic("there's one download")
    expect file.body.starts_with("\u{feff}")
    expect file.text().replace(`"`, "").lines() == [
      "No.,Resolution,Majority,For,Against,Abstaining,Absent,Needed,Result",
      "1,Accounts,more than half of the shares voted for or against,410,340,200,50,376,Passed",
      "2,Articles,at least three quarters of the shares voted for or against,599,201,0,200,600,Not passed",
    ]
  })
}

test "the voting is short until it has lasted 24 hours, and never if its opening wasn't recorded" {
  (start, lasted) = (Moment.epoch() + 500ms, each(1ms, 30m, 24h - 1ms, 24h, 168h))
  details = meeting.Details { title: "AGM", closes_at: start + each(lasted, 200h) }
  held = Meeting { details, stage: :closed(start + lasted), opened_at: start }
  expect proceedings_of(held).was_short == [1ms, 30m, 24h - 1ms].has(lasted)
  earlier = proceedings_of(Meeting { ..held, opened_at: none })
  expect earlier.opened_at is none and not earlier.was_short
}
