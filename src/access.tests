import calls { Edit, Seen }
import server/access_test { Customer }
import server/scenarios { Reply, TestClient, anonymous }
import server/two_worlds
import ../share/shares { Split }
import ./ballot { Form }
import ./drafting
import ./forms
import ./main { play }
import ./meeting { Details, Holding, Motion }
import ./meetings
import ./people
import ./poll
import ./proxies
import ./register
import ./resolutions
import ./results
import ./voting
import ./helpers/accounts { new_account, signed_in }
import ./helpers/company {
  Company, agm_details, close_call, enter_holder, four_opened, paper_opened,
}
import ./helpers/paper_forms { form_of, form_on_file, save_form_call }
import ./helpers/votes {
  all_against, all_in_favor, name_proxy, nothing_seen, own_vote_call, vote_in_favor_of_both,
}

// This fails if a user can see or change what's another's, or use what's only for staff. It finds
// each export by itself, so it covers those that are added later.
test "each route keeps users apart" with scenarios {
  set_time_limit(5m)
  access_test.run(play, set_up_users, [
    :shared("/_calls/account/join"),
    :shared("/_calls/reset/*"),
  ])
}

// Each of the next tests plays a scene twice, changing only a secret, and fails if any route then
// sends an outsider something different.
test "only a secretary can tell what a member's email address is" with scenarios {
  set_time_limit(5m)
  two_worlds.run(play, worlds => {
    (admin, bo) = (signed_in("admin"), new_account("bo").client)
    _ = worlds.secretly_either(
      owner: admin,
      outsiders: [bo, anonymous()],
      () => admin.post_call(Server.people.invite("Ann", "ann@example.com", :member)),
      () => admin.post_call(Server.people.invite("Ann", "amy@example.com", :member)),
    )
  })
}

test "until closing, only a holder's proxy can tell which way they voted" with scenarios {
  set_time_limit(5m)
  two_worlds.run(
    play,
    worlds => {
      firm = four_opened()
      name_proxy(firm, firm.ann, firm.bo)
      name_proxy(firm, firm.bo, firm.cy)
      ann = firm.ann.client
      _ = worlds.secretly_either(
        owner: ann,
        outsiders: [firm.sue.client, firm.cy.client, anonymous()],
        () => ann.post_call(own_vote_call(firm, firm.accounts, Split { in_favor: 500 })),
        () => ann.post_call(own_vote_call(firm, firm.accounts, Split {
          against: 400,
          abstain: 100,
        })),
      )
      due = firm.papers().details.closes_at
      _ = firm.sue.client.send(Server.poll.extend(firm.id, Edit.of(due, due + 1h)))
      firm.warn()
    },
    except: ["POST /_calls/poll/close"],  // Closing is meant to show the totals.
  )
}

test "until closing, only secretaries and its proxy can tell which way a form voted"
    with scenarios {
  set_time_limit(5m)
  two_worlds.run(
    play,
    worlds => {
      firm = paper_opened()
      (sue, cy) = (firm.sue.client, firm.cy)
      sent = [all_in_favor(cy), all_against(cy)].map(
        vote => save_form_call(firm, cy, form_of(firm, vote, none, firm.bo.id))
      )
      _ = worlds.secretly_either(
        owner: sue,
        outsiders: [firm.ann.client, anonymous()],
        () => sue.post_call(sent[0]),
        () => sue.post_call(sent[1]),
      )
      vote_in_favor_of_both(firm, firm.ann)
      name_proxy(firm, firm.ann, firm.bo)
    },
    except: ["POST /_calls/poll/close"],
  )
}

// Ann and Bo trade 300 votes, so the totals are the same in both worlds.
test "after closing, others can tell no more about a vote than the totals show" with scenarios {
  set_time_limit(5m)
  two_worlds.run(play, worlds => {
    firm = four_opened()
    _ = worlds.secretly_either(
      owner: firm.ann.client,
      outsiders: [firm.sue.client, firm.cy.client],
      () => both_vote(firm, Split { in_favor: 500 }, Split { against: 300 }),
      () => both_vote(firm, Split { in_favor: 200, against: 300 }, Split { in_favor: 300 }),
    )
    firm.warn_and_close()
    _ = form_on_file(firm, firm.ann)
    _ = firm.sue.client.send(Server.forms.obstacle(firm.id, firm.ann.id))
  })
}

fn both_vote(firm: Company, anns: Split, bos: Split) -> Reply {
  firm.bo.client.send(own_vote_call(firm, firm.accounts, bos))
  firm.ann.client.post_call(own_vote_call(firm, firm.accounts, anns))
}

test "only a holder is told that their own proxy can't sign in" with scenarios {
  play(() => {
    firm = four_opened()
    name_proxy(firm, firm.ann, firm.bo)
    firm.sue.client.send(Server.people.set_disabled(firm.bo.id, true))
    asking = Server.proxies.hindrance(firm.id)
    expect firm.ann.client.send(asking) is some(:disabled) and firm.cy.client.send(asking) is none
    expect new_account("mal").client.send(asking) fails e and e.kind is :not_found
  })
}

// List what a lower role may use after `except`, so that a route that's added later is refused too.
const only_for_admins = """
  /_calls/people/* except /_calls/people/list /_calls/people/invite /_calls/people/withdraw
  /_calls/people/set_disabled
  """

// This is called for each of two users, on one server. If the test can't make an export work, it
// prints a line to add here, and a release waits for that.
fn set_up_users(name: Str) -> Customer {
  (user, signed_out, admin) =
    (new_account(name).client, new_account("old-{name}").client, signed_in("admin"))
  expect signed_out.post("/_calls/sign_out", "").status() == 204
  clerk = new_account("clerk-{name}", :secretary).client
  leaver = new_account("left-{name}", :secretary)
  friend = new_account("friend-{name}").client
  vote_and_carry(admin, user, friend, name)
  closed_id = open_meeting_for(admin, name).id
  admin.send(close_call(admin, closed_id))
  _ = user.send(Server.results.get(closed_id))
  _ = user.send(Server.turnout.get(closed_id))
  Customer {
    people: [user, friend],
    staff: [copy admin, copy clerk],  // They may see every user's data.
    staff_only: [
      "/_calls/people/*", "/_calls/drafting/*", "/_calls/poll/*", "/_calls/register/*",
      "/_calls/resolutions/*", "/_calls/forms/*",
    ],
    refused: [(signed_out, "/_calls/account/my_name"), (clerk, only_for_admins)],
    leavers: [(leaver.client, admin.new_call(Server.people.set_disabled(leaver.id, true)))],
  }
}

// Has the user vote their own shares, then a friend's as their proxy, and then all that they carry.
fn vote_and_carry(secretary: TestClient, user: TestClient, friend: TestClient, name: Str) {
  papers = open_meeting_for(secretary, name)
  (id, resolution_id) = (papers.id, papers.resolutions[0].id)
  (user_id, friend_id) = (papers.holders[0].id, papers.holders[1].id)
  friend.send(Server.proxies.appoint(id, Seen<Text?>.of(none), user_id))
  user.send(Server.proxies.appoint(id, Seen<Text?>.of(none), friend_id))
  user.send(Server.voting.cast(id, resolution_id, nothing_seen(), Split { in_favor: 70 }))
  user.send(Server.proxies.cast(id, friend_id, resolution_id, nothing_seen(), Split {
    against: 30,
  }))

  user.send(Server.proxies.cast_for_all(id, resolution_id, :abstain))
}

// Opens a meeting whose register has this user, their friend and their aunt, but not the other
// user.
fn open_meeting_for(secretary: TestClient, name: Str) -> meetings.Papers {
  id = secretary.send(Server.drafting.create(Details { ..agm_details(), title: "AGM of {name}" }))
  secretary.send(Server.resolutions.add(id, Motion { title: "Pay {name}" }))
  enter_holder(secretary, id, name, 70)
  enter_holder(secretary, id, "friend-{name}", 30)
  secretary.send(Server.register.add(id, none, Holding { name: "Aunt of {name}", shares: 5 }))
  papers = secretary.send(Server.meetings.papers(id))
  secretary.send(Server.poll.open(id, Seen.of(papers.revision)))
  due = papers.details.closes_at
  _ = secretary.send(Server.poll.extend(id, Edit.of(due, due + 1h)))
  secretary.send(Server.poll.warn(id))
  (aunt_id, form) = (papers.holders[2].id, Form { proxy_id: papers.holders[0].id })
  secretary.send(Server.forms.save(id, aunt_id, Seen.of(0), form))
  _ = secretary.send(Server.forms.get(id, aunt_id))
  papers
}
