// The company that most scenes begin with. Its register has 1,000 shares: 500 are Ann's, 300 Bo's,
// 150 Cy's and 50 Di's. Sue is the secretary, and holds none.
import calls { Edit, Seen }
import test_tabs { BrowserTab }
import server/scenarios { TestClient, anonymous, wait }
import ../../share/majority { Majority }
import ../drafting
import ../meeting { Details, Holding, Motion }
import ../meetings
import ../people
import ../poll
import ../register
import ../resolutions
import ./accounts { invited }
import ./calendar { on_march }

pub data Member { client: TestClient, id: Text, shares: Int }

// `id` is the meeting's, and `accounts` and `articles` are its resolutions'.
pub data Company {
  sue: Member,
  ann: Member,
  bo: Member,
  cy: Member,
  di: Member,
  id: Text,
  accounts: Text,
  articles: Text,
}

// The meeting closes in 48 hours. The accounts need more than half of the votes, and the articles
// three quarters.
pub fn in_draft() -> Company {
  (sue, sue_id) = invited("sue", :secretary)
  id = sue.send(Server.drafting.create(agm_details()))
  special = Majority { threshold: :three_quarters }
  sue.send(Server.resolutions.add(id, Motion { title: "Accounts" }))
  sue.send(Server.resolutions.add(id, Motion { title: "Articles", majority: special }))
  agenda = sue.send(Server.meetings.papers(id)).resolutions
  Company {
    ann: holder(sue, id, "Ann", 500),
    bo: holder(sue, id, "Bo", 300),
    cy: holder(sue, id, "Cy", 150),
    di: holder(sue, id, "Di", 50),
    sue: Member { client: sue, id: sue_id, shares: 0 },
    id,
    accounts: agenda[0].id,
    articles: agenda[1].id,
  }
}

// Another draft, at which Ann has 500 shares, Bo 400, Cy 100 and Di none. It closes in a week, on
// 8 March at 09:00. Each resolution needs three quarters, and if there's one, it has both names.
pub fn of_three(resolution_count: Int = 1) -> Company {
  ((sue, sue_id), (di, di_id)) = (invited("sue", :secretary), invited("di"))
  id = sue.send(Server.drafting.create(Details {
    ..agm_details(),
    closes_at: on_march(8, "09:00:00"),
  }))

  motion = Motion { title: "Articles", majority: Majority { threshold: :three_quarters } }
  for _ in 0..resolution_count { sue.send(Server.resolutions.add(id, motion)) }
  agenda = sue.send(Server.meetings.papers(id)).resolutions
  Company {
    ann: holder(sue, id, "Ann", 500),
    bo: holder(sue, id, "Bo", 400),
    cy: holder(sue, id, "Cy", 100),
    di: Member { client: di, id: di_id, shares: 0 },
    sue: Member { client: sue, id: sue_id, shares: 0 },
    id,
    accounts: agenda[0].id,
    articles: agenda[resolution_count - 1].id,
  }
}

// That meeting, once its opening has been mailed.
pub fn three_opened(resolution_count: Int = 1) -> Company {
  company = of_three(resolution_count)
  company.open()
  wait(1m)
  company
}

// A third draft, which also closes in a week. Ann has 400 shares and Bo 300. Cy has 200 and Di 100,
// on paper unless they've joined. Each resolution needs more than half of the votes.
pub fn with_paper(has_bo_joined: Bool = true, has_cy_joined: Bool = false) -> Company {
  (sue, sue_id) = invited("sue", :secretary)
  details = Details { ..agm_details(), notice: "At the mill.", closes_at: on_march(8, "09:00:00") }
  id = sue.send(Server.drafting.create(details))
  for title in ["Accounts", "Articles"] {
    sue.send(Server.resolutions.add(id, Motion { title, wording: "To adopt the {title}." }))
  }

  agenda = sue.send(Server.meetings.papers(id)).resolutions
  Company {
    ann: holder(sue, id, "Ann", 400),
    bo: if has_bo_joined {
      holder(sue, id, "Bo", 300)
    } else {
      offline_holder(sue, id, "Bo", 300, "bo@example.com")
    },
    cy: if has_cy_joined {
      holder(sue, id, "Cy", 200)
    } else {
      offline_holder(sue, id, "Cy", 200, none)
    },
    di: offline_holder(sue, id, "Di", 100, none),
    sue: Member { client: sue, id: sue_id, shares: 0 },
    id,
    accounts: agenda[0].id,
    articles: agenda[1].id,
  }
}

// That meeting, once its opening has been mailed.
pub fn paper_opened(has_bo_joined: Bool = true) -> Company {
  company = with_paper(has_bo_joined)
  company.open()
  wait(1m)
  company
}

fn holder(secretary: TestClient, meeting_id: Str, name: Str, shares: Int) -> Member {
  (client, id) = invited(name.lower_ascii())
  enter_holder(secretary, meeting_id, name, shares)
  Member { client, id, shares }
}

// A holder who never signs in.
fn offline_holder(secretary: TestClient, id: Str, name: Str, shares: Int, email: Text?) -> Member {
  secretary.send(Server.register.add(id, email, Holding { name, shares }))
  holders = secretary.send(Server.meetings.papers(id)).holders
  Member { client: anonymous(), id: holders[holders.size - 1].id, shares }
}

pub fn opened() -> Company {
  company = in_draft()
  company.open()
  company
}

pub fn Company.papers(self) -> meetings.Papers { @sue.client.send(Server.meetings.papers(@id)) }
pub fn Company.revision(self) -> Seen<Int> { Seen.of(@papers().revision) }
pub fn Company.open(self) { @sue.client.send(Server.poll.open(@id, @revision())) }
pub fn Company.close(self) { @sue.client.send(close_call(@sue.client, @id)) }
pub fn Company.warn(self) { @sue.client.send(Server.poll.warn(@id)) }

// Closes the voting early whoever has voted, which takes a day.
pub fn Company.warn_and_close(self) {
  @warn()
  wait(24h)
  @close()
}

pub fn Company.extend(self, by: Duration) {
  due = @papers().details.closes_at
  _ = @sue.client.send(Server.poll.extend(@id, Edit.of(due, due + by)))
}

// The call that closes a meeting's voting, with or without a quorum.
pub fn close_call(secretary: TestClient, id: Str) -> calls.ExportCall<()> {
  due = secretary.send(Server.meetings.papers(id)).details.closes_at
  Server.poll.close(id, Seen.of(due), had_quorum: false)
}

pub fn Company.page_of(self, member: Member) -> BrowserTab {
  member.client.open_tab("/meetings/{@id}")
}

pub fn set_disabled(firm: Company, member: Member, is_disabled: Bool) {
  firm.sue.client.send(Server.people.set_disabled(member.id, is_disabled))
}

pub fn agm_details() -> Details { Details { title: "AGM", closes_at: Clock.now() + 48h } }

pub fn enter_holder(secretary: TestClient, id: Str, name: Str, shares: Int) {
  email = "{name.lower_ascii()}@example.com"
  secretary.send(Server.register.add(id, email, Holding { name, shares }))
}
