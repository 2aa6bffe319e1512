// The company that most scenes begin with. Its register has 1,000 shares: 500 are Ann's, 300 Bo's,
// 150 Cy's and 50 Di's. Sue is the secretary, and holds none.
import calls { Seen }
import test_tabs { BrowserTab }
import server/scenarios { TestClient }
import ../share/majority { Majority }
import ./drafting { agm }
import ./meeting { Motion }
import ./meetings
import ./people { invited }
import ./poll
import ./register { enter }
import ./resolutions

pub data Member { client: TestClient, id: Text, shares: Int }

// `id` is the meeting's, and `accounts` and `articles` are its resolutions'.
pub data Company {
  sue: Member,
  ann: Member,
  bo: Member,
  cy: Member,
  di: Member,
  id: Text,
  accounts: Text,
  articles: Text,
}

// The meeting closes in 48 hours. The accounts need more than half of the votes, and the articles
// three quarters.
pub fn in_draft() -> Company {
  (sue, sue_id) = invited("sue", :secretary)
  id = sue.send(Server.drafting.create(agm()))
  special = Majority { threshold: :three_quarters }
  sue.send(Server.resolutions.add(id, Motion { title: "Accounts" }))
  sue.send(Server.resolutions.add(id, Motion { title: "Articles", majority: special }))
  agenda = sue.send(Server.meetings.papers(id)).resolutions
  Company {
    ann: holder(sue, id, "Ann", 500),
    bo: holder(sue, id, "Bo", 300),
    cy: holder(sue, id, "Cy", 150),
    di: holder(sue, id, "Di", 50),
    sue: Member { client: sue, id: sue_id, shares: 0 },
    id,
    accounts: agenda[0].id,
    articles: agenda[1].id,
  }
}

fn holder(secretary: TestClient, meeting_id: Str, name: Str, shares: Int) -> Member {
  (client, id) = invited(name.lower_ascii())
  enter(secretary, meeting_id, name, shares)
  Member { client, id, shares }
}

pub fn opened() -> Company {
  company = in_draft()
  company.sue.client.send(Server.poll.open(company.id, company.revision()))
  company
}

pub fn Company.papers(self) -> meetings.Papers { @sue.client.send(Server.meetings.papers(@id)) }
pub fn Company.revision(self) -> Seen<Int> { Seen.of(@papers().revision) }
pub fn Company.close(self) { @sue.client.send(closing(@sue.client, @id)) }

// The call that closes a meeting's voting, with or without a quorum.
pub fn closing(secretary: TestClient, id: Str) -> calls.ExportCall<()> {
  due = secretary.send(Server.meetings.papers(id)).details.closes_at
  Server.poll.close(id, Seen.of(due), had_quorum: false)
}

pub fn Company.page_of(self, member: Member) -> BrowserTab {
  member.client.open_tab("/meetings/{@id}")
}
