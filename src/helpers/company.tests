// The company that most scenes begin with, and what its secretary does. Sue is the secretary, and
// holds no shares. There are four meetings to start from, each with a quorum of 50%:
//
//                   Ann  Bo   Cy            Di            closes            resolutions
//   four_in_draft   500  300  150           50            in 48 hours       Accounts, Articles
//   three_in_draft  500  400  100           none          8 March at 09:00  Accounts
//   paper_in_draft  400  300  200 on paper  100 on paper  8 March at 09:00  Accounts, Articles
//   mill_in_draft   400  300  200 on paper  100 on paper  8 March at 09:00  Accounts
import calls { Edit, ExportCall, Seen }
import test_tabs { BrowserTab }
import server/scenarios { TestClient, anonymous, wait }
import ../../share/majority { Majority }
import ../drafting
import ../meeting { Details, Holding, Motion }
import ../meetings { Papers }
import ../people
import ../poll
import ../register
import ../resolutions
import ./accounts { Member, new_account }
import ./calendar { on_march }

// `id` is the meeting's. `accounts` and `articles` are the ids of the resolutions with those
// titles, or blank if the meeting has no such resolution.
pub data Company {
  sue: Member,
  ann: Member,
  bo: Member,
  cy: Member,
  di: Member,
  id: Text,
  accounts: Text,
  articles: Text,
}

pub fn Company.page_of(self, member: Member) -> BrowserTab {
  member.client.open_tab("/meetings/{@id}")
}

// ## The meetings to start from

const three_quarters = Majority { threshold: :three_quarters }

// The accounts need more than half of the votes, and the articles three quarters.
pub fn four_in_draft() -> Company {
  agenda = [Motion { title: "Accounts" }, Motion { title: "Articles", majority: three_quarters }]
  draft(agm_details(), agenda, [:online(500), :online(300), :online(150), :online(50)])
}

// Unlike the others, this doesn't wait for the opening to be mailed.
pub fn four_opened() -> Company {
  firm = four_in_draft()
  firm.open()
  firm
}

// Each resolution needs three quarters.
pub fn three_in_draft(has_articles: Bool = false) -> Company {
  titles: List<Text> = if has_articles { ["Accounts", "Articles"] } else { ["Accounts"] }
  draft(
    Details { ..agm_details(), closes_at: on_march(8, "09:00:00") },
    titles.map(title => Motion { title, majority: three_quarters }),
    [:online(500), :online(400), :online(100), :no_shares],
  )
}

pub fn three_opened(has_articles: Bool = false) -> Company {
  opened_and_mailed(three_in_draft(has_articles))
}

// Each resolution needs more than half of the votes.
pub fn paper_in_draft(has_bo_joined: Bool = true, has_cy_joined: Bool = false) -> Company {
  bo: Place = if has_bo_joined { :online(300) } else { :invited(300, "bo@example.com") }
  cy: Place = if has_cy_joined { :online(200) } else { :on_paper(200) }
  draft(
    Details { ..agm_details(), notice: "At the mill.", closes_at: on_march(8, "09:00:00") },
    ["Accounts", "Articles"].map(title => Motion { title, wording: "To adopt the {title}." }),
    [:online(400), bo, cy, :on_paper(100)],
  )
}

pub fn paper_opened(has_bo_joined: Bool = true) -> Company {
  opened_and_mailed(paper_in_draft(has_bo_joined))
}

// Bo is invited at bo@mill.example, and hasn't accepted. The accounts need more than half of the
// votes.
pub fn mill_in_draft(closes_at: Moment = on_march(8, "09:00:00")) -> Company {
  draft(
    Details { ..agm_details(), closes_at },
    [Motion { title: "Accounts" }],
    [:online(400), :invited(300, "bo@mill.example"), :on_paper(200), :on_paper(100)],
  )
}

pub fn mill_opened() -> Company { opened_and_mailed(mill_in_draft()) }

fn opened_and_mailed(take firm: Company) -> Company {
  firm.open()
  wait(1m)
  firm
}

// ## Building a draft

// Someone's place on the register. One who is only invited hasn't accepted, and one with no shares
// has an account but is left off.
type Place =
  | online(shares: Int)
  | invited(shares: Int, email: Text)
  | on_paper(shares: Int)
  | no_shares

// The places are Ann's, Bo's, Cy's and Di's.
fn draft(details: Details, agenda: [Motion], places: [Place; 4]) -> Company {
  sue = new_account("sue", :secretary)
  id = sue.client.send(Server.drafting.create(details))
  for motion in agenda { sue.client.send(Server.resolutions.add(id, motion)) }
  saved = sue.client.send(Server.meetings.papers(id)).resolutions
  Company {
    ann: seat(sue.client, id, "Ann", places[0]),
    bo: seat(sue.client, id, "Bo", places[1]),
    cy: seat(sue.client, id, "Cy", places[2]),
    di: seat(sue.client, id, "Di", places[3]),
    sue,
    id,
    accounts: saved.first_where(it => it.motion.title == "Accounts")?.id else "",
    articles: saved.first_where(it => it.motion.title == "Articles")?.id else "",
  }
}

fn seat(secretary: TestClient, id: Str, name: Str, place: Place) -> Member {
  match place {
    :online(shares) => {
      member = new_account(name.lower_ascii())
      enter_holder(secretary, id, name, shares)
      Member { ..member, shares }
    }
    :invited(shares, email) => offline_holder(secretary, id, name, shares, email)
    :on_paper(shares) => offline_holder(secretary, id, name, shares, none)
    :no_shares => new_account(name.lower_ascii())
  }
}

// A holder who never signs in.
fn offline_holder(secretary: TestClient, id: Str, name: Str, shares: Int, email: Text?) -> Member {
  secretary.send(Server.register.add(id, email, Holding { name, shares }))
  holders = secretary.send(Server.meetings.papers(id)).holders
  Member { client: anonymous(), id: holders[holders.size - 1].id, shares }
}

pub fn agm_details() -> Details { Details { title: "AGM", closes_at: Clock.now() + 48h } }

// Puts NAME@example.com on a draft's register.
pub fn enter_holder(secretary: TestClient, id: Str, name: Str, shares: Int) {
  email = "{name.lower_ascii()}@example.com"
  secretary.send(Server.register.add(id, email, Holding { name, shares }))
}

// ## What Sue does

pub fn Company.papers(self) -> Papers { @sue.client.send(Server.meetings.papers(@id)) }
pub fn Company.revision(self) -> Seen<Int> { Seen.of(@papers().revision) }
pub fn Company.open(self) { @sue.client.send(Server.poll.open(@id, @revision())) }
pub fn Company.close(self) { @sue.client.send(close_call(@sue.client, @id)) }
pub fn Company.warn(self) { @sue.client.send(Server.poll.warn(@id)) }

// Closes the voting early whoever has voted, which takes a day.
pub fn Company.warn_and_close(self) {
  @warn()
  wait(24h)
  @close()
}

pub fn Company.extend(self, by: Duration) {
  due = @papers().details.closes_at
  _ = @sue.client.send(Server.poll.extend(@id, Edit.of(due, due + by)))
}

// The call that closes a meeting's voting, with or without a quorum.
pub fn close_call(secretary: TestClient, id: Str) -> ExportCall<()> {
  due = secretary.send(Server.meetings.papers(id)).details.closes_at
  Server.poll.close(id, Seen.of(due), had_quorum: false)
}

pub fn set_disabled(firm: Company, member: Member, is_disabled: Bool) {
  firm.sue.client.send(Server.people.set_disabled(member.id, is_disabled))
}
