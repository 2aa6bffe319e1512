// Who may see and do what. Queries and mutations get their rows from these functions, and don't
// test the user themselves.
import calls
import server/backend { Staff, User }
import server/private_rows { Private }
import ../share/shares { Shares }
import ./ballot { Ballot, Form }
import ./meeting { Meeting }
import ./on_record
import ./roles
import ./state { State }
import ./turnout { Attendance }

// ## Meetings

// A stranger is told this too, so they can't find out which meetings exist.
const no_such_meeting = "There's no such meeting, or you aren't on its register."

fn may_see(user: User, saved: Meeting) -> Bool {
  roles.is_secretary(user.role) or (saved.stage is not :draft and saved.register.has(user.id))
}

// The meetings that the user may see, with their ids, newest first.
pub fn meetings(db: State, user: User) -> List<(Text, Meeting)> {
  db.meetings.all().reversed().to_list().filter(((_, saved)) => may_see(user, saved))
}

pub fn visible_meeting(db: State, user: User, id: Str) -> Meeting {
  claim succeeds == on_record.may_see(db, id, user)
  claim if succeeds {
    db.meetings.row(id) is some(held) and identical(result, held)
  }

  if db.meetings.get(id) is some(saved) and may_see(user, saved) { return saved }
  fail calls.not_found(no_such_meeting)
}

pub fn any_meeting(db: State, _secretary: Staff, id: Str) -> Meeting {
  db.meetings.get(id) else fail calls.not_found("That meeting has been deleted.")
}

// A meeting that can still be edited.
pub fn draft(db: State, secretary: Staff, id: Str) -> Meeting {
  saved = any_meeting(db, secretary, id)
  if saved.stage is not :draft {
    fail calls.forbidden("The voting has already been opened, so this meeting can't be changed.")
  }

  saved
}

pub fn check_voting_is_open(saved: Meeting, now: Moment) {
  if saved.stage is :draft { fail calls.forbidden("The voting hasn't opened yet.") }
  if not saved.takes_votes(now) { fail calls.forbidden("The voting has closed.") }
}

pub fn meeting_to_vote_at(db: State, user: User, id: Str, now: Moment) -> Meeting {
  saved = visible_meeting(db, user, id)
  check_voting_is_open(saved, now)
  saved
}

// ## Ballots
// main.stet lists the only functions that can look inside a saved ballot.

// A holder who has done nothing yet has a blank ballot.
fn ballot_of(db: State, id: Str, holder_id: Str, shares: Shares) -> Ballot {
  claim result.shares == shares
  claim identical(result, on_record.ballot_or_blank(db, id, holder_id, shares))

  stored = db.ballots.get((id, holder_id)) else return Ballot.blank(shares)
  marked = stored.read(private_rows.read_as(holder_id)) else panic("a ballot is its holder's")
  if marked.shares != shares { panic("State.rules keeps a ballot's shares as registered") }
  marked
}

// Returns none if the user isn't on the register.
pub fn own_ballot(db: State, user: User, id: Str, saved: Meeting) -> Ballot? {
  holding = try saved.register.get(user.id)
  ballot_of(db, id, user.id, holding.shares)
}

pub fn ballot_to_mark(db: State, user: User, id: Str, saved: Meeting) -> Ballot {
  own_ballot(db, user, id, saved) else fail calls.forbidden("You hold no shares at this meeting.")
}

// Returns none unless the holder has named the user as their proxy.
pub fn carried_ballot(db: State, user: User, id: Str, saved: Meeting, holder_id: Str) -> Ballot? {
  claim if result is some(theirs) { theirs.proxy_id == user.id }
  claim identical(
    result,
    if on_record.proxy(db, id, holder_id) == user.id {
      on_record.registered_ballot(db, id, saved, holder_id)
    } else {
      none
    },
  )

  holding = try saved.register.get(holder_id)
  marked = ballot_of(db, id, holder_id, holding.shares)
  if marked.proxy_id == user.id { marked } else { none }
}

// Returns each holder's ballot, or none until the voting has closed.
pub fn ballots_to_count(db: State, id: Str, saved: Meeting) -> List<Ballot>? {
  claim (result is not none) == (saved.stage is :closed(_))
  claim if result is some(ballots) {
    ballots.sum(it => it.shares) == saved.register.values().sum(it => it.shares)
  }

  claim if result is some(ballots) {
    ballots.sum(it => if it.took_part() { it.shares } else { 0 })
      == on_record.shares_present(db, id, saved)
  }

  claim if result is some(ballots) {
    every item: Text {
      ballots.sum(it => it.counted(item)?.in_favor else 0)
          == on_record.shares_for(db, id, saved, item)
        and ballots.sum(it => it.counted(item)?.against else 0)
          == on_record.shares_against(db, id, saved, item)
        and ballots.sum(it => it.counted(item)?.abstain else 0)
          == on_record.shares_abstaining(db, id, saved, item)
    }
  }

  // No ballot is left out, repeated or replaced.
  claim if result is some(ballots) {
    identical(
      ballots,
      saved.register.entry_list()
        .map(it => on_record.ballot_or_blank(db, id, it.key, it.value.shares)),
    )
  }

  if saved.stage is not :closed(_) { return none }
  var ballots = List<Ballot>()
  for holder_id, holding in saved.register {
    ballots.push(ballot_of(db, id, holder_id, holding.shares))
  }

  ballots
}

// A secretary may follow who has taken part, so as to remind the rest. Holders see it at closing.
pub fn attendance(db: State, user: User, id: Str, saved: Meeting) -> List<Attendance>? {
  claim if result is not none { roles.is_secretary(user.role) or saved.stage is :closed(_) }

  if saved.stage is not :closed(_) and not roles.is_secretary(user.role) { return none }
  saved.register.map((holder_id, holding) => {
    Attendance(holder_id, ballot_of(db, id, holder_id, holding.shares))
  })
}

// Whether every holding has a vote that counts on every resolution.
pub fn all_have_voted(db: State, _secretary: Staff, id: Str, saved: Meeting) -> Bool {
  claim result == on_record.all_have_voted(db, id, saved)

  saved.register.all((holder_id, holding) => {
    marked = ballot_of(db, id, holder_id, holding.shares)
    saved.resolutions.all(it => marked.counted(it.id) is not none)
  })
}

// ## Paper forms
// A secretary works on these without being given the ballot, which may have votes made online.

pub data FormFile { form: Form?, revision: Int, was_used_online: Bool }

pub fn form_file(
  db: State,
  _secretary: Staff,
  id: Str,
  holder_id: Str,
  shares: Shares,
) -> FormFile {
  Ballot { form, form_revision, was_used_online, .. } = ballot_of(db, id, holder_id, shares)
  FormFile { form, revision: form_revision, was_used_online }
}

pub fn put_form(
  edit db: State,
  _secretary: Staff,
  id: Str,
  holder_id: Str,
  shares: Shares,
  form: Form?,
) {
  proved require not on_record.was_used_online(db, id, holder_id)
  proved require if form is some(entered) {
    every _, split in entered.votes { split.total() == shares }
  }

  marked = ballot_of(db, id, holder_id, shares)
  if marked.proxy_id != marked.form?.proxy_id { panic("only a form names a proxy offline") }
  db.ballots.put((id, holder_id), Private(holder_id, marked.with_form(form)))
}
