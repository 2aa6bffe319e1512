// Who may see and do what. Queries and mutations get their rows from these functions, and don't
// test the user themselves.
import calls
import server/backend { Staff, User }
import ./meeting { Meeting }
import ./roles
import ./state { State }

// ## Meetings

// A stranger is told this too, so they can't find out which meetings exist.
const no_such_meeting = "There's no such meeting, or you aren't on its register."

fn may_see(user: User, saved: Meeting) -> Bool {
  roles.is_secretary(user.role) or (saved.stage is not :draft and saved.register.has(user.id))
}

// The meetings that the user may see, with their ids, newest first.
pub fn meetings(db: State, user: User) -> List<(Text, Meeting)> {
  db.meetings.all().reversed().to_list().filter(((_, saved)) => may_see(user, saved))
}

pub fn visible_meeting(db: State, user: User, id: Str) -> Meeting {
  if db.meetings.get(id) is some(saved) and may_see(user, saved) { return saved }
  fail calls.not_found(no_such_meeting)
}

pub fn any_meeting(db: State, _secretary: Staff, id: Str) -> Meeting {
  db.meetings.get(id) else fail calls.not_found("That meeting has been deleted.")
}

// A meeting that can still be edited.
pub fn draft(db: State, secretary: Staff, id: Str) -> Meeting {
  saved = any_meeting(db, secretary, id)
  if saved.stage is not :draft {
    fail calls.forbidden("The voting has already been opened, so this meeting can't be changed.")
  }

  saved
}

pub fn check_voting_is_open(saved: Meeting, now: Moment) {
  if saved.stage is :draft { fail calls.forbidden("The voting hasn't opened yet.") }
  if not saved.takes_votes(now) { fail calls.forbidden("The voting has closed.") }
}
