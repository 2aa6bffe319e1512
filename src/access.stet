// Who may see and do what. Queries and mutations get their rows from these functions, and don't
// test the user themselves.
import server/backend { User }
import ./meeting { Meeting }
import ./roles
import ./state { State }

// The meetings that the user may see, with their ids, newest first.
pub fn meetings(db: State, user: User) -> List<(Text, Meeting)> {
  if roles.is_secretary(user.role) { db.meetings.all().reversed().to_list() } else { [] }
}
