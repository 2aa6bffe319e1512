// The list of meetings.
import server/backend { User }
import ./access
import ./meeting { Details, Stage }
import ./state { State }

pub data ListedMeeting { key id: Text, details: Details, stage: Stage }

// The newest comes first.
export query list(user: User, db: State) -> List<ListedMeeting> {
  access.meetings(db, user).map(((id, saved)) => {
    ListedMeeting { id, details: saved.details, stage: saved.stage }
  })
}
