// What holders and secretaries read about meetings.
import server/backend { User }
import ./access
import ./meeting { Details, Resolution, Stage }
import ./state { State }

pub data ListedMeeting { key id: Text, details: Details, stage: Stage }

// The newest comes first.
export query list(user: User, db: State) -> List<ListedMeeting> {
  access.meetings(db, user).map(((id, saved)) => {
    ListedMeeting { id, details: saved.details, stage: saved.stage }
  })
}

// The meeting's papers, which are the same for everyone who may see them.
pub data Papers {
  id: Text,
  details: Details,
  stage: Stage,
  revision: Int,
  resolutions: List<Resolution>,
}

export query papers(user: User, db: State, id: Text) -> Papers {
  saved = access.visible_meeting(db, user, id)
  Papers {
    id,
    details: saved.details,
    stage: saved.stage,
    revision: saved.revision,
    resolutions: saved.resolutions,
  }
}
