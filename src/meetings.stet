// What holders and secretaries read about meetings.
import server/backend { Now, User }
import server/private_rows
import ./access
import ./count
import ./meeting { Details, Holding, Meeting, Resolution, Stage }
import ./on_record
import ./proxies
import ./results
import ./standing { Standing }
import ./state { State }
import ./voting

pub data ListedMeeting {
  key id: Text,
  details: Details,
  stage: Stage,
  holder_count: Int,
  resolution_count: Int,
  standing: Standing,
}

// The newest comes first.
export query list(user: User, db: State) -> List<ListedMeeting> {
  // It opens ballots only through queries that secrecy.stet covers.
  claim never uses private_rows.read_as except [results.get, voting.my_ballot, proxies.carried]

  access.meetings(db, user).map(((id, saved)) => {
    ListedMeeting {
      id,
      details: saved.details,
      stage: saved.stage,
      holder_count: saved.register.size,
      resolution_count: saved.resolutions.size,
      standing: standing.of(db, user, id, saved),
    }
  })
}

pub data Holder { key id: Text, holding: Holding, is_on_paper: Bool }

// The meeting's papers, which are the same for everyone who may see them.
pub data Papers {
  id: Text,
  details: Details,
  stage: Stage,
  revision: Int,
  resolutions: List<Resolution>,
  holders: List<Holder>,
  total_shares: Int,
  quorum_shares: Int,
  obstacle: Text?,          // what keeps a draft from being opened
  may_close_from: Moment?,  // if the holders have been warned
}

export query papers(user: User, db: State, now: Now, id: Text) -> Papers {
  claim succeeds == on_record.may_see(db, id, user)

  // A vote and a proxy are chosen by their words and sent by their id, so each pair has to be
  // right.
  claim if succeeds and db.meetings.row(id) is some(held) {
    result.id == id
      and result.details == held.details
      and result.stage == held.stage
      and result.resolutions == held.resolutions
      and result.holders.map(it => it.id) == held.register.keys()
      and every holder in result.holders {
        held.register.get(holder.id) == holder.holding
          and holder.is_on_paper == held.paper_holders.has(holder.id)
      }
  }

  claim if succeeds and db.meetings.row(id) is some(held) {
    result.may_close_from == held.warned_at.map(at => at + 24h)
  }

  // The results are shown and printed against these two figures.
  claim if succeeds and db.meetings.row(id) is some(held) {
    result.total_shares == held.register.values().sum(it => it.shares) and every present: Int {
      (present >= result.quorum_shares)
        == (100 * present >= held.details.quorum * result.total_shares)
    }
  }

  saved = access.visible_meeting(db, user, id)
  Meeting { details, stage, resolutions, register, revision, .. } = saved
  holders = register.map((holder_id, holding) => {
    Holder { id: holder_id, holding, is_on_paper: saved.paper_holders.has(holder_id) }
  })

  total_shares = saved.total_shares()
  quorum_shares = count.shares_for_quorum(total_shares, details.quorum)
  obstacle = if stage is :draft { saved.obstacle_to_opening(now) } else { none }
  Papers {
    id,
    details,
    stage,
    revision,
    resolutions,
    holders,
    total_shares,
    quorum_shares,
    obstacle,
    may_close_from: saved.may_close_from(),
  }
}
