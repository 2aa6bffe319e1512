// Who has taken part in a meeting. Nothing here depends on which way anyone voted.
import server/backend { User }
import ./access
import ./ballot { Ballot }
import ./meeting { Meeting }
import ./on_record
import ./roles { Role }
import ./state { State }

// `directly` and `by_proxy` are how many resolutions the holding was voted on in each way.
pub data Attendance {
  holder_id: Text,
  proxy_id: Text?,
  directly: Int,
  by_proxy: Int,
  shares_present: Int,
  has_form: Bool,
}

pub fn Attendance.new(holder_id: Str, marked: Ballot) -> Attendance {
  Attendance {
    holder_id,
    proxy_id: marked.proxy_id,
    directly: marked.instructions.size,
    by_proxy: marked.proxy_votes.count((id, _) => not marked.instructions.has(id)),
    shares_present: if marked.took_part() { marked.shares } else { 0 },
    has_form: marked.form is not none,
  }
}

pub spec fn Attendance.is_as_saved(self, db: State, id: Text, held: Meeting) -> Bool {
  @proxy_id == on_record.proxy(db, id, @holder_id)
    and @has_form == on_record.has_form(db, id, @holder_id)
    and (@directly, @by_proxy) == on_record.vote_counts(db, id, @holder_id)
    and @shares_present
      == if @directly + @by_proxy > 0 { on_record.shares_of(held, @holder_id) } else { 0 }
}

// Until the voting closes, this is none for everyone but a secretary.
export query get(user: User, db: State, id: Text) -> List<Attendance>? {
  claim succeeds == on_record.may_see(db, id, user)
  claim if succeeds and db.meetings.row(id) is some(held) {
    (result is not none) == (user.role >= Role.secretary.rank() or held.stage is :closed(_))
  }

  // If the voting closed now, the results would have the same figure.
  claim if succeeds and result is some(lines) and db.meetings.row(id) is some(held) {
    lines.map(it => it.holder_id) == held.register.keys()
      and lines.sum(it => it.shares_present) == on_record.shares_present(db, id, held)
  }

  claim if succeeds and result is some(lines) and db.meetings.row(id) is some(held) {
    every line in lines { line.is_as_saved(db, id, held) }
  }

  access.attendance(db, user, id, access.visible_meeting(db, user, id))
}
