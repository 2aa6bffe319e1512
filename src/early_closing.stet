// Whether every holder has had a fair chance to vote, so that the voting may close before its time.
import server/backend { Now, Staff, User }
import ./access
import ./count
import ./meeting { Meeting }
import ./on_record
import ./state { State }
import ./turnout

pub type Ground = all_voted | no_quorum | warned

// `from` is when a standing warning will allow it.
pub type Ruling = allowed(Ground) | refused(from: Moment?)

pub fn ruling(db: State, secretary: Staff, id: Text, saved: Meeting, now: Now) -> Ruling {
  proved require db.meetings.row(id) is some(held) and identical(saved, held)
  claim succeeds == on_record.may_see(db, id, User.of_staff(secretary))
  claim if succeeds {
    (result is :allowed(_)) == on_record.may_close_early(db, id, saved, now)
  }

  if not has_quorum(db, secretary, id, saved) { return :allowed(:no_quorum) }
  if access.all_have_voted(db, secretary, id, saved) { return :allowed(:all_voted) }
  earliest = saved.may_close_from() else return :refused(none)
  if now >= earliest { :allowed(:warned) } else { :refused(earliest) }
}

pub fn has_quorum(db: State, secretary: Staff, id: Text, saved: Meeting) -> Bool {
  proved require db.meetings.row(id) is some(held) and identical(saved, held)
  claim if succeeds { result == on_record.has_quorum(db, id, saved) }

  lines = turnout.get(User.of_staff(secretary), db, id) else panic("a secretary sees the turnout")
  lines.sum(it => it.shares_present)
    >= count.shares_for_quorum(saved.total_shares(), saved.details.quorum)
}
