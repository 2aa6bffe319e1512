// Whether every holder has had a fair chance to vote, so that the voting may close before its time.
import server/backend { Now, Staff, User }
import ./access
import ./count
import ./meeting { Meeting }
import ./on_record
import ./state { State }
import ./turnout { Attendance }

pub type Ground = all_voted | no_quorum | warned

pub type Warning = not_given | running(until: Moment) | has_stood

pub data Obstacles {
  warning: Warning,
  formless_ids: List<Text>,     // the paper holders with no form, whom a warning can't reach
  has_account_with_form: Bool,  // Such a holder needs time to object.
}

pub type Ruling = allowed(Ground) | refused(Obstacles)

pub fn ruling(db: State, secretary: Staff, id: Text, saved: Meeting, now: Now) -> Ruling {
  proved require db.meetings.row(id) is some(held) and identical(saved, held)
  claim succeeds == on_record.may_see(db, id, User.of_staff(secretary))
  claim if succeeds {
    (result is :allowed(_)) == on_record.may_close_early(db, id, saved, now)
  }

  lines = turnout.get(User.of_staff(secretary), db, id) else panic("a secretary sees the turnout")
  if not makes_quorum(saved, lines) { return :allowed(:no_quorum) }

  has_account_with_form = lines.any(it => it.has_form and not saved.paper_holders.has(it.holder_id))
  if not has_account_with_form and access.all_have_voted(db, secretary, id, saved) {
    return :allowed(:all_voted)
  }

  warning = warning_at(saved, now)
  formless_ids = lines
    .filter(it => saved.paper_holders.has(it.holder_id) and not it.has_form)
    .map(it => copy it.holder_id)
  if warning is :has_stood and formless_ids.is_empty() { return :allowed(:warned) }
  :refused(Obstacles { warning, formless_ids, has_account_with_form })
}

fn warning_at(saved: Meeting, now: Moment) -> Warning {
  earliest = saved.may_close_from() else return :not_given
  if now >= earliest { :has_stood } else { :running(earliest) }
}

pub fn has_quorum(db: State, secretary: Staff, id: Text, saved: Meeting) -> Bool {
  proved require db.meetings.row(id) is some(held) and identical(saved, held)
  claim if succeeds { result == on_record.has_quorum(db, id, saved) }

  lines = turnout.get(User.of_staff(secretary), db, id) else panic("a secretary sees the turnout")
  makes_quorum(saved, lines)
}

fn makes_quorum(saved: Meeting, lines: [Attendance]) -> Bool {
  lines.sum(it => it.shares_present)
    >= count.shares_for_quorum(saved.total_shares(), saved.details.quorum)
}
