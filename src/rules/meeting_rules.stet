// How a meeting opens, and what is fixed from then on.
part of state

fn check_meeting_rules(before: State, after: State, edit tx: saved_state.Tx) {
  terms_are_fixed = tx.keeps_rule(
    "once a meeting has opened, its terms are fixed",
    after.meetings.all_changes(before.meetings, (_, old_row, new_row) => {
      was = old_row else return true
      was.stage is :draft or (new_row is some(changed) and keeps_terms(was, changed, tx.now))
    }),
  )
  proved require terms_are_fixed

  closed_is_final = tx.keeps_rule(
    "a closed meeting never changes",
    after.meetings.all_old_rows(before.meetings, was => was.stage is not :closed(_)),
  )
  proved require closed_is_final

  opens_when_ready = tx.keeps_rule(
    "a draft can only open, and only when it's ready",
    after.meetings.all_changes(before.meetings, (_, old_row, new_row) => {
      changed = new_row else return true
      if old_row is some(was) and was.stage is not :draft { return true }
      changed.stage is :draft or (changed.stage is :open and is_ready_to_open(changed, tx.now))
    }),
  )
  proved require opens_when_ready

  has_opening_time = tx.keeps_rule(
    "a meeting has the time that it opened, for good",
    after.meetings.all_changes(before.meetings, (_, old_row, new_row) => {
      changed = new_row else return true
      if old_row is some(was) and was.stage is not :draft {
        return changed.opened_at == was.opened_at
      }

      changed.stage is :draft or changed.opened_at == tx.now
    }),
  )
  proved require has_opening_time

  // An email has four digits for the year. A time that an earlier release took may stay, so long
  // as it isn't announced.
  closes_by_year_9999 = tx.keeps_rule(
    "no closing time after the year 9999 is set or announced",
    after.meetings.all_changes(before.meetings, (_, old_row, new_row) => {
      changed = new_row else return true
      changed.details.closes_at < start_of_year_10000
        or (old_row is some(was)
          and was.details.closes_at == changed.details.closes_at
          and not (was.stage is :draft and changed.stage is :open))
    }),
  )
  proved require closes_by_year_9999
}

const start_of_year_10000 = Moment.from_seconds(253_402_300_800)

// All that can happen to an open meeting is that it closes, or is given longer while it's running.
fn keeps_terms(was: Meeting, changed: Meeting, now: Moment) -> Bool {
  due = was.details.closes_at
  changed.stage is not :draft
    and changed.register == was.register
    and changed.paper_holders == was.paper_holders
    and changed.resolutions == was.resolutions
    and Details { ..changed.details, closes_at: due } == was.details
    and (changed.details.closes_at == due or now < due < changed.details.closes_at)
}

fn is_ready_to_open(held: Meeting, now: Moment) -> Bool {
  held.register.size > 0 and held.resolutions.size > 0 and now < held.details.closes_at
}
