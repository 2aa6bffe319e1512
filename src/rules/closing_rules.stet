// When a meeting may close early, and what it records of its closing, warning and extension.
part of state

fn check_closing_rules(before: State, after: State, edit tx: saved_state.Tx) {
  // The results go by this time to say that the voting was closed early.
  has_ending_time = tx.keeps_rule(
    "a closed meeting has the time that its voting ended",
    after.meetings.all_changes(before.meetings, (_, _, new_row) => {
      changed = new_row else return true
      :closed(at) = changed.stage else return true
      at == if tx.now < changed.details.closes_at { tx.now } else { changed.details.closes_at }
    }),
  )
  proved require has_ending_time

  closes_early_on_a_ground = tx.keeps_rule(
    "nothing passes early without every vote, or a day's warning",
    after.meetings.all_changes(before.meetings, (id, old_row, new_row) => {
      (some(was), some(changed)) = (old_row, new_row) else return true
      changed.stage is not :closed(_)
        or tx.now >= was.details.closes_at
        or (was.warned_at is some(at)
          and at <= tx.now - 24h
          and paper_holders_have_forms(after, id, was))
        or lacks_quorum(after, id, was)
        or (is_fully_voted(after, id, was) and only_paper_holders_have_forms(after, id, was))
    }),
  )
  proved require closes_early_on_a_ground

  warning_stands_until_extended = tx.keeps_rule(
    "a warning stands from when it's given until an extension",
    after.meetings.all_changes(before.meetings, (_, old_row, new_row) => {
      changed = new_row else return true
      was = old_row else return changed.warned_at is none
      if is_extension(was, changed) { return changed.warned_at is none }
      changed.warned_at == was.warned_at
        or (was.stage is :open and was.warned_at is none and changed.warned_at == tx.now)
    }),
  )
  proved require warning_stands_until_extended

  keeps_first_closing_time = tx.keeps_rule(
    "an extended meeting keeps its first closing time",
    after.meetings.all_changes(before.meetings, (_, old_row, new_row) => {
      changed = new_row else return true
      was = old_row else return changed.extended_from is none
      if is_extension(was, changed) and was.extended_from is none {
        return changed.extended_from == was.details.closes_at
      }

      changed.extended_from == was.extended_from
    }),
  )
  proved require keeps_first_closing_time
}

fn is_extension(was: Meeting, changed: Meeting) -> Bool {
  was.stage is :open and changed.details.closes_at != was.details.closes_at
}

// ## The grounds for closing early

fn lacks_quorum(db: State, id: Text, held: Meeting) -> Bool {
  claim result == not on_record.has_quorum(db, id, held)

  present = held.register.keys().sum(holder_id => {
    if has_voted(db, id, holder_id) { held.register.get(holder_id)?.shares else 0 } else { 0 }
  })

  100 * present < held.details.quorum * held.register.values().sum(it => it.shares)
}

fn has_voted(db: State, id: Text, holder_id: Text) -> Bool {
  claim result == on_record.took_part(db, id, holder_id)

  row = db.ballots.get((id, holder_id))
  inside(row) is some(marked) and (marked.instructions.size > 0 or marked.proxy_votes.size > 0)
}

fn is_fully_voted(db: State, id: Text, held: Meeting) -> Bool {
  claim result == on_record.all_have_voted(db, id, held)

  held.register.all((holder_id, _) => {
    row = db.ballots.get((id, holder_id))
    held.resolutions.all(it => {
      inside(row) is some(marked)
        and (marked.instructions.has(it.id) or marked.proxy_votes.has(it.id))
    })
  })
}

fn paper_holders_have_forms(db: State, id: Text, held: Meeting) -> Bool {
  claim result == not on_record.a_form_is_missing(db, id, held)

  held.register.all(
    (holder_id, _) => not held.paper_holders.has(holder_id) or has_form(db, id, holder_id)
  )
}

fn only_paper_holders_have_forms(db: State, id: Text, held: Meeting) -> Bool {
  claim result == not on_record.an_account_has_form(db, id, held)

  held.register.all(
    (holder_id, _) => held.paper_holders.has(holder_id) or not has_form(db, id, holder_id)
  )
}

fn has_form(db: State, id: Text, holder_id: Text) -> Bool {
  row = db.ballots.get((id, holder_id))
  inside(row)?.form is not none
}
