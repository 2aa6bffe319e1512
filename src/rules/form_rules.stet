// Who changes a paper form, what it may override, and the record that is kept of that.
part of state

fn check_form_rules(before: State, after: State, edit tx: saved_state.Tx) {
  form_counts_as_entered = tx.keeps_rule(
    "only a secretary changes a form, and it counts as entered",
    after.ballots.all_changes(before.ballots, (_, old_row, new_row) => {
      not changes_form(inside(old_row), inside(new_row))
        or (is_secretary(tx) and follows_form(inside(new_row)))
    }),
  )
  proved require form_counts_as_entered

  online_prevails = tx.keeps_rule(
    "a form never overrides what a holder did online",
    after.ballots.all_changes(before.ballots, (_, old_row, new_row) => {
      respects_online_use(inside(old_row), inside(new_row))
    }),
  )
  proved require online_prevails
}

fn follows_form(new_ballot: read Ballot?) -> Bool {
  changed = new_ballot else return false
  form = changed.form else Form {}
  changed.instructions == form.votes and changed.proxy_id == form.proxy_id
}

// A holder's own change marks their ballot for good, and no form changes on one that's marked.
fn respects_online_use(old_ballot: read Ballot?, new_ballot: read Ballot?) -> Bool {
  was_marked = old_ballot?.was_used_online == true
  if changes_form(old_ballot, new_ballot) { return not was_marked }
  new_ballot?.was_used_online == true or (not was_marked and keeps_wishes(old_ballot, new_ballot))
}

// ## The record of forms

fn check_form_record_rules(before: State, after: State, edit tx: saved_state.Tx) {
  each_change_is_recorded = tx.keeps_rule(
    "each change of a form goes on the record",
    after.ballots.all_changes(before.ballots, ((id, holder_id), old_row, new_row) => {
      not changes_form(inside(old_row), inside(new_row)) or adds_entry(before, after, id, holder_id)
    }),
  )
  proved require each_change_is_recorded

  record_is_never_rewritten = tx.keeps_rule(
    "the record of forms is never rewritten",
    after.form_changes.all_old_rows(before.form_changes, _ => false),
  )
  proved require record_is_never_rewritten

  record_says_who_and_when = tx.keeps_rule(
    "the record of forms says who did it, and when",
    after.form_changes.all_changes(before.form_changes, (_, _, new_row) => {
      entry = new_row else return true
      entry.at == tx.now and entry.secretary_name == (before.names.get(tx.user_id) else "")
    }),
  )
  proved require record_says_who_and_when

  record_has_only_what_was_done = tx.keeps_rule(
    "the record of forms has only what was done",
    after.form_changes.all_changes(before.form_changes, ((id, _), _, new_row) => {
      entry = new_row else return true
      has_happened(before, after, id, entry)
    }),
  )
  proved require record_has_only_what_was_done
}

// Whether the meeting's record has gained an entry for this holder, at its end.
fn adds_entry(before: State, after: State, id: Text, holder_id: Text) -> Bool {
  next = before.form_changes.count_under(id)
  not before.form_changes.has((id, next))
    and after.form_changes.get((id, next))?.holder_id == holder_id
}

// Whether this change did to the holder's form just what the entry says.
fn has_happened(before: State, after: State, id: Text, entry: FormChange) -> Bool {
  old_row = before.ballots.get((id, entry.holder_id))
  new_row = after.ballots.get((id, entry.holder_id))
  (had_one, has_one) = (inside(old_row)?.form is not none, inside(new_row)?.form is not none)
  changes_form(inside(old_row), inside(new_row)) and match entry.action {
    :recorded => not had_one and has_one
    :replaced => had_one and has_one
    :withdrawn => had_one and not has_one
  }
}
