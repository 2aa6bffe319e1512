// When a ballot changes, whose it is, and what it may hold.
part of state

fn check_ballot_rules(before: State, after: State, edit tx: saved_state.Tx) {
  changes_while_open = tx.keeps_rule(
    "a ballot changes only while the voting is open",
    after.ballots.all_changes(before.ballots, ((id, _), _, _) => {
      before.meetings.get(id) is some(held)
        and held.stage is :open
        and tx.now < held.details.closes_at
    }),
  )
  proved require changes_while_open

  has_registered_shares = tx.keeps_rule(
    "a ballot has the shares that the register gives its holder",
    after.ballots.all_changes(before.ballots, ((id, holder_id), _, new_row) => {
      held = after.meetings.get(id) else return false
      held.register.get(holder_id) is some(holding) and inside(new_row)?.shares == holding.shares
    }),
  )
  proved require has_registered_shares

  only_holder_instructs = tx.keeps_rule(
    "only a holder or their form changes their instructions or proxy",
    after.ballots.all_changes(before.ballots, ((_, holder_id), old_row, new_row) => {
      holder_id == tx.user_id
        or keeps_wishes(inside(old_row), inside(new_row))
        or changes_form(inside(old_row), inside(new_row))
    }),
  )
  proved require only_holder_instructs

  // Any other vote would be in no total, and yet would count toward the quorum.
  votes_are_on_agenda = tx.keeps_rule(
    "a vote is on one of the meeting's resolutions",
    after.ballots.all_changes(before.ballots, ((id, _), old_row, new_row) => {
      after.meetings.read(id, held => keeps_to_agenda(inside(old_row), inside(new_row), held))
        == true
    }),
  )
  proved require votes_are_on_agenda

  // The count couldn't open a ballot that had another owner.
  belongs_to_holder = tx.keeps_rule(
    "a ballot belongs to its holder",
    after.ballots.all_changes(
      before.ballots,
      ((_, holder_id), _, new_row) => new_row?.owner == holder_id,
    ),
  )
  proved require belongs_to_holder
}

fn keeps_to_agenda(old_ballot: read Ballot?, new_ballot: read Ballot?, held: Meeting) -> Bool {
  changed = new_ballot else return true
  changed.instructions.all(
    (id, _) => old_ballot?.instructions.has(id) == true or has_resolution(held, id)
  )
    and changed.proxy_votes.all(
      (id, _) => old_ballot?.proxy_votes.has(id) == true or has_resolution(held, id)
    )
}

fn has_resolution(held: Meeting, id: Str) -> Bool { held.resolutions.any(it => it.id == id) }
