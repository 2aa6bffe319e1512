// Who may be a proxy, and whose the votes are that they cast.
part of state

fn check_proxy_rules(before: State, after: State, edit tx: saved_state.Tx) {
  only_named_proxy_votes = tx.keeps_rule(
    "only the proxy whom a holder named votes for them",
    after.ballots.all_changes(before.ballots, ((_, holder_id), old_row, new_row) => {
      holder_id == tx.user_id
        or inside(old_row)?.proxy_id == tx.user_id
        or changes_form(inside(old_row), inside(new_row))
    }),
  )
  proved require only_named_proxy_votes

  proxy_votes_are_unforged = tx.keeps_rule(
    "not even a holder can vote in their proxy's name",
    after.ballots.all_changes(before.ballots, (_, old_row, new_row) => {
      inside(old_row)?.proxy_id == tx.user_id
        or adds_no_proxy_vote(inside(old_row), inside(new_row))
    }),
  )
  proved require proxy_votes_are_unforged

  votes_go_with_proxy = tx.keeps_rule(
    "a proxy's votes go when they do",
    after.ballots.all_changes(before.ballots, (_, old_row, new_row) => {
      changed = inside(new_row) else return true
      changed.proxy_id == inside(old_row)?.proxy_id or changed.proxy_votes.size == 0
    }),
  )
  proved require votes_go_with_proxy

  proxy_is_another_holder = tx.keeps_rule(
    "a proxy is another holder on the same register, with an account",
    after.ballots.all_changes(before.ballots, ((id, holder_id), old_row, new_row) => {
      named = inside(new_row)?.proxy_id else return true
      inside(old_row)?.proxy_id == named
        or (named != holder_id
          and after.meetings.read(id, held => has_account(held, named)) == true)
    }),
  )
  proved require proxy_is_another_holder
}

fn adds_no_proxy_vote(old_ballot: read Ballot?, new_ballot: read Ballot?) -> Bool {
  changed = new_ballot else return true
  changed.proxy_votes.all((id, vote) => old_ballot is some(was) and was.proxy_votes.get(id) == vote)
}

fn has_account(held: Meeting, holder_id: Str) -> Bool {
  held.register.has(holder_id) and not held.paper_holders.has(holder_id)
}
