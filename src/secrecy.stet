// Proves that until a meeting closes, nobody but a holder and their proxy can tell which way the
// holding was voted, except that a secretary sees its form. Nothing calls this code. Each proof
// makes the same call on two States that differ only in such votes, and compares the replies,
// including any refusal. Add one for each new export that reads a ballot.
import calls { Seen }
import server/backend { Now, Staff, Tx, User }
import ../share/shares { Choice, Split }
import ./ballot { Form }
import ./early_closing
import ./forms
import ./meeting { Meeting }
import ./meetings
import ./on_record
import ./proxies
import ./results
import ./roles { Role }
import ./state { State }
import ./turnout
import ./voting

// This leaves in view who has a proxy or a form and how many votes they've cast, which a secretary
// may see.
spec fn differ_only_in_secrets(one: State, other: State, user: User) -> Bool {
  identical(one.meetings, other.meetings)
    and identical(one.form_changes, other.form_changes)
    and every id: Text {
      every holder_id: Text {
        if is_secret(one, id, holder_id, user) {
          on_record.proxy(one, id, holder_id) == on_record.proxy(other, id, holder_id)
            and on_record.vote_counts(one, id, holder_id)
              == on_record.vote_counts(other, id, holder_id)
            and on_record.has_form(one, id, holder_id) == on_record.has_form(other, id, holder_id)
            and if user.role >= Role.secretary.rank() { have_same_file(one, other, id, holder_id) }
        } else {
          identical(one.ballots.row((id, holder_id)), other.ballots.row((id, holder_id)))
        }
      }
    }
}

spec fn have_same_file(one: State, other: State, id: Text, holder_id: Text) -> Bool {
  identical(on_record.form(one, id, holder_id), on_record.form(other, id, holder_id))
    and on_record.form_revision(one, id, holder_id) == on_record.form_revision(other, id, holder_id)
    and on_record.was_used_online(one, id, holder_id)
      == on_record.was_used_online(other, id, holder_id)
}

spec fn is_secret(db: State, id: Text, holder_id: Text, user: User) -> Bool {
  holder_id != user.id
    and on_record.proxy(db, id, holder_id) != user.id
    and db.meetings.row(id)?.stage is not some(:closed(_))
}

type Reply<T, E> = sent(T) | refused(E)

fn reply<T: Owned, E: Owned>(call: fn() -> T fails E) -> Reply<T, E> {
  :sent(call() catch refusal { return :refused(refusal) })
}

pub fn in_my_ballot(one: State, other: State, user: User, id: Text) -> ProofOnly<Bool>
    fails nothing {
  proved require differ_only_in_secrets(one, other, user)
  claim result

  first = reply(() => voting.my_ballot(user, one, id))
  second = reply(() => voting.my_ballot(user, other, id))
  proof_only(identical(first, second))
}

pub fn in_carried(one: State, other: State, user: User, id: Text) -> ProofOnly<Bool> fails nothing {
  proved require differ_only_in_secrets(one, other, user)
  claim result

  first = reply(() => proxies.carried(user, one, id))
  second = reply(() => proxies.carried(user, other, id))
  proof_only(identical(first, second))
}

pub fn in_results(one: State, other: State, user: User, id: Text) -> ProofOnly<Bool> fails nothing {
  proved require differ_only_in_secrets(one, other, user)
  claim result

  first = reply(() => results.get(user, one, id))
  second = reply(() => results.get(user, other, id))
  prove if (first, second) is (:sent(some(a)), :sent(some(b))) {
    identical(a.form_changes, b.form_changes)
  }

  prove if (first, second) is (:sent(some(a)), :sent(some(b))) {
    identical(a.decisions, b.decisions)
  }

  proof_only(identical(first, second))
}

pub fn in_turnout(one: State, other: State, user: User, id: Text) -> ProofOnly<Bool> fails nothing {
  proved require differ_only_in_secrets(one, other, user)
  claim result

  first = reply(() => turnout.get(user, one, id))
  second = reply(() => turnout.get(user, other, id))
  proof_only(identical(first, second))
}

pub fn in_papers(one: State, other: State, user: User, now: Now, id: Text) -> ProofOnly<Bool>
    fails nothing {
  proved require differ_only_in_secrets(one, other, user)
  claim result

  first = reply(() => meetings.papers(user, one, now, id))
  second = reply(() => meetings.papers(user, other, now, id))
  proof_only(identical(first, second))
}

// This also leaves in view whether everyone has voted on everything.
pub fn in_ruling(
  one: State,
  other: State,
  secretary: Staff,
  now: Now,
  id: Text,
  saved: Meeting,
) -> ProofOnly<Bool> fails nothing {
  proved require differ_only_in_secrets(one, other, User.of_staff(secretary))
  proved require one.meetings.row(id) is some(held) and identical(saved, held)
  proved require on_record.all_have_voted(one, id, saved)
    == on_record.all_have_voted(other, id, saved)
  claim result

  first = reply(() => early_closing.ruling(one, secretary, id, saved, now))
  second = reply(() => early_closing.ruling(other, secretary, id, saved, now))
  proof_only(identical(first, second))
}

pub fn in_form(
  one: State,
  other: State,
  secretary: Staff,
  id: Text,
  holder_id: Text,
) -> ProofOnly<Bool> fails nothing {
  proved require differ_only_in_secrets(one, other, User.of_staff(secretary))
  proved require secretary.role >= Role.secretary.rank()
  claim result

  first = reply(() => forms.get(secretary, one, id, holder_id))
  second = reply(() => forms.get(secretary, other, id, holder_id))
  proof_only(identical(first, second))
}

pub fn in_saving_a_form(
  edit one: State,
  edit other: State,
  edit tx: Tx,
  edit same_tx: Tx,
  secretary: Staff,
  id: Text,
  holder_id: Text,
  seen: Seen<Int>,
  form: Form?,
) -> ProofOnly<Bool> fails nothing {
  proved require differ_only_in_secrets(one, other, User.of_staff(secretary))
  proved require secretary.role >= Role.secretary.rank() and identical(tx, same_tx)
  claim result

  first = reply(() => forms.save(secretary, edit one, edit tx, id, holder_id, seen, form))
  second = reply(() => forms.save(secretary, edit other, edit same_tx, id, holder_id, seen, form))
  prove (first is :sent(_)) == (second is :sent(_))
  proof_only(identical(first, second))
}

pub fn in_a_press_for_all(
  edit one: State,
  edit other: State,
  edit tx: Tx,
  edit same_tx: Tx,
  user: User,
  id: Text,
  item: Text,
  choice: Choice?,
) -> ProofOnly<Bool> fails nothing {
  proved require differ_only_in_secrets(one, other, user) and identical(tx, same_tx)
  claim result

  prove every holder_id: Text {
    on_record.carries(one, id, user.id, holder_id)
      == on_record.carries(other, id, user.id, holder_id)
  }

  first = reply(() => proxies.cast_for_all(user, edit one, edit tx, id, item, choice))
  second = reply(() => proxies.cast_for_all(user, edit other, edit same_tx, id, item, choice))
  prove (first is :sent(_)) == (second is :sent(_))
  proof_only(identical(first, second))
}

// Each other mutation that reads a ballot. Its `seen` could otherwise be used to try a guess at a
// vote.
pub type Change =
  | own_vote(resolution_id: Text, seen: Seen<Split?>, vote: Split?)
  | proxy_vote(holder_id: Text, resolution_id: Text, seen: Seen<Split?>, vote: Split?)
  | appointment(seen: Seen<Text?>, proxy_id: Text?)

fn send(edit db: State, edit tx: Tx, user: User, id: Text, change: Change) {
  match change {
    :own_vote(item, seen, vote) => voting.cast(user, edit db, edit tx, id, item, seen, vote)
    :proxy_vote(holder_id, item, seen, vote) =>
      proxies.cast(user, edit db, edit tx, id, holder_id, item, seen, vote)
    :appointment(seen, proxy_id) => proxies.appoint(user, edit db, edit tx, id, seen, proxy_id)
  }
}

pub fn in_a_change(
  edit one: State,
  edit other: State,
  edit tx: Tx,
  edit same_tx: Tx,
  user: User,
  id: Text,
  change: Change,
) -> ProofOnly<Bool> fails nothing {
  proved require differ_only_in_secrets(one, other, user) and identical(tx, same_tx)
  claim result

  first = reply(() => send(edit one, edit tx, user, id, change))
  second = reply(() => send(edit other, edit same_tx, user, id, change))
  proof_only(identical(first, second))
}
