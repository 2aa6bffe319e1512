// What the saved rows say, for claims to compare the exports with. None of this is built, and it
// calls none of the code that it judges, so that one slip can't change both.
import server/backend { User }
import server/private_rows
import ../share/shares { Choice, Shares, Split }
import ./ballot { Ballot, Form }
import ./meeting { Meeting }
import ./roles { Role }
import ./state { State }

// In each of these, `id` is the meeting's.

pub spec fn is_holder(db: State, id: Text, user_id: Text) -> Bool {
  db.meetings.row(id) is some(held) and held.register.has(user_id)
}

pub spec fn is_paper_holder(db: State, id: Text, holder_id: Text) -> Bool {
  db.meetings.row(id) is some(held) and held.paper_holders.has(holder_id)
}

pub spec fn may_see(db: State, id: Text, user: User) -> Bool {
  db.meetings.row(id) is some(held)
    and (user.role >= Role.secretary.rank()
      or (held.stage is not :draft and held.register.has(user.id)))
}

pub spec fn is_open(db: State, id: Text, now: Moment) -> Bool {
  db.meetings.row(id) is some(held) and held.stage is :open and now < held.details.closes_at
}

// Whether a vote, or a withdrawal, is on one of the meeting's resolutions and places a whole
// holding.
pub spec fn fits(db: State, id: Text, holder_id: Text, resolution_id: Text, vote: Split?) -> Bool {
  db.meetings.row(id) is some(held)
    and held.register.get(holder_id) is some(holding)
    and held.resolutions.any(it => it.id == resolution_id)
    and if vote is some(split) {
      split.in_favor + split.against + split.abstain == holding.shares
    }
}

spec fn ballot(db: State, id: Text, holder_id: Text) -> Ballot? {
  stored = try db.ballots.row((id, holder_id))
  try stored.read(private_rows.read_as(stored.owner))
}

pub spec fn ballot_or_blank(db: State, id: Text, holder_id: Text, shares: Shares) -> Ballot {
  ballot(db, id, holder_id) else Ballot { shares, was_used_online: false }
}

pub spec fn registered_ballot(db: State, id: Text, held: Meeting, holder_id: Text) -> Ballot? {
  ballot_or_blank(db, id, holder_id, (try held.register.get(holder_id)).shares)
}

// Whether a holder's ballot is saved as theirs, with the shares that the register gives them.
pub spec fn has_own_ballot(db: State, id: Text, holder_id: Text) -> Bool {
  db.meetings.row(id) is some(held)
    and db.ballots.row((id, holder_id))?.owner == holder_id
    and ballot(db, id, holder_id) is some(marked)
    and marked.shares == shares_of(held, holder_id)
}

pub spec fn proxy(db: State, id: Text, holder_id: Text) -> Text? {
  (try ballot(db, id, holder_id)).proxy_id
}

pub spec fn instruction(db: State, id: Text, holder_id: Text, resolution_id: Text) -> Split? {
  try (try ballot(db, id, holder_id)).instructions.get(resolution_id)
}

pub spec fn proxy_vote(db: State, id: Text, holder_id: Text, resolution_id: Text) -> Split? {
  try (try ballot(db, id, holder_id)).proxy_votes.get(resolution_id)
}

// The vote that counts: the holder's own if they gave one, and otherwise their proxy's.
pub spec fn vote(db: State, id: Text, holder_id: Text, resolution_id: Text) -> Split? {
  if instruction(db, id, holder_id, resolution_id) is some(own) { return own }
  proxy_vote(db, id, holder_id, resolution_id)
}

// Whether a holder may newly name this proxy, if their account isn't disabled.
pub spec fn can_serve(db: State, id: Text, holder_id: Text, proxy_id: Text) -> Bool {
  proxy_id != holder_id and is_holder(db, id, proxy_id) and not is_paper_holder(db, id, proxy_id)
}

// Whether the meetings are as they were, and so is every ballot but this holder's.
pub spec fn differs_only_in_ballot(db: State, was: State, id: Text, holder_id: Text) -> Bool {
  identical(db.meetings, was.meetings) and every other: (Text, Text) {
    other == (id, holder_id) or identical(db.ballots.row(other), was.ballots.row(other))
  }
}

// The same, and that on this holder's ballot, only the one resolution may have changed.
pub spec fn differs_only_in_vote(
  db: State,
  was: State,
  id: Text,
  holder_id: Text,
  resolution_id: Text,
) -> Bool {
  differs_only_in_ballot(db, was, id, holder_id)
    and proxy(db, id, holder_id) == proxy(was, id, holder_id)
    and every other: Text {
      if other != resolution_id {
        instruction(db, id, holder_id, other) == instruction(was, id, holder_id, other)
          and proxy_vote(db, id, holder_id, other) == proxy_vote(was, id, holder_id, other)
      }
    }
}

// ## A proxy's press for all

pub spec fn has_resolution(db: State, id: Text, resolution_id: Text) -> Bool {
  db.meetings.row(id) is some(held) and held.resolutions.any(it => it.id == resolution_id)
}

pub spec fn carries(db: State, id: Text, proxy_id: Text, holder_id: Text) -> Bool {
  is_holder(db, id, holder_id) and proxy(db, id, holder_id) == proxy_id
}

pub spec fn decides(
  db: State,
  id: Text,
  proxy_id: Text,
  holder_id: Text,
  resolution_id: Text,
) -> Bool {
  carries(db, id, proxy_id, holder_id) and instruction(db, id, holder_id, resolution_id) is none
}

// Whether a holder's ballot is as it was, except that on one resolution, their proxy's vote has all
// of their shares under `choice`, or is gone if that's none.
pub spec fn follows_press(
  db: State,
  was: State,
  id: Text,
  holder_id: Text,
  resolution_id: Text,
  choice: Choice?,
) -> Bool {
  (some(before), some(after)) =
    (ballot(was, id, holder_id), ballot(db, id, holder_id)) else return false
  has_own_ballot(db, id, holder_id)
    and identical(after, Ballot { ..before, proxy_votes: after.proxy_votes })
    and after.proxy_votes.get(resolution_id) == match choice {
      some(:in_favor) => some(Split { in_favor: after.shares })
      some(:against) => some(Split { against: after.shares })
      some(:abstain) => some(Split { abstain: after.shares })
      none => none
    }
    and every other: Text {
      other == resolution_id or after.proxy_votes.get(other) == before.proxy_votes.get(other)
    }
}

// ## Paper forms

pub spec fn form(db: State, id: Text, holder_id: Text) -> Form? {
  (try ballot(db, id, holder_id)).form
}

pub spec fn has_form(db: State, id: Text, holder_id: Text) -> Bool {
  form(db, id, holder_id) is not none
}

pub spec fn form_revision(db: State, id: Text, holder_id: Text) -> Int {
  ballot(db, id, holder_id)?.form_revision else 0
}

pub spec fn was_used_online(db: State, id: Text, holder_id: Text) -> Bool {
  ballot(db, id, holder_id) is some(marked) and marked.was_used_online
}

pub spec fn is_from_form(db: State, id: Text, holder_id: Text, resolution_id: Text) -> Bool {
  ballot(db, id, holder_id) is some(marked) and marked.instructions_from_form.has(resolution_id)
}

pub spec fn is_proxy_from_form(db: State, id: Text, holder_id: Text) -> Bool {
  ballot(db, id, holder_id) is some(marked) and marked.is_proxy_from_form
}

// Whether a holder's form is as it was, and so is the record of forms.
pub spec fn keeps_form(db: State, was: State, id: Text, holder_id: Text) -> Bool {
  identical(db.form_changes, was.form_changes)
    and identical(form(db, id, holder_id), form(was, id, holder_id))
    and form_revision(db, id, holder_id) == form_revision(was, id, holder_id)
}

// ## The count

// A holding takes part if it has a vote on anything, even to abstain.
pub spec fn took_part(db: State, id: Text, holder_id: Text) -> Bool {
  any resolution_id: Text { vote(db, id, holder_id, resolution_id) is not none }
}

// How many resolutions a holding was voted on by its holder, and how many by their proxy.
pub spec fn vote_counts(db: State, id: Text, holder_id: Text) -> (Int, Int) {
  marked = ballot(db, id, holder_id) else return (0, 0)
  (
    marked.instructions.size,
    marked.proxy_votes.count((item, _) => not marked.instructions.has(item)),
  )
}

// Each of these goes once through the register of `held`, the meeting that's saved under `id`.

pub spec fn shares_present(db: State, id: Text, held: Meeting) -> Int {
  held.register.keys()
    .sum(holder_id => if took_part(db, id, holder_id) { shares_of(held, holder_id) } else { 0 })
}

pub spec fn shares_for(db: State, id: Text, held: Meeting, resolution_id: Text) -> Int {
  held.register.keys().sum(holder_id => vote(db, id, holder_id, resolution_id)?.in_favor else 0)
}

pub spec fn shares_against(db: State, id: Text, held: Meeting, resolution_id: Text) -> Int {
  held.register.keys().sum(holder_id => vote(db, id, holder_id, resolution_id)?.against else 0)
}

pub spec fn shares_abstaining(db: State, id: Text, held: Meeting, resolution_id: Text) -> Int {
  held.register.keys().sum(holder_id => vote(db, id, holder_id, resolution_id)?.abstain else 0)
}

pub spec fn shares_of(held: Meeting, holder_id: Text) -> Int {
  held.register.get(holder_id)?.shares else 0
}

// ## Closing early

pub spec fn has_quorum(db: State, id: Text, held: Meeting) -> Bool {
  100 * shares_present(db, id, held)
    >= held.details.quorum * held.register.values().sum(it => it.shares)
}

pub spec fn all_have_voted(db: State, id: Text, held: Meeting) -> Bool {
  every holder_id, _ in held.register {
    every resolution in held.resolutions { vote(db, id, holder_id, resolution.id) is not none }
  }
}

pub spec fn an_account_has_form(db: State, id: Text, held: Meeting) -> Bool {
  any holder_id in held.register.keys() {
    not held.paper_holders.has(holder_id) and has_form(db, id, holder_id)
  }
}

pub spec fn a_form_is_missing(db: State, id: Text, held: Meeting) -> Bool {
  any holder_id in held.register.keys() {
    held.paper_holders.has(holder_id) and not has_form(db, id, holder_id)
  }
}

pub spec fn may_close_early(db: State, id: Text, held: Meeting, now: Moment) -> Bool {
  (all_have_voted(db, id, held) and not an_account_has_form(db, id, held))
    or not has_quorum(db, id, held)
    or (held.warned_at is some(at) and now - at >= 24h and not a_form_is_missing(db, id, held))
}

// ## Disabled holders

// Whether a meeting is as it was, except that if `is_named`, its record names this holder too.
pub spec fn differs_only_in_record(
  db: State,
  was: State,
  id: Text,
  holder_id: Text,
  is_named: Bool,
) -> Bool {
  (some(before), some(after)) = (was.meetings.row(id), db.meetings.row(id)) else return false
  identical(after, Meeting { ..before, disabled_holders: after.disabled_holders })
    and every other: Text {
      after.disabled_holders.has(other)
        == (before.disabled_holders.has(other)
          or (is_named and other == holder_id and before.register.has(holder_id)))
    }
}
