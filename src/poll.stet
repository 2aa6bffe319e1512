// Opening a meeting's voting, extending it, warning that it may close, and closing it.
import calls { Edit, Seen }
import server/backend { Now, Staff, Tx }
import server/jobs
import server/private_rows
import ../share/closing_time
import ./access
import ./disabling
import ./early_closing { Obstacles, Ruling }
import ./meeting { Meeting }
import ./notices
import ./on_record
import ./people
import ./roles { Role }
import ./state { database, State }
import ./turnout

export mutation open(secretary: Staff, edit db: State, edit tx: Tx, id: Text, revision: Seen<Int>) {
  draft = access.draft(db, secretary, id)
  revision.check_unchanged(draft.revision)
  if draft.obstacle_to_opening(tx.now) is some(reason) { fail calls.invalid(reason) }
  db.meetings.put(id, Meeting { ..draft, stage: :open, opened_at: tx.now })
  for holder_id, _ in draft.register {
    if draft.paper_holders.has(holder_id) { continue }
    people.renew_invitation(secretary, edit db, edit tx, holder_id)
    if tx.members.get(holder_id)?.disabled == true { notices.tell_disabled(edit tx, id, holder_id) }
  }

  notices.tell_holders(edit tx, id, draft, :opened)
}

export mutation extend(
  secretary: Staff,
  edit db: State,
  edit tx: Tx,
  id: Text,
  change: Edit<Moment>,
) -> Moment {
  var saved = access.any_meeting(db, secretary, id)
  access.check_voting_is_open(saved, tx.now)
  closes_at = change.over(saved.details.closes_at)
  if closes_at < saved.details.closes_at {
    fail calls.invalid("Holders have been told the closing time, so it can only be put later.")
  }

  if closing_time.is_too_far(closes_at) { fail calls.invalid(closing_time.too_far) }
  if closes_at == saved.details.closes_at { return closes_at }
  if saved.extended_from is none { saved.extended_from = saved.details.closes_at }
  saved.details.closes_at = closes_at
  saved.warned_at = none
  db.meetings.put(id, saved)
  notices.tell_holders(edit tx, id, saved, :extended(closes_at))
  closes_at
}

// Tells the holders that in 24 hours, the voting may be closed without waiting for them.
export mutation warn(secretary: Staff, edit db: State, edit tx: Tx, id: Text) {
  var saved = access.any_meeting(db, secretary, id)
  access.check_voting_is_open(saved, tx.now)
  if not saved.has_time_to_warn(tx.now) {
    fail calls.invalid("The voting closes within 24 hours anyway, so it's too late for a warning.")
  }

  if saved.warned_at is not none { return }
  saved.warned_at = tx.now
  db.meetings.put(id, saved)
  notices.tell_holders(edit tx, id, saved, :warned(tx.now + meeting.warning_period))
}

pub data Choices { closing: Ruling, may_warn: Bool }

// What a secretary can do now, or none if the voting isn't open. Time alone can change that, so
// this takes no `db`, which has the page ask again every two seconds.
export query choices(secretary: Staff, now: Now, id: Text) -> Choices? {
  claim never uses private_rows.read_as except [early_closing.ruling]

  db = database.state()
  saved = access.any_meeting(db, secretary, id)
  if not saved.takes_votes(now) { return none }
  Choices {
    closing: early_closing.ruling(db, secretary, id, saved, now),
    may_warn: saved.warned_at is none and saved.has_time_to_warn(now),
  }
}

// Closes the voting before its time. `due` and `had_quorum` are what the secretary was shown.
export mutation close(
  secretary: Staff,
  edit db: State,
  edit tx: Tx,
  id: Text,
  due: Seen<Moment>,
  had_quorum: Bool,
) {
  // It's accepted exactly when there's a ground for it, and what the secretary confirmed holds.
  claim if secretary.role >= Role.secretary.rank() {
    succeeds
      == (on_record.is_open(old db, id, old tx.now)
        and (old db).meetings.row(id) is some(held)
        and due.value == held.details.closes_at
        and (not had_quorum or on_record.has_quorum(old db, id, held))
        and on_record.may_close_early(old db, id, held, old tx.now))
  }

  // A secretary who closes the voting because they saw a quorum never voids the meeting.
  claim if succeeds and had_quorum and (old db).meetings.row(id) is some(held) {
    identical(db.ballots, old db.ballots)
      and 100 * on_record.shares_present(old db, id, held)
        >= held.details.quorum * held.register.values().sum(it => it.shares)
  }

  // It opens ballots only through functions that secrecy.stet covers.
  claim never uses private_rows.read_as except [turnout.get, early_closing.ruling]

  saved = access.any_meeting(db, secretary, id)
  access.check_voting_is_open(saved, tx.now)
  due.check_unchanged(
    saved.details.closes_at,
    message: "The voting has just been extended, so it's still open.",
  )
  if had_quorum and not early_closing.has_quorum(db, secretary, id, saved) {
    fail calls.invalid("There's no longer a quorum, so the voting is still open.")
  }

  if early_closing.ruling(db, secretary, id, saved, tx.now) is :refused(obstacles) {
    fail calls.invalid("The voting is still open. There's a quorum, and {in_words(obstacles)}")
  }

  end_voting(edit db, edit tx, id, saved, tx.now)
}

fn in_words(obstacles: Obstacles) -> Text {
  if not obstacles.formless_ids.is_empty() {
    "some paper holders have no form. A warning can't reach them."
  } else if obstacles.has_account_with_form {
    "a holder with an account has a paper form, so they need 24 hours' warning."
  } else {
    "some holders have yet to vote, so they need 24 hours' warning."
  }
}

// Closes each meeting when its time comes, until the server stops. This can run late, so ballots
// are checked against the closing time itself.
pub fn close_when_due() {
  jobs.when_due(database, db => db.meetings.times(it => it.closes), close_on_time)
}

pub fn close_on_time(edit db: State, edit tx: Tx, id: Str) {
  claim db.meetings.differs_only_at(old db.meetings, id)
  claim db.meetings.row(id)?.details.closes_at == (old db).meetings.row(id)?.details.closes_at
  claim if on_record.is_open(old db, id, old tx.now) { identical(db, old db) }

  saved = db.meetings.get(id) else return
  if not saved.is_overdue(tx.now) { return }
  end_voting(edit db, edit tx, id, saved, saved.details.closes_at)
}

fn end_voting(edit db: State, edit tx: Tx, id: Str, saved: Meeting, at: Moment) {
  // The record gains just the holders who are still disabled.
  claim db.meetings.row(id) is some(ended) and every member_id: Text {
    ended.disabled_holders.has(member_id)
      == (saved.disabled_holders.has(member_id)
        or (saved.register.has(member_id) and (old tx.members).get(member_id)?.disabled == true))
  }

  disabled_holders = disabling.at_closing(saved, tx)
  db.meetings.put(id, Meeting { ..saved, stage: :closed(at), disabled_holders })
  notices.tell_holders(edit tx, id, saved, :closed)
}
