// How a secretary starts a meeting, changes its details, or throws it away.
import calls { Edit, Seen }
import server/backend { Now, Staff, Tx }
import ../share/closing_time
import ./access
import ./meeting { Details, Meeting }
import ./state { State }

// Returns the new meeting's id.
export mutation create(_: Staff, edit db: State, edit tx: Tx, details: Details) -> Text {
  check_closing_time(details.closes_at, tx.now)
  id = tx.new_id()
  db.meetings.insert(id, Meeting { details })
  id
}

export mutation update(
  secretary: Staff,
  edit db: State,
  now: Now,
  id: Text,
  change: Edit<Details>,
) -> Details {
  var draft = access.draft(db, secretary, id)
  draft.details = change.over(draft.details)
  check_closing_time(draft.details.closes_at, now)
  save(edit db, id, draft)
  draft.details
}

export mutation delete(secretary: Staff, edit db: State, id: Text, revision: Seen<Int>) {
  revision.check_unchanged(access.draft(db, secretary, id).revision)
  db.meetings.remove(id)
}

// Every edit of a draft is saved by this, so that each makes a new revision.
pub fn save(edit db: State, id: Str, take draft: Meeting) {
  draft.revision += 1
  db.meetings.put(id, draft)
}

fn check_closing_time(closes_at: Moment, now: Moment) {
  if closes_at <= now {
    fail calls.invalid("That time has already passed.", field: "closes_at")
  }

  if closing_time.is_too_far(closes_at) {
    fail calls.invalid(closing_time.too_far, field: "closes_at")
  }
}
