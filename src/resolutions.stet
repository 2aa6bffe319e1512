// How a secretary writes a draft's resolutions, and puts them in order.
import calls { Edit, Seen }
import server/backend { Staff, Tx }
import ./access
import ./drafting
import ./meeting { Meeting, Motion, Resolution }
import ./state { State }

const max_resolutions = 50

export mutation add(secretary: Staff, edit db: State, edit tx: Tx, id: Text, motion: Motion) {
  var draft = access.draft(db, secretary, id)
  if draft.resolutions.size >= max_resolutions {
    fail calls.invalid("A meeting can have at most {max_resolutions} resolutions.")
  }

  draft.resolutions.push(Resolution { id: tx.new_id(), motion })
  drafting.save(edit db, id, draft)
}

export mutation update(
  secretary: Staff,
  edit db: State,
  id: Text,
  resolution_id: Text,
  change: Edit<Motion>,
) -> Motion {
  var draft = access.draft(db, secretary, id)
  at = position(draft, resolution_id)
  motion = change.over(draft.resolutions[at].motion)
  draft.resolutions[at].motion = motion
  drafting.save(edit db, id, draft)
  motion
}

export mutation remove(secretary: Staff, edit db: State, id: Text, seen: Seen<Resolution>) {
  var draft = access.draft(db, secretary, id)
  removed = draft.resolutions.remove(position(draft, seen.value.id))
  seen.check_unchanged(removed)
  drafting.save(edit db, id, draft)
}

// Puts a resolution before the one whose id is `before`, or last if that's none.
export mutation move(
  secretary: Staff,
  edit db: State,
  id: Text,
  resolution_id: Text,
  before: Text?,
) {
  var draft = access.draft(db, secretary, id)
  moved = draft.resolutions.remove(position(draft, resolution_id))
  to = if before is some(next_id) { position(draft, next_id) } else { draft.resolutions.size }
  draft.resolutions.insert(to, moved)
  drafting.save(edit db, id, draft)
}

fn position(draft: Meeting, resolution_id: Str) -> Int {
  draft.resolutions.find_where(it => it.id == resolution_id)
    else fail calls.not_found("That resolution has been removed.")
}
