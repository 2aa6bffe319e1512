// Keeps each meeting's record of the holders who were disabled during its voting. Such a holder
// either has their account changed while it's open, or is still disabled when it closes.
import server/backend { Tx }
import ./meeting { Meeting }
import ./state { State }

// Whether it has just been disabled or enabled, the account was disabled on one side of now.
pub fn record_change(edit db: State, holder_id: Str) {
  for id in db.open_meeting_ids() {
    var held = db.meetings.get(id) else panic("it's in the index")
    if not held.register.has(holder_id) { continue }
    held.disabled_holders.add(holder_id)
    db.meetings.put(id, held)
  }
}

pub fn record_at_closing(edit held: Meeting, tx: Tx) {
  for holder_id in held.register.keys() {
    if tx.members.get(holder_id)?.disabled == true { held.disabled_holders.add(holder_id) }
  }
}
