// What a meeting does about holders who are disabled during its voting. Its record misses none,
// since each either has their account changed while it's open, or is still disabled as it closes.
import server/backend { Staff, Tx, User }
import ./meeting { Meeting }
import ./notices
import ./state { State }
import ./turnout

// Whether it has just been disabled or enabled, the account was disabled on one side of now.
pub fn record_change(edit db: State, holder_id: Str) {
  for id in db.open_meeting_ids() {
    var held = db.meetings.get(id) else panic("it's in the index")
    if not held.register.has(holder_id) { continue }
    held.disabled_holders.add(holder_id)
    db.meetings.put(id, held)
  }
}

pub fn record_at_closing(edit held: Meeting, tx: Tx) {
  for holder_id in held.register.keys() {
    if tx.members.get(holder_id)?.disabled == true { held.disabled_holders.add(holder_id) }
  }
}

// At each open meeting of theirs, tells a holder who has just been disabled, and those who have
// them as proxy.
pub fn announce(db: State, edit tx: Tx, secretary: Staff, holder_id: Str) {
  for id in db.open_meeting_ids() {
    lines = turnout.get(User.of_staff(secretary), db, id) else panic("a secretary sees the turnout")
    for line in lines {
      if line.holder_id == holder_id { notices.tell_disabled(edit tx, id, holder_id) }
      if line.proxy_id == holder_id {
        notices.tell_proxy_is_disabled(edit tx, id, line.holder_id, holder_id)
      }
    }
  }
}
