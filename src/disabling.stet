// What a meeting does about holders who are disabled during its voting. Its record misses none,
// since each either has their account changed while it's open, or is still disabled as it closes.
import server/backend { Staff, Tx, User }
import ./meeting { Meeting }
import ./notices
import ./on_record
import ./poll
import ./state { State }
import ./turnout

// Call this just before an account is disabled or enabled. Either way, it's disabled on one side of
// now.
pub fn record_change(edit db: State, edit tx: Tx, holder_id: Str) {
  claim every id: Text {
    if on_record.is_open(old db, id, old tx.now) {
      on_record.differs_only_in_record(db, old db, id, holder_id, true)
    }
  }

  claim every id: Text { is_untouched_unless_open(db, old db, id) }

  ids = db.open_meeting_ids()
  for done, id in ids {
    invariant every other: Text { is_untouched_unless_open(db, old db, other) }
    invariant tx.now == old tx.now
    invariant every other: Text {
      db.meetings.row(other)?.details.closes_at == (old db).meetings.row(other)?.details.closes_at
    }

    invariant every other: Text {
      if on_record.is_open(old db, other, old tx.now) {
        on_record.differs_only_in_record(db, old db, other, holder_id, ids[..done].has(other))
      }
    }

    // The closing can run late, and has to go by the accounts as they were at the closing time.
    poll.close_on_time(edit db, edit tx, id)
    var held = db.meetings.get(id) else panic("it's in the index")
    if held.stage is not :open or not held.register.has(holder_id) { continue }
    held.disabled_holders.add(holder_id)
    db.meetings.put(id, held)
  }
}

spec fn is_untouched_unless_open(db: State, was: State, id: Text) -> Bool {
  was.meetings.row(id)?.stage is some(:open) or identical(db.meetings.row(id), was.meetings.row(id))
}

// The finished record of a meeting that's closing.
pub fn at_closing(held: Meeting, tx: Tx) -> Set<Text> {
  claim every id: Text {
    result.has(id)
      == (held.disabled_holders.has(id)
        or (held.register.has(id) and tx.members.get(id)?.disabled == true))
  }

  var named = copy held.disabled_holders
  for holder_id, _ in held.register {
    invariant every id: Text {
      named.has(id)
        == (held.disabled_holders.has(id)
          or (held.register.has(id) and not _rest.has(id) and tx.members.get(id)?.disabled == true))
    }

    if tx.members.get(holder_id)?.disabled == true { named.add(holder_id) }
  }

  named
}

// At each open meeting of theirs, tells a holder who has just been disabled, and those who have
// them as proxy.
pub fn announce(db: State, edit tx: Tx, secretary: Staff, holder_id: Str) {
  for id in db.open_meeting_ids() {
    lines = turnout.get(User.of_staff(secretary), db, id) else panic("a secretary sees the turnout")
    for line in lines {
      if line.holder_id == holder_id { notices.tell_disabled(edit tx, id, holder_id) }
      if line.proxy_id == holder_id {
        notices.tell_proxy_is_disabled(edit tx, id, line.holder_id, holder_id)
      }
    }
  }
}
