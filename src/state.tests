// These tests break each rule in `State.rules` on purpose. The mutations never do, so nothing else
// would notice if a rule were weakened or removed.
import ./meeting { Details, Stage }

const closes_at = Moment.epoch() + 24h

fn sample_meeting(stage: Stage) -> Meeting {
  Meeting { details: Details { title: "AGM", closes_at }, stage }
}

// Returns whether the rules let `user_id` make this edit, when the one meeting is at `stage`. Sue
// is the secretary.
fn is_allowed(user_id: Str, stage: Stage, make_edit: fn(edit State)) -> Bool {
  var before = State {}
  before.meetings.insert("agm", sample_meeting(stage))
  role = if user_id == "sue" { Role.secretary } else { Role.member }
  var after = copy before, tx = saved_state.fake_tx(user_id, Moment.epoch(), role.rank())
  make_edit(edit after)
  saved_state.run_rules(before, after, edit tx)
  tx.broken_rule is none
}

test "only a secretary can set someone else's name" {
  expect is_allowed(each("ann", "sue"), :draft, db => db.names.put("ann", "Ann"))
  expect not is_allowed("bo", :draft, db => db.names.put("ann", "Ann"))
}

test "only a secretary changes a meeting" {
  expect is_allowed("sue", :draft, db => db.meetings.put("egm", sample_meeting(:draft)))
  expect not is_allowed("ann", :draft, db => db.meetings.put("egm", sample_meeting(:draft)))
  expect not is_allowed("ann", :draft, db => db.meetings.put("agm", sample_meeting(:open)))
  expect not is_allowed("ann", :draft, db => db.meetings.remove("agm"))
}
