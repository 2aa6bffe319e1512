// These tests break each rule in `State.rules` on purpose. The mutations never do, so nothing else
// would notice if a rule were weakened or removed.
import ../share/shares { Split }
import ./meeting { FormAction, Holding, Motion, Resolution, Stage }
import ./helpers/paper_forms { form_in_favor_of }

const closes_at = Moment.epoch() + 24h

fn sample_meeting(stage: Stage) -> Meeting {
  Meeting {
    details: Details { title: "AGM", closes_at },
    stage,
    resolutions: ["dividend", "auditor"].map(id => Resolution { id, motion: Motion { title: id } }),
    register: Map.of(["ann", "bo", "cy"], id => (Text(id), Holding { name: id, shares: 100 })),
  }
}

// Returns whether the rules let `user_id` make this edit, when the one meeting is `held` at `stage`
// and Ann's ballot is `anns`. Sue is the secretary, and has one entry in the record of forms.
fn is_allowed(
  user_id: Str,
  stage: Stage,
  now: Moment = Moment.epoch(),
  anns: Ballot = anns_ballot(),
  held: Meeting = sample_meeting(:draft),
  make_edit: fn(edit State),
) -> Bool {
  var before = State {}
  before.names.insert("sue", "Sue")
  before.form_changes.insert(("agm", 0), sues_entry("cy", :withdrawn))
  before.meetings.insert("agm", Meeting { ..held, stage })
  put_ballot(edit before, "ann", anns)
  role = if user_id == "sue" { Role.secretary } else { Role.member }
  var after = copy before, tx = saved_state.fake_tx(user_id, now, role.rank())
  make_edit(edit after)
  saved_state.run_rules(before, after, edit tx)
  tx.broken_rule is none
}

test "only a secretary can set someone else's name" {
  expect is_allowed(each("ann", "sue"), :draft, db => db.names.put("ann", "Ann"))
  expect not is_allowed("bo", :draft, db => db.names.put("ann", "Ann"))
}

test "only a secretary changes a meeting" {
  expect is_allowed("sue", :draft, db => db.meetings.put("egm", sample_meeting(:draft)))
  expect not is_allowed("ann", :draft, db => db.meetings.put("egm", sample_meeting(:draft)))
  opened = Meeting { ..sample_meeting(:open), opened_at: Moment.epoch() }
  expect not is_allowed("ann", :draft, db => db.meetings.put("agm", opened))
  expect not is_allowed("ann", :draft, db => db.meetings.remove("agm"))
}

fn change_meeting(edit db: State, change: fn(edit Meeting)) {
  expect db.meetings.update("agm", change)
}

fn close(edit db: State) {
  change_meeting(edit db, it => { it.stage = :closed(closes_at) })
}

test "without a secretary, a meeting closes only when its time has come" {
  expect is_allowed("", :open, now: closes_at, close)
  expect not is_allowed(each("", "ann"), :open, now: closes_at - 1ms, close)
}

test "a draft can only open, and only when it's ready" {
  ready = Meeting { ..sample_meeting(:open), opened_at: closes_at - 1ms }
  id = each("agm", "new")
  expect is_allowed("sue", :draft, now: closes_at - 1ms, db => db.meetings.put(id, ready))
  late = Meeting { ..ready, opened_at: closes_at }
  expect not is_allowed("sue", :draft, now: closes_at, db => db.meetings.put(id, late))
  unready = each(
    Meeting { ..ready, resolutions: [] },
    Meeting { ..ready, register: Map() },
    Meeting { ..ready, stage: :closed(closes_at - 1ms) },
  )
  expect not is_allowed("sue", :draft, now: closes_at - 1ms, db => db.meetings.put(id, unready))
}

test "a meeting has the time that it opened, for good" {
  now = Moment.epoch()
  times: List<Moment?> = [none, now - 1ms, now, now + 1ms]
  for opened_at in times {
    dated = Meeting { ..sample_meeting(:open), opened_at }
    for id in ["agm", "new"] {
      expect is_allowed("sue", :draft, db => db.meetings.put(id, dated)) == (opened_at == now)
    }

    for earlier in times {
      held = Meeting { ..dated, opened_at: earlier }
      expect is_allowed("sue", :open, held: held, db => {
        db.meetings.put("agm", dated)
        extend(edit db)
      }) == (opened_at == earlier)
    }
  }
}

fn may_close(now: Moment, recorded: Moment) -> Bool {
  is_allowed(
    "sue",
    :open,
    now: now,
    db => db.meetings.put("agm", sample_meeting(:closed(recorded))),
  )
}

test "a closed meeting has the time that its voting ended" {
  (early, late) = (closes_at - 1h, closes_at + 1h)
  expect may_close(early, recorded: early) and not may_close(early, recorded: closes_at)
  expect may_close(late, recorded: closes_at) and not may_close(late, recorded: late)
}

type Term = quorum | holding | on_paper | majority | earlier_close

fn alter(edit db: State, term: Term) {
  change_meeting(edit db, it => {
    match term {
      :quorum => it.details.quorum = 1
      :holding => it.register["ann"] = Holding { name: "ann", shares: 101 }
      :on_paper => it.paper_holders.add("cy")
      :majority => it.resolutions[0].motion.majority.threshold = :unanimous
      :earlier_close => it.details.closes_at -= 1h
    }
  })
}

test "once a meeting has opened, its terms are fixed" {
  for term in Term.all {
    expect is_allowed("sue", :draft, db => alter(edit db, term))
    expect not is_allowed("sue", :open, db => alter(edit db, term))
  }

  expect not is_allowed("sue", :open, db => db.meetings.put("agm", sample_meeting(:draft)))
  expect not is_allowed("sue", :open, db => db.meetings.remove("agm"))
}

fn extend(edit db: State) {
  change_meeting(edit db, it => {
    it.details.closes_at += 1h
    it.extended_from = closes_at
  })
}

test "a meeting isn't extended or reopened once it's over" {
  expect is_allowed("sue", :open, extend)
  expect not is_allowed("sue", :open, now: closes_at, extend)
  expect not is_allowed("sue", :closed(closes_at), extend)
  expect not is_allowed(
    "sue",
    :closed(closes_at),
    db => db.meetings.put("agm", sample_meeting(:open)),
  )
}

test "no closing time after the year 9999 is set or announced" {
  last = start_of_year_10000 - 1ms
  expect "{last}" == "9999-12-31T23:59:59.999Z"
  (stage, time) = (each(Stage.draft, Stage.open), each(last, last + 1ms))
  expect is_allowed("sue", stage, db => {
    if stage is :open { extend(edit db) }
    change_meeting(edit db, it => { it.details.closes_at = time })
  }) == (time == last)

  var held = Meeting { ..sample_meeting(:open), opened_at: Moment.epoch() }
  held.details.closes_at = time
  expect is_allowed("sue", :draft, held: held, db => db.meetings.put("agm", held)) == (time == last)
  expect (held.obstacle_to_opening(Moment.epoch()) is none) == (time == last)
}

// ## Warnings and extensions

fn may_close_early(held: Meeting, anns: Ballot = anns_ballot()) -> Bool {
  is_allowed("sue", :open, anns: anns, held: held, db => {
    change_meeting(edit db, it => { it.stage = :closed(Moment.epoch()) })
  })
}

test "nothing passes early without every vote, or a day's warning" {
  var held = sample_meeting(:open)
  held.details.quorum = 34  // Ann has a third.
  expect may_close_early(held)
  held.details.quorum = 33
  expect not may_close_early(held, anns: each(anns_ballot(), with_bos_vote()))
  expect may_close_early(Meeting { ..held, warned_at: Moment.epoch() - 24h })
  expect not may_close_early(Meeting { ..held, warned_at: Moment.epoch() - 24h + 1ms })
  held.register.retain((id, _) => id == "ann")
  expect may_close_early(held, anns: with_bos_vote()) and not may_close_early(held)
}

fn may_set_warning(held: Meeting, warned_at: Moment?) -> Bool {
  is_allowed("sue", held.stage, held: held, db => db.meetings.put("agm", Meeting {
    ..held,
    warned_at,
  }))
}

test "a warning stands from when it's given until an extension" {
  (now, held) = (Moment.epoch(), sample_meeting(:open))
  expect may_set_warning(held, now) and not may_set_warning(held, now - 1ms)
  expect not may_set_warning(sample_meeting(:draft), now)

  warned = Meeting { ..held, warned_at: now - 1h }
  expect not may_set_warning(warned, now) and not may_set_warning(warned, none)
  expect not is_allowed("sue", :draft, db => db.meetings.put("egm", warned))
  expect not is_allowed("sue", :open, held: warned, extend)
  expect is_allowed("sue", :open, held: warned, db => {
    extend(edit db)
    change_meeting(edit db, it => { it.warned_at = none })
  })
}

test "an extended meeting keeps its first closing time" {
  expect not is_allowed("sue", :open, db => change_meeting(edit db, it => {
    it.details.closes_at += 1h
  }))

  extended = Meeting { ..sample_meeting(:open), extended_from: closes_at - 1h }
  expect not is_allowed("sue", :open, held: extended, extend)
  expect not is_allowed("sue", :open, db => db.meetings.put(each("agm", "egm"), extended))
}

// ## Ballots

// Ann has voted for the dividend, and has named Bo as her proxy.
fn anns_ballot() -> Ballot {
  var marked = Ballot { shares: 100, proxy_id: "bo" }
  marked.instruct("dividend", Split { in_favor: 100 })
  marked
}

fn put_ballot(edit db: State, holder_id: Str, take marked: Ballot) {
  db.ballots.put(("agm", holder_id), Private(holder_id, marked))
}

test "a ballot changes only while the voting is open" {
  blank = Ballot { shares: 100 }
  expect is_allowed("ann", :open, now: closes_at - 1ms, db => put_ballot(edit db, "ann", blank))
  expect not is_allowed("ann", :open, now: closes_at, db => put_ballot(edit db, "ann", blank))
  stage = each(Stage.draft, Stage.closed(Moment.epoch()))
  expect not is_allowed("ann", stage, db => put_ballot(edit db, "ann", blank))
}

test "a ballot has the shares that the register gives its holder" {
  expect is_allowed("bo", :open, db => put_ballot(edit db, "bo", Ballot { shares: 100 }))
  expect not is_allowed("bo", :open, db => put_ballot(edit db, "bo", Ballot { shares: 101 }))
  expect not is_allowed("mal", :open, db => put_ballot(edit db, "mal", Ballot { shares: 100 }))
}

test "only a holder changes their instructions, or who their proxy is" {
  var reversed = anns_ballot()
  reversed.instruct("dividend", Split { against: 100 })
  changed = each(reversed, Ballot { ..anns_ballot(), proxy_id: "cy" })
  expect is_allowed("ann", :open, db => put_ballot(edit db, "ann", changed))
  expect not is_allowed(each("bo", "cy", "sue"), :open, db => put_ballot(edit db, "ann", changed))
  expect not is_allowed("bo", :open, db => put_ballot(edit db, "cy", anns_ballot()))
  expect not is_allowed("bo", :open, db => db.ballots.remove(("agm", "ann")))
}

// Ann's ballot, once Bo has voted on it.
fn with_bos_vote(resolution_id: Str = "auditor") -> Ballot {
  var marked = anns_ballot()
  expect marked.vote_by_proxy(resolution_id, Split { against: 100 })
  marked
}

test "only the proxy whom a holder named votes for them" {
  marked = with_bos_vote()
  expect is_allowed("bo", :open, db => put_ballot(edit db, "ann", marked))
  expect not is_allowed(each("cy", "sue", ""), :open, db => put_ballot(edit db, "ann", marked))
}

test "only a holder or their proxy can take back the proxy's vote" {
  user_id = each("ann", "bo", "cy", "sue", "")
  expect is_allowed(
    user_id,
    :open,
    anns: with_bos_vote(),
    db => put_ballot(edit db, "ann", anns_ballot()),
  ) == (user_id is "ann" | "bo")
}

test "not even a holder can vote in their proxy's name" {
  expect not is_allowed("ann", :open, db => put_ballot(edit db, "ann", with_bos_vote()))
  var reversed = with_bos_vote()
  expect reversed.vote_by_proxy("auditor", Split { in_favor: 100 })
  expect not is_allowed(
    "ann",
    :open,
    anns: with_bos_vote(),
    db => put_ballot(edit db, "ann", reversed),
  )
}

test "a proxy's votes go when they do" {
  proxy_id: Text? = each(some("cy"), none)
  (cleared, kept) = (Ballot { ..anns_ballot(), proxy_id }, Ballot { ..with_bos_vote(), proxy_id })
  expect is_allowed("ann", :open, anns: with_bos_vote(), db => put_ballot(edit db, "ann", cleared))
  expect not is_allowed("ann", :open, anns: with_bos_vote(), db => put_ballot(edit db, "ann", kept))
}

test "a proxy is another holder on the same register" {
  named = each("cy", "ann", "sue")
  changed = Ballot { ..anns_ballot(), proxy_id: named }
  expect is_allowed("ann", :open, db => put_ballot(edit db, "ann", changed)) == (named == "cy")
}

fn with_cy_on_paper() -> Meeting {
  var held = sample_meeting(:open)
  held.paper_holders.add("cy")
  held
}

test "a paper holder isn't a proxy" {
  changed = Ballot { ..anns_ballot(), proxy_id: "cy" }
  expect not is_allowed(
    "ann",
    :open,
    held: with_cy_on_paper(),
    db => put_ballot(edit db, "ann", changed),
  )
}

test "a vote is on one of the meeting's resolutions" {
  (resolution_id, is_real) = each(("auditor", true), ("made-up", false))
  var own = anns_ballot()
  own.instruct(resolution_id, Split { abstain: 100 })
  expect is_allowed("ann", :open, db => put_ballot(edit db, "ann", own)) == is_real
  expect is_allowed("bo", :open, db => put_ballot(edit db, "ann", with_bos_vote(resolution_id)))
    == is_real
}

test "a ballot belongs to its holder" {
  expect not is_allowed(
    "bo",
    :open,
    db => db.ballots.put(("agm", "ann"), Private("bo", with_bos_vote())),
  )
}

// ## Forms

fn sues_entry(holder_id: Str, action: FormAction) -> FormChange {
  FormChange { holder_id, action, at: Moment.epoch(), secretary_name: "Sue" }
}

fn on_paper() -> Ballot {
  Ballot.blank(100).with_form(form_in_favor_of(["dividend"], "bo"))
}

// Saves Ann's ballot, and puts that on the record.
fn put_form(edit db: State, marked: Ballot, entry: FormChange = sues_entry("ann", :replaced)) {
  put_ballot(edit db, "ann", marked)
  db.form_changes.put(("agm", 1), entry)
}

fn replaced() -> Ballot { on_paper().with_form(form_in_favor_of(["auditor"])) }

test "only a secretary changes a form, and it counts as entered" {
  expect is_allowed("sue", :open, anns: on_paper(), db => put_form(edit db, replaced()))
  nameless = FormChange { ..sues_entry("ann", :replaced), secretary_name: "" }
  for user_id in ["ann", "bo", ""] {
    expect not is_allowed(
      user_id,
      :open,
      anns: on_paper(),
      db => put_form(edit db, replaced(), nameless),
    )
  }

  for other in [
    Ballot { ..replaced(), instructions: Map() },
    Ballot { ..replaced(), proxy_id: "cy" },
  ] {
    expect not is_allowed("sue", :open, anns: on_paper(), db => put_form(edit db, other))
  }
}

test "a form never overrides what a holder did online" {
  var overruled = on_paper()
  if each(true, false) { overruled.instruct("dividend", none) } else { overruled.appoint(none) }
  expect is_allowed("ann", :open, anns: on_paper(), db => put_ballot(edit db, "ann", overruled))
  expect not is_allowed("sue", :open, anns: overruled, db => put_form(edit db, replaced()))

  unmarked = Ballot { ..overruled, was_used_online: false }
  anns = each(on_paper(), overruled)
  expect not is_allowed("ann", :open, anns: anns, db => put_ballot(edit db, "ann", unmarked))
}

test "a warning is no ground without each paper holder's form, nor every vote with another's" {
  (day_ago, complete) =
    (Moment.epoch() - 24h, on_paper().with_form(form_in_favor_of(["dividend", "auditor"])))
  var held = Meeting { ..with_cy_on_paper(), warned_at: day_ago }
  held.details.quorum = 33
  expect not may_close_early(held)

  held.register.retain((id, _) => id == "ann")
  held.paper_holders = Set()
  expect may_close_early(held, anns: complete)
  expect not may_close_early(Meeting { ..held, warned_at: none }, anns: complete)

  held.paper_holders.add("ann")
  expect may_close_early(held, anns: on_paper())
  expect may_close_early(Meeting { ..held, warned_at: none }, anns: complete)
}

test "each change of a form goes on the record" {
  changed = each(replaced(), on_paper().with_form(none), on_paper().with_form(on_paper().form))
  expect not is_allowed("sue", :open, anns: on_paper(), db => put_ballot(edit db, "ann", changed))
}

test "the record of forms has only what was done, by whom and when, and is never rewritten" {
  truth = sues_entry("ann", :replaced)
  for entry in [
    sues_entry("bo", :replaced),
    sues_entry("ann", :recorded),
    sues_entry("ann", :withdrawn),
    FormChange { ..truth, at: Moment.epoch() - 1ms },
    FormChange { ..truth, secretary_name: "Tom" },
  ] {
    expect not is_allowed(
      "sue",
      :open,
      anns: on_paper(),
      db => put_form(edit db, replaced(), entry),
    )
  }

  expect not is_allowed(
    "sue",
    :open,
    anns: on_paper(),
    db => db.form_changes.put(("agm", 1), truth),
  )
  expect not is_allowed("sue", :open, db => db.form_changes.remove(("agm", 0)))
  expect not is_allowed("sue", :open, anns: on_paper(), db => {
    put_form(edit db, replaced())
    db.form_changes.put(("agm", 0), truth)
  })
}
