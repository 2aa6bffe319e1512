// What the server saves, and the rules that it follows. Rows are held in memory, and each change is
// synced to a log on disk before the reply is sent.
import server/members
import server/private_rows { Private }
import server/saved_state
import server/store
import ./ballot { Ballot, Form }
import ./meeting { Details, FormChange, Meeting, Name }
import ./on_record
import ./roles { Role }

pub data MeetingIndexes { closes: store.Due }

pub MeetingIndexes is store.Indexes<Text, Meeting> {
  fn add_keys(edit self, _id: Text, saved: Meeting) {
    if saved.stage is :open { @closes.add(saved.details.closes_at) }
  }
}

pub type State {
  // By user id. Show these to others, and not email addresses.
  pub names: store.Table<Text, Name> = store.Table(),
  pub invited_at: store.Table<Text, Moment> = store.Table(),  // their latest invitation, by user id
  pub meetings: store.Table<Text, Meeting, store.InMemory, MeetingIndexes> = store.Table(),

  // By the meeting's id and the holder's, so a holder has at most one ballot at a meeting.
  pub ballots: store.Table<(Text, Text), Private<Ballot>> = store.Table(),

  // When a holder was emailed that they can't sign in, by the meeting's id and theirs.
  pub told_disabled_at: store.Table<(Text, Text), Moment> = store.Table(),

  // By the meeting's id, and how many of its entries came earlier.
  pub form_changes: store.Table<(Text, Int), FormChange> = store.Table(),
}

pub State is store.Tables

pub fn State.open_meeting_ids(self) -> List<Text> {
  claim every id: Text {
    if @meetings.row(id)?.stage is some(:open) { result.has(id) }
  }

  @meetings.all_by(it => it.closes.index).keys()
}

pub const database = saved_state.Database<State>.new()

// Users sign in with an email address that they've shown is theirs. Their session is in a cookie.
pub const store_options: saved_state.Options = saved_state.Options {
  members: members.Options {
    token_transport: :cookie,
    names: :confirmed_emails,
    // So that an admin who leaves can be removed by another. Any admin can then demote or disable
    // the rest.
    top_role: Role.admin.rank(),
  },
}

pub State is saved_state.Stored {
  keeps_members = true
  keeps_jobs = true
  staff_role = Role.secretary.rank()  // The lowest rank for an export that takes `Staff`.

  // This runs after every change, whichever mutation, job or sign-up made it. If a rule is broken,
  // nothing is saved. Each `proved require` has the prover show that no change can break its rule.
  fn rules(before: State, after: State, edit tx: saved_state.Tx) {
    State { names, invited_at: _, meetings, ballots, told_disabled_at: _, form_changes } = after
    is_secretary = tx.role >= Role.secretary.rank()

    only_own_name = names.all_changes(before.names, (member_id, _, _) => member_id == tx.user_id)
    tx.guard_rule("only a secretary can set someone else's name", only_own_name or is_secretary)

    by_secretary = meetings.all_changes(before.meetings, (_, old_row, new_row) => {
      is_secretary or closes_on_time(old_row, new_row, tx.now)
    })

    kept_by_secretary =
      tx.keeps_rule("only a secretary changes a meeting, unless it's closing on time", by_secretary)
    proved require kept_by_secretary

    is_fixed = meetings.all_changes(before.meetings, (_, old_row, new_row) => {
      was = old_row else return true
      was.stage is :draft or (new_row is some(changed) and keeps_terms(was, changed, tx.now))
    })

    kept_is_fixed = tx.keeps_rule("once a meeting has opened, its terms are fixed", is_fixed)
    proved require kept_is_fixed

    is_final = meetings.all_old_rows(before.meetings, was => was.stage is not :closed(_))
    kept_is_final = tx.keeps_rule("a closed meeting never changes", is_final)
    proved require kept_is_final

    opens_ready = meetings.all_changes(before.meetings, (_, old_row, new_row) => {
      changed = new_row else return true
      if old_row is some(was) and was.stage is not :draft { return true }
      changed.stage is :draft or (changed.stage is :open and is_ready(changed, tx.now))
    })

    kept_opens_ready = tx.keeps_rule("a draft can only open, and only when it's ready", opens_ready)
    proved require kept_opens_ready

    is_opening_dated = meetings.all_changes(before.meetings, (_, old_row, new_row) => {
      changed = new_row else return true
      if old_row is some(was) and was.stage is not :draft {
        return changed.opened_at == was.opened_at
      }

      changed.stage is :draft or changed.opened_at == tx.now
    })

    kept_is_opening_dated =
      tx.keeps_rule("a meeting has the time that it opened, for good", is_opening_dated)
    proved require kept_is_opening_dated

    // An email has four digits for the year. A time that an earlier release took may stay, so long
    // as it isn't announced.
    is_in_range = meetings.all_changes(before.meetings, (_, old_row, new_row) => {
      changed = new_row else return true
      changed.details.closes_at < start_of_year_10000
        or (old_row is some(was)
          and was.details.closes_at == changed.details.closes_at
          and not (was.stage is :draft and changed.stage is :open))
    })

    kept_is_in_range =
      tx.keeps_rule("no closing time after the year 9999 is set or announced", is_in_range)
    proved require kept_is_in_range

    // The results go by this time to say that the voting was closed early.
    is_dated = meetings.all_changes(before.meetings, (_, _, new_row) => {
      changed = new_row else return true
      :closed(at) = changed.stage else return true
      at == if tx.now < changed.details.closes_at { tx.now } else { changed.details.closes_at }
    })

    kept_is_dated = tx.keeps_rule("a closed meeting has the time that its voting ended", is_dated)
    proved require kept_is_dated

    is_fair = meetings.all_changes(before.meetings, (id, old_row, new_row) => {
      (some(was), some(changed)) = (old_row, new_row) else return true
      changed.stage is not :closed(_)
        or tx.now >= was.details.closes_at
        or (was.warned_at is some(at)
          and at <= tx.now - 24h
          and paper_holders_have_forms(after, id, was))
        or lacks_quorum(after, id, was)
        or (is_fully_voted(after, id, was) and only_paper_holders_have_forms(after, id, was))
    })

    kept_is_fair =
      tx.keeps_rule("nothing passes early without every vote, or a day's warning", is_fair)
    proved require kept_is_fair

    warns_truly = meetings.all_changes(before.meetings, (_, old_row, new_row) => {
      changed = new_row else return true
      was = old_row else return changed.warned_at is none
      if is_extension(was, changed) { return changed.warned_at is none }
      changed.warned_at == was.warned_at
        or (was.stage is :open and was.warned_at is none and changed.warned_at == tx.now)
    })

    kept_warns_truly =
      tx.keeps_rule("a warning stands from when it's given until an extension", warns_truly)
    proved require kept_warns_truly

    keeps_first_time = meetings.all_changes(before.meetings, (_, old_row, new_row) => {
      changed = new_row else return true
      was = old_row else return changed.extended_from is none
      if is_extension(was, changed) and was.extended_from is none {
        return changed.extended_from == was.details.closes_at
      }

      changed.extended_from == was.extended_from
    })

    kept_keeps_first_time =
      tx.keeps_rule("an extended meeting keeps its first closing time", keeps_first_time)
    proved require kept_keeps_first_time

    is_in_time = ballots.all_changes(before.ballots, ((id, _), _, _) => {
      before.meetings.get(id) is some(held)
        and held.stage is :open
        and tx.now < held.details.closes_at
    })

    kept_is_in_time = tx.keeps_rule("a ballot changes only while the voting is open", is_in_time)
    proved require kept_is_in_time

    fits_register = ballots.all_changes(before.ballots, ((id, holder_id), _, new_row) => {
      held = meetings.get(id) else return false
      held.register.get(holder_id) is some(holding) and inside(new_row)?.shares == holding.shares
    })

    kept_fits_register =
      tx.keeps_rule("a ballot has the shares that the register gives its holder", fits_register)
    proved require kept_fits_register

    by_holder = ballots.all_changes(before.ballots, ((_, holder_id), old_row, new_row) => {
      holder_id == tx.user_id
        or keeps_wishes(inside(old_row), inside(new_row))
        or changes_form(inside(old_row), inside(new_row))
    })

    kept_by_holder =
      tx.keeps_rule("only a holder or their form changes their instructions or proxy", by_holder)
    proved require kept_by_holder

    by_proxy = ballots.all_changes(before.ballots, ((_, holder_id), old_row, new_row) => {
      holder_id == tx.user_id
        or inside(old_row)?.proxy_id == tx.user_id
        or changes_form(inside(old_row), inside(new_row))
    })

    kept_by_proxy = tx.keeps_rule("only the proxy whom a holder named votes for them", by_proxy)
    proved require kept_by_proxy

    is_unforged = ballots.all_changes(before.ballots, (_, old_row, new_row) => {
      inside(old_row)?.proxy_id == tx.user_id
        or adds_no_proxy_vote(inside(old_row), inside(new_row))
    })

    kept_is_unforged =
      tx.keeps_rule("not even a holder can vote in their proxy's name", is_unforged)
    proved require kept_is_unforged

    starts_afresh = ballots.all_changes(before.ballots, (_, old_row, new_row) => {
      changed = inside(new_row) else return true
      changed.proxy_id == inside(old_row)?.proxy_id or changed.proxy_votes.size == 0
    })

    kept_starts_afresh = tx.keeps_rule("a proxy's votes go when they do", starts_afresh)
    proved require kept_starts_afresh

    can_serve = ballots.all_changes(before.ballots, ((id, holder_id), old_row, new_row) => {
      named = inside(new_row)?.proxy_id else return true
      inside(old_row)?.proxy_id == named
        or (named != holder_id and meetings.read(id, held => has_account(held, named)) == true)
    })

    kept_can_serve =
      tx.keeps_rule("a proxy is another holder on the same register, with an account", can_serve)
    proved require kept_can_serve

    // Any other vote would be in no total, and yet would count toward the quorum.
    is_on_agenda = ballots.all_changes(before.ballots, ((id, _), old_row, new_row) => {
      meetings.read(id, held => keeps_to_agenda(inside(old_row), inside(new_row), held)) == true
    })

    kept_is_on_agenda = tx.keeps_rule("a vote is on one of the meeting's resolutions", is_on_agenda)
    proved require kept_is_on_agenda

    // The count couldn't open a ballot that had another owner.
    is_holders = ballots.all_changes(
      before.ballots,
      ((_, holder_id), _, new_row) => new_row?.owner == holder_id,
    )
    kept_is_holders = tx.keeps_rule("a ballot belongs to its holder", is_holders)
    proved require kept_is_holders

    is_as_entered = ballots.all_changes(before.ballots, (_, old_row, new_row) => {
      not changes_form(inside(old_row), inside(new_row))
        or (is_secretary and follows_form(inside(new_row)))
    })

    kept_is_as_entered =
      tx.keeps_rule("only a secretary changes a form, and it counts as entered", is_as_entered)
    proved require kept_is_as_entered

    online_prevails = ballots.all_changes(before.ballots, (_, old_row, new_row) => {
      respects_online_use(inside(old_row), inside(new_row))
    })

    kept_online_prevails =
      tx.keeps_rule("a form never overrides what a holder did online", online_prevails)
    proved require kept_online_prevails

    is_recorded = ballots.all_changes(before.ballots, ((id, holder_id), old_row, new_row) => {
      not changes_form(inside(old_row), inside(new_row)) or adds_entry(before, after, id, holder_id)
    })

    kept_is_recorded = tx.keeps_rule("each change of a form goes on the record", is_recorded)
    proved require kept_is_recorded

    is_kept = form_changes.all_old_rows(before.form_changes, _ => false)
    kept_is_kept = tx.keeps_rule("the record of forms is never rewritten", is_kept)
    proved require kept_is_kept

    is_signed = form_changes.all_changes(before.form_changes, (_, _, new_row) => {
      entry = new_row else return true
      entry.at == tx.now and entry.secretary_name == (before.names.get(tx.user_id) else "")
    })

    kept_is_signed = tx.keeps_rule("the record of forms says who did it, and when", is_signed)
    proved require kept_is_signed

    is_true = form_changes.all_changes(before.form_changes, ((id, _), _, new_row) => {
      entry = new_row else return true
      has_happened(before, after, id, entry)
    })

    kept_is_true = tx.keeps_rule("the record of forms has only what was done", is_true)
    proved require kept_is_true
  }
}

// The rules share none of these tests with the mutations, so that one slip can't change both.

const start_of_year_10000 = Moment.from_seconds(253_402_300_800)

fn closes_on_time(old_row: Meeting?, new_row: Meeting?, now: Moment) -> Bool {
  (some(was), some(changed)) = (old_row, new_row) else return false
  was.stage is :open and now >= was.details.closes_at and changed.stage is :closed(_)
}

fn is_ready(held: Meeting, now: Moment) -> Bool {
  held.register.size > 0 and held.resolutions.size > 0 and now < held.details.closes_at
}

// All that can happen to an open meeting is that it closes, or is given longer while it's running.
fn keeps_terms(was: Meeting, changed: Meeting, now: Moment) -> Bool {
  due = was.details.closes_at
  changed.stage is not :draft
    and changed.register == was.register
    and changed.paper_holders == was.paper_holders
    and changed.resolutions == was.resolutions
    and Details { ..changed.details, closes_at: due } == was.details
    and (changed.details.closes_at == due or now < due < changed.details.closes_at)
}

fn has_account(held: Meeting, holder_id: Str) -> Bool {
  held.register.has(holder_id) and not held.paper_holders.has(holder_id)
}

fn is_extension(was: Meeting, changed: Meeting) -> Bool {
  was.stage is :open and changed.details.closes_at != was.details.closes_at
}

fn lacks_quorum(db: State, id: Text, held: Meeting) -> Bool {
  claim result == not on_record.has_quorum(db, id, held)

  present = held.register.keys().sum(holder_id => {
    if has_voted(db, id, holder_id) { held.register.get(holder_id)?.shares else 0 } else { 0 }
  })

  100 * present < held.details.quorum * held.register.values().sum(it => it.shares)
}

fn has_voted(db: State, id: Text, holder_id: Text) -> Bool {
  claim result == on_record.took_part(db, id, holder_id)

  row = db.ballots.get((id, holder_id))
  inside(row) is some(marked) and (marked.instructions.size > 0 or marked.proxy_votes.size > 0)
}

fn is_fully_voted(db: State, id: Text, held: Meeting) -> Bool {
  claim result == on_record.all_have_voted(db, id, held)

  held.register.all((holder_id, _) => {
    row = db.ballots.get((id, holder_id))
    held.resolutions.all(it => {
      inside(row) is some(marked)
        and (marked.instructions.has(it.id) or marked.proxy_votes.has(it.id))
    })
  })
}

fn paper_holders_have_forms(db: State, id: Text, held: Meeting) -> Bool {
  claim result == not on_record.a_form_is_missing(db, id, held)

  held.register.all(
    (holder_id, _) => not held.paper_holders.has(holder_id) or has_form(db, id, holder_id)
  )
}

fn only_paper_holders_have_forms(db: State, id: Text, held: Meeting) -> Bool {
  claim result == not on_record.an_account_has_form(db, id, held)

  held.register.all(
    (holder_id, _) => held.paper_holders.has(holder_id) or not has_form(db, id, holder_id)
  )
}

fn has_form(db: State, id: Text, holder_id: Text) -> Bool {
  row = db.ballots.get((id, holder_id))
  inside(row)?.form is not none
}

fn keeps_wishes(old_ballot: read Ballot?, new_ballot: read Ballot?) -> Bool {
  (some(was), some(changed)) = (old_ballot, new_ballot) else return false
  changed.instructions == was.instructions and changed.proxy_id == was.proxy_id
}

fn adds_no_proxy_vote(old_ballot: read Ballot?, new_ballot: read Ballot?) -> Bool {
  changed = new_ballot else return true
  changed.proxy_votes.all((id, vote) => old_ballot is some(was) and was.proxy_votes.get(id) == vote)
}

fn keeps_to_agenda(old_ballot: read Ballot?, new_ballot: read Ballot?, held: Meeting) -> Bool {
  changed = new_ballot else return true
  changed.instructions.all(
    (id, _) => old_ballot?.instructions.has(id) == true or has_resolution(held, id)
  )
    and changed.proxy_votes.all(
      (id, _) => old_ballot?.proxy_votes.has(id) == true or has_resolution(held, id)
    )
}

fn has_resolution(held: Meeting, id: Str) -> Bool { held.resolutions.any(it => it.id == id) }

fn changes_form(old_ballot: read Ballot?, new_ballot: read Ballot?) -> Bool {
  old_ballot?.form != new_ballot?.form
    or (old_ballot?.form_revision else 0) != (new_ballot?.form_revision else 0)
}

fn follows_form(new_ballot: read Ballot?) -> Bool {
  changed = new_ballot else return false
  form = changed.form else Form {}
  changed.instructions == form.votes and changed.proxy_id == form.proxy_id
}

// A holder's own change marks their ballot for good, and no form changes on one that's marked.
fn respects_online_use(old_ballot: read Ballot?, new_ballot: read Ballot?) -> Bool {
  was_marked = old_ballot?.was_used_online == true
  if changes_form(old_ballot, new_ballot) { return not was_marked }
  new_ballot?.was_used_online == true or (not was_marked and keeps_wishes(old_ballot, new_ballot))
}

fn adds_entry(before: State, after: State, id: Text, holder_id: Text) -> Bool {
  next = before.form_changes.count_under(id)
  not before.form_changes.has((id, next))
    and after.form_changes.get((id, next))?.holder_id == holder_id
}

fn has_happened(before: State, after: State, id: Text, entry: FormChange) -> Bool {
  old_row = before.ballots.get((id, entry.holder_id))
  new_row = after.ballots.get((id, entry.holder_id))
  (had_one, has_one) = (inside(old_row)?.form is not none, inside(new_row)?.form is not none)
  changes_form(inside(old_row), inside(new_row)) and match entry.action {
    :recorded => not had_one and has_one
    :replaced => had_one and has_one
    :withdrawn => had_one and not has_one
  }
}

fn inside(row: Private<Ballot>?) -> read Ballot? {
  from row

  stored = try row
  stored.read(private_rows.read_as(stored.owner))
}
