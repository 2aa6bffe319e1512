// What the server saves, and the rules that it follows. Rows are held in memory, and each change is
// synced to a log on disk before the reply is sent. The rules on each subject are in rules/.
part rules/meeting_rules
part rules/closing_rules
part rules/ballot_rules
part rules/proxy_rules
part rules/form_rules

import server/members
import server/private_rows { Private }
import server/saved_state
import server/store
import ./ballot { Ballot, Form }
import ./meeting { Details, FormChange, Meeting, Name }
import ./on_record
import ./roles { Role }

pub data MeetingIndexes { closes: store.Due }

pub MeetingIndexes is store.Indexes<Text, Meeting> {
  fn add_keys(edit self, _id: Text, saved: Meeting) {
    if saved.stage is :open { @closes.add(saved.details.closes_at) }
  }
}

pub type State {
  // By user id. Show these to others, and not email addresses.
  pub names: store.Table<Text, Name> = store.Table(),
  pub invited_at: store.Table<Text, Moment> = store.Table(),  // their latest invitation, by user id
  pub meetings: store.Table<Text, Meeting, store.InMemory, MeetingIndexes> = store.Table(),

  // By the meeting's id and the holder's, so a holder has at most one ballot at a meeting.
  pub ballots: store.Table<(Text, Text), Private<Ballot>> = store.Table(),

  // When a holder was emailed that they can't sign in, by the meeting's id and theirs.
  pub told_disabled_at: store.Table<(Text, Text), Moment> = store.Table(),

  // By the meeting's id, and how many of its entries came earlier.
  pub form_changes: store.Table<(Text, Int), FormChange> = store.Table(),
}

pub State is store.Tables

pub fn State.open_meeting_ids(self) -> List<Text> {
  claim every id: Text {
    if @meetings.row(id)?.stage is some(:open) { result.has(id) }
  }

  @meetings.all_by(it => it.closes.index).keys()
}

pub const database = saved_state.Database<State>.new()

// Users sign in with an email address that they've shown is theirs. Their session is in a cookie.
pub const store_options: saved_state.Options = saved_state.Options {
  members: members.Options {
    token_transport: :cookie,
    names: :confirmed_emails,
    // So that an admin who leaves can be removed by another. Any admin can then demote or disable
    // the rest.
    top_role: Role.admin.rank(),
  },
}

pub State is saved_state.Stored {
  keeps_members = true
  keeps_jobs = true
  staff_role = Role.secretary.rank()  // The lowest rank for an export that takes `Staff`.

  // This runs after every change, whichever mutation or job made it. If a rule is broken,
  // nothing is saved. Each `proved require` has the prover show that no change can break its rule.
  fn rules(before: State, after: State, edit tx: saved_state.Tx) {
    // A new table won't compile until it's listed here, so nobody forgets to give it rules.
    State { names, invited_at: _, meetings: _, ballots: _, told_disabled_at: _, form_changes: _ } =
      after

    // What only a secretary may do.
    tx.guard_rule(
      "only a secretary can set someone else's name",
      is_secretary(tx)
        or names.all_changes(before.names, (member_id, _, _) => member_id == tx.user_id),
    )

    only_secretary_changes = tx.keeps_rule(
      "only a secretary changes a meeting, unless it's closing on time",
      after.meetings.all_changes(before.meetings, (_, old_row, new_row) => {
        is_secretary(tx) or closes_on_time(old_row, new_row, tx.now)
      }),
    )
    proved require only_secretary_changes

    // The rest are in rules/. The prover takes their `proved require` lines out to each change only
    // because this function has one of its own (stet doc 18.2).
    check_meeting_rules(before, after, edit tx)
    check_closing_rules(before, after, edit tx)
    check_ballot_rules(before, after, edit tx)
    check_proxy_rules(before, after, edit tx)
    check_form_rules(before, after, edit tx)
    check_form_record_rules(before, after, edit tx)
  }
}

// The rules share no helper with the mutations, here or in rules/, so that one slip can't change
// both.

fn closes_on_time(old_row: Meeting?, new_row: Meeting?, now: Moment) -> Bool {
  (some(was), some(changed)) = (old_row, new_row) else return false
  was.stage is :open and now >= was.details.closes_at and changed.stage is :closed(_)
}

// ## What the rules on several subjects use

fn is_secretary(tx: saved_state.Tx) -> Bool { tx.role >= Role.secretary.rank() }

// Whether the holder's instructions and their choice of proxy are as they were.
fn keeps_wishes(old_ballot: read Ballot?, new_ballot: read Ballot?) -> Bool {
  (some(was), some(changed)) = (old_ballot, new_ballot) else return false
  changed.instructions == was.instructions and changed.proxy_id == was.proxy_id
}

// Saving the same form again counts, since that makes a new revision.
fn changes_form(old_ballot: read Ballot?, new_ballot: read Ballot?) -> Bool {
  old_ballot?.form != new_ballot?.form
    or (old_ballot?.form_revision else 0) != (new_ballot?.form_revision else 0)
}

// Opens a saved ballot, whoever it belongs to.
fn inside(row: Private<Ballot>?) -> read Ballot? {
  from row

  stored = try row
  stored.read(private_rows.read_as(stored.owner))
}
