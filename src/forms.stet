// How a secretary records, replaces and withdraws the forms that holders hand in on paper.
import calls { Seen }
import server/backend { Now, Staff, Tx }
import server/private_rows
import ../share/figures
import ../share/shares { Shares }
import ./access { FormFile }
import ./account
import ./ballot { Form }
import ./meeting { FormAction, FormChange, Holding, Meeting }
import ./notices
import ./proxies
import ./state { database, State }

export query get(secretary: Staff, db: State, id: Text, holder_id: Text) -> FormFile {
  holding = holding_of(access.any_meeting(db, secretary, id), holder_id)
  access.form_file(db, secretary, id, holder_id, holding.shares)
}

// Why a holder's form can't be changed now, or none if it can. This takes no `db`, which has the
// page ask again every two seconds.
export query obstacle(secretary: Staff, now: Now, id: Text, holder_id: Text) -> Text? {
  // It opens a ballot only through a query that secrecy.stet covers.
  claim never uses private_rows.read_as except [get]

  db = database.state()
  (saved, filed) = (access.any_meeting(db, secretary, id), get(secretary, db, id, holder_id))
  is_disabled = database.members().get(holder_id)?.disabled == true
  check_can_change(saved, filed, now, is_disabled) catch refusal { return refusal.message }
  none
}

// Records or replaces a holder's form, or withdraws it if `form` is none.
export mutation save(
  secretary: Staff,
  edit db: State,
  edit tx: Tx,
  id: Text,
  holder_id: Text,
  revision: Seen<Int>,
  form: Form?,
) {
  saved = access.any_meeting(db, secretary, id)
  holding = holding_of(saved, holder_id)
  filed = access.form_file(db, secretary, id, holder_id, holding.shares)
  check_can_change(saved, filed, tx.now, is_disabled: tx.members.get(holder_id)?.disabled == true)
  revision.check_unchanged(filed.revision, message: changed_elsewhere)
  action = action_of(had_form: filed.form is not none, has_form: form is not none)
    else fail calls.invalid("There's no form to withdraw.")
  if form is some(entered) { check_form(saved, entered, holding.shares) }
  if form?.proxy_id != filed.form?.proxy_id {
    proxies.check_and_tell(edit tx, id, saved, holder_id, form?.proxy_id)
  }

  access.put_form(edit db, secretary, id, holder_id, holding.shares, form)
  secretary_name = account.name_of(db, tx.user_id)
  entry = FormChange { holder_id, action, at: tx.now, secretary_name }
  db.form_changes.insert((id, db.form_changes.count_under(id)), entry)
  notices.tell_form_changed(edit tx, id, entry)
}

const changed_elsewhere = "This holder's form has changed since you saw it, so nothing was saved."

table action_of(had_form: Bool, has_form: Bool) -> FormAction? {
  false | true  => :recorded
  true  | true  => :replaced
  true  | false => :withdrawn
  false | false => none
}

fn holding_of(saved: Meeting, holder_id: Str) -> Holding {
  saved.register.get(holder_id) else fail calls.not_found("This meeting has no such holder.")
}

fn check_can_change(saved: Meeting, filed: FormFile, now: Moment, is_disabled: Bool) {
  access.check_voting_is_open(saved, now)
  if filed.was_used_online {
    fail calls.forbidden("This holder has used their ballot online, so {no_changes}")
  }

  if is_disabled {
    fail calls.forbidden("This holder's account is disabled, so {no_changes}")
  }
}

const no_changes = "no form of theirs can be recorded, replaced or withdrawn."

fn check_form(saved: Meeting, form: Form, shares: Shares) {
  if form.votes.size == 0 and form.proxy_id is none {
    fail calls.invalid("A form needs a vote or a proxy.")
  }

  for resolution_id, split in form.votes {
    at = saved.resolutions.find_where(it => it.id == resolution_id)
      else fail calls.not_found("This meeting has no such resolution.")
    if split.total() != shares {
      (placed, held) = (figures.share_count(split.total()), shares.with_commas())
      fail calls.invalid(
        "Resolution {at + 1} has {placed}, but it needs exactly {held}, or a blank."
      )
    }
  }
}
