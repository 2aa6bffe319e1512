// How a secretary records, replaces and withdraws the forms that holders hand in on paper.
import calls { Seen }
import server/backend { Now, Staff, Tx }
import server/private_rows
import ../share/figures
import ../share/shares { Shares }
import ./access { FormFile }
import ./account
import ./ballot { Form }
import ./meeting { FormAction, FormChange, Holding, Meeting }
import ./notices
import ./on_record
import ./proxies
import ./state { database, State }

export query get(secretary: Staff, db: State, id: Text, holder_id: Text) -> FormFile {
  // Only a secretary changes the first two, so the reply never has a vote that was made online.
  claim succeeds == on_record.is_holder(db, id, holder_id)
  claim if succeeds {
    identical(result.form, on_record.form(db, id, holder_id))
      and result.revision == on_record.form_revision(db, id, holder_id)
      and result.was_used_online == on_record.was_used_online(db, id, holder_id)
  }

  holding = holding_of(access.any_meeting(db, secretary, id), holder_id)
  access.form_file(db, secretary, id, holder_id, holding.shares)
}

// Why a holder's form can't be changed now, or none if it can. This takes no `db`, which has the
// page ask again every two seconds.
export query obstacle(secretary: Staff, now: Now, id: Text, holder_id: Text) -> Text? {
  // It opens a ballot only through a query that secrecy.stet covers.
  claim never uses private_rows.read_as except [get]

  db = database.state()
  (saved, filed) = (access.any_meeting(db, secretary, id), get(secretary, db, id, holder_id))
  is_disabled = database.members().get(holder_id)?.disabled == true
  check_can_change(saved, filed, now, is_disabled) catch refusal { return refusal.message }
  none
}

// Records or replaces a holder's form, or withdraws it if `form` is none.
export mutation save(
  secretary: Staff,
  edit db: State,
  edit tx: Tx,
  id: Text,
  holder_id: Text,
  revision: Seen<Int>,
  form: Form?,
) {
  spec had_form = on_record.has_form(old db, id, holder_id)
  spec named_before = on_record.form(old db, id, holder_id)?.proxy_id
  spec is_valid = if form is some(entered) {
    (entered.votes.size > 0 or entered.proxy_id is not none)
      and every item, split in entered.votes { on_record.fits(old db, id, holder_id, item, split) }
      and if entered.proxy_id is some(chosen) and named_before != chosen {
        on_record.can_serve(old db, id, holder_id, chosen)
          and (old tx.members).get(chosen)?.disabled == false
      }
  } else {
    had_form
  }

  claim succeeds
    == (on_record.is_open(old db, id, old tx.now)
      and on_record.is_holder(old db, id, holder_id)
      and not on_record.was_used_online(old db, id, holder_id)
      and (old tx.members).get(holder_id)?.disabled != true
      and revision.value == on_record.form_revision(old db, id, holder_id)
      and is_valid)

  // It's saved whole or not at all, and no screen that showed the earlier form can save over it.
  claim on_record.differs_only_in_ballot(db, old db, id, holder_id)
  claim if succeeds {
    on_record.has_own_ballot(db, id, holder_id)
      and identical(on_record.form(db, id, holder_id), form)
      and on_record.form_revision(db, id, holder_id) > revision.value
      and on_record.proxy(db, id, holder_id) == form?.proxy_id
      and on_record.proxy(old db, id, holder_id) == named_before
  } else {
    identical(db, old db)
  }

  // Its votes are the holder's instructions. Where it's blank, the same proxy's votes stand.
  spec keeps_proxy = form?.proxy_id == on_record.proxy(old db, id, holder_id)
  claim if succeeds {
    every item: Text {
      on_record.instruction(db, id, holder_id, item) == form?.votes.get(item)
        and on_record.proxy_vote(db, id, holder_id, item)
          == if keeps_proxy and form?.votes.get(item) is none {
            on_record.proxy_vote(old db, id, holder_id, item)
          } else {
            none
          }
    }
  }

  // The record gains one entry, at its end, which says who did what and when.
  spec next = (old db).form_changes.count_in(:under(id))
  claim every other: (Text, Int) {
    other == (id, next) or identical(db.form_changes.row(other), (old db).form_changes.row(other))
  }

  claim if succeeds {
    (old db).form_changes.row((id, next)) is none
      and db.form_changes.row((id, next)) is some(added)
      and added.holder_id == holder_id
      and added.at == tx.now
      and added.secretary_name == ((old db).names.row(tx.user_id) else "")
      and (added.action is :recorded) == not had_form
      and (added.action is :withdrawn) == (form is none)
  }

  saved = access.any_meeting(db, secretary, id)
  holding = holding_of(saved, holder_id)
  filed = access.form_file(db, secretary, id, holder_id, holding.shares)
  check_can_change(saved, filed, tx.now, is_disabled: tx.members.get(holder_id)?.disabled == true)
  revision.check_unchanged(filed.revision, message: changed_elsewhere)
  action = action_of(had_form: filed.form is not none, has_form: form is not none)
    else fail calls.invalid("There's no form to withdraw.")
  if form is some(entered) { check_form(saved, entered, holding.shares) }
  if form?.proxy_id != filed.form?.proxy_id {
    proxies.check_and_tell(edit tx, id, saved, holder_id, form?.proxy_id)
  }

  access.put_form(edit db, secretary, id, holder_id, holding.shares, form)
  secretary_name = account.name_of(db, tx.user_id)
  entry = FormChange { holder_id, action, at: tx.now, secretary_name }
  db.form_changes.insert((id, db.form_changes.count_under(id)), entry)
  notices.tell_form_changed(edit tx, id, entry)
}

const changed_elsewhere = "This holder's form has changed since you saw it, so nothing was saved."

table action_of(had_form: Bool, has_form: Bool) -> FormAction? {
  false | true  => :recorded
  true  | true  => :replaced
  true  | false => :withdrawn
  false | false => none
}

fn holding_of(saved: Meeting, holder_id: Str) -> Holding {
  saved.register.get(holder_id) else fail calls.not_found("This meeting has no such holder.")
}

fn check_can_change(saved: Meeting, filed: FormFile, now: Moment, is_disabled: Bool) {
  access.check_voting_is_open(saved, now)
  if filed.was_used_online {
    fail calls.forbidden("This holder has used their ballot online, so {no_changes}")
  }

  if is_disabled {
    fail calls.forbidden("This holder's account is disabled, so {no_changes}")
  }
}

const no_changes = "no form of theirs can be recorded, replaced or withdrawn."

fn check_form(saved: Meeting, form: Form, shares: Shares) {
  if form.votes.size == 0 and form.proxy_id is none {
    fail calls.invalid("A form needs a vote or a proxy.")
  }

  for resolution_id, split in form.votes {
    at = saved.resolutions.find_where(it => it.id == resolution_id)
      else fail calls.not_found("This meeting has no such resolution.")
    if split.total() != shares {
      (placed, held) = (figures.share_count(split.total()), shares.with_commas())
      fail calls.invalid(
        "Resolution {at + 1} has {placed}, but it needs exactly {held}, or a blank."
      )
    }
  }
}
