// How a secretary enters a draft's holders and their shares.
import calls { Edit, Seen }
import unicode
import server/backend { After, Staff, Tx }
import ./access
import ./account_mail
import ./drafting
import ./meeting { Holding, Meeting }
import ./people
import ./state { State }

const max_holders = 500

// Puts the owner of `email` on the register, and invites them if they have no account. With no
// address, they're a paper holder.
export mutation add(_: Staff, id: Text, email: Text?, holding: Holding) -> After<NewHolder, ()> {
  if email is not none { account_mail.check_can_send() }
  After(NewHolder { meeting_id: id, email, holding })
}

data NewHolder { meeting_id: Text, email: Text?, holding: Holding }

NewHolder is backend.Change {
  fn save(self, secretary: Staff, edit db: State, edit tx: Tx) {
    var draft = access.draft(db, secretary, @meeting_id)
    if draft.register.size >= max_holders {
      fail calls.invalid("A register can have at most {max_holders} holders.")
    }

    holder_id = if @email is some(email) {
      people.find_or_invite(secretary, edit db, edit tx, @holding.name, email.trim())
    } else {
      tx.new_id()
    }

    if draft.register.has(holder_id) {
      fail calls.invalid("That address is on the register already.", field: "email")
    }

    check_name_is_free(draft, holder_id, @holding.name)
    draft.register[holder_id] = @holding
    if @email is none { draft.paper_holders.add(holder_id) }
    drafting.save(edit db, @meeting_id, draft)
  }
}

export mutation update(
  secretary: Staff,
  edit db: State,
  id: Text,
  holder_id: Text,
  change: Edit<Holding>,
) -> Holding {
  var draft = access.draft(db, secretary, id)
  holding = change.over(holding_of(draft, holder_id))
  check_name_is_free(draft, holder_id, holding.name)
  draft.register[holder_id] = holding
  drafting.save(edit db, id, draft)
  holding
}

export mutation remove(
  secretary: Staff,
  edit db: State,
  id: Text,
  holder_id: Text,
  seen: Seen<Holding>,
) {
  var draft = access.draft(db, secretary, id)
  seen.check_unchanged(holding_of(draft, holder_id))
  draft.register.retain((other_id, _) => other_id != holder_id)
  _ = draft.paper_holders.swap_remove(holder_id)
  drafting.save(edit db, id, draft)
}

// Fills an empty register from another meeting's.
export mutation copy_from(secretary: Staff, edit db: State, id: Text, source_id: Text) {
  var draft = access.draft(db, secretary, id)
  if draft.register.size > 0 {
    fail calls.invalid("This register has holders on it already.")
  }

  source = access.any_meeting(db, secretary, source_id)
  draft.register = source.register
  draft.paper_holders = source.paper_holders
  drafting.save(edit db, id, draft)
}

fn holding_of(draft: Meeting, holder_id: Str) -> Holding {
  draft.register.get(holder_id) else fail calls.not_found("That holder has been removed.")
}

// Holders choose their proxy by name, so two with the same one could be mistaken for each other.
fn check_name_is_free(draft: Meeting, holder_id: Str, name: Str) {
  key = as_read(name)
  if draft.register.any((id, other) => id != holder_id and as_read(other.name) == key) {
    fail calls.invalid("Another holder has that name. Add an initial or a town.", field: "name")
  }
}

// A name without its case, its spaces or any unseen characters, which pasted text often has.
fn as_read(name: Str) -> Text {
  unicode.name_key(unicode.split_where(name, is_unseen).join(""))
}

fn is_unseen(c: Char) -> Bool {
  c.is_space()
    or unicode.category(c) is :control
    or unicode.is_default_ignorable(c)
    or is_other_blank(c)
}

// These show as blank too, though Unicode has no property that says so.
table is_other_blank(c: Char) -> Bool {
  '\u{2800}'                => true  // a Braille cell with no dots
  '\u{fff9}'..='\u{fffc}'   => true  // the marks of an annotation, and of an embedded object
  '\u{13430}'..='\u{1343f}' => true  // the controls that lay out hieroglyphs
  '\u{13441}'..='\u{13442}' => true  // blank hieroglyphs
  '\u{16fe4}'               => true  // the Khitan filler
  '\u{1d159}'               => true  // a musical note with no head
  else                      => false
}
