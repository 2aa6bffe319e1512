// What secretaries and admins do to other people's accounts. Each can change those of a lower rank,
// and admins can also demote or disable each other. Nobody can change their own, so an admin is
// always left.
//
// Nothing here sets a password or an address, since whoever can do that can sign in as anyone, and
// read what's private to them. People choose their own passwords, by a link that's mailed to them.
import calls
import server/backend { After, Staff, Tx }
import server/members
import server/password_reset
import server/private_rows
import ./account
import ./account { UserName }
import ./account_mail
import ./disabling
import ./on_record
import ./roles
import ./roles { Role }
import ./state { database, State }
import ./turnout

// If the role went to whoever joined first, a stranger could take over a new server. If no admin
// can sign in, a new ADMIN_EMAIL adds another, who can then disable the old ones.
pub fn add_first_admin() {
  members.add_admin_from_env_with(
    "ADMIN_EMAIL",
    "ADMIN_PASSWORD",
    database,
    Role.admin.rank(),
    (draft, admin) => { draft.state.names.insert(admin.id, "Admin") },
  )
}

pub data Person {
  key id: Text,
  name: Text,
  email: Text,
  role: Role,
  is_invited: Bool,
  is_disabled: Bool,
  may_change: Bool,
}

export query list(staff: Staff) -> List<Person> {
  database.members().list().items.map(member => Person {
    id: member.id,
    name: account.name_of(database.state(), member.id),
    email: member.name,
    role: roles.with_rank(member.role),
    is_invited: member.invited,
    is_disabled: member.disabled,
    may_change: may_change(staff, member),
  })
}

fn may_change(staff: Staff, member: members.Member) -> Bool {
  member.role < staff.role
    or (member.role == staff.role and staff.role >= Role.admin.rank() and member.id != staff.id)
}

// Adds a member, and mails them a link. Until they've used it, inviting them again sends a new one.
// Checking the mail settings needs a port, which a transaction can't use. So this returns `After`,
// and Invitation's `save` is the transaction.
export mutation invite(_: Staff, name: UserName, email: Text, role: Role) -> After<Invitation, ()> {
  account_mail.check_can_send()
  After(Invitation { name, email, role })
}

data Invitation { name: UserName, email: Text, role: Role }

Invitation is backend.Change {
  fn save(self, staff: Staff, edit db: State, edit tx: Tx) {
    if @role is not :member { roles.check_at_least(staff.role, :admin) }
    id = send_invitation(staff, edit db, edit tx, @email)
    members.set_role(edit tx, id, @role.rank(), members.as_staff(staff), database)
    db.names.put(id, @name)
  }
}

// Returns the id of their account.
fn send_invitation(staff: Staff, edit db: State, edit tx: Tx, email: Str) -> Text {
  invitee = password_reset.invite(edit tx, email, members.as_staff(staff), database)
  db.invited_at.put(invitee.id, tx.now)
  invitee.id
}

// Sends a new link to someone who hasn't accepted. That ends their old one, so one that's less than
// a day old is left alone.
pub fn renew_invitation(staff: Staff, edit db: State, edit tx: Tx, id: Str) {
  member = tx.members.get(id) else panic("an account isn't deleted while it's on a register")
  if not member.invited or member.disabled or not may_change(staff, member) { return }
  if db.invited_at.get(id) is some(sent) and tx.now - sent < 24h { return }
  _ = send_invitation(staff, edit db, edit tx, member.name)
}

// Returns the id of the account that has this address, which is a new invitee's if there was none.
pub fn find_or_invite(
  staff: Staff,
  edit db: State,
  edit tx: Tx,
  name: UserName,
  email: Str,
) -> Text {
  if tx.members.by_name(email) is some(member) { return member.id }
  id = send_invitation(staff, edit db, edit tx, email)
  db.names.put(id, name)
  id
}

// Removes someone who hasn't accepted, which ends their link and frees their address.
export mutation withdraw(staff: Staff, edit db: State, edit tx: Tx, id: Text) {
  if db.meetings.all().values().any(it => it.register.has(id)) {
    fail calls.forbidden("They're on a meeting's register, so they can only be disabled.")
  }

  members.withdraw_invitation(edit tx, id, members.as_staff(staff), database)
  db.names.remove(id)
  db.invited_at.remove(id)
}

export mutation set_role(staff: Staff, edit _db: State, edit tx: Tx, id: Text, role: Role) {
  roles.check_at_least(staff.role, :admin)
  members.set_role(edit tx, id, role.rank(), members.as_staff(staff), database)
}

// For someone who has left, or whose account is in the wrong hands. They're signed out and can't
// sign in, and their rows stay.
export mutation set_disabled(
  staff: Staff,
  edit db: State,
  edit tx: Tx,
  id: Text,
  is_disabled: Bool,
) {
  // Where the voting is open, the record gains just a holder whose account this disables or
  // enables.
  spec flips = (old tx.members).get(id)?.disabled == not is_disabled
  claim every meeting_id: Text {
    if succeeds and on_record.is_open(old db, meeting_id, old tx.now) {
      on_record.differs_only_in_record(db, old db, meeting_id, id, flips)
    }
  }

  // It opens ballots only through a query that secrecy.stet covers.
  claim never uses private_rows.read_as except [turnout.get]

  is_change = tx.members.get(id)?.disabled == not is_disabled
  if is_change { disabling.record_change(edit db, edit tx, id) }
  if is_disabled {
    members.disable(edit tx, id, members.as_staff(staff), database)
  } else {
    members.enable(edit tx, id, members.as_staff(staff), database)
  }

  if not is_change { return }
  if is_disabled {
    disabling.announce(db, edit tx, staff, id)
  } else if tx.members.get(id) is some(member) and member.invited {
    _ = send_invitation(staff, edit db, edit tx, member.name)  // Disabling them ended their link.
  }
}
