// The secretary's list of accounts. For anyone else the query is refused, and they get the error
// page.
import avatar { Avatar }
import icons { Icon }
import unicode
import widgets/menus
import widgets/toasts
import ../../src/account { UserName }
import ../../src/people { Person }
import ../../src/roles { Role }
import ./layout { Field, Shell }
import ./repeats

view PeopleScreen() at "/people" in Shell {
  live everyone = await Server.people.list()
  live is_admin = await Server.account.is_admin()

  <title>"People"</title>
  <hgroup>
    <h1>"People"</h1>
    <p>"Everyone who has an account. Holders are invited when you first put them on a register."</p>
  </hgroup>
  <div class="columns people">
    <ul class="list wide">
      for person in @everyone { <PersonRow person={person} is_admin={@is_admin}/> }
    </ul>
    <InvitationForm is_admin={@is_admin}/>
  </div>
}

fn invite(name: UserName, email: Text, role: Role) {
  await repeats.save(
    "invite {email}",
    () => await Server.people.invite(name, email, role),
    _ => (await Server.people.list()).any(it => {
      unicode.equals_no_case(it.email, email.trim())
        and it.name == name
        and it.role == role
        and not it.is_disabled
    }),
  )
}

view InvitationForm(is_admin: Bool) {
  <form
    class="card"
    on.submit={
      await invite(form)
      form.reset()
    }
  >
    <h2>"Invite someone"</h2>
    <Field label="Their name" name="name" required autocomplete="off"/>
    <Field label="Their email" name="email" type="email" required autocomplete="off"/>
    <label>
      "Their role"
      <select name="role">
        for role in Role.all.filter(it => is_admin or it is :member) key role {
          <option value={role}>{role.name}</option>
        }
      </select>
    </label>
    if is_admin {
      <p class="muted">"An admin can demote or disable any other admin, including you."</p>
    }
    <button class="primary">"Invite"</button>
  </form>
}

view PersonRow(person: Person, is_admin: Bool) {
  <li tabindex="-1">
    <Avatar name={person.name}/>
    <div>{person.name} <small>{person.email}</small></div>
    if person.role is not :member { <span class="badge primary">{person.role.name}</span> }
    if person.is_invited { <span class="badge">"invited"</span> }
    if person.is_disabled { <span class="badge danger">"disabled"</span> }
    if person.may_change { <PersonMenu person={person} is_admin={is_admin}/> }
  </li>
}

view PersonMenu(person: Person, is_admin: Bool) {
  action invite_again() {
    skip if running

    await invite(person.name, person.email, person.role)
    toasts.show("A new invitation is on its way to {person.email}.", kind: :success)
  }

  // These restart so that each press is a new call (see repeats.stet).
  action set_role(role: Role) {
    restart if running

    await Server.people.set_role(person.id, role)
  }

  action set_disabled(is_disabled: Bool) {
    restart if running

    await Server.people.set_disabled(person.id, is_disabled)
  }

  <menus.Menu class="ghost icon" aria-label="Manage {person.email}">
    view label() { <Icon name={icons.ellipsis}/> }
    if person.is_invited and not person.is_disabled {
      <menus.MenuItem on.click={invite_again()}>"Send a new invitation"</menus.MenuItem>
    }
    for role in Role.all.filter(it => is_admin and it != person.role) key role {
      <menus.MenuItem on.click={set_role(role)}>"Make {role.name}"</menus.MenuItem>
    }
    <menus.MenuItem on.click={set_disabled(not person.is_disabled)}>
      if person.is_disabled { "Enable" } else { "Disable" }
    </menus.MenuItem>
    if person.is_invited {
      <menus.MenuItem on.click={await Server.people.withdraw(person.id)}>"Delete"</menus.MenuItem>
    }
  </menus.Menu>
}
