import test_tabs
import server/scenarios { anonymous, checkpoint, wait }
import ./account
import ./main { play }
import ./people
import ./reset
import ./helpers/accounts { id_of, new_account, signed_in }
import ./helpers/inbox { mailed_code }

test "an admin invites someone as a secretary, demotes them, and disables them"
    with scenarios, test_tabs {
  play(() => {
    (office, since) = (signed_in("admin").open_tab("/account"), checkpoint())
    office.click("People")
    office.type("Their name", "ann")
    office.type("Their email", "ann@example.com")
    office.type("Their role", "secretary")
    office.click("Invite")
    anonymous().send(Server.reset.set_password(mailed_code("ann", since), "a-password"))

    ann = signed_in("ann")
    expect ann.send(Server.people.list()).size == 2
    office.click("Manage ann@example.com")
    office.click("Make member")
    expect ann.send(Server.people.list()) fails e and e.kind is :forbidden
    office.click("Manage ann@example.com")
    office.click("Disable")
    expect ann.send(Server.people.list()) fails e and e.kind is :signed_out
  })
}

test "a secretary can't give a role, or change their equals or an admin" with scenarios {
  play(() => {
    (ann, _) = (new_account("ann", :secretary).client, new_account("bo", :secretary))
    inviting = Server.people.invite("cy", "cy@example.com", :secretary)
    expect ann.send(inviting) fails e and e.kind is :forbidden
    for person in ann.send(Server.people.list()) {
      expect ann.send(Server.people.set_disabled(person.id, true)) fails e and e.kind is :forbidden
    }
  })
}

test "an admin can disable another, even the first, but not themselves" with scenarios {
  play(() => {
    (ann, first) = (new_account("ann", :admin), signed_in("admin"))
    ann.client.send(Server.people.set_disabled(id_of(ann.client, "admin"), true))
    expect first.send(Server.people.list()) fails e and e.kind is :signed_out
    expect ann.client.send(Server.people.set_disabled(ann.id, true)) fails e
      and e.kind is :forbidden
  })
}

test "an invitation that has expired can be sent again" with scenarios, test_tabs {
  play(() => {
    admin = signed_in("admin")
    admin.send(Server.people.invite("Ann", "ann@example.com", :member))
    wait(200h)
    (office, since) = (admin.open_tab("/people"), checkpoint())
    office.click("Manage ann@example.com")
    office.click("Send a new invitation")
    expect office.is_visible("A new invitation is on its way to ann@example.com.")
    anonymous().send(Server.reset.set_password(mailed_code("ann", since), "a-password"))
    expect signed_in("ann").send(Server.account.my_name()) == "Ann"
  })
}
