import test_tabs { css, open_tab }
import server/scenarios { anonymous, checkpoint, wait }
import ./main { play }
import ./people
import ./helpers/accounts { new_account, sign_in_by_form }
import ./helpers/company { mill_opened }

test "signing in takes the right password, which its owner can change" with scenarios, test_tabs {
  play(() => {
    (_, tab) = (new_account("ann"), open_tab("/"))
    sign_in_by_form(tab, "ann", "a-wrong-one")
    expect tab.is_visible("Those details don't match an account.")
    sign_in_by_form(tab, "ann", "a-password")
    tab.visit("/account")
    tab.type("Current password", "a-password")
    tab.type("New password", "another-password")
    tab.click("Change password")
    expect tab.is_visible("Your password has been changed.")
  })
}

test "a visitor can only sign in, and a direct request to join is refused"
    with scenarios, test_tabs {
  play(() => {
    (firm, since) = (mill_opened(), checkpoint())
    for address in [Text("/"), "/meetings/{firm.id}"] {
      tab = open_tab(address)
      expect tab.texts(css("button")) == ["Sign in"]
      expect tab.texts(css("a")) == ["Forgot your password?"]
    }

    everyone = firm.sue.client.send(Server.people.list())
    code: Text? = each(none, some(""), some("123456"))
    expect anonymous().send(Server.account.join("Ed", "ed@example.com", "a-password", code)) fails e
      and e.kind is :forbidden
      and e.message == "You need an invitation to join."
    wait(1m)
    expect since.outgoing_calls("MAIL ").is_empty()
    expect firm.sue.client.send(Server.people.list()) == everyone
    expect anonymous().send(Server.account.sign_in("ed@example.com", "a-password")) fails _
  })
}
