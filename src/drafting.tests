import test_tabs { css }
import server/scenarios
import ./main { play }
import ./meetings
import ./helpers/accounts { new_account, signed_in }
import ./helpers/company { agm_details }

with scenarios

test "a secretary starts a meeting, corrects it, and deletes it" with test_tabs {
  play(() => {
    tab = signed_in("admin").open_tab("/")
    tab.click("New meeting")
    tab.type("Title", "AGM")
    tab.type("Voting closes", "2027-02-28T17:00")
    tab.click("Create draft")
    expect tab.is_visible("That time has already passed.") and tab.value("Title") == "AGM"
    tab.type("Voting closes", "2027-03-19T17:00")
    tab.click("Create draft")
    expect tab.is_visible("Draft") and tab.is_visible("To close Mar 19, 2027, 5:00 PM")

    tab.click("Edit details")
    tab.type("Title", "AGM 2027")
    tab.type("Quorum (% of shares)", "101")
    tab.click("Save")
    expect tab.is_visible("Enter a percentage from 1 to 100.")
    tab.type("Quorum (% of shares)", "60")
    tab.click("Save")
    expect tab.texts(css("h1")) == ["AGM 2027"]

    tab.click("Delete draft")
    tab.click("Delete")
    expect tab.address() == "/" and tab.is_visible("No meetings yet")
  })
}

test "a member can't start, see, change or delete a draft" {
  play(() => {
    (sue, ann, details) = (signed_in("admin"), new_account("ann").client, agm_details())
    id = sue.send(Server.drafting.create(details))
    expect ann.send(Server.meetings.list()).is_empty()
    expect ann.send(Server.meetings.papers(id)) fails e and e.kind is :not_found
    expect ann.send(Server.drafting.create(details)) fails e and e.kind is :forbidden
    expect ann.send(Server.drafting.update(id, Edit.of(details, details))) fails e
      and e.kind is :forbidden
    expect ann.send(Server.drafting.delete(id, Seen.of(0))) fails e and e.kind is :forbidden
  })
}

test "a draft isn't deleted from a screen that's out of date" {
  play(() => {
    (sue, details) = (signed_in("admin"), agm_details())
    id = sue.send(Server.drafting.create(details))
    _ = sue.send(Server.drafting.update(id, Edit.of(details, Details { ..details, quorum: 75 })))
    expect sue.send(Server.drafting.delete(id, Seen.of(0))) fails e
      and e.code == "changed_elsewhere"
  })
}
