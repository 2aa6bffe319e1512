import test_tabs { css }
import server/scenarios
import ../share/majority { Majority }
import ./drafting
import ./main { play }
import ./meetings
import ./helpers/accounts { signed_in }
import ./helpers/company { agm_details }

with scenarios

test "a secretary writes resolutions, reorders them, edits one and removes one" with test_tabs {
  play(() => {
    sue = signed_in("admin")
    tab = sue.open_tab("/meetings/{sue.send(Server.drafting.create(agm_details()))}")
    for (title, threshold) in [("Accounts", "over_half"), ("Articles", "three_quarters")] {
      tab.click("Add a resolution")
      expect tab.value("Title") == ""
      tab.type("Title", title)
      tab.type("Majority needed", threshold)
      tab.click("Add")
    }

    tab.drag(css(".agenda li:last-child > button"), css("h3", text: "Accounts"))
    tab.click("Edit Accounts")
    tab.type("Majority needed", "percent")
    tab.type("Out of", "register")
    tab.type("At least (%)", "50")
    tab.click("Save")
    expect tab.is_visible("Enter a percentage from 51 to 100.")
    tab.type("At least (%)", "90")
    tab.click("Save")
    expect tab.texts(css("h3")) == ["Articles", "Accounts"]
    expect tab.texts(css(".ordinal")) == ["Resolution 1", "Resolution 2"]
    expect tab.texts(css(".majority")) == [
      "Needs at least three quarters of the shares voted for or against.",
      "Needs at least 90% of the shares on the register.",
    ]

    tab.click("Remove Articles")
    tab.click("Remove")
    expect tab.texts(css("h3")) == ["Accounts"]
  })
}

test "a resolution isn't edited, moved or removed from a screen that's out of date" {
  play(() => {
    sue = signed_in("admin")
    id = sue.send(Server.drafting.create(agm_details()))
    sue.send(Server.resolutions.add(id, Motion { title: "Accounts" }))
    seen = copy sue.send(Server.meetings.papers(id)).resolutions[0]
    audit = Motion { title: "Audit" }
    _ = sue.send(Server.resolutions.update(id, seen.id, Edit.of(seen.motion, audit)))

    late = Edit.of(seen.motion, Motion { title: "Dividend" })
    expect sue.send(Server.resolutions.update(id, seen.id, late)) fails e
      and e.code == "changed_elsewhere"
    expect sue.send(Server.resolutions.remove(id, Seen.of(seen))) fails e
      and e.code == "changed_elsewhere"
    sue.send(Server.resolutions.remove(id, Seen.of(Resolution { ..seen, motion: audit })))
    expect sue.send(Server.resolutions.move(id, seen.id, none)) fails e
      and e.message == "That resolution has been removed."
  })
}

test "a meeting takes fifty resolutions and no more" {
  play(() => {
    sue = signed_in("admin")
    id = sue.send(Server.drafting.create(agm_details()))
    for number in 1..=50 {
      sue.send(Server.resolutions.add(id, Motion { title: "Item {number}" }))
    }

    expect sue.send(Server.resolutions.add(id, Motion { title: "One more" })) fails e
      and e.message == "A meeting can have at most 50 resolutions."
  })
}

test "the majority that a secretary chooses is saved, and shown in its own words" with test_tabs {
  (threshold, majority, words) = each(
    (
      "two_thirds",
      Majority { threshold: :two_thirds, basis: :shares_voted },
      "at least two thirds of the shares voted, abstentions included",
    ),
    (
      "unanimous",
      Majority { threshold: :unanimous, basis: :register },
      "all of the shares on the register",
    ),
    (
      "over_half",
      Majority { threshold: :over_half, basis: :votes_cast },
      "more than half of the shares voted for or against",
    ),
  )
  play(() => {
    sue = signed_in("admin")
    id = sue.send(Server.drafting.create(agm_details()))
    tab = sue.open_tab("/meetings/{id}")
    tab.click("Add a resolution")
    tab.type("Title", "Merger")
    tab.type("Majority needed", threshold)
    tab.type("Out of", majority.basis.name)
    tab.click("Add")
    expect tab.texts(css(".majority")) == ["Needs {words}."]
    expect sue.send(Server.meetings.papers(id)).resolutions[0].motion.majority == majority
  })
}
