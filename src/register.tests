import test_tabs { css }
import server/scenarios { TestClient, anonymous, checkpoint }
import ./account
import ./drafting
import ./main { play }
import ./meetings
import ./reset
import ./helpers/accounts { new_account, signed_in }
import ./helpers/company { agm_details, enter_holder }
import ./helpers/inbox { mailed_code }

with scenarios

test "a new holder is invited once, and can't be deleted while they're on a register" {
  play(() => {
    (sue, since) = (signed_in("admin"), checkpoint())
    enter_holder(sue, sue.send(Server.drafting.create(agm_details())), "Ann", 500)
    code = mailed_code("ann", since)
    second = sue.send(Server.drafting.create(agm_details()))
    enter_holder(sue, second, "Ann", 500)
    ann_id = copy sue.send(Server.meetings.papers(second)).holders[0].id
    expect sue.send(Server.people.withdraw(ann_id)) fails e
      and e.message == "They're on a meeting's register, so they can only be disabled."
    anonymous().send(Server.reset.set_password(code, "a-password"))
    expect signed_in("ann").send(Server.account.my_name()) == "Ann"
  })
}

test "an invitation can be deleted once its person is off the register, and its link then fails" {
  play(() => {
    (sue, since) = (signed_in("admin"), checkpoint())
    id = sue.send(Server.drafting.create(agm_details()))
    enter_holder(sue, id, "Ann", 500)
    (code, ann) = (mailed_code("ann", since), copy sue.send(Server.meetings.papers(id)).holders[0])
    sue.send(Server.register.remove(id, ann.id, Seen.of(ann.holding)))
    sue.send(Server.people.withdraw(ann.id))
    expect sue.send(Server.people.list()).size == 1
    expect anonymous().send(Server.reset.set_password(code, "a-password")) fails e
      and e.kind is :invalid
  })
}

test "nobody is on a register twice, however their address or their name is spelled" {
  play(() => {
    (sue, _) = (signed_in("admin"), new_account("ann"))
    id = sue.send(Server.drafting.create(agm_details()))
    enter_holder(sue, id, "Ann", 500)
    again = Server.register.add(id, " ANN@Example.com", Holding { name: "Annie", shares: 1 })
    expect sue.send(again) fails e and e.message == "That address is on the register already."
    namesake = Server.register.add(id, "other@example.com", Holding { name: "ann ", shares: 1 })
    expect sue.send(namesake) fails e and e.message.contains("Another holder has that name")
    expect sue.send(Server.meetings.papers(id)).total_shares == 500
    expect sue.send(Server.people.list()).size == 2
  })
}

test "an extra space doesn't make a name different" {
  play(() => {
    sue = signed_in("admin")
    id = sue.send(Server.drafting.create(agm_details()))
    sue.send(Server.register.add(id, "ann@example.com", Holding { name: "Ann Lee", shares: 1 }))
    namesake = Server.register.add(id, "lee@example.com", Holding { name: "Ann  Lee", shares: 1 })
    expect sue.send(namesake) fails e and e.message.contains("Another holder has that name")
  })
}

test "nor does any spacing, or any character that can't be seen" {
  taken = Holding { name: "Ann Lee", shares: 1 }
  draft = Meeting {
    details: agm_details(),
    register: Map.of(["ann"], id => (Text(id), copy taken)),
  }

  gap = each(" ", "  ", "\t", "\n", "\u{a0}", "\u{2009}", " \u{200b} ")
  unseen = each("", "\u{ad}", "\u{200b}", "\u{200e}", "\u{feff}")
  expect check_name_is_free(draft, "other", "{unseen}An{unseen}n{gap}Lee{unseen}") fails _
  check_name_is_free(draft, "other", "Anne{unseen}{gap}Lee")
}

fn is_free_beside(taken: Str, name: Str) -> Bool {
  holding = Holding { name: taken, shares: 1 }
  draft = Meeting {
    details: agm_details(),
    register: Map.of(["ann"], id => (Text(id), copy holding)),
  }

  not (check_name_is_free(draft, "other", name) fails _)
}

// The first and last of each run of code points that a reader can't see, from Unicode's charts.
const unseen_runs = [
  (0x0, 0x20), (0x7f, 0xa0), (0xad, 0xad), (0x34f, 0x34f), (0x61c, 0x61c), (0x115f, 0x1160),
  (0x1680, 0x1680), (0x17b4, 0x17b5), (0x180b, 0x180f), (0x2000, 0x200f), (0x2028, 0x202f),
  (0x205f, 0x206f), (0x2800, 0x2800), (0x3000, 0x3000), (0x3164, 0x3164), (0xfe00, 0xfe0f),
  (0xfeff, 0xfeff), (0xffa0, 0xffa0), (0xfff0, 0xfffc), (0x13430, 0x1343f), (0x13441, 0x13442),
  (0x16fe4, 0x16fe4), (0x1bca0, 0x1bca3), (0x1d159, 0x1d159), (0x1d173, 0x1d17a),
  (0xe0000, 0xe0fff),
]

test "a character makes a name different exactly when it can be seen, wherever it's put" {
  set_time_limit(2m)
  for code in List.filled_by(0x20000, i => i) + List.filled_by(0x1001, i => 0xe0000 + i) {
    added = Char.of(code) else continue
    is_seen = not unseen_runs.any(((first, last)) => first <= code <= last)
    expect is_free_beside("Jo Li", "Jo Li{added}") == is_seen
    if is_seen { continue }
    for twin in ["{added}Jo Li", "J{added}o Li", "Jo{added}Li", "JOLI{added}{added}"] {
      expect not is_free_beside("Jo Li", twin) and not is_free_beside(twin, "Jo Li")
    }
  }
}

fn names_at(secretary: TestClient, id: Str) -> List<Text> {
  secretary.send(Server.meetings.papers(id)).holders.map(it => Text(it.holding.name))
}

fn on_paper(id: Str, name: Str) -> calls.ExportCall<()> {
  Server.register.add(id, none, Holding { name, shares: 1 })
}

fn renaming(secretary: TestClient, id: Str, at: Int, name: Str) -> calls.ExportCall<Holding> {
  holder = copy secretary.send(Server.meetings.papers(id)).holders[at]
  Server.register.update(id, holder.id, Edit.of(holder.holding, Holding { name, shares: 1 }))
}

test "a twin of a name is refused, whether it's added or another holder is renamed to it" {
  (first, twin) = each(
    ("J. R. Smith", "J.R. Smith"),
    ("De Vries", "DeVries"),
    ("山田 太郎", "山田太郎"),
    ("Ann", "Ann\u{1}"),
    ("Ann", "Ann\u{2800}"),
  )
  play(() => {
    sue = signed_in("admin")
    id = sue.send(Server.drafting.create(agm_details()))
    for name in [first, "Bo"] { sue.send(on_paper(id, name)) }
    expect sue.send(on_paper(id, twin)) fails e and e.message.contains("Another holder has that")
    expect sue.send(renaming(sue, id, 1, twin)) fails e
      and e.message.contains("Another holder has that")
    expect names_at(sue, id) == [first, "Bo"]
    _ = sue.send(renaming(sue, id, 0, twin))
    expect names_at(sue, id) == [twin, "Bo"]
  })
}

test "names that read differently are accepted, and kept as they were typed" {
  play(() => {
    sue = signed_in("admin")
    id = sue.send(Server.drafting.create(agm_details()))
    names: List<Text> = ["Ann", "Anne", "José", "Jose", "J.  R. Smith", "JR Smith"]
    for name in names { sue.send(on_paper(id, name)) }
    expect names_at(sue, id) == names
  })
}

test "a copied register is the new meeting's own, and never replaces one that has holders" {
  play(() => {
    sue = signed_in("admin")
    (first, second) = (
      sue.send(Server.drafting.create(agm_details())),
      sue.send(Server.drafting.create(agm_details())),
    )
    enter_holder(sue, first, "Ann", 500)
    sue.send(Server.register.copy_from(second, first))
    ann = copy sue.send(Server.meetings.papers(second)).holders[0]
    sale = Edit.of(ann.holding, Holding { name: "Ann", shares: 301 })
    _ = sue.send(Server.register.update(second, ann.id, sale))
    expect sue.send(Server.register.copy_from(second, first)) fails e and e.kind is :invalid
    expect sue.send(Server.register.remove(second, ann.id, Seen.of(ann.holding))) fails e
      and e.code == "changed_elsewhere"
    expect sue.send(Server.meetings.papers(first)).total_shares == 500
    expect sue.send(Server.meetings.papers(second)).quorum_shares == 151
  })
}

test "an address that's mistyped is refused in plain words" {
  play(() => {
    sue = signed_in("admin")
    id = sue.send(Server.drafting.create(agm_details()))
    expect sue.send(Server.register.add(id, "ann", Holding { name: "Ann", shares: 1 })) fails e
      and e.message.contains("email address")
  })
}

test "the register shows each holding, its stake, and the total and quorum that follow"
    with test_tabs {
  play(() => {
    sue = signed_in("admin")
    enter_holder(sue, sue.send(Server.drafting.create(agm_details())), "Bo", 1_000)
    tab = sue.open_tab("/meetings/{sue.send(Server.drafting.create(agm_details()))}")
    tab.click("Register")
    tab.click("Copy another meeting's")
    tab.click("AGM (1 holder)")
    tab.type("Holder's name", "Ann")
    tab.type("Email", "ann@example.com")
    tab.type("Shares held", "0")
    tab.click("Add holder")
    expect tab.is_visible("Enter a whole number of shares, from 1 to a trillion.")
    tab.type("Shares held", "2001")
    tab.click("Add holder")
    expect tab.texts(css(".who small")) == ["ann@example.com", "bo@example.com"]
    expect tab.texts(css("td:nth-child(2)")) == ["2,001", "1,000"]
    expect tab.texts(css("td:nth-child(3)")) == ["66.67%", "33.32%"]
    expect tab.texts(css(".facts dd")) == ["2", "3,001 shares", "1,501 shares"]

    tab.click("Edit Ann")
    tab.type("Name", "Bo")
    tab.click("Save")
    expect tab.is_visible("Another holder has that name. Add an initial or a town.")
    tab.type("Name", "Ann")
    tab.type("Number of shares", "80")
    tab.click("Save")
    tab.click("Remove Bo")
    tab.click("Remove")
    expect tab.texts(css(".facts dd")) == ["1", "80 shares", "40 shares"]
  })
}

test "the comparison of names has the limits that README.md gives" {
  (first, second) =
    each(("Yılmaz", "YILMAZ"), ("İpek", "ipek"), ("A", "\u{410}"), ("A", "\u{ff21}"))
  expect is_free_beside(first, second)
  expect not is_free_beside("José", "JOSE\u{301}")
}
