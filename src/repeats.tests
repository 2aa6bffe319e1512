// What a second press does, after a first that was saved but got no answer.
import test_server
import test_tabs { BrowserTab, css, role }
import server/scenarios { checkpoint, wait }
import ./drafting
import ./main { play }
import ./meeting
import ./meetings
import ./people
import ./voting
import ./helpers/accounts { signed_in }
import ./helpers/calendar { on_march, wait_until }
import ./helpers/company { Company, agm_details, enter_holder, paper_in_draft, paper_opened }
import ./helpers/inbox { mail_to }
import ./helpers/paper_forms { form_on_file }
import ./helpers/tabs { add_holder_by_form, click_each }

with scenarios, test_tabs

fn with_replies_lost(tab: BrowserTab, press: fn()) {
  tab.set_network(:lost_reply(test_server.every_time))
  press()
  wait(1m)
  tab.set_network(:ok)
  wait(10s)
}

test "a new warning stands, though an extension canceled one that got no answer" {
  set_time_limit(2m)
  play(() => {
    firm = paper_opened()
    sue = firm.page_of(firm.sue)
    with_replies_lost(sue, () => click_each(sue, ["Warn the holders", "Send the warning"]))
    wait_until(on_march(1, "09:07:00"))
    sue.click("Extend")
    sue.type("Voting closes", "2027-03-09T09:00")
    click_each(sue, ["Save"])
    since = checkpoint()
    click_each(sue, ["Warn the holders", "Send the warning"])
    wait(1m)
    for name in ["ann", "bo"] {
      expect mail_to(name, since).count(it => it.contains("from 2027-03-02 at 09:07 UTC.")) == 1
    }

    for tab in [sue, firm.page_of(firm.ann), firm.page_of(firm.bo)] {
      expect tab.is_visible("The voting may close early, at any time from Mar 2, 2027, 9:07 AM.")
    }
  })
}

test "a holder whose entry got no answer is on the register once, even if removed in between" {
  play(() => {
    firm = paper_in_draft()
    sue = firm.page_of(firm.sue)
    sue.click("Register")
    with_replies_lost(sue, () => add_holder_by_form(sue, "Ed", "", 50))
    if each(false, true) {
      click_each(sue, ["Remove Ed", "Remove"])
      expect firm.papers().total_shares == 1_000
    }

    click_each(sue, ["Add holder"])
    expect firm.papers().total_shares == 1_050 and sue.value("Holder's name") == ""
  })
}

// ## Every screen

// Each thing that the page can both do and undo, apart from voting, which presses.tests covers.
type Deed =
  | warn
  | add_paper_holder
  | add_holder_with_account
  | edit_holder
  | copy_register
  | add_resolution
  | edit_resolution
  | create_draft
  | edit_details
  | invite
  | give_role
  | disable
  | name_proxy
  | record_form

fn Deed.set_up(self) -> Company {
  if self is :warn | :name_proxy | :record_form { return paper_opened() }
  firm = paper_in_draft()
  if self is not :copy_register { return firm }
  sue = firm.sue.client
  source =
    sue.send(Server.drafting.create(meeting.Details { ..agm_details(), title: "Last year's" }))
  enter_holder(sue, source, "Ann", 400)
  Company { ..firm, id: sue.send(Server.drafting.create(agm_details())) }
}

fn Deed.open_tab(self, firm: Company, browser: Str = "desk") -> BrowserTab {
  (name, address): (Text, Text) = match self {
    :name_proxy => ("ann", "/meetings/{firm.id}")
    :invite | :give_role | :disable => ("admin", "/people")
    :create_draft => ("sue", "/new-meeting")
    :record_form => ("sue", "/meetings/{firm.id}/forms/{firm.cy.id}")
    :add_paper_holder | :add_holder_with_account | :edit_holder | :copy_register =>
      ("sue", "/meetings/{firm.id}?tab=register")
    else => ("sue", "/meetings/{firm.id}")
  }

  signed_in(name).open_tab(address, browser)
}

// A form that got no answer is still open.
fn fill_in(tab: BrowserTab, opener: Str, fields: [(Str, Str)], button: Str) {
  if not tab.is_visible(role(:button, button)) { click_each(tab, [opener]) }
  for (label, text) in fields { tab.type(label, text) }
  click_each(tab, [button])
}

fn cancel(tab: BrowserTab) {
  if tab.is_visible("Cancel") { click_each(tab, ["Cancel"]) }
}

// Does it through the page, or undoes it if `is_on` is false.
fn Deed.set(self, firm: Company, tab: BrowserTab, is_on: Bool) {
  match (self, is_on) {
    (:warn, true) => click_each(tab, ["Warn the holders", "Send the warning"])
    (:warn, false) => {
      cancel(tab)
      later: Text = "{firm.papers().details.closes_at + 24h}"
      fill_in(tab, "Extend", [("Voting closes", later.first_bytes(16))], "Save")
    }
    (:add_paper_holder, true) => add_holder_by_form(tab, "Ed", "", 50)
    (:add_holder_with_account, true) => add_holder_by_form(tab, "Ed", "ed@example.com", 50)
    (:add_paper_holder | :add_holder_with_account, false) =>
      click_each(tab, ["Remove Ed", "Remove"])
    (:edit_holder, _) =>
      fill_in(tab, "Edit Ann", [("Number of shares", if is_on { "450" } else { "400" })], "Save")
    (:copy_register, true) => click_each(tab, ["Copy another meeting's", "Last year's (1 holder)"])
    (:copy_register, false) => click_each(tab, ["Remove Ann", "Remove"])
    (:add_resolution, true) => fill_in(tab, "Add a resolution", [("Title", "Audit")], "Add")
    (:add_resolution, false) => click_each(tab, ["Remove Audit", "Remove"])
    (:edit_resolution, true) => fill_in(tab, "Edit Articles", [("Title", "Audit")], "Save")
    (:edit_resolution, false) => fill_in(tab, "Edit Audit", [("Title", "Articles")], "Save")
    (:create_draft, true) => {
      if tab.address() != "/new-meeting" { click_each(tab, ["Meetings"]) }
      fill_in(
        tab,
        "New meeting",
        [("Title", "EGM"), ("Voting closes", "2027-03-19T17:00")],
        "Create draft",
      )
    }
    (:create_draft, false) => click_each(tab, ["Meetings", "EGM", "Delete draft", "Delete"])
    (:edit_details, _) =>
      fill_in(tab, "Edit details", [("Title", if is_on { "EGM" } else { "AGM" })], "Save")
    (:invite, true) =>
      fill_in(tab, "People", [("Their name", "Ed"), ("Their email", "ed@example.com")], "Invite")
    (:invite, false) => click_each(tab, ["Manage ed@example.com", "Delete"])
    (:give_role, _) => click_each(tab, [
      "Manage bo@example.com",
      if is_on { "Make secretary" } else { "Make member" },
    ])
    (:disable, _) =>
      click_each(tab, ["Manage bo@example.com", if is_on { "Disable" } else { "Enable" }])
    (:name_proxy, true) => {
      tab.type("Proxy", "B")
      tab.click(css("[role=option]", text: "Bo"))
      click_each(tab, ["Appoint proxy"])
    }
    (:name_proxy, false) => click_each(tab, ["Remove proxy", "Remove"])
    (:record_form, true) => {
      cancel(tab)  // The page asks for this once the saved form has changed.
      click_each(tab, ["Record a form", "For: 1. Accounts", "Save the form"])
    }
    (:record_form, false) => click_each(tab, ["Withdraw the form", "Withdraw"])
  }
}

// How many times over it stands on the server.
fn Deed.count(self, firm: Company) -> Int {
  (sue, papers) = (firm.sue.client, firm.papers())
  everyone = sue.send(Server.people.list())
  match self {
    :warn => Int(papers.may_close_from is not none)
    :add_paper_holder | :add_holder_with_account =>
      papers.holders.count(it => it.holding.name == "Ed")
    :edit_holder => papers.holders.count(it => it.holding.shares == 450)
    :copy_register => papers.holders.size
    :add_resolution | :edit_resolution => papers.resolutions.count(it => it.motion.title == "Audit")
    :create_draft | :edit_details =>
      sue.send(Server.meetings.list()).count(it => it.details.title == "EGM")
    :invite => everyone.count(it => it.name == "Ed")
    :give_role => everyone.count(it => it.id == firm.bo.id and it.role is :secretary)
    :disable => everyone.count(it => it.is_disabled)
    :name_proxy => Int(firm.ann.client.send(Server.voting.my_ballot(firm.id))?.proxy_id is not none)
    :record_form => Int(form_on_file(firm, firm.cy).form is not none)
  }
}

test "on every screen, doing something again after it has been undone takes effect" {
  (deed, is_on, is_undone_elsewhere) = (each(Deed.all), each(true, false), each(false, true))
  set_time_limit(5m)
  play(() => {
    firm = deed.set_up()
    tab = deed.open_tab(firm)
    if not is_on { deed.set(firm, tab, true) }
    with_replies_lost(tab, () => deed.set(firm, tab, is_on))
    expect deed.count(firm) == Int(is_on)

    // A second round would meet whatever the first had left behind.
    for _ in 0..2 {
      if is_undone_elsewhere {
        other = deed.open_tab(firm, "phone")
        deed.set(firm, other, not is_on)
        other.close()
      } else {
        cancel(tab)
        deed.set(firm, tab, not is_on)
      }

      wait(10s)
      expect deed.count(firm) == Int(not is_on)
      deed.set(firm, tab, is_on)

      // These two ask for a second look if someone else changes them while they're on the screen.
      if is_undone_elsewhere
          and deed is :name_proxy | :record_form
          and tab.screen().contains("this has changed since you opened it") {
        deed.set(firm, tab, is_on)
      }

      expect deed.count(firm) == Int(is_on)
      expect not tab.screen().contains("earlier try")
    }
  })
}

test "so does a move on the agenda, while the first and its undoing are still on their way" {
  is_dragged = each(true, false)
  set_time_limit(2m)
  play(() => {
    firm = paper_in_draft()
    sue = firm.page_of(firm.sue)
    sue.set_network(:lost_reply(test_server.every_time))
    for i, title in ["Articles", "Accounts", "Articles"] {
      if i == 2 { click_each(sue, ["Register", "Resolutions"]) }
      if is_dragged {
        sue.drag(css(".agenda li:last-child > button"), css(".agenda li:first-child h3"))
      } else {
        for key in ["enter", "up", "enter"] { sue.press_in("Move {title}", key) }
      }

      wait(2s)
    }

    expect sue.screen().contains("Waiting for the server")
    sue.set_network(:ok)
    wait(40s)
    expect firm.papers().resolutions.map(it => it.id) == [firm.articles, firm.accounts]
    expect not sue.screen().contains("earlier try")
  })
}

table Retry  | deed: Deed               | button: Str    | mails: Int {
  holder     | :add_holder_with_account | "Add holder"   | 1
  resolution | :add_resolution          | "Add"          | 0
  draft      | :create_draft            | "Create draft" | 0
  invitation | :invite                  | "Invite"       | 1
}

type Loss = replies | requests | every_reply

test "a mere retry is saved and mailed once, whether or not the first try arrived" {
  (retry, loss, is_too_soon) = (each(Retry.all), each(Loss.all), each(false, true))
  set_time_limit(5m)
  play(() => {
    firm = retry.deed.set_up()
    (tab, since) = (retry.deed.open_tab(firm), checkpoint())
    match loss {
      :replies => tab.set_network(:lost_reply(test_server.every_time))
      :requests => tab.set_network(:lost_request(test_server.every_time))
      :every_reply => tab.set_network(:lost_reply(test_server.every_time), only: "/_calls/")
    }

    retry.deed.set(firm, tab, true)
    wait(1m)
    if is_too_soon {
      tab.click(retry.button)
      wait(1m)
    }

    tab.set_network(:ok)
    wait(10s)
    if tab.is_visible(role(:button, retry.button)) { tab.click(retry.button) }
    wait(1m)
    expect retry.deed.count(firm) == 1 and since.outgoing_calls("MAIL ").size == retry.mails
  })
}
