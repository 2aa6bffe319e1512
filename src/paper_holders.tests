// Holders who have no account.
import calls { Edit, Seen }
import test_tabs { BrowserTab, css }
import server/scenarios { checkpoint, wait }
import ./ballot { Form }
import ./drafting
import ./main { play }
import ./meeting { Holding }
import ./people
import ./register
import ./helpers/company {
  Company, agm_details, enter_holder, mill_in_draft, paper_in_draft, paper_opened, set_disabled,
}
import ./helpers/inbox { mail_to }
import ./helpers/paper_forms { save_form }
import ./helpers/votes { name_proxy }

with scenarios

fn names_on_paper(firm: Company) -> List<Text> {
  firm.papers().holders.filter(it => it.is_on_paper).map(it => Text(it.holding.name))
}

test "a holder who is entered with no address is marked, and gets no account" with test_tabs {
  play(() => {
    firm = paper_in_draft()
    tab = firm.page_of(firm.sue)
    tab.click("Register")
    tab.type("Holder's name", " ann ")
    tab.type("Shares held", "5")
    tab.click("Add holder")
    expect tab.is_visible("Another holder has that name. Add an initial or a town.")
    tab.type("Holder's name", "Ed")
    tab.click("Add holder")
    expect names_on_paper(firm) == ["Cy", "Di", "Ed"]
    expect tab.texts(css(".who:has(.badge)")) == ["Cy On paper", "Di On paper", "Ed On paper"]
    expect enter_holder(firm.sue.client, firm.id, "CY", 5) fails e
      and e.message.contains("Another holder has that name")
    expect firm.sue.client.send(Server.people.list()).map(it => copy it.name).sorted()
      == ["Admin", "ann", "bo", "sue"]
  })
}

test "paper holders are on the register, get no mail and can't be proxies" with test_tabs {
  play(() => {
    (firm, since) = (paper_in_draft(), checkpoint())
    firm.open()
    wait(1m)
    expect (mail_to("ann", since).size, mail_to("bo", since).size) == (1, 1)
    expect since.outgoing_calls("MAIL ").size == 2
    expect name_proxy(firm, firm.ann, firm.cy) fails e and e.message.contains("can't be a proxy")

    ann = firm.page_of(firm.ann)
    ann.click("Register")
    expect ann.texts(css(".facts dd")) == ["4", "1,000 shares", "500 shares"]
    expect ann.texts(css(".who")) == ["Ann", "Bo", "Cy On paper", "Di On paper"]
    ann.click("Proxy")
    expect ann.texts(css("[role=option]")) == ["Bo"]
  })
}

test "the only holder with an account isn't offered a proxy" with test_tabs {
  play(() => {
    firm = paper_in_draft()
    bos = Seen.of(firm.papers().holders[1].holding)
    firm.sue.client.send(Server.register.remove(firm.id, firm.bo.id, bos))
    firm.open()
    expect firm.page_of(firm.ann).count(css("#proxy, a[href='#proxy']")) == 0
  })
}

test "a copied register has the same paper holders, who can be edited and removed" {
  play(() => {
    firm = paper_opened()
    sue = firm.sue.client
    next = Company { ..firm, id: sue.send(Server.drafting.create(agm_details())) }
    sue.send(Server.register.copy_from(next.id, firm.id))
    holders = next.papers().holders
    expect holders == firm.papers().holders and names_on_paper(next) == ["Cy", "Di"]

    renaming = Edit.of(holders[2].holding, Holding { name: "Cyd", shares: 1 })
    _ = sue.send(Server.register.update(next.id, firm.cy.id, renaming))
    sue.send(Server.register.remove(next.id, firm.di.id, Seen.of(holders[3].holding)))
    expect names_on_paper(next) == ["Cyd"] and names_on_paper(firm) == ["Cy", "Di"]
  })
}

fn holders_found(tab: BrowserTab, search: Str) -> List<Text> {
  tab.type("Find a holder", search)
  wait(1s)
  tab.texts(css(".who > .row"))
}

test "the register's marks and its search go by the stage, and by who is looking" with test_tabs {
  play(() => {
    firm = mill_in_draft()
    sue = firm.page_of(firm.sue)
    sue.click("Register")
    expect holders_found(sue, "") == ["Ann", "Bo Invited", "Cy On paper", "Di On paper"]
    set_disabled(firm, firm.bo, true)
    wait(3s)
    expect holders_found(sue, "") == ["Ann", "Bo Disabled", "Cy On paper", "Di On paper"]
    expect holders_found(sue, "mill") == ["Bo Disabled"]

    firm.open()
    save_form(firm, firm.cy, Form { proxy_id: firm.ann.id })
    wait(3s)
    expect holders_found(sue, "") == ["Ann", "Bo", "Cy On paper", "Di On paper"]
    expect holders_found(sue, "Ann") == ["Ann", "Cy On paper"]
    ann = firm.page_of(firm.ann)
    ann.click("Register")
    expect holders_found(ann, "Ann") == ["Ann"]
  })
}
