// The secretary's screen for a holder's form.
import test_tabs { BrowserTab, css }
import server/scenarios { wait }
import ../share/shares { Split }
import ./main { play }
import ./helpers/accounts { Member, new_account }
import ./helpers/company { Company, mill_opened, paper_opened, set_disabled }
import ./helpers/counts { final_record_of_forms }
import ./helpers/midway { bo_carries_cy, cys_form }
import ./helpers/paper_forms {
  form_in_favor_of_both, form_of, form_on_file, save_form, save_form_call,
}
import ./helpers/tabs { click_each }
import ./helpers/votes { all_against, own_vote_call }

with scenarios, test_tabs

fn form_page(firm: Company, holder: Member) -> BrowserTab {
  firm.sue.client.open_tab("/meetings/{firm.id}/forms/{holder.id}")
}

fn as_entered(tab: BrowserTab) -> List<Text> { tab.texts(css(".facts dd")) }

test "a secretary finds a form from the register, reads it and withdraws it" {
  play(() => {
    firm = bo_carries_cy()
    sue = firm.page_of(firm.sue)
    sue.click("Register")
    expect sue.texts(css("td a")) == ["Add", "Add", "View", "Add"]
    sue.click("View form: Cy")
    expect sue.texts(css(".facts dt")) == ["1. Accounts", "2. Articles", "Proxy"]
    expect as_entered(sue) == ["150 for, 50 against", "Blank", "Bo"]
    sue.click("Withdraw the form")
    sue.click("Withdraw")
    expect sue.is_visible("This holder has no form.") and form_on_file(firm, firm.cy).form is none
    sue.click("Back to the register")
    expect sue.is_visible("Add form: Cy")
  })
}

test "a form that's replaced while its withdrawal is being confirmed stays" {
  play(() => {
    firm = bo_carries_cy()
    sue = form_page(firm, firm.cy)
    sue.click("Withdraw the form")
    save_form(firm, firm.cy, form_in_favor_of_both(firm, firm.cy))
    wait(each(0s, 3s))
    sue.click("Withdraw")
    expect form_on_file(firm, firm.cy).form == form_in_favor_of_both(firm, firm.cy)
  })
}

test "after closing a secretary still reads a form, and a holder never does" {
  play(() => {
    firm = bo_carries_cy()
    wait(168h)
    sue = form_page(firm, firm.cy)
    expect as_entered(sue) == ["150 for, 50 against", "Blank", "Bo"]
    expect sue.is_visible("The voting has closed.") and sue.count(css("main button")) == 0

    ann = firm.page_of(firm.ann)
    ann.click("Register")
    expect ann.count(css("td a")) == 0
    ann.visit("/meetings/{firm.id}/forms/{firm.cy.id}")
    expect ann.is_visible("Go to your meetings") and as_entered(ann).is_empty()
  })
}

test "the screen says why a form can't be changed, and shows no vote that was made online" {
  play(() => {
    firm = paper_opened()
    save_form(firm, firm.bo, form_in_favor_of_both(firm, firm.bo))
    (sue, is_disabled) = (form_page(firm, firm.bo), each(true, false))
    why = if is_disabled {
      set_disabled(firm, firm.bo, true)
      "This holder's account is disabled"
    } else {
      firm.bo.client.send(own_vote_call(firm, firm.accounts, all_against(firm.bo)))
      "This holder has used their ballot online"
    }

    wait(3s)
    expect sue.is_visible("{why}, so no form of theirs can be recorded, replaced or withdrawn.")
    expect as_entered(sue) == ["300 for", "300 for", "None"] and sue.count(css("main button")) == 0
  })
}

test "a secretary types in a form, mends it when it's refused, and later replaces it" {
  play(() => {
    firm = paper_opened()
    sue = form_page(firm, firm.cy)
    sue.click("Record a form")
    sue.click("Save the form")
    expect sue.is_visible("A form needs a vote or a proxy.")
    sue.click("Divided: 1. Accounts")
    sue.type("Shares for", "150")
    sue.type("Shares against", "49")
    sue.click(css("[role=combobox]"))
    expect sue.texts(css("[role=option]")) == ["Ann", "Bo"]
    sue.click(css("[role=option]", text: "Bo"))
    sue.click("Save the form")
    expect sue.is_visible("Resolution 1 has 199 shares, but it needs exactly 200, or a blank.")
    sue.type("Shares against", "50")
    sue.click("Save the form")
    expect form_on_file(firm, firm.cy).form == cys_form(firm)

    sue.click("Replace the form")
    sue.click("Abstain: 2. Articles")
    sue.click("Save the form")
    expect as_entered(sue) == ["150 for, 50 against", "200 abstaining", "Bo"]

    sue.click("Replace the form")
    (label, shown) = each(("Blank", "Blank"), ("For", "200 for"), ("Against", "200 against"))
    sue.type("Shares for", "slip")  // This mustn't stop the form once it's out of sight.
    sue.click("{label}: 1. Accounts")
    sue.type(css("[role=combobox]"), "")
    sue.press("tab")
    sue.click("Save the form")
    expect as_entered(sue) == [shown, "200 abstaining", "None"]
  })
}

test "a replacement that began before another secretary's is refused, however often it's sent" {
  play(() => {
    (firm, tom) = (bo_carries_cy(), new_account("tom", :secretary).client)
    sue = form_page(firm, firm.cy)
    sue.click("Replace the form")
    sue.click("For: 2. Articles")
    toms = form_of(firm, Split { against: 200 }, none, firm.bo.id)
    tom.send(save_form_call(firm, firm.cy, toms))
    for _ in 0..2 {
      sue.click("Save the form")
      wait(3s)
      expect sue.screen().contains("has changed since you saw it, so nothing was saved.")
      expect form_on_file(firm, firm.cy).form == toms
    }

    expect as_entered(sue) == ["200 against", "Blank", "Bo"]
    sue.click("Cancel")
    sue.click("Replace the form")
    expect sue.is_checked("Against: 1. Accounts") and sue.is_checked("Blank: 2. Articles")
  })
}

test "a form whose reply is lost is recorded once" {
  play(() => {
    firm = paper_opened()
    sue = form_page(firm, firm.cy)
    sue.click("Record a form")
    sue.click("For: 1. Accounts")
    sue.set_network(:lost_reply(1))
    sue.click("Save the form")
    wait(20s)
    expect sue.is_visible("Replace the form")
    firm.close()
    expect final_record_of_forms(firm) == ["recorded by sue"]
  })
}

test "a form that was divided all under one choice is marked as that choice when it's replaced" {
  play(() => {
    firm = mill_opened()
    sue = form_page(firm, firm.cy)
    click_each(sue, ["Record a form", "Divided: 1. Accounts"])
    sue.type("Shares for", "200")
    click_each(sue, ["Save the form", "Replace the form"])
    expect sue.is_checked("For: 1. Accounts") and not sue.is_visible("Shares for")
  })
}
