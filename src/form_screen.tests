// The secretary's screen for a holder's form.
import test_tabs { BrowserTab, css }
import server/scenarios { wait }
import ./company { Company, Member, paper_opened }
import ./forms { all_against, bo_carries_cy, cys_form, for_both, hand_in, on_file }
import ./main { play }
import ./results { set_disabled }
import ./voting { first_vote }

with scenarios, test_tabs

fn form_page(firm: Company, holder: Member) -> BrowserTab {
  firm.sue.client.open_tab("/meetings/{firm.id}/forms/{holder.id}")
}

fn as_entered(tab: BrowserTab) -> List<Text> { tab.texts(css(".facts dd")) }

test "a secretary finds a form from the register, reads it and withdraws it" {
  play(() => {
    firm = bo_carries_cy()
    sue = firm.page_of(firm.sue)
    sue.click("Register")
    expect sue.texts(css("td a")) == ["Add", "Add", "View", "Add"]
    sue.click("View form: Cy")
    expect sue.texts(css(".facts dt")) == ["1. Accounts", "2. Articles", "Proxy"]
    expect as_entered(sue) == ["150 for, 50 against", "Blank", "Bo"]
    sue.click("Withdraw the form")
    sue.click("Withdraw")
    expect sue.is_visible("This holder has no form.") and on_file(firm, firm.cy).form is none
    sue.click("Back to the register")
    expect sue.is_visible("Add form: Cy")
  })
}

test "a form that's replaced while its withdrawal is being confirmed stays" {
  play(() => {
    firm = bo_carries_cy()
    sue = form_page(firm, firm.cy)
    sue.click("Withdraw the form")
    hand_in(firm, firm.cy, for_both(firm, firm.cy))
    wait(each(0s, 3s))
    sue.click("Withdraw")
    expect on_file(firm, firm.cy).form == for_both(firm, firm.cy)
  })
}

test "after closing a secretary still reads a form, and a holder never does" {
  play(() => {
    firm = bo_carries_cy()
    wait(168h)
    sue = form_page(firm, firm.cy)
    expect as_entered(sue) == ["150 for, 50 against", "Blank", "Bo"]
    expect sue.is_visible("The voting has closed.") and sue.count(css("main button")) == 0

    ann = firm.page_of(firm.ann)
    ann.click("Register")
    expect ann.count(css("td a")) == 0
    ann.visit("/meetings/{firm.id}/forms/{firm.cy.id}")
    expect ann.is_visible("Go to your meetings") and as_entered(ann).is_empty()
  })
}

test "the screen says why a form can't be changed, and shows no vote that was made online" {
  play(() => {
    firm = paper_opened()
    hand_in(firm, firm.bo, for_both(firm, firm.bo))
    (sue, is_disabled) = (form_page(firm, firm.bo), each(true, false))
    why = if is_disabled {
      set_disabled(firm, firm.bo, true)
      "This holder's account is disabled"
    } else {
      firm.bo.client.send(first_vote(firm, firm.accounts, all_against(firm.bo)))
      "This holder has used their ballot online"
    }

    wait(3s)
    expect sue.is_visible("{why}, so no form of theirs can be recorded, replaced or withdrawn.")
    expect as_entered(sue) == ["300 for", "300 for", "None"] and sue.count(css("main button")) == 0
  })
}
