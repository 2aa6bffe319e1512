// Opening the meeting's page, and pressing its buttons.
import test_tabs { BrowserTab }
import server/scenarios { wait }
import ./company { Company }

pub fn anns_proxy_tab(firm: Company) -> BrowserTab {
  tab = firm.page_of(firm.ann)
  tab.click("As proxy")
  tab
}

// Waits a second after each.
pub fn click_each(tab: BrowserTab, buttons: [Str]) {
  for button in buttons {
    tab.click(button)
    wait(1s)
  }
}

// Fills in the form on a draft's Register tab. A blank email makes a paper holder.
pub fn add_holder_by_form(tab: BrowserTab, name: Str, email: Str, shares: Int) {
  tab.type("Holder's name", name)
  tab.type("Email", email)
  tab.type("Shares held", "{shares}")
  click_each(tab, ["Add holder"])
}
