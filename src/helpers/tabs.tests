// Opening the meeting's page, and pressing its buttons.
import test_tabs { BrowserTab }
import server/scenarios { wait }
import ./company { Company }

pub fn anns_proxy_tab(firm: Company) -> BrowserTab {
  tab = firm.page_of(firm.ann)
  tab.click("As proxy")
  tab
}

// Waits a second after each.
pub fn click_each(tab: BrowserTab, buttons: [Str]) {
  for button in buttons {
    tab.click(button)
    wait(1s)
  }
}
