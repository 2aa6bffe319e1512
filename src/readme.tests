// The example in README.md, step by step. Change the two together.
import test_tabs { css, open_tab }
import server/scenarios { wait }
import ./main { play }
import ./helpers/accounts { sign_in_by_form }
import ./helpers/tabs { add_holder_by_form, click_each }

test "the example in README.md runs as shown" with scenarios, test_tabs {
  play(() => {
    tab = open_tab("/")
    sign_in_by_form(tab, "admin", "a-password")
    tab.click("New meeting")
    tab.type("Title", "AGM")
    tab.type("Voting closes", "2027-03-02T17:00")
    click_each(tab, ["Create draft", "Add a resolution"])
    tab.type("Title", "Accounts")
    click_each(tab, ["Add", "Register"])
    for (name, email, shares) in [
      ("Ann", "admin@example.com", 500), ("Bo", "", 300), ("Cy", "", 200),
    ] {
      add_holder_by_form(tab, name, email, shares)
    }

    click_each(tab, ["Open the voting", "Open it"])

    click_each(tab, ["Add form: Bo", "Record a form", "Divided: 1. Accounts"])
    tab.type("Shares for", "100")
    tab.type("Shares against", "200")
    click_each(tab, ["Save the form", "Back to the register", "Add form: Cy", "Record a form"])
    tab.click(css("[role=combobox]"))
    tab.click(css("[role=option]", text: "Ann"))
    click_each(tab, ["Save the form", "Back to the register"])

    click_each(tab, ["Your ballot", "For: Accounts", "As proxy", "Against: Accounts, for Cy"])
    wait(2s)
    click_each(tab, ["Close and count", "Close it", "Results"])
    expect tab.is_visible("1 of 1 resolution passed")
    expect tab.texts(css(".legend dd")) == ["600 60%", "400 40%", "0 0%", "0 0%"]
    expect tab.is_visible("1,000 of 1,000 shares (100%). The quorum is 500.")
    expect tab.is_visible("600 of the 1,000 that count were for it (60%). It needed 501.")
    expect tab.is_visible("It was open for less than 24 hours.")
    expect tab.screen().contains("The secretary closed the voting early.")
    expect tab.texts(css(".form-record li strong")) == ["Bo", "Cy"]
    expect tab.is_visible("Print") and tab.is_visible("Download CSV")
  })
}
