import test_tabs { css }
import server/scenarios { wait }
import ./main { play }
import ./helpers/accounts { new_account }
import ./helpers/midway { contested_meeting }

with scenarios

test "the secretary follows who has voted, and holders see that after closing" with test_tabs {
  play(() => {
    firm = contested_meeting()
    firm.warn()
    wait(24h)
    (sue, di) = (firm.page_of(firm.sue), firm.page_of(firm.di))
    expect sue.is_visible("950 of 1,000 shares (95%). The quorum is 500.")
    sue.click("Register")
    di.click("Register")
    expect sue.texts(css("td .status"))
      == ["Directly and by proxy", "Directly", "Directly", "Not yet"]
    expect sue.texts(css("td:nth-child(5)")) == ["2 of 2", "2 of 2", "1 of 2", "0 of 2"]
    expect sue.texts(css(".who small")) == ["Proxy: Bo", "Proxy: Cy"]
    expect di.count(css("td .status")) == 0
    expect firm.di.client.send(Server.turnout.get(firm.id)) is none

    firm.close()
    wait(3s)
    expect di.texts(css("td .status"))
      == ["Directly and by proxy", "Directly", "Directly", "Absent"]
    expect new_account("mal").client.send(Server.turnout.get(firm.id)) fails e
      and e.kind is :not_found
  })
}
