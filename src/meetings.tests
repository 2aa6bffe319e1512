import test_tabs
import server/scenarios { anonymous }
import ./account { joined }
import ./main { play }

with scenarios

test "a new member has no meetings, and a visitor has to sign in" with test_tabs {
  play(() => {
    expect joined("ann").open_tab("/").is_visible("No meetings yet")
    expect anonymous().send(Server.meetings.list()) fails e and e.kind is :signed_out
  })
}
