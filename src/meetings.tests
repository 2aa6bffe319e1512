import test_tabs { css }
import server/scenarios { anonymous }
import ./main { play }
import ./helpers/accounts { Member, new_account }
import ./helpers/company { four_opened }
import ./helpers/midway { contested_meeting }

with scenarios

test "a new member has no meetings, and a visitor has to sign in" with test_tabs {
  play(() => {
    expect new_account("ann").client.open_tab("/").is_visible("No meetings yet")
    expect anonymous().send(Server.meetings.list()) fails e and e.kind is :signed_out
  })
}

fn badges(member: Member) -> List<Text> { member.client.open_tab("/").texts(css(".badge")) }

test "the list tells each person what's waiting for them, and then what was decided"
    with test_tabs {
  play(() => {
    firm = contested_meeting()
    expect badges(firm.ann) == ["Your ballot is complete"]
    expect badges(firm.cy) == ["1 waiting for your vote", "2 to decide as proxy"]
    expect badges(firm.di) == ["2 left to your proxy"]
    expect badges(firm.sue) == ["Voting open"]
    firm.warn_and_close()
    expect badges(firm.di) == ["1 of 2 passed"]
  })
}

test "a meeting at which nobody voted is listed as having no quorum" with test_tabs {
  play(() => {
    firm = four_opened()
    firm.close()
    expect badges(firm.ann) == ["No quorum"]
  })
}
