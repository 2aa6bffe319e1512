// The minutes say when the voting opened, and whether it lasted less than a day.
import calls { Edit }
import test_tabs { css }
import server/scenarios { wait }
import ./drafting
import ./main { play }
import ./meeting { Details }
import ./helpers/calendar { on_march, wait_until }
import ./helpers/company { Company, paper_in_draft }
import ./helpers/counts { final_totals }
import ./helpers/votes { vote_in_favor_of_both }

with scenarios

// Opens on Monday at 09:00, to close at 09:30.
fn half_hour_vote() -> Company {
  firm = paper_in_draft()
  details = firm.papers().details
  brief = Details { ..details, closes_at: on_march(1, "09:30:00") }
  _ = firm.sue.client.send(Server.drafting.update(firm.id, Edit.of(details, brief)))
  firm.open()
  for holder in [firm.ann, firm.bo] { vote_in_favor_of_both(firm, holder) }
  firm
}

const opened_on_monday = "The voting opened Mar 1, 2027, 9:00 AM."
const hurried = "It was open for less than 24 hours."

fn everyone_reads(firm: Company, lines: [Str]) -> Bool {
  [firm.sue, firm.ann, firm.bo].all(member => {
    tab = firm.page_of(member)
    on_screen = tab.texts(css(".note")).filter(it => it.contains("The voting opened"))
    tab.set_printing(true)
    on_screen == [lines.join(" ")] and tab.is_visible(lines.join(" "))
  })
}

test "the results and the printout of a half-hour vote say when it opened, and that it was short"
    with test_tabs {
  set_time_limit(2m)
  play(() => {
    firm = half_hour_vote()
    wait(31m)
    expect final_totals(firm)[0] == (700, 0, 0, 300)
    expect firm.page_of(firm.ann).is_visible("2 of 2 resolutions passed")
    expect everyone_reads(firm, [opened_on_monday, hurried])
  })
}

test "so do those of a vote that was closed after half an hour" with test_tabs {
  set_time_limit(2m)
  play(() => {
    firm = paper_in_draft()
    firm.open()
    wait_until(on_march(1, "09:30:00"))
    firm.close()
    expect everyone_reads(firm, [opened_on_monday, hurried])
  })
}

test "a vote that was extended past a day isn't called short" with test_tabs {
  set_time_limit(2m)
  play(() => {
    firm = half_hour_vote()
    firm.extend(24h)
    wait(25h)
    expect everyone_reads(firm, [opened_on_monday])
  })
}
