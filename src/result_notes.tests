// What the results say about how the voting went, and in what order.
import test_tabs { css }
import server/scenarios
import ./main { play }
import ./helpers/calendar { on_march, wait_until }
import ./helpers/company { Company, mill_in_draft, mill_opened, set_disabled }
import ./helpers/counts { final_totals }
import ./helpers/paper_forms { form_of, save_form }
import ./helpers/votes { all_against, all_in_favor, vote_in_favor_of_accounts }

with scenarios, test_tabs

fn verdict(firm: Company) -> List<Text> {
  firm.page_of(firm.ann).texts(css(".verdict h2, .note, .disabled-holders"))
}

test "they give the opening, the early closing, the warning, the extension and who was disabled" {
  play(() => {
    firm = mill_opened()
    firm.extend(24h)
    for is_disabled in [true, false] { set_disabled(firm, firm.bo, is_disabled) }
    vote_in_favor_of_accounts(firm, firm.ann)
    save_form(firm, firm.cy, form_of(firm, all_in_favor(firm.cy), none))
    save_form(firm, firm.di, form_of(firm, all_against(firm.di), none))
    wait_until(on_march(1, "10:00:00"))
    firm.warn()
    wait_until(on_march(2, "10:30:00"))
    firm.close()
    expect final_totals(firm) == [(600, 100, 0, 300)]
    expect verdict(firm) == [
      "1 of 1 resolution passed",
      "The voting opened Mar 1, 2027, 9:00 AM.",
      "The secretary closed the voting early. It was due to close Mar 9, 2027, 9:00 AM.",
      "The holders were warned Mar 1, 2027, 10:00 AM that it might close early.",
      "The voting was extended. The closing time announced at its opening was Mar 8, 2027, 9:00 AM.",
      "Holders whose accounts were disabled during the voting: Bo",
      "Time zone: UTC",
    ]
  })
}

test "a short vote with no quorum has no note of a warning or a disabled holder" {
  play(() => {
    firm = mill_in_draft(closes_at: on_march(1, "09:30:00"))
    firm.open()
    firm.extend(30m)
    wait_until(on_march(1, "09:45:00"))
    firm.close()
    expect verdict(firm) == [
      "No quorum",
      "The voting opened Mar 1, 2027, 9:00 AM. It was open for less than 24 hours.",
      "The secretary closed the voting early. It was due to close Mar 1, 2027, 10:00 AM.",
      "The voting was extended. The closing time announced at its opening was Mar 1, 2027, 9:30 AM.",
      "Time zone: UTC",
    ]
  })
}
