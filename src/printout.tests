// The printed results, which go in the minutes. These run in Chromium, with the page's print
// styles.
import calls { Edit }
import test_tabs { BrowserTab, css, open_blank_tab }
import server/scenarios { wait }
import ../share/shares { Split }
import ../site/src/printer { Printer }
import ./main { play }
import ./meeting { Holding, Motion }
import ./poll
import ./register
import ./resolutions
import ./helpers/accounts { Member, new_account, sign_in_by_form }
import ./helpers/company { Company, four_in_draft, four_opened, paper_opened, set_disabled }
import ./helpers/midway { bo_carries_cy, contested_meeting }
import ./helpers/paper_forms { form_in_favor_of_both, save_form, save_form_call }
import ./helpers/votes { own_vote_call }

with scenarios

data FakePrinter {}

FakePrinter is Printer {
  fn print(self) {}
}

test "the Print button prints once" with test_tabs, Printer = FakePrinter {} {
  play(() => {
    firm = contested_meeting()
    firm.warn_and_close()
    firm.page_of(firm.sue).click("Print")
  })

  expect Printer.print.calls.size == 1
}

fn printout(firm: Company, member: Member) -> BrowserTab {
  tab = firm.page_of(member)
  tab.resize(718, 1_047)  // A4, inside its margins
  tab.set_printing(true)
  tab
}

test "the printout has the whole result and nothing else, whoever prints it" with test_tabs {
  set_time_limit(2m)
  play(() => {
    firm = contested_meeting()
    firm.warn_and_close()
    for member in [firm.sue, firm.bo] {
      expect printout(firm, member).screen().lines()[1..] == [
        "AGM",
        "CountedClosed Mar 2, 2027, 9:00 AM",
        "1 of 2 resolutions passed",
        "Enough shares took part to make a quorum.",
        "950 of 1,000 shares (95%). The quorum is 500.",
        "The voting opened Mar 1, 2027, 9:00 AM.",
        "The secretary closed the voting early. It was due to close Mar 3, 2027, 9:00 AM.",
        "The holders were warned Mar 1, 2027, 9:00 AM that it might close early.",
        "Time zone: UTC",
        "Resolution 1 Accounts Passed Needs more than half of the shares voted for or against. "
          + "For 410 41% Against 340 34% Abstaining 200 20% Absent 50 5% "
          + "410 of the 750 that count were for it (54.66%). It needed 376.",
        "Resolution 2 Articles Not passed "
          + "Needs at least three quarters of the shares voted for or against. "
          + "For 599 59.9% Against 201 20.1% Abstaining 0 0% Absent 200 20% "
          + "599 of the 800 that count were for it (74.87%). It needed 600.",
      ]
    }
  })
}

test "a printout names the time zone that its times are in" with test_tabs {
  set_time_limit(2m)
  play(() => {
    firm = four_opened()
    firm.close()
    paper = open_blank_tab()
    paper.set_time_zone("America/New_York")
    paper.visit("/meetings/{firm.id}")
    sign_in_by_form(paper, "bo", "a-password")
    paper.set_printing(true)
    expect paper.is_visible("Closed Mar 1, 2027, 4:00 AM")
    expect paper.screen().contains("The voting opened Mar 1, 2027, 4:00 AM.")
    expect paper.is_visible("Time zone: America/New_York")
  })
}

test "a printout with no quorum says that nothing passed" with test_tabs {
  set_time_limit(2m)
  play(() => {
    firm = four_opened()
    firm.bo.client.send(own_vote_call(firm, firm.accounts, Split { in_favor: 300 }))
    wait(49h)
    paper = printout(firm, firm.sue)
    expect paper.is_visible("Closed Mar 3, 2027, 9:00 AM")
    expect paper.is_visible("Too few shares took part, so nothing passed.")
    expect paper.is_visible("300 of 1,000 shares (30%). The quorum is 500.")
    expect paper.texts(css(".outcome")) == ["No quorum", "No quorum"]
  })
}

test "nothing is cut off, with fifty resolutions, the longest wording and a trillion shares"
    with test_tabs {
  set_time_limit(2m)
  play(() => {
    firm = four_in_draft()
    sue = firm.sue.client
    longest = Motion { title: "W".repeat(150), wording: "w".repeat(4_000) }
    for _ in 0..48 { sue.send(Server.resolutions.add(firm.id, longest)) }
    largest = Holding { name: "Ann", shares: 1_000_000_000_000 }
    _ = sue.send(
      Server.register.update(
        firm.id,
        firm.ann.id,
        Edit.of(firm.papers().holders[0].holding, largest),
      )
    )
    sue.send(Server.poll.open(firm.id, firm.revision()))
    firm.ann.client.send(own_vote_call(firm, firm.papers().resolutions[49].id, Split {
      in_favor: largest.shares,
    }))

    firm.warn_and_close()

    paper = printout(firm, firm.sue)
    expect paper.texts(css(".decision .wording")) == List.filled(48, Text(longest.wording))
    expect paper.texts(css(".outcome")) == List.filled(49, Text("Not passed")) + ["Passed"]
    expect paper.texts(css(".decision:last-of-type dd"))
      == ["1,000,000,000,000 99.99%", "0 0%", "0 0%", "500 <0.01%"]
    expect paper.texts(css(".margin"))[0] == "No shares were voted for or against."
    expect not paper.overflows_horizontally(css("html, main, .card, .legend dd"))

    // A box that scrolled would be printed only as far as its first screenful.
    last = paper.bounding_box(css(".decision:last-of-type"))
    for around in paper.bounding_boxes(css(":has(.decision)")) {
      expect around.y + around.height >= last.y + last.height
    }
  })
}

test "the printout gives the warning, the extension and who was disabled" with test_tabs {
  set_time_limit(2m)
  play(() => {
    firm = contested_meeting()
    firm.extend(24h)
    set_disabled(firm, firm.bo, true)
    set_disabled(firm, firm.bo, false)
    wait(1h)
    firm.warn_and_close()
    for member in [firm.sue, firm.ann] {
      paper = printout(firm, member)
      expect paper.is_visible(
        "The holders were warned Mar 1, 2027, 10:00 AM that it might close early."
      )
      expect paper.screen().contains("announced at its opening was Mar 3, 2027, 9:00 AM.")
      expect paper.screen().contains("Holders whose accounts were disabled during the voting:")
      expect paper.texts(css(".disabled-holders li")) == ["Bo"] and paper.is_visible("Bo")
    }
  })
}

test "the results and the printout list each change of a form, and none of its votes"
    with test_tabs {
  set_time_limit(2m)
  play(() => {
    (firm, tom) = (bo_carries_cy(), new_account("tom", :secretary).client)
    wait(1h)
    tom.send(save_form_call(firm, firm.cy, form_in_favor_of_both(firm, firm.cy)))
    save_form(firm, firm.di, form_in_favor_of_both(firm, firm.di))
    wait(1h)
    save_form(firm, firm.cy, none)
    wait(168h)
    for tab in [firm.page_of(firm.bo), printout(firm, firm.sue)] {
      expect tab.is_visible("Paper forms")
        and tab.texts(css(".form-record li")) == [
          "Cy: form recorded by sue, Mar 1, 2027, 9:01 AM",
          "Cy: form replaced by tom, Mar 1, 2027, 10:02 AM",
          "Di: form recorded by sue, Mar 1, 2027, 10:02 AM",
          "Cy: form withdrawn by sue, Mar 1, 2027, 11:02 AM",
        ]
    }
  })
}

test "with paper holders but no forms, it says nothing of forms" with test_tabs {
  set_time_limit(2m)
  play(() => {
    firm = paper_opened()
    firm.close()
    paper = printout(firm, firm.sue)
    expect paper.is_visible("Too few shares took part, so nothing passed.")
    expect not paper.screen().contains("form")
  })
}

// ## Blank forms

test "a secretary prints a blank form even for a holder who has voted, and a holder can't"
    with test_tabs, Printer = FakePrinter {} {
  play(() => {
    firm = bo_carries_cy()
    sue = firm.page_of(firm.sue)
    for control in ["Register", "Add form: Ann", "Blank form", "Print"] { sue.click(control) }
    expect sue.is_visible("Voting form for Ann, who holds 400 shares")
    ann = firm.ann.client.open_tab("/meetings/{firm.id}/forms/{firm.ann.id}/blank")
    expect ann.is_visible("A secretary can print a holder's form while the voting is open.")
  })

  expect Printer.print.calls.size == 1
}

test "a blank form has the meeting, the holding and room to vote, and no earlier vote"
    with test_tabs {
  set_time_limit(2m)
  play(() => {
    firm = bo_carries_cy()
    paper = firm.sue.client.open_tab("/meetings/{firm.id}/forms/{firm.cy.id}/blank")
    paper.resize(718, 1_047)
    paper.set_printing(true)
    rest = "Needs more than half of the shares voted for or against. For Against Abstain"
    expect paper.screen().lines()[1..] == [
      "AGM",
      "Voting form for Cy, who holds 200 shares",
      "At the mill.",
      "The secretary has to record this form before the voting closes on Mar 8, 2027, 9:00 AM (UTC).",
      "For each resolution, tick one box, or divide all of your shares by writing a number in each. "
        + "If you leave one blank, your proxy decides it, or else your shares are absent.",
      "Resolution 1 Accounts To adopt the Accounts. {rest}",
      "Resolution 2 Articles To adopt the Articles. {rest}",
      "Proxy, if you want one: another holder, who has an account",
      "Signature",
    ]
    expect paper.bounding_boxes(css(".box")).count(it => it.width > 100.0 and it.height > 30.0) == 6
  })
}
