// Disabling someone ends their invitation, so enabling them has to give them another way in.
import test_tabs
import server/scenarios { anonymous, checkpoint, wait }
import ./account
import ./main { play }
import ./people
import ./poll
import ./reset
import ./roles { Role }
import ./helpers/accounts { Member, signed_in }
import ./helpers/company { Company, paper_in_draft, set_disabled }
import ./helpers/counts { disabled_in_results, final_results, final_totals }
import ./helpers/inbox { invitation_codes_to }
import ./helpers/votes { vote_in_favor_of_both }

with scenarios

fn lets_in(code: Str) -> Bool {
  anonymous().send(Server.reset.set_password(code, "a-password")) catch refusal {
    expect refusal.message == "This link has been used or has expired."
    return false
  }

  true
}

fn bo_signed_in(firm: Company) -> Member { Member { ..firm.bo, client: signed_in("bo") } }

test "a holder who's disabled and enabled before accepting gets a new invitation, and can vote"
    with test_tabs {
  play(() => {
    (since, firm) = (checkpoint(), paper_in_draft(has_bo_joined: false))
    office = firm.sue.client.open_tab("/people")
    for button in ["Disable", "Enable"] {
      wait(1m)
      office.click("Manage bo@example.com")
      office.click(button)
    }

    office.close()
    wait(1h)
    firm.open()
    wait(1m)
    [first, second] = invitation_codes_to("bo", since) else panic("Bo is invited twice")
    expect not lets_in(first) and lets_in(second)
    for holder in [firm.ann, bo_signed_in(firm)] { vote_in_favor_of_both(firm, holder) }
    expect final_totals(firm)[0] == (700, 0, 0, 300)
    expect final_results(firm).decisions[0].outcome is :passed
      and disabled_in_results(firm).is_empty()
  })
}

test "enabling invites only someone who was disabled and hasn't accepted" {
  play(() => {
    firm = paper_in_draft(has_bo_joined: false)
    firm.open()
    wait(1m)
    for holder in [firm.bo, firm.ann] { set_disabled(firm, holder, true) }
    wait(1h)
    since = checkpoint()
    for holder in [firm.bo, firm.ann, firm.bo] {
      set_disabled(firm, holder, false)
      wait(1m)
    }

    [code] = invitation_codes_to("bo", since) else panic("Bo is invited once more")
    expect since.outgoing_calls("MAIL ").size == 1 and lets_in(code)
    vote_in_favor_of_both(firm, bo_signed_in(firm))
    firm.close()
    expect disabled_in_results(firm) == [firm.ann.id, firm.bo.id]
  })
}

type Step = disable | enable | make_secretary | invite_by_hand | open | wait_hours | wait_days

test "whatever is done to an invitee, their newest link works for a week unless they're disabled" (
  steps: [Step; 6],
) {
  set_time_limit(2m)
  play(() => {
    (since, firm) = (checkpoint(), paper_in_draft(has_bo_joined: false))
    admin = signed_in("admin")
    var is_disabled = false, links = 1, age = 0h, is_draft = true, role = Role.member
    for step in steps {
      wait(1m)
      var is_invited = false
      match step {
        :disable | :enable => {
          admin.send(Server.people.set_disabled(firm.bo.id, step is :disable))
          is_invited = is_disabled and step is :enable
          is_disabled = step is :disable
        }
        :make_secretary => {
          role = :secretary
          admin.send(Server.people.set_role(firm.bo.id, role))
        }
        :invite_by_hand if not is_disabled => {
          admin.send(Server.people.invite("Bo", "bo@example.com", role))
          is_invited = true
        }
        :open if is_draft and firm.papers().obstacle is none => {
          admin.send(Server.poll.open(firm.id, firm.revision()))
          is_draft = false
          is_invited = not is_disabled and age >= 24h
        }
        :wait_hours | :wait_days => {
          pause = if step is :wait_hours { 2h } else { 80h }
          wait(pause)
          age += pause
        }
        :invite_by_hand | :open => {}
      }

      if is_invited {
        links += 1
        age = 0h
      }
    }

    wait(1m)
    codes = invitation_codes_to("bo", since)
    expect codes.size == links
    expect codes[..links - 1].all(code => not lets_in(code))
    if age < 167h { wait(167h - age) }
    expect lets_in(codes[links - 1]) == (not is_disabled and age < 168h)
  })
}

test "an admin can enable another who hasn't accepted, and they keep their role" {
  play(() => {
    (since, admin) = (checkpoint(), signed_in("admin"))
    admin.send(Server.people.invite("Ed", "ed@example.com", :admin))
    ed = admin.send(Server.people.list()).first_where(it => it.name == "Ed") else panic("invited")
    for is_disabled in [true, false] { admin.send(Server.people.set_disabled(ed.id, is_disabled)) }
    wait(1m)
    expect lets_in(invitation_codes_to("ed", since).last() else panic("Ed has a link"))
    expect signed_in("ed").send(Server.account.is_admin())
  })
}
