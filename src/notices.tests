import calls { Seen }
import server/scenarios { checkpoint, set_peer, wait }
import ./main { play }
import ./people
import ./poll
import ./proxies
import ./voting
import ./helpers/accounts { Member }
import ./helpers/calendar { on_march, wait_until }
import ./helpers/company { Company, four_in_draft, four_opened, paper_opened, set_disabled }
import ./helpers/inbox { mail_to }
import ./helpers/paper_forms { form_in_favor_of_both, save_form }
import ./helpers/votes { name_proxy }

with scenarios

test "holders hear when the voting opens and closes, and a proxy when they're named" {
  play(() => {
    firm = four_in_draft()
    since = checkpoint()
    firm.sue.client.send(Server.people.set_disabled(firm.di.id, true))
    firm.sue.client.send(Server.poll.open(firm.id, firm.revision()))
    wait(1m)
    name_proxy(firm, firm.ann, firm.bo)
    wait(1m)
    if each(true, false) { firm.close() } else { wait(48h) }
    wait(1m)

    [opening, naming, closing] = mail_to("bo", since) else panic("Bo gets three emails")
    expect opening.contains("before 2027-03-03 at 09:00 UTC.")
    expect opening.contains("https://app.example/meetings/{firm.id}")
    expect naming.contains("Ann has asked you") and closing.contains("The voting has closed")
    expect mail_to("ann", since).size == 2
    expect mail_to("di", since).map(it => it.contains("you can't sign in")) == [true]
    expect mail_to("sue", since).is_empty()
  })
}

test "mail that was held up doesn't ask for a vote at a meeting that has closed" {
  play(() => {
    firm = four_in_draft()
    set_peer("smtp", :down)
    firm.sue.client.send(Server.poll.open(firm.id, firm.revision()))
    name_proxy(firm, firm.ann, firm.bo)
    wait(1m)
    firm.close()
    since = checkpoint()
    set_peer("smtp", :ok)
    wait(30m)
    expect mail_to("bo", since).map(it => it.contains("The voting has closed")) == [true]
  })
}

type Seat = Int where 0 <= it < 4

// A holder names a proxy, or removes theirs if the two seats are the same.
data Appointment { holder: Seat, proxy: Seat }

const names: [Str] = ["Ann", "Bo", "Cy", "Di"]

fn appoint(firm: Company, change: Appointment) {
  holders: List<Member> = [firm.ann, firm.bo, firm.cy, firm.di]
  client = holders[change.holder].client
  seen = Seen<Text?>.of(client.send(Server.voting.my_ballot(firm.id))?.proxy_id)
  proxy_id = if change.proxy == change.holder { none } else { some(copy holders[change.proxy].id) }
  client.send(Server.proxies.appoint(firm.id, seen, proxy_id))
}

type Ending = still_open | closed_early | closed_on_time

test "after an outage, each holder is mailed just what's still true" (
  changes: [Appointment; 6],
  ending: Ending,
) {
  set_time_limit(5m)
  play(() => {
    firm = four_in_draft()
    set_peer("smtp", :down)
    firm.sue.client.send(Server.poll.open(firm.id, firm.revision()))
    var proxy_of: List<Int> = [0, 1, 2, 3]
    for change in changes {
      appoint(firm, change)
      proxy_of[change.holder] = change.proxy
    }

    if ending is :closed_early { firm.close() }
    wait(if ending is :closed_on_time { 49h } else { 1m })
    since = checkpoint()
    set_peer("smtp", :ok)
    wait(30m)

    for seat, name in names {
      var expected: List<Text> = [if ending is :still_open { "Please vote" } else { "has closed" }]
      for holder, proxy in proxy_of {
        if ending is :still_open and proxy == seat and holder != seat {
          expected.push("{names[holder]} has asked you")
        }
      }

      received = mail_to(name.lower_ascii(), since)
      expect received.size == expected.size
      expect expected.all(words => received.any(it => it.contains(words)))
    }
  })
}

test "a holder can't fill another's inbox by naming them over and over" {
  play(() => {
    firm = four_opened()
    wait(1m)
    since = checkpoint()
    for _ in 0..30 {
      appoint(firm, Appointment { holder: 0, proxy: 1 })
      wait(2s)
      appoint(firm, Appointment { holder: 0, proxy: 0 })
    }

    expect mail_to("bo", since).size == 5
  })
}

test "whoever a holder names, they cause few emails, hold up no others, and their proxy is told" (
  named: [Seat; 16],
) {
  set_time_limit(5m)
  play(() => {
    firm = four_opened()
    wait(1m)
    start = checkpoint()
    for proxy in named {
      appoint(firm, Appointment { holder: 0, proxy })
      wait(2s)
      appoint(firm, Appointment { holder: 0, proxy: 0 })
    }

    settled = checkpoint()
    name_proxy(firm, firm.ann, firm.bo)
    name_proxy(firm, firm.di, firm.cy)
    wait(1m)
    expect start.outgoing_calls("MAIL ").count(it => it.contains("Ann has asked you")) <= 5
    expect mail_to("cy", settled).size == 1
    wait(5h)
    expect mail_to("bo", settled).size == 1
  })
}

test "a holder is told of their form, but not its votes, even if they've never joined" {
  play(() => {
    firm = paper_opened(has_bo_joined: each(true, false))
    wait_until(on_march(1, "10:00:00"))
    since = checkpoint()
    for holder in [firm.bo, firm.cy] {
      save_form(firm, holder, form_in_favor_of_both(firm, holder))
    }

    wait(1m)
    expect since.outgoing_calls("MAIL ").size == 1
    expect mail_to("bo", since)[0].lines().filter(it => not it.is_blank()) == [
      "AGM",
      "Your paper form was recorded by a secretary on 2027-03-01 at 10:00 UTC. "
        + "If you didn't ask for that, please object at once. "
        + "Anything that you do online before the voting closes overrules a form.",
      "https://app.example/meetings/{firm.id}",
    ]
  })
}

test "each mail about a form outlasts the closing, and waits while its holder is disabled" {
  play(() => {
    (firm, is_disabled) = (paper_opened(), each(false, true))
    set_peer("smtp", :down)
    form = form_in_favor_of_both(firm, firm.bo)
    for change in [some(copy form), some(copy form), none] { save_form(firm, firm.bo, change) }
    firm.close()
    set_disabled(firm, firm.bo, is_disabled)
    since = checkpoint()
    set_peer("smtp", :ok)
    if is_disabled {
      wait(96h)  // Mail that fails is given up after three days.
      expect mail_to("bo", since).is_empty() and mail_to("ann", since).size == 1
      set_disabled(firm, firm.bo, false)
    }

    wait(30m)
    for action in ["recorded", "replaced", "withdrawn"] {
      expect mail_to("bo", since).count(it => it.contains("form was {action}")) == 1
    }
  })
}

test "mail that can't be delivered is tried for three days, and then given up" {
  outage = each(71h, 74h)
  play(() => {
    firm = paper_opened()
    set_peer("smtp", :down)
    save_form(firm, firm.bo, form_in_favor_of_both(firm, firm.bo))
    firm.sue.client.send(Server.people.invite("Ed", "ed@example.com", :member))
    wait(outage)
    since = checkpoint()
    set_peer("smtp", :ok)
    wait(2h)
    for name in ["bo", "ed"] { expect mail_to(name, since).size == Int(outage < 72h) }
  })
}
