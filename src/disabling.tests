import calls { Seen }
import test_tabs { css }
import server/scenarios { anonymous, checkpoint, kill, move_clock, set_peer, start, wait }
import ./count { Outcome, Tally }
import ./drafting
import ./main { play }
import ./meeting { Details, Motion }
import ./people
import ./proxies
import ./register
import ./reset
import ./resolutions
import ./results
import ./helpers/accounts { signed_in }
import ./helpers/calendar { on_march, wait_until }
import ./helpers/company {
  Company, agm_details, enter_holder, set_disabled, three_in_draft, three_opened,
}
import ./helpers/counts { disabled_in_results, first_decision }
import ./helpers/inbox { mail_to }
import ./helpers/votes { name_proxy, vote_in_favor_of_accounts }

with scenarios

test "the results name a holder who was disabled for a day, and nobody who's disabled later"
    with test_tabs {
  play(() => {
    firm = three_opened()
    name_proxy(firm, firm.cy, firm.bo)
    vote_in_favor_of_accounts(firm, firm.ann)
    set_disabled(firm, firm.bo, true)
    wait(24h)
    set_disabled(firm, firm.bo, false)
    wait_until(on_march(8, "09:01:00"))
    expect first_decision(firm) == (Tally { in_favor: 500, absent: 500 }, Outcome.passed)
    for name in ["sue", "ann", "bo", "cy"] {
      expect signed_in(name).open_tab("/meetings/{firm.id}").texts(css(".disabled-holders li"))
        == ["Bo"]
    }

    before = firm.ann.client.send(Server.results.get(firm.id))
    set_disabled(firm, firm.cy, true)
    kill()
    start([])
    expect firm.ann.client.send(Server.results.get(firm.id)) == before
  })
}

test "a holder who's disabled from before the opening is named, whenever they're enabled" {
  play(() => {
    firm = three_in_draft()
    set_disabled(firm, firm.bo, true)
    set_disabled(firm, firm.cy, true)
    set_disabled(firm, firm.cy, false)
    firm.open()
    if each(false, true) { set_disabled(firm, firm.bo, false) }
    if each(false, true) { firm.close() } else { wait(169h) }
    expect disabled_in_results(firm) == [firm.bo.id]
    set_disabled(firm, firm.bo, false)
    expect disabled_in_results(firm) == [firm.bo.id]
  })
}

test "if no holder was disabled, the results say nothing of it" with test_tabs {
  play(() => {
    firm = three_opened()
    set_disabled(firm, firm.di, true)  // Di holds no shares.
    set_disabled(firm, firm.bo, false)
    firm.close()
    expect disabled_in_results(firm).is_empty()
      and not firm.page_of(firm.ann).screen().contains("disabled")
  })
}

test "what happens after the closing time isn't recorded, even if the closing runs late" {
  play(() => {
    firm = three_in_draft()
    set_disabled(firm, firm.bo, true)
    firm.open()
    wait(1m)
    move_clock(168h)
    expect firm.papers().stage is :open
    if each(false, true) {
      set_disabled(firm, firm.cy, true)
    } else {
      set_disabled(firm, firm.bo, false)
    }

    wait(1m)
    expect disabled_in_results(firm) == [firm.bo.id]
    expect firm.papers().stage == :closed(on_march(8, "09:00:00"))
  })
}

// ## Mail

const shut_out = "so you can't sign in. Please ask the secretary"
const proxy_lost = "so they can't sign in. Please vote your shares yourself, or name another proxy."

test "a disabled holder is told, and so is anyone whose proxy they are, but not after closing" {
  play(() => {
    firm = three_opened()
    name_proxy(firm, firm.cy, firm.bo)
    vote_in_favor_of_accounts(firm, firm.ann)
    wait(1m)
    since = checkpoint()
    for _ in 0..2 {
      set_disabled(firm, firm.bo, true)
      wait(1m)
    }

    expect mail_to("bo", since).map(it => it.contains(shut_out)) == [true]
    expect mail_to("cy", since).map(it => it.contains(proxy_lost)) == [true]
    expect since.outgoing_calls("MAIL ").size == 2

    anonymous().send(Server.reset.send_link("bo@example.com"))
    firm.extend(1h)
    firm.warn_and_close()
    wait(1m)
    expect mail_to("bo", since).size == 1

    closed = checkpoint()
    set_disabled(firm, firm.cy, true)
    wait(1m)
    expect closed.outgoing_calls("MAIL ").is_empty()
  })
}

test "a holder is told once for each open meeting, however often they're disabled" {
  play(() => {
    firm = three_opened()
    sue = firm.sue.client
    id = sue.send(Server.drafting.create(Details { ..agm_details(), title: "EGM" }))
    sue.send(Server.resolutions.add(id, Motion { title: "Sell up" }))
    sue.send(Server.register.copy_from(id, firm.id))
    Company { ..firm, id }.open()
    wait(1m)
    since = checkpoint()
    for is_disabled in [true, false, true] {
      set_disabled(firm, firm.bo, is_disabled)
      wait(1m)
      start([])
    }

    expect mail_to("bo", since).map(it => Text(it.lines()[0])).sorted() == ["AGM", "EGM"]
  })
}

type Meanwhile = nothing | enabled | disabled_again | proxy_replaced | closed

test "mail about a disabled holder that's held up is sent only if it's still true" {
  play(() => {
    (firm, meanwhile) = (three_opened(), each(Meanwhile.all))
    name_proxy(firm, firm.cy, firm.bo)
    wait(1m)
    set_peer("smtp", :down)
    set_disabled(firm, firm.bo, true)
    if meanwhile is :enabled | :disabled_again { set_disabled(firm, firm.bo, false) }
    if meanwhile is :disabled_again { set_disabled(firm, firm.bo, true) }
    if meanwhile is :closed { firm.close() }
    if meanwhile is :proxy_replaced {
      firm.cy.client.send(
        Server.proxies.appoint(firm.id, Seen.of(some(copy firm.bo.id)), firm.ann.id)
      )
    }

    since = checkpoint()
    set_peer("smtp", :ok)
    wait(30m)
    told = (mail_to("bo", since).size, mail_to("cy", since).count(it => it.contains(proxy_lost)))
    expect told == match meanwhile {
      :nothing | :disabled_again => (1, 1)
      :proxy_replaced => (1, 0)
      :enabled | :closed => (0, 0)
    }

    if meanwhile is :enabled {
      set_disabled(firm, firm.bo, true)
      wait(1m)
      expect mail_to("bo", since).map(it => it.contains(shut_out)) == [true]
    }
  })
}

test "an invitation that was held up isn't sent to an account that has been disabled" {
  play(() => {
    firm = three_in_draft()
    set_peer("smtp", :down)
    enter_holder(firm.sue.client, firm.id, "Ed", 5)
    firm.open()
    firm.sue.client.send(Server.people.set_disabled(firm.papers().holders[3].id, true))
    since = checkpoint()
    set_peer("smtp", :ok)
    wait(30m)
    expect mail_to("ed", since).map(it => it.contains(shut_out)) == [true]
  })
}
