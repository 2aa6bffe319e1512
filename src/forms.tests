import tasks
import server/scenarios { checkpoint, wait }
import ../share/shares { Split }
import ./main { play }
import ./meeting { Details }
import ./results
import ./helpers/accounts { Member, new_account }
import ./helpers/calendar { on_march, wait_until }
import ./helpers/company { Company, enter_holder, paper_in_draft, paper_opened, set_disabled }
import ./helpers/counts { final_record_of_forms, final_results, final_totals }
import ./helpers/inbox { mail_to }
import ./helpers/midway { bo_carries_cy, cys_form }
import ./helpers/paper_forms {
  form_in_favor_of_both, form_of, form_on_file, save_form, save_form_call,
}
import ./helpers/votes { all_against, all_in_favor, proxy_vote_call, vote_in_favor_of_both }

with scenarios

test "a paper holder with no form is absent" {
  play(() => {
    firm = paper_opened()
    vote_in_favor_of_both(firm, firm.ann)
    expect final_totals(firm) == [(400, 0, 0, 600), (400, 0, 0, 600)]
    expect not final_results(firm).has_quorum and final_record_of_forms(firm).is_empty()
  })
}

test "a form's votes are instructions, and secretaries see it without the proxy's" {
  play(() => {
    (firm, tom) = (bo_carries_cy(), new_account("tom", :secretary).client)
    expect firm.bo.client.send(
      proxy_vote_call(firm, firm.cy, firm.accounts, all_against(firm.cy))
    ) fails e and e.message.contains("their own instructions")
    if each(false, true) {
      expect final_totals(firm) == [(550, 50, 0, 400), (400, 200, 0, 400)]
      expect final_results(firm).decisions.all(it => it.outcome is :passed)
    }

    asking = Server.forms.get(firm.id, firm.cy.id)
    for secretary in [firm.sue.client, tom] { expect secretary.send(asking).form == cys_form(firm) }
    for holder in [firm.ann, firm.bo] {
      expect holder.client.send(asking) fails e and e.kind is :forbidden
    }
  })
}

test "a replacement keeps the same proxy's votes, a withdrawal doesn't, and a stale one is refused" {
  play(() => {
    (firm, tom, since) = (bo_carries_cy(), new_account("tom", :secretary).client, checkpoint())
    stale = [
      save_form_call(firm, firm.cy, form_in_favor_of_both(firm, firm.cy)),
      save_form_call(firm, firm.cy, none),
    ]
    tom.send(save_form_call(firm, firm.cy, form_of(firm, all_against(firm.cy), none, firm.bo.id)))
    for call in stale {
      expect firm.sue.client.send(call) fails e and e.code == "changed_elsewhere"
    }

    wait(1m)
    expect since.outgoing_calls("MAIL ").is_empty()
    if each(false, true) {
      save_form(firm, firm.cy, none)
      expect final_totals(firm) == [(400, 0, 0, 600), (400, 0, 0, 600)]
      expect not final_results(firm).has_quorum
      expect final_record_of_forms(firm)
        == ["recorded by sue", "replaced by tom", "withdrawn by sue"]
    } else {
      expect final_totals(firm) == [(400, 200, 0, 400), (400, 200, 0, 400)]
    }
  })
}

test "a late recording doesn't bring back a form that has been withdrawn meanwhile" {
  play(() => {
    firm = paper_opened()
    late = save_form_call(firm, firm.cy, cys_form(firm))
    save_form(firm, firm.cy, cys_form(firm))
    save_form(firm, firm.cy, none)
    expect firm.sue.client.send(late) fails e and e.code == "changed_elsewhere"
  })
}

fn expect_refusal(firm: Company, holder: Member, form: Form?, words: Str) {
  expect save_form(firm, holder, form) fails e and e.message.contains(words)
  expect form_on_file(firm, holder) == FormFile { form: none, revision: 0, was_used_online: false }
}

test "nothing of a refused form is saved, mailed or listed" {
  play(() => {
    (firm, since) = (paper_in_draft(), checkpoint())
    (cy, good) = (firm.cy, cys_form(firm))
    expect_refusal(firm, cy, good, "hasn't opened yet")
    firm.open()
    short = form_of(firm, all_in_favor(cy), Split { against: 199 }, firm.bo.id)
    expect_refusal(firm, cy, short, "Resolution 2 has 199 shares, but it needs exactly 200")
    expect_refusal(firm, cy, form_of(firm, Split { abstain: 201 }, none), "has 201 shares")
    expect_refusal(
      firm,
      cy,
      form_in_favor_of_both(Company { ..firm, articles: "x" }, cy),
      "no such resolution",
    )
    expect_refusal(firm, cy, Form {}, "needs a vote or a proxy")
    expect_refusal(firm, cy, none, "no form to withdraw")
    expect_refusal(firm, cy, Form { ..good, proxy_id: firm.di.id }, "can't be a proxy")
    expect_refusal(firm, cy, Form { ..good, proxy_id: firm.sue.id }, "another holder")
    expect_refusal(firm, firm.bo, Form { proxy_id: firm.bo.id }, "another holder")
    expect firm.ann.client.send(save_form_call(firm, cy, good)) fails e and e.kind is :forbidden
    expect firm.sue.client.send(Server.forms.save(firm.id, firm.sue.id, Seen.of(0), good)) fails e
      and e.kind is :not_found

    set_disabled(firm, firm.bo, true)
    expect_refusal(
      firm,
      firm.bo,
      form_in_favor_of_both(firm, firm.bo),
      "This holder's account is disabled",
    )
    expect_refusal(firm, cy, good, "That proxy's account has been disabled")
    set_disabled(firm, firm.bo, false)
    wait_until(on_march(8, "09:00:00"))
    expect_refusal(firm, cy, good, "The voting has closed")

    expect final_totals(firm) == [(0, 0, 0, 1_000), (0, 0, 0, 1_000)]
      and final_record_of_forms(firm).is_empty()
    expect not mail_to("bo", since).any(it => it.contains("has asked you") or it.contains("form"))
  })
}

test "a replacement may keep a proxy who has since been disabled" {
  play(() => {
    (firm, since) = (bo_carries_cy(), checkpoint())
    set_disabled(firm, firm.bo, true)
    save_form(firm, firm.cy, Form { proxy_id: firm.bo.id })
    wait(1m)
    expect since.outgoing_calls("MAIL ").map(it => it.contains("you can't sign in")) == [true]
    expect final_totals(firm) == [(400, 0, 0, 600), (400, 200, 0, 400)]
  })
}

test "a form may name the secretary who records it, and come just before an early closing" {
  play(() => {
    firm = paper_in_draft()
    enter_holder(firm.sue.client, firm.id, "Sue", 1)
    firm.open()
    vote_in_favor_of_both(firm, firm.ann)
    for holder in [firm.cy, firm.di] {
      save_form(firm, holder, form_in_favor_of_both(firm, holder))
    }

    firm.warn()
    wait(24h)
    save_form(firm, firm.bo, Form { proxy_id: firm.sue.id })
    firm.sue.client.send(proxy_vote_call(firm, firm.bo, firm.accounts, all_against(firm.bo)))
    firm.close()
    expect final_totals(firm) == [(700, 300, 0, 1), (700, 0, 0, 301)]
  })
}

test "mail to a proxy that's held up is dropped only if that holder's form has removed them" {
  play(() => {
    firm = paper_opened()
    scenarios.set_peer("smtp", :down)
    for holder in [firm.cy, firm.di] { save_form(firm, holder, Form { proxy_id: firm.bo.id }) }
    save_form(firm, firm.di, each(some(Form { proxy_id: firm.ann.id }), none))
    since = checkpoint()
    scenarios.set_peer("smtp", :ok)
    wait(30m)
    expect mail_to("bo", since).map(it => it.contains("Cy has asked you")) == [true]
  })
}

test "of two secretaries who record a form at once, just one is accepted and listed" {
  play(() => {
    (firm, tom) = (paper_opened(), new_account("tom", :secretary).client)
    entered = [form_in_favor_of_both(firm, firm.cy), cys_form(firm)]
    (senders, sent) = ([firm.sue.client, tom], entered.map(it => save_form_call(firm, firm.cy, it)))
    simulate(only: [], () => {
      statuses = tasks.map_index(2, i => senders[i].post_call(sent[i]).status())
      winner = statuses.find(200) else panic("one is accepted")
      expect statuses[1 - winner] == 400 and form_on_file(firm, firm.cy).form == entered[winner]
      firm.close()
      expect final_record_of_forms(firm) == [["recorded by sue", "recorded by tom"][winner]]
    })
  })
}

// No screen changes a name, so this edits the table.
test "the results keep a secretary's name as it was, and leave out other meetings' forms" {
  at = Moment.epoch()
  var db = State {}
  var held = Meeting { details: Details { title: "AGM", closes_at: at }, stage: :closed(at) }
  held.register["ann"] = Holding { name: "Ann", shares: 1 }
  db.meetings.insert("agm", held)
  entry = FormChange { holder_id: "ann", action: :recorded, at, secretary_name: "Tom" }
  for id in ["ag", "agm", "agm2"] { db.form_changes.insert((id, 0), entry) }
  db.names.put("tom", "Thomas")
  expect results.get(backend.fake_user("ann"), db, "agm")?.form_changes == some([entry])
}
