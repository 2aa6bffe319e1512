// Meetings at which some of the holders have already acted.
import server/scenarios { checkpoint, wait }
import ../../share/shares { Split }
import ../ballot { Form }
import ./company { Company, four_opened, paper_in_draft, paper_opened }
import ./inbox { mail_to }
import ./paper_forms { form_of, save_form }
import ./votes { all_against, name_proxy, own_vote_call, proxy_vote_call, vote_in_favor_of_both }

// Ann divides her shares on the accounts, and leaves the articles to Bo. Cy votes only on the
// accounts. Di names Cy, who does nothing for them.
pub fn contested_meeting() -> Company {
  firm = four_opened()
  name_proxy(firm, firm.ann, firm.bo)
  name_proxy(firm, firm.di, firm.cy)
  firm.bo.client.send(proxy_vote_call(firm, firm.ann, firm.accounts, Split { against: 500 }))
  firm.bo.client.send(proxy_vote_call(firm, firm.ann, firm.articles, Split { in_favor: 500 }))
  firm.ann.client.send(own_vote_call(firm, firm.accounts, Split {
    in_favor: 260,
    against: 40,
    abstain: 200,
  }))

  firm.bo.client.send(own_vote_call(firm, firm.accounts, Split { against: 300 }))
  firm.bo.client.send(own_vote_call(firm, firm.articles, Split { in_favor: 99, against: 201 }))
  firm.cy.client.send(own_vote_call(firm, firm.accounts, Split { in_favor: 150 }))
  firm
}

pub fn cys_form(firm: Company) -> Form {
  form_of(firm, Split { in_favor: 150, against: 50 }, none, firm.bo.id)
}

// Cy's form leaves the second resolution to Bo, who votes against it. Ann is for both.
pub fn bo_carries_cy() -> Company {
  (firm, since) = (paper_opened(), checkpoint())
  save_form(firm, firm.cy, cys_form(firm))
  firm.bo.client.send(proxy_vote_call(firm, firm.cy, firm.articles, all_against(firm.cy)))
  vote_in_favor_of_both(firm, firm.ann)
  wait(1m)
  expect mail_to("bo", since).map(it => it.contains("Cy has asked you")) == [true]
  firm
}

// Ann holds 400 shares. She carries Bo's 300, Cy's 200, and by a form that only names her,
// Di's 100.
pub fn ann_carries_all() -> Company {
  firm = paper_in_draft(has_cy_joined: true)
  firm.open()
  for holder in [firm.bo, firm.cy] { name_proxy(firm, holder, firm.ann) }
  save_form(firm, firm.di, Form { proxy_id: firm.ann.id })
  wait(1m)
  firm
}
