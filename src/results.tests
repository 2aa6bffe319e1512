import tasks
import server/scenarios { kill, start }
import ../share/shares { Split }
import ./account { joined }
import ./company { Company, opened }
import ./main { play }
import ./proxies { name_proxy, vote_for }
import ./voting { first_vote }

with scenarios

fn results_of(firm: Company) -> Results {
  firm.di.client.send(Server.results.get(firm.id)) else panic("the voting is still open")
}

// Ann divides her shares on the accounts, and leaves the articles to Bo. Cy votes only on the
// accounts. Di names Cy, who does nothing for them.
pub fn contested() -> Company {
  firm = opened()
  name_proxy(firm, firm.ann, firm.bo)
  name_proxy(firm, firm.di, firm.cy)
  firm.bo.client.send(vote_for(firm, firm.ann, firm.accounts, Split { against: 500 }))
  firm.bo.client.send(vote_for(firm, firm.ann, firm.articles, Split { in_favor: 500 }))
  firm.ann.client.send(first_vote(firm, firm.accounts, Split {
    in_favor: 260,
    against: 40,
    abstain: 200,
  }))

  firm.bo.client.send(first_vote(firm, firm.accounts, Split { against: 300 }))
  firm.bo.client.send(first_vote(firm, firm.articles, Split { in_favor: 99, against: 201 }))
  firm.cy.client.send(first_vote(firm, firm.accounts, Split { in_favor: 150 }))
  firm
}

test "the results come only at closing, are the same for everyone, and outlast a restart" {
  play(() => {
    firm = contested()
    asking = Server.results.get(firm.id)
    expect firm.sue.client.send(asking) is none and firm.ann.client.send(asking) is none
    firm.close()
    results = results_of(firm)
    expect results.present == 950 and results.has_quorum
    expect results.decisions.map(it => (it.tally, it.needed, it.outcome)) == [
      (Tally { in_favor: 410, against: 340, abstain: 200, absent: 50 }, 376, Outcome.passed),
      (Tally { in_favor: 599, against: 201, abstain: 0, absent: 200 }, 600, Outcome.rejected),
    ]
    kill()
    start([])
    expect firm.sue.client.send(asking) == results
    expect joined("mal").send(asking) fails e and e.kind is :not_found
  })
}

test "exactly the quorum is enough, and abstaining counts toward it" {
  play(() => {
    firm = opened()
    firm.ann.client.send(first_vote(firm, firm.accounts, Split { in_favor: 1, abstain: 499 }))
    firm.close()
    expect results_of(firm).decisions.map(it => it.outcome) == [:passed, :rejected]
  })
}

test "a vote that races the closing is either counted or refused" {
  play(() => {
    firm = opened()
    holders = [copy firm.ann, copy firm.bo, copy firm.cy, copy firm.di]
    simulate(only: [], () => {
      accepted = tasks.map_index(5, i => {
        holder = holders.get(i) else {
          firm.close()
          return 0
        }

        vote = first_vote(firm, firm.accounts, Split { in_favor: holder.shares })
        if holder.client.post_call(vote).status() == 200 { holder.shares } else { 0 }
      })

      expect results_of(firm).decisions[0].tally
        == Tally { in_favor: accepted.sum(), absent: 1_000 - accepted.sum() }
    })
  })
}

test "a vote counts once, even if the server crashes or its disk fails while it's saved" {
  play(() => {
    firm = opened()
    same_call = firm.bo.client.with_header("idempotency-key", "first-vote")
    vote = first_vote(firm, firm.accounts, Split { in_favor: 300 })
    _ = simulate(() => same_call.post_call(vote))
    same_call.send(vote)
    firm.close()
    expect results_of(firm).decisions[0].tally == Tally { in_favor: 300, absent: 700 }
  })
}
