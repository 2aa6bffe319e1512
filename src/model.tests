// Holders and proxies do things in a generated order, and the results have to match a plain model.
import calls { Seen }
import server/scenarios
import ../share/shares { Choice, Split }
import ./company { opened }
import ./main { play }
import ./proxies
import ./results
import ./voting

type Seat = Int where 0 <= it < 3
type Item = Int where 0 <= it < 2

// A choice of none withdraws a vote. `by_proxy` is sent by the holder's proxy, if they have one, or
// else by the next holder along.
type Step = directly(Seat, Item, Choice?) | appoint(Seat, Seat?) | by_proxy(Seat, Item, Choice?)

// Unlike the server, the model keeps one mark for each holder and resolution.
data Mark { choice: Choice, is_own: Bool }

type Model { proxies: Map<Int, Int> = Map(), marks: Map<(Int, Int), Mark> = Map() }

// Returns whether the step is allowed.
fn Model.apply(edit self, step: Step) -> Bool {
  match step {
    :directly(seat, item, some(choice)) => @marks[(seat, item)] = Mark { choice, is_own: true }
    :directly(seat, item, none) =>
      @marks.retain((at, mark) => at != (seat, item) or not mark.is_own)
    :appoint(seat, proxy) => {
      if proxy == seat { return false }
      if proxy == @proxies.get(seat) { return true }
      @marks.retain((at, mark) => at.0 != seat or mark.is_own)
      if proxy is some(other) { @proxies[seat] = other } else { _ = @proxies.swap_remove(seat) }
    }
    :by_proxy(seat, item, vote) => {
      if not @proxies.has(seat) or @marks.get((seat, item))?.is_own == true { return false }
      _ = @marks.swap_remove((seat, item))
      if vote is some(choice) { @marks[(seat, item)] = Mark { choice, is_own: false } }
    }
  }

  true
}

fn seats(firm: company.Company) -> List<company.Member> {
  [copy firm.ann, copy firm.bo, copy firm.cy]
}

// Returns whether the server accepts the step, from a screen that shows what `model` has.
fn is_accepted(firm: company.Company, model: Model, step: Step) -> Bool {
  (members, items) = (seats(firm), [firm.accounts, firm.articles])
  (sender, call) = match step {
    :directly(seat, item, choice) | :by_proxy(seat, item, choice) => {
      (holder, is_own) = (members[seat], step is :directly(_, _, _))
      vote = choice.map(it => Split.whole(it, holder.shares))
      mark = model.marks.get((seat, item))
      seen = if mark?.is_own == is_own {
        mark.map(it => Split.whole(it.choice, holder.shares))
      } else {
        none
      }

      if is_own {
        (Int(seat), Server.voting.cast(firm.id, items[item], Seen.of(seen), vote))
      } else {
        proxy = model.proxies.get(seat) else ((seat + 1) % 3)
        (proxy, Server.proxies.cast(firm.id, holder.id, items[item], Seen.of(seen), vote))
      }
    }
    :appoint(seat, proxy) => {
      seen = model.proxies.get(seat).map(it => copy members[it].id)
      (
        Int(seat),
        Server.proxies.appoint(firm.id, Seen.of(seen), proxy.map(it => copy members[it].id)),
      )
    }
  }

  status = members[sender].client.post_call(call).status()
  expect status < 500
  status == 200
}

test "any order of votes and appointments is counted as the model says" (steps: List<Step>)
    with scenarios {
  set_time_limit(5m)
  play(() => {
    firm = opened()
    var model = Model {}
    for step in steps {
      accepted = is_accepted(firm, model, step)
      expect accepted == model.apply(step)
    }

    firm.close()
    counted = firm.di.client.send(Server.results.get(firm.id)) else panic("it has closed")
    for item, decision in counted.decisions {
      totals = [some(Choice.in_favor), some(Choice.against), some(Choice.abstain), none].map(
        choice => {
          holdings = [(0, 500), (1, 300), (2, 150), (3, 50)]
          holdings.sum(((seat, shares)) => if model.marks.get((seat, item))?.choice == choice {
            shares
          } else {
            0
          })
        }
      )
      tally = decision.tally
      expect totals == [tally.in_favor, tally.against, tally.abstain, tally.absent]
    }
  })
}
