// Six people do things at two meetings in a generated order. Whether each is accepted, what
// everyone is shown and the results all have to match a plain model, which calls none of the
// server's code.
import calls { Seen }
import random
import server/scenarios { TestClient, kill, start, wait }
import ../share/majority { Basis, Majority, Threshold }
import ../share/shares { Shares, Split }
import ./account { signed_in }
import ./company { closing }
import ./count { Outcome, Tally }
import ./drafting { agm }
import ./main { play }
import ./meeting { Details, Motion, Quorum }
import ./meetings
import ./people { invited }
import ./poll
import ./proxies
import ./register { enter }
import ./resolutions
import ./results
import ./turnout { Attendance }
import ./voting { BallotPaper, Vote }

with scenarios

const seats = 6
const items = 5

type Seat = Int where 0 <= it < seats
type Item = Int where 0 <= it < items
type Twelfths = Int where 0 <= it <= 12

data Terms { quorum: Quorum, holdings: [Shares; seats], majorities: [Majority; items] }

// Two places at which a holding is cut. Its three parts go for, against and abstaining.
data Cuts { one: Twelfths, other: Twelfths }

// The first seat is the holder's, and cuts of none withdraw a vote. `by_proxy` is sent by the
// holder's proxy, or by themselves if they have none, and `by_anyone` by the last seat.
type Action =
  | directly(Seat, Item, Cuts?)
  | appoint(Seat, Seat?)
  | by_proxy(Seat, Item, Cuts?)
  | by_anyone(Seat, Item, Cuts?, Seat)
  | close

data Step { is_at_second: Bool, action: Action }

// ## The model of one meeting

// Unlike the server, it keeps one vote for each holder and resolution.
type Model {
  terms: Terms,
  proxies: Map<Int, Int> = Map(),
  votes: Map<(Int, Int), Vote> = Map(),
  is_warned: Bool = false,  // a day ago
  is_closed: Bool = false,
}

fn Model.split(self, seat: Seat, cuts: Cuts?) -> Split? {
  (Cuts { one, other }, held) = (try cuts, @terms.holdings[seat])
  (low, high) = (held * min(one, other) / 12, held * max(one, other) / 12)
  Split { in_favor: low, against: high - low, abstain: held - high }
}

// Returns whether the action is allowed.
fn Model.apply(edit self, action: Action) -> Bool {
  if @is_closed { return false }
  match action {
    :directly(seat, item, cuts) => if @split(seat, cuts) is some(split) {
      @votes[(seat, item)] = Vote { split, is_by_proxy: false }
    } else {
      @votes.retain((at, vote) => at != (seat, item) or vote.is_by_proxy)
    }
    :appoint(seat, proxy) => {
      if proxy == seat { return false }
      if proxy == @proxies.get(seat) { return true }
      @votes.retain((at, vote) => at.0 != seat or not vote.is_by_proxy)
      if proxy is some(other) { @proxies[seat] = other } else { _ = @proxies.swap_remove(seat) }
    }
    :by_anyone(seat, _, _, sender) if @proxies.get(seat) != sender => return false
    :by_proxy(seat, item, cuts) | :by_anyone(seat, item, cuts, _) => {
      if not @proxies.has(seat) or @votes.get((seat, item))?.is_by_proxy == false { return false }
      _ = @votes.swap_remove((seat, item))
      if @split(seat, cuts) is some(split) {
        @votes[(seat, item)] = Vote { split, is_by_proxy: true }
      }
    }
    :close => {
      if @has_quorum() and @votes.size < seats * items and not @is_warned { return false }
      @is_closed = true
    }
  }

  true
}

fn Model.tally(self, item: Int) -> Tally {
  var total = Tally {}
  for seat, held in @terms.holdings {
    if @votes.get((seat, item)) is some(vote) {
      total.in_favor += vote.split.in_favor
      total.against += vote.split.against
      total.abstain += vote.split.abstain
    } else {
      total.absent += held
    }
  }

  total
}

fn Model.shares_present(self, seat: Int) -> Int {
  if @votes.any((at, _) => at.0 == seat) { @terms.holdings[seat] } else { 0 }
}

fn Model.present(self) -> Int { List.filled_by(seats, seat => @shares_present(seat)).sum() }

fn Model.has_quorum(self) -> Bool {
  100 * @present() >= @terms.quorum * @terms.holdings.sum(it => it)
}

fn base_of(tally: Tally, basis: Basis, registered: Int) -> Int {
  match basis {
    :votes_cast => registered - tally.absent - tally.abstain
    :shares_voted => registered - tally.absent
    :register => registered
  }
}

fn carries(in_favor: Int, base: Int, threshold: Threshold) -> Bool {
  rest = base - in_favor
  in_favor > 0 and match threshold {
    :over_half => in_favor > rest
    :two_thirds => in_favor >= 2 * rest
    :three_quarters => in_favor >= 3 * rest
    :unanimous => rest <= 0
    :percent(percent) => in_favor * (100 - percent) >= rest * percent
  }
}

// ## The same meeting on the server

data Person { client: TestClient, id: Text }
data Room { id: Text, secretary: TestClient, people: List<Person>, agenda: List<Text> }

fn Room.new(secretary: TestClient, people: List<Person>, terms: Terms) -> Room {
  id = secretary.send(Server.drafting.create(Details { ..agm(), quorum: terms.quorum }))
  for seat, held in terms.holdings { enter(secretary, id, "holder{seat}", held) }
  for majority in terms.majorities {
    secretary.send(Server.resolutions.add(id, Motion { title: "Item", majority }))
  }

  papers = secretary.send(Server.meetings.papers(id))
  secretary.send(Server.poll.open(id, Seen.of(papers.revision)))
  Room { id, secretary, people, agenda: papers.resolutions.map(it => copy it.id) }
}

fn Room.id_of(self, seat: Int?) -> Text? { @people[try seat].id }

// Returns whether the server accepts the action, from a screen that shows what `model` has.
fn Room.accepts(self, model: Model, action: Action) -> Bool {
  reply = match action {
    :directly(seat, item, cuts) => {
      seen = seen_vote(model, seat, item, is_by_proxy: false)
      call = Server.voting.cast(@id, @agenda[item], seen, model.split(seat, cuts))
      @people[seat].client.post_call(call)
    }
    :appoint(seat, proxy) => {
      seen = Seen.of(@id_of(model.proxies.get(seat)))
      @people[seat].client.post_call(Server.proxies.appoint(@id, seen, @id_of(proxy)))
    }
    :by_proxy(seat, item, cuts) | :by_anyone(seat, item, cuts, _) => {
      sender: Int = if action is :by_anyone(_, _, _, other) {
        other
      } else {
        model.proxies.get(seat) else seat
      }

      (seen, vote) = (seen_vote(model, seat, item, is_by_proxy: true), model.split(seat, cuts))
      call = Server.proxies.cast(@id, @people[seat].id, @agenda[item], seen, vote)
      @people[sender].client.post_call(call)
    }
    :close => @secretary.post_call(closing(@secretary, @id))
  }

  expect reply.status() < 500
  reply.status() == 200
}

fn seen_vote(model: Model, seat: Seat, item: Item, is_by_proxy: Bool) -> Seen<Split?> {
  vote = model.votes.get((seat, item))
  Seen<Split?>.of(if vote?.is_by_proxy == is_by_proxy { vote?.split } else { none })
}

fn Room.expected_paper(self, model: Model, seat: Int) -> BallotPaper {
  var votes = Map<Text, Vote>()
  for item, resolution_id in @agenda {
    if model.votes.get((seat, item)) is some(vote) { votes[resolution_id] = vote }
  }

  BallotPaper {
    holder_id: @people[seat].id,
    shares: model.terms.holdings[seat],
    proxy_id: @id_of(model.proxies.get(seat)),
    is_proxy_from_form: false,
    votes,
    unvoted: items - votes.size,
  }
}

fn Room.compare_ballots(self, model: Model) {
  papers = List.filled_by(seats, seat => @expected_paper(model, seat))
  lines = @secretary.send(Server.turnout.get(@id)) else panic("a secretary sees the turnout")
  expect lines.size == seats
  for seat, person in @people {
    paper = papers[seat]
    expect person.client.send(Server.voting.my_ballot(@id)) == paper
    expect person.client.send(Server.proxies.carried(@id))
      == papers.filter(it => it.proxy_id == person.id)
    expect lines[seat] == Attendance {
      holder_id: person.id,
      proxy_id: paper.proxy_id,
      directly: paper.votes.count((_, vote) => not vote.is_by_proxy),
      by_proxy: paper.votes.count((_, vote) => vote.is_by_proxy),
      shares_present: model.shares_present(seat),
      has_form: false,
    }
  }
}

fn Room.compare_results(self, model: Model) {
  counted = @people[0].client.send(Server.results.get(@id)) else panic("it has closed")
  registered = model.terms.holdings.sum(it => it)
  (present, has_quorum) = (model.present(), model.has_quorum())
  expect (counted.present, counted.has_quorum) == (present, has_quorum)
  expect counted.decisions.map(it => copy it.resolution.id) == @agenda

  for item, decision in counted.decisions {
    (tally, Majority { threshold, basis }) = (model.tally(item), model.terms.majorities[item])
    base = base_of(tally, basis, registered)
    outcome: Outcome = if not has_quorum {
      :no_quorum
    } else if carries(tally.in_favor, base, threshold) {
      :passed
    } else {
      :rejected
    }

    expect (decision.tally, decision.base, decision.outcome) == (tally, base, outcome)
    expect carries(decision.needed, base, threshold)
    expect not carries(decision.needed - 1, base, threshold)
  }
}

// ## Comparing the two

fn compare(terms: [Terms; 2], steps: [Step]) {
  play(() => {
    secretary = signed_in("admin")
    people = List.filled_by(seats, seat => {
      (client, id) = invited("holder{seat}")
      Person { client, id }
    })

    rooms = terms.map(it => Room(secretary, people, it))
    var models = terms.map(it => Model { terms: it })
    for step in steps {
      at = if step.is_at_second { 1 } else { 0 }
      is_accepted = rooms[at].accepts(models[at], step.action)
      expect is_accepted == models[at].apply(step.action)
    }

    for at, room in rooms {
      if not models[at].is_closed { secretary.send(Server.poll.warn(room.id)) }
    }

    kill()
    wait(24h)
    start([])
    for at, room in rooms {
      room.compare_ballots(models[at])
      models[at].is_warned = true
      is_accepted = room.accepts(models[at], :close)
      expect is_accepted == models[at].apply(:close)
      room.compare_results(models[at])
    }
  })
}

test "any order of votes and appointments is counted as the model says" (
  terms: [Terms; 2],
  steps: List<Step>,
) {
  set_time_limit(5m)
  compare(terms, steps)
}

// Generated lists are short, so they seldom fill a ballot or reach a quorum.
test "so are two busy meetings" (terms: [Terms; 2], seed: u64) {
  set_time_limit(5m)
  var dice = random.new(seed)
  steps = List.filled_by(160, number => {
    (seat, other, item) = (dice.below(seats), dice.below(seats), dice.below(items))

    // This leans toward voting for, so that some of the larger majorities are reached.
    cuts = Cuts { one: min(dice.below(24), 12), other: min(dice.below(24), 12) }
    vote = if dice.below(6) == 0 { none } else { some(cuts) }
    action: Action = match if number < 16 { 0 } else { dice.below(20) } {
      0 => :appoint(seat, other)
      1 => :appoint(seat, none)
      2..=3 => :by_anyone(seat, item, vote, other)
      4..=9 => :directly(seat, item, vote)
      else => :by_proxy(seat, item, vote)
    }

    Step { is_at_second: dice.below(2) == 0, action }
  })

  compare(terms, steps)
}
