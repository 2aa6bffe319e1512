// Six people do things at two meetings in a generated order, and a secretary saves forms for them
// and for up to two paper holders. Whether each is accepted, what everyone is shown and the results
// all have to match a plain model, which calls none of the server's code.
import calls { Seen }
import random
import server/scenarios { TestClient, kill, start, wait }
import ../share/majority { Basis, Majority, Threshold }
import ../share/shares { Choice, Shares, Split }
import ./ballot { Form }
import ./count { Outcome, Tally }
import ./drafting
import ./forms
import ./main { play }
import ./meeting { Details, FormAction, Holding, Motion, Quorum }
import ./meetings
import ./poll
import ./proxies
import ./register
import ./resolutions
import ./results
import ./turnout { Attendance }
import ./voting { BallotPaper, Vote }
import ./helpers/accounts { Member, new_account, signed_in }
import ./helpers/company { agm_details, close_call, enter_holder }

with scenarios

const seats = 6
const paper_seats = 2  // These come after the others.
const items = 5

type Seat = Int where 0 <= it < seats
type AnySeat = Int where 0 <= it < seats + paper_seats
type PaperCount = Int where 0 <= it <= paper_seats
type Item = Int where 0 <= it < items
type Twelfths = Int where 0 <= it <= 12

data Terms {
  quorum: Quorum,
  holdings: [Shares; seats + paper_seats],
  paper_count: PaperCount,
  majorities: [Majority; items],
}

fn Terms.register(self) -> [Shares] { @holdings[..seats + @paper_count] }

// Two places at which a holding is cut. Its three parts go for, against and abstaining.
data Cuts { one: Twelfths, other: Twelfths }

table cuts_for(choice: Choice) -> Cuts {
  :in_favor => Cuts { one: 12, other: 12 }
  :against  => Cuts { one: 0, other: 12 }
  :abstain  => Cuts { one: 0, other: 0 }
}

data Card { votes: [Cuts?; items], proxy: AnySeat? }

// The first seat is the holder's, and cuts of none withdraw a vote. `by_proxy` is sent by the
// holder's proxy, or if they have none, by themselves or a stand-in. `by_anyone` is sent by the
// last seat. The seat in `for_all` is the proxy's.
type Action =
  | directly(Seat, Item, Cuts?)
  | appoint(Seat, AnySeat?)
  | by_proxy(AnySeat, Item, Cuts?)
  | by_anyone(AnySeat, Item, Cuts?, Seat)
  | for_all(Seat, Item, Choice?)
  | form(AnySeat, Card?)
  | close

data Step { is_at_second: Bool, action: Action }

// ## The model of one meeting

// Unlike the server, it keeps one vote for each holder and resolution.
type Model {
  terms: Terms,
  proxies: Map<Int, Int> = Map(),
  votes: Map<(Int, Int), Vote> = Map(),
  cards: Map<Int, Card> = Map(),
  went_online: Set<Int> = Set(),
  chose_proxy_online: Set<Int> = Set(),
  record: List<(Int, FormAction)> = [],
  is_warned: Bool = false,  // a day ago
  is_closed: Bool = false,
}

fn Model.split(self, seat: AnySeat, cuts: Cuts?) -> Split? {
  (Cuts { one, other }, held) = (try cuts, @terms.holdings[seat])
  (low, high) = (held * min(one, other) / 12, held * max(one, other) / 12)
  Split { in_favor: low, against: high - low, abstain: held - high }
}

// Returns whether the action is allowed.
fn Model.apply(edit self, action: Action) -> Bool {
  if @is_closed { return false }
  match action {
    :directly(seat, item, cuts) => {
      @went_online.add(seat)
      @instruct(seat, item, cuts, is_from_form: false)
    }
    :appoint(seat, proxy) => {
      if not @appoint(seat, proxy) { return false }
      @went_online.add(seat)
      @chose_proxy_online.add(seat)
    }
    :form(seat, card) => return @hand_in(seat, card)
    :by_anyone(seat, _, _, sender) if @proxies.get(seat) != sender => return false
    :by_proxy(seat, item, cuts) | :by_anyone(seat, item, cuts, _) => {
      if not @proxies.has(seat) or @votes.get((seat, item))?.is_by_proxy == false { return false }
      _ = @votes.swap_remove((seat, item))
      if @split(seat, cuts) is some(split) {
        @votes[(seat, item)] = Vote { split, is_by_proxy: true }
      }
    }
    :for_all(proxy, item, choice) => {
      carried = @proxies.keys().filter(seat => @proxies.get(seat) == proxy)
      for seat in carried { _ = @apply(:by_proxy(seat, item, choice.map(cuts_for))) }
      return not carried.is_empty()
    }
    :close => {
      if not @may_close() { return false }
      @is_closed = true
    }
  }

  true
}

fn Model.instruct(edit self, seat: AnySeat, item: Int, cuts: Cuts?, is_from_form: Bool) {
  if @split(seat, cuts) is some(split) {
    @votes[(seat, item)] = Vote { split, is_by_proxy: false, is_from_form }
  } else {
    @votes.retain((at, vote) => at != (seat, item) or vote.is_by_proxy)
  }
}

fn Model.appoint(edit self, seat: AnySeat, proxy: AnySeat?) -> Bool {
  if proxy is some(other) and (other == seat or other >= seats) { return false }
  if proxy == @proxies.get(seat) { return true }
  @votes.retain((at, vote) => at.0 != seat or not vote.is_by_proxy)
  if proxy is some(other) { @proxies[seat] = other } else { _ = @proxies.swap_remove(seat) }
  true
}

// A form is as if the holder had made each of its changes.
fn Model.hand_in(edit self, seat: AnySeat, card: Card?) -> Bool {
  if seat >= @terms.register().size or @went_online.has(seat) { return false }
  blank = Card { votes: [none; items], proxy: none }
  if card == blank or (card is none and not @cards.has(seat)) { return false }
  wishes = card else blank
  if not @appoint(seat, wishes.proxy) { return false }
  for item, cuts in wishes.votes { @instruct(seat, item, cuts, is_from_form: true) }
  if card is none {
    @record.push((seat, :withdrawn))
    _ = @cards.swap_remove(seat)
  } else {
    @record.push((seat, if @cards.has(seat) { :replaced } else { :recorded }))
    @cards[seat] = wishes
  }

  true
}

fn Model.may_close(self) -> Bool {
  from_paper_holders = @cards.count((seat, _) => seat >= seats)
  not @has_quorum()
    or (@is_warned and from_paper_holders == @terms.paper_count)
    or (@votes.size == @terms.register().size * items and from_paper_holders == @cards.size)
}

fn Model.tally(self, item: Int) -> Tally {
  var total = Tally {}
  for seat, held in @terms.register() {
    if @votes.get((seat, item)) is some(vote) {
      total.in_favor += vote.split.in_favor
      total.against += vote.split.against
      total.abstain += vote.split.abstain
    } else {
      total.absent += held
    }
  }

  total
}

fn Model.shares_present(self, seat: Int) -> Int {
  if @votes.any((at, _) => at.0 == seat) { @terms.holdings[seat] } else { 0 }
}

fn Model.present(self) -> Int {
  List.filled_by(@terms.register().size, seat => @shares_present(seat)).sum()
}

fn Model.has_quorum(self) -> Bool {
  100 * @present() >= @terms.quorum * @terms.register().sum(it => it)
}

fn base_of(tally: Tally, basis: Basis, registered: Int) -> Int {
  match basis {
    :votes_cast => registered - tally.absent - tally.abstain
    :shares_voted => registered - tally.absent
    :register => registered
  }
}

fn carries(in_favor: Int, base: Int, threshold: Threshold) -> Bool {
  rest = base - in_favor
  in_favor > 0 and match threshold {
    :over_half => in_favor > rest
    :two_thirds => in_favor >= 2 * rest
    :three_quarters => in_favor >= 3 * rest
    :unanimous => rest <= 0
    :percent(percent) => in_favor * (100 - percent) >= rest * percent
  }
}

// ## The same meeting on the server

data Person { client: TestClient, id: Text }

data Room {
  id: Text,
  secretary: TestClient,
  people: List<Person>,
  holder_ids: List<Text>,
  agenda: List<Text>,
}

fn Room.new(secretary: TestClient, people: List<Person>, terms: Terms) -> Room {
  id = secretary.send(Server.drafting.create(Details { ..agm_details(), quorum: terms.quorum }))
  for seat, held in terms.register() {
    if seat < seats {
      enter_holder(secretary, id, "holder{seat}", held)
    } else {
      secretary.send(Server.register.add(id, none, Holding { name: "holder{seat}", shares: held }))
    }
  }

  for majority in terms.majorities {
    secretary.send(Server.resolutions.add(id, Motion { title: "Item", majority }))
  }

  papers = secretary.send(Server.meetings.papers(id))
  secretary.send(Server.poll.open(id, Seen.of(papers.revision)))
  holder_ids = papers.holders.map(it => copy it.id)
  Room { id, secretary, people, holder_ids, agenda: papers.resolutions.map(it => copy it.id) }
}

fn Room.id_of(self, seat: Int?) -> Text? { Text(@holder_ids.get(try seat) else "nobody") }

fn Room.form_of(self, model: Model, seat: AnySeat, card: Card?) -> Form? {
  Card { votes, proxy } = try card
  var form = Form { proxy_id: @id_of(proxy) }
  for item, cuts in votes {
    if model.split(seat, cuts) is some(split) { form.votes[@agenda[item]] = split }
  }

  form
}

// Returns whether the server accepts the action, from a screen that shows what `model` has.
fn Room.accepts(self, model: Model, action: Action) -> Bool {
  reply = match action {
    :directly(seat, item, cuts) => {
      seen = seen_vote(model, seat, item, is_by_proxy: false)
      call = Server.voting.cast(@id, @agenda[item], seen, model.split(seat, cuts))
      @people[seat].client.post_call(call)
    }
    :appoint(seat, proxy) => {
      seen = Seen.of(@id_of(model.proxies.get(seat)))
      @people[seat].client.post_call(Server.proxies.appoint(@id, seen, @id_of(proxy)))
    }
    :by_proxy(seat, item, cuts) | :by_anyone(seat, item, cuts, _) => {
      sender: Int = if action is :by_anyone(_, _, _, other) {
        other
      } else {
        model.proxies.get(seat) else (seat % seats)
      }

      (seen, vote) = (seen_vote(model, seat, item, is_by_proxy: true), model.split(seat, cuts))
      call = Server.proxies.cast(@id, @id_of(seat) else "", @agenda[item], seen, vote)
      @people[sender].client.post_call(call)
    }
    :for_all(proxy, item, choice) =>
      @people[proxy].client.post_call(Server.proxies.cast_for_all(@id, @agenda[item], choice))
    :form(seat, card) => {
      (seen, form) =
        (Seen<Int>.of(model.record.count(it => it.0 == seat)), @form_of(model, seat, card))
      @secretary.post_call(Server.forms.save(@id, @id_of(seat) else "", seen, form))
    }
    :close => @secretary.post_call(close_call(@secretary, @id))
  }

  expect reply.status() < 500
  reply.status() == 200
}

fn seen_vote(model: Model, seat: AnySeat, item: Item, is_by_proxy: Bool) -> Seen<Split?> {
  vote = model.votes.get((seat, item))
  is_senders = vote?.is_by_proxy == is_by_proxy and vote?.is_from_form == false
  Seen<Split?>.of(if is_senders { vote?.split } else { none })
}

fn Room.expected_paper(self, model: Model, seat: Int) -> BallotPaper {
  var votes = Map<Text, Vote>()
  for item, resolution_id in @agenda {
    if model.votes.get((seat, item)) is some(vote) { votes[resolution_id] = vote }
  }

  BallotPaper {
    holder_id: @holder_ids[seat],
    shares: model.terms.holdings[seat],
    proxy_id: @id_of(model.proxies.get(seat)),
    is_proxy_from_form: model.proxies.has(seat) and not model.chose_proxy_online.has(seat),
    votes,
    unvoted: items - votes.size,
  }
}

fn Room.compare_ballots(self, model: Model) {
  papers = List.filled_by(model.terms.register().size, seat => @expected_paper(model, seat))
  lines = @secretary.send(Server.turnout.get(@id)) else panic("a secretary sees the turnout")
  expect lines.size == papers.size
  for seat, person in @people {
    expect person.client.send(Server.voting.my_ballot(@id)) == papers[seat]
    expect person.client.send(Server.proxies.carried(@id))
      == papers.filter(it => it.proxy_id == person.id)
  }

  for seat, paper in papers {
    filed = @secretary.send(Server.forms.get(@id, paper.holder_id))
    expect filed.form == @form_of(model, seat, model.cards.get(seat))
    expect filed.was_used_online == model.went_online.has(seat)
    expect lines[seat] == Attendance {
      holder_id: paper.holder_id,
      proxy_id: paper.proxy_id,
      directly: paper.votes.count((_, vote) => not vote.is_by_proxy),
      by_proxy: paper.votes.count((_, vote) => vote.is_by_proxy),
      shares_present: model.shares_present(seat),
      has_form: model.cards.has(seat),
    }
  }
}

fn Room.compare_results(self, model: Model) {
  counted = @people[0].client.send(Server.results.get(@id)) else panic("it has closed")
  registered = model.terms.register().sum(it => it)
  (present, has_quorum) = (model.present(), model.has_quorum())
  expect (counted.present, counted.has_quorum) == (present, has_quorum)
  expect counted.decisions.map(it => copy it.resolution.id) == @agenda
  expect counted.form_changes.map(it => (copy it.holder_id, it.action))
    == model.record.map(((seat, action)) => (copy @holder_ids[seat], action))

  for item, decision in counted.decisions {
    (tally, Majority { threshold, basis }) = (model.tally(item), model.terms.majorities[item])
    base = base_of(tally, basis, registered)
    outcome: Outcome = if not has_quorum {
      :no_quorum
    } else if carries(tally.in_favor, base, threshold) {
      :passed
    } else {
      :rejected
    }

    expect (decision.tally, decision.base, decision.outcome) == (tally, base, outcome)
    expect carries(decision.needed, base, threshold)
    expect not carries(decision.needed - 1, base, threshold)
  }
}

// ## Comparing the two

fn compare(terms: [Terms; 2], steps: [Step]) {
  play(() => {
    secretary = signed_in("admin")
    people = List.filled_by(seats, seat => {
      Member { client, id, .. } = new_account("holder{seat}")
      Person { client, id }
    })

    rooms = terms.map(it => Room(secretary, people, it))
    var models = terms.map(it => Model { terms: it })
    for step in steps {
      at = if step.is_at_second { 1 } else { 0 }
      is_accepted = rooms[at].accepts(models[at], step.action)
      expect is_accepted == models[at].apply(step.action)
    }

    for at, room in rooms {
      if not models[at].is_closed { secretary.send(Server.poll.warn(room.id)) }
    }

    kill()
    wait(24h)
    start([])
    for at, room in rooms {
      room.compare_ballots(models[at])
      models[at].is_warned = true
      is_accepted = room.accepts(models[at], :close)
      expect is_accepted == models[at].apply(:close)
    }

    if not models.all(it => it.is_closed) {
      kill()
      wait(24h)
      start([])
      wait(10s)
    }

    for at, room in rooms { room.compare_results(models[at]) }
  })
}

test "any order of votes and appointments is counted as the model says" (
  terms: [Terms; 2],
  steps: List<Step>,
) {
  set_time_limit(5m)
  compare(terms, steps)
}

// Generated lists are short, so they seldom fill a ballot or reach a quorum.
test "so are two busy meetings" (terms: [Terms; 2], seed: u64) {
  set_time_limit(5m)
  var dice = random.new(seed)
  steps = List.filled_by(160, number => {
    (seat, other, item) = (dice.below(seats), dice.below(seats), dice.below(items))

    // This leans toward voting for, so that some of the larger majorities are reached.
    cuts = Cuts { one: min(dice.below(24), 12), other: min(dice.below(24), 12) }
    vote = if dice.below(6) == 0 { none } else { some(cuts) }
    action: Action = match if number < 16 { 0 } else { dice.below(23) } {
      0 => :appoint(seat, other)
      1 => :appoint(seat, none)
      2..=3 => :by_anyone(seat, item, vote, other)
      4..=9 => :directly(seat, item, vote)
      10..=12 => :for_all(seat, item, Choice.all.get(dice.below(4)))
      else => :by_proxy(seat, item, vote)
    }

    Step { is_at_second: dice.below(2) == 0, action }
  })

  compare(terms, steps)
}

// Holders seldom go online here, since that ends their forms.
test "and two that are mostly voted on paper" (terms: [Terms; 2], seed: u64) {
  set_time_limit(5m)
  var dice = random.new(seed)
  steps = List.filled_by(160, _ => {
    (seat, item) = (dice.below(seats + paper_seats), dice.below(items))
    var card = Card { votes: [none; items], proxy: none }
    for edit vote in card.votes {
      if dice.below(3) == 0 { vote = Cuts { one: dice.below(13), other: dice.below(13) } }
    }

    // Most name the same proxy, so that many replacements keep theirs.
    if dice.below(4) > 0 { card.proxy = max(dice.below(24) - 16, 0) }
    action: Action = match dice.below(27) {
      0 => :appoint(seat % seats, card.proxy)
      1 => :directly(seat % seats, item, card.votes[item])
      2..=3 => :form(seat, none)
      4..=11 => :form(seat, card)
      12..=14 => :for_all(dice.below(2), item, Choice.all.get(dice.below(4)))
      else => :by_proxy(seat, item, Cuts { one: dice.below(13), other: 12 })
    }

    Step { is_at_second: dice.below(2) == 0, action }
  })

  compare(terms, steps)
}
