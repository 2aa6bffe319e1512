// A secretary warns, extends, disables and closes in a generated order, while holders vote and time
// passes. What's accepted, mailed and put on record has to match a plain model, which calls none of
// the server's code.
import calls { Edit }
import random
import server/scenarios { checkpoint, kill, start, wait }
import ../share/shares { Split }
import ./main { play }
import ./people
import ./poll
import ./resolutions
import ./helpers/accounts { Member, signed_in }
import ./helpers/calendar { on_march }
import ./helpers/company { Company, close_call, four_in_draft }
import ./helpers/counts { results_seen_by }
import ./helpers/inbox { mail_to }
import ./helpers/votes { own_vote_call }

with scenarios

type Seat = Int where 0 <= it < 4
type Step = vote(Seat) | disable(Seat, Bool) | warn | extend | close | let_time_pass

const names: [Str] = ["ann", "bo", "cy", "di"]
const holdings = [500, 300, 150, 50]

// Time passes, and the voting is extended, by this many hours. No step then falls on a deadline.
const stride = 13

// Its times are in hours since the opening.
type Model {
  now: Int = 0,
  due: Int = 48,
  warned_at: Int? = none,
  is_closed: Bool = false,
  voted: Set<Seat> = Set(),
  disabled: Set<Seat> = Set(),
  ever_disabled: Set<Seat> = Set(),
  mails: [Int; 4] = [0; 4],
}

fn Model.mail_everyone(edit self) {
  for seat in 0..4 {
    if not @disabled.has(seat) { @mails[seat] += 1 }
  }
}

fn Model.close(edit self) {
  @is_closed = true
  @mail_everyone()
}

// Returns whether the step is allowed.
fn Model.apply(edit self, step: Step) -> Bool {
  match step {
    :let_time_pass => {
      @now += stride
      if @now > @due and not @is_closed {
        @warned_at = none
        @close()
      }
    }
    :disable(seat, false) => _ = @disabled.swap_remove(seat)
    :disable(seat, true) => {
      @disabled.add(seat)
      if not @is_closed and not @ever_disabled.has(seat) {
        @ever_disabled.add(seat)
        @mails[seat] += 1
      }
    }
    _ if @is_closed => return false
    :vote(seat) => {
      if @disabled.has(seat) or @voted.has(seat) { return false }
      @voted.add(seat)
    }
    :warn if @due - @now <= 24 => return false
    :warn => if @warned_at is none {
      @warned_at = @now
      @mail_everyone()
    }
    :extend => {
      @due += stride
      @warned_at = none
      @mail_everyone()
    }
    :close => {
      var present = 0
      for seat in @voted { present += holdings[seat] }
      is_warned = @warned_at is some(at) and @now - at >= 24
      if 500 <= present < 1_000 and not is_warned { return false }
      @close()
    }
  }

  true
}

fn is_accepted(firm: Company, holders: [Member], step: Step) -> Bool {
  (sue, due) = (firm.sue.client, firm.papers().details.closes_at)
  reply = match step {
    :let_time_pass => {
      kill()
      wait(1h * stride)
      start([])
      return true
    }
    :vote(seat) => {
      is_shut_out =
        sue.send(Server.people.list()).any(it => it.id == holders[seat].id and it.is_disabled)
      client = if is_shut_out { copy holders[seat].client } else { signed_in(names[seat]) }
      client.post_call(own_vote_call(firm, firm.accounts, Split { in_favor: holdings[seat] }))
    }
    :disable(seat, is_disabled) =>
      sue.post_call(Server.people.set_disabled(holders[seat].id, is_disabled))
    :warn => sue.post_call(Server.poll.warn(firm.id))
    :extend => sue.post_call(Server.poll.extend(firm.id, Edit.of(due, due + 1h * stride)))
    :close => sue.post_call(close_call(sue, firm.id))
  }

  expect reply.status() < 500
  reply.status() == 200
}

test "whatever a secretary does, the closing, the mail and the record are as the model says" (
  seed: u64,
) {
  set_time_limit(5m)
  var dice = random.new(seed)
  steps: List<Step> = List.filled_by(24, number => {
    seat: Seat = dice.below(4)
    match dice.below(if number < 3 { 5 } else { 16 }) {
      0..=1 => Step.vote(0)  // Ann makes a quorum, without which any closing is allowed.
      2..=3 => :vote(seat)
      4 => :disable(seat, true)
      5..=6 => :disable(seat, false)
      7..=8 => :warn
      9 => :extend
      10..=12 => :close
      else => :let_time_pass
    }
  })

  play(() => {
    firm = four_in_draft()
    firm.sue.client.send(
      Server.resolutions.remove(firm.id, calls.Seen.of(firm.papers().resolutions[1]))
    )
    firm.open()
    wait(10s)
    holders: List<Member> = [firm.ann, firm.bo, firm.cy, firm.di]
    (since, announced) = (checkpoint(), firm.papers().details.closes_at)
    var model = Model {}
    for step in steps + List.filled(4 + steps.count(it => it is :extend), Step.let_time_pass) {
      expect is_accepted(firm, holders, step) == model.apply(step)
      wait(10s)
      expect (firm.papers().stage is :closed(_)) == model.is_closed
    }

    for seat, name in names { expect mail_to(name, since).size == model.mails[seat] }
    noted = results_seen_by(firm, firm.sue).exceptions
    opening = on_march(1, "09:00:00")
    expect noted.opened_at?.round_down(1m) == opening
    expect noted.warned_at?.round_down(1h) == model.warned_at.map(hours => opening + 1h * hours)
    expect noted.extended_from == if model.due > 48 { some(announced) } else { none }
    expect noted.disabled_ids.size == model.ever_disabled.size
    for seat in model.ever_disabled { expect noted.disabled_ids.has(holders[seat].id) }
  })
}
