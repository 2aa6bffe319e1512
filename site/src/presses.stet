// Sends the votes that are pressed in this tab, so that the last one for each holding counts.
//
// A vote names the one that it replaces, which is how the server notices a change from elsewhere.
// One that follows an unanswered press has to assume that that press will be saved. If it wasn't,
// the server refuses, and the vote is sent again, naming what this tab really left there.
import calls { CallError, Seen }
import ../../share/shares { Choice, Shares, Split }
import ../../src/proxies
import ../../src/voting

// One holding's vote, or none for a withdrawal. `shown` is the vote that the page had for it.
pub data Single { holder_id: Text, shares: Shares, is_own: Bool, shown: Split?, vote: Split? }

pub type Press = for_one(Single) | for_all(Choice?)

type Fate = unanswered | saved | unsaved | unknown

data Sent {
  meeting_id: Text,
  resolution_id: Text,
  press: Press,
  is_awaited: Bool,
  fate: Fate = :unanswered,
  failure: CallError? = none,
}

var sent: List<Sent> = []  // oldest first, so a press's position is its number

// Any failure is shown in a notice.
pub fn start(meeting_id: Text, resolution_id: Text, press: Press) {
  _ = add(Sent { meeting_id, resolution_id, press, is_awaited: false })
}

// The same for a form, which waits for the answer and shows a failure itself.
pub fn finish(meeting_id: Text, resolution_id: Text, press: Press) {
  number = add(Sent { meeting_id, resolution_id, press, is_awaited: true })
  await until @sent[number].fate is not :unanswered
  if @sent[number].failure is some(failure) { fail failure }
}

fn add(take entry: Sent) -> Int {
  @sent.push(entry)
  number = @sent.size - 1
  send(number)
  number
}

action send(number: Int) {
  // Each press has its own queue, so none waits here. Stet never takes the call of an action that
  // queues for a second try at an earlier call, as it may a button's.
  queue if running for number

  Sent { meeting_id, resolution_id, press, is_awaited, .. } = @sent[number]
  fate = match press {
    :for_one(single) => await send_single(number, single)
    :for_all(choice) => {
      await Server.proxies.cast_for_all(meeting_id, resolution_id, choice)
      Fate.saved
    }
  } catch failure {
    @sent[number].fate = if failure.kind is :uncertain { :unknown } else { :unsaved }
    @sent[number].failure = failure
    if is_awaited { return }
    fail failure
  }

  @sent[number].fate = fate
}

fn send_single(number: Int, single: Single) -> Fate {
  Sent { meeting_id, resolution_id, .. } = @sent[number]
  ahead = rivals(number, single).filter(it => it < number and @sent[it].fate is :unanswered)
  var replaced = possible_votes(ahead, single)[0], tried = List<Split?>()
  loop {
    await cast(meeting_id, resolution_id, single, replaced) catch failure {
      if failure.code != "changed_elsewhere" { fail failure }
      await until ahead.all(it => @sent[it].fate is not :unanswered)

      // Sending this again could undo a later press, which gets its own answer.
      if rivals(number, single).any(it => it > number) { return :unsaved }
      tried.push(replaced)
      replaced =
        possible_votes(ahead, single).first_where(it => not tried.has(it)) else fail failure
      continue
    }

    return :saved
  }
}

fn cast(meeting_id: Text, resolution_id: Text, single: Single, replaced: Split?) {
  // allow(unchecked-edit): A new vote doesn't depend on the old one. This only stops a late call.
  seen = Seen<Split?>.of(replaced)
  if single.is_own {
    await Server.voting.cast(meeting_id, resolution_id, seen, single.vote)
  } else {
    await Server.proxies.cast(meeting_id, single.holder_id, resolution_id, seen, single.vote)
  }
}

// The numbers of all the presses that vote the same holding on the same resolution, in order.
fn rivals(number: Int, single: Single) -> List<Int> {
  var numbers = List<Int>()
  for i, other in @sent {
    is_same_holding = match other.press {
      :for_one(theirs) => theirs.holder_id == single.holder_id
      :for_all(_) => not single.is_own
    }

    if is_same_holding and other.resolution_id == @sent[number].resolution_id { numbers.push(i) }
  }

  numbers
}

// What the holding's vote may be after those presses, if nobody else has changed it. The latest
// comes first.
fn possible_votes(ahead: [Int], single: Single) -> List<Split?> {
  var votes = List<Split?>()
  for number in reverse ahead {
    Sent { press, fate, .. } = @sent[number]
    if fate is :unsaved { continue }
    votes.push(match press {
      :for_one(earlier) => earlier.vote
      :for_all(choice) => choice.map(it => Split.whole(it, single.shares))
    })

    if fate is not :unknown { return votes }
  }

  votes.push(single.shown)
  votes
}
