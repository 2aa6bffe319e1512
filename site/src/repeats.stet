// Tells doing something again from a mere retry.
//
// If a call may have been saved but got no answer, Stet takes the same call for a second try at it,
// and doesn't save it twice. That's wrong once what it saved has been undone. So a form whose
// effect can be undone sends its call through `save`.
//
// A button whose call does no harm twice can instead make it in an action that restarts or queues,
// since Stet never takes that for a second try.
import calls { CallError }
import notices
import ../../src/meetings { Papers }

var doubted = Set<Text>()  // the subjects of the calls that got no answer

// Makes a call whose effect can be undone. `subject` names what it changes, and `stands` asks the
// server whether its effect is there.
pub fn save<T: Owned + Copy>(
  subject: Text,
  call: fn() -> T fails CallError,
  stands: fn(T) -> Bool fails CallError,
) -> T {
  may_be_retry = @doubted.has(subject)
  answer = await attempt(subject, call)
  if not may_be_retry { return answer }

  // If there's no telling, a retry mustn't be saved twice. Stet has said that it was taken for one.
  is_there = await stands(answer) catch _ { return answer }
  if is_there { return answer }

  // The earlier try has its answer now, so the next call is a new one.
  for notice in notices.all {
    if notice.kind is :saved { notice.choose(:dismiss) }
  }

  await attempt(subject, call)
}

// The same for a call whose effect shows in a meeting's papers.
pub fn save_at(
  meeting_id: Text,
  subject: Text,
  call: fn() fails CallError,
  stands: fn(Papers) -> Bool,
) {
  await save("{meeting_id} {subject}", call, _ => stands(await Server.meetings.papers(meeting_id)))
}

fn attempt<T: Owned + Copy>(subject: Text, call: fn() -> T fails CallError) -> T {
  await call() catch failure {
    if failure.kind is :uncertain { @doubted.add(subject) }
    fail failure
  }
}
