// Reading what the server has mailed since a checkpoint.
import server/scenarios { Checkpoint, becomes_true, last_as_reply }

pub fn mail_to(name: Str, since: Checkpoint) -> List<Text> {
  since.outgoing_calls("MAIL {name}@example.com").map(it => copy it.body)
}

// Waits for a mail to them, and returns the code at the end of the newest one's link.
pub fn mailed_code(name: Str, since: Checkpoint) -> Text {
  to_them: Text = "MAIL {name.lower_ascii()}@example.com"
  expect becomes_true(20s, () => not since.outgoing_calls(to_them).is_empty())
  line = copy last_as_reply(since.outgoing_calls(to_them)).body.lines()[0]
  Text(line.cut('#').1 else panic("it starts with a link"))
}

// The code in each invitation that they've been mailed, oldest first.
pub fn invitation_codes_to(name: Str, since: Checkpoint) -> List<Text> {
  since.outgoing_calls("MAIL {name}@example.com")
    .filter_map(mail => { Text(try mail.body.lines()[0].cut('#').1) })
}
