import server/scenarios { Checkpoint, checkpoint, set_peer, wait }
import ./company { in_draft }
import ./main { play }
import ./people
import ./poll
import ./proxies { name_proxy }

with scenarios

fn mail_to(name: Str, since: Checkpoint) -> List<Text> {
  since.outgoing_calls("MAIL {name}@example.com").map(it => copy it.body)
}

test "holders hear when the voting opens and closes, and a proxy when they're named" {
  play(() => {
    firm = in_draft()
    since = checkpoint()
    firm.sue.client.send(Server.people.set_disabled(firm.di.id, true))
    firm.sue.client.send(Server.poll.open(firm.id, firm.revision()))
    wait(1m)
    name_proxy(firm, firm.ann, firm.bo)
    wait(1m)
    if each(true, false) { firm.close() } else { wait(48h) }
    wait(1m)

    [opening, naming, closing] = mail_to("bo", since) else panic("Bo gets three emails")
    expect opening.contains("before 2027-03-03 at 09:00 UTC.")
    expect opening.contains("https://app.example/meetings/{firm.id}")
    expect naming.contains("Ann has asked you") and closing.contains("The voting has closed")
    expect mail_to("ann", since).size == 2
    expect mail_to("di", since).is_empty() and mail_to("sue", since).is_empty()
  })
}

test "mail that was held up doesn't ask for a vote at a meeting that has closed" {
  play(() => {
    firm = in_draft()
    set_peer("smtp", :down)
    firm.sue.client.send(Server.poll.open(firm.id, firm.revision()))
    name_proxy(firm, firm.ann, firm.bo)
    wait(1m)
    firm.close()
    since = checkpoint()
    set_peer("smtp", :ok)
    wait(30m)
    expect mail_to("bo", since).map(it => it.contains("The voting has closed")) == [true]
  })
}
