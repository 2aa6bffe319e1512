// The emails that tell holders about a meeting. None of them says how anyone voted.
import error
import json { Json }
import smtp
import server/backend { Tx }
import server/jobs
import server/mail
import server/rate
import ./account_mail
import ./mail_settings { Mailer }
import ./meeting { Meeting }
import ./state { database }

pub type News =
  | opened
  | named_proxy(holder_name: Text)
  | warned(may_close_from: Moment)
  | extended(closes_at: Moment)
  | closed

// The mail is written when it's sent, so it has the closing time as it is by then.
data Notice { meeting_id: Text, recipient_id: Text, news: News }

Notice is Json { is_saved = true }

data Notices {}

Notices is jobs.Queue {
  name = "notices"
  Value = Notice
}

pub fn tell_holders(edit tx: Tx, meeting_id: Str, held: Meeting, news: News) {
  for recipient_id, _ in held.register {
    Notices {}.add(edit tx, meeting_id, Notice { meeting_id, recipient_id, news })
  }
}

// Tells the caller's new proxy, if there is one, and drops any mail that's waiting for their last.
pub fn tell_proxy(edit tx: Tx, meeting_id: Str, holder_name: Str, proxy_id: Text?) {
  owner: Text = "{meeting_id} {tx.user_id}"
  Notices {}.remove_for(edit tx, owner)
  recipient_id = proxy_id else return
  Notices {}.add(edit tx, owner, Notice {
    meeting_id,
    recipient_id,
    news: :named_proxy(holder_name),
  })
}

// Sends the notices until the server stops. `account_mail.send_links` logs any bad setting.
pub fn send_all() {
  (mailer, site_url) = account_mail.read_settings() catch _ { return }
  Notices {}.run_calls(database, :one_peer, job => send_in_turn(mailer, site_url, job.value))
}

// For each holder at each meeting. Otherwise they could fill an inbox, or use up the relay's quota.
const proxy_mails = rate.Rate { name: "proxy_mails", n: 5, per: 24h, burst: 5 }

fn send_in_turn(mailer: Mailer, site_url: Href, notice: Notice) {
  :named_proxy(holder_name) = notice.news else return send(mailer, site_url, notice)
  receipt = rate.try_charge(proxy_mails, "{notice.meeting_id} {holder_name}", 1)
    else fail jobs.again_in(10m)
  send(mailer, site_url, notice) catch failure {
    rate.refund(proxy_mails, take receipt)
    fail failure
  }

  rate.commit(take receipt)
}

fn send(mailer: Mailer, site_url: Href, notice: Notice) {
  recipient = database.members().get(notice.recipient_id) else return
  if recipient.disabled { return }
  held = database.state().meetings.get(notice.meeting_id) else return
  if not is_still_true(notice.news, held) { return }
  address = smtp.Address.parse_international(recipient.name)
    else fail jobs.give_up(error.other("a holder's address can't be mailed"))
  link: Href = "{site_url}/meetings/{notice.meeting_id}"
  message = smtp.Mail {
    sender: smtp.Mailbox { name: "", address: mailer.sender },
    to: [smtp.Mailbox { name: "", address }],
    subject: subject(notice.news),
    text: "{held.details.title}\n\n{explanation(notice.news, held)}\n\n{link}\n",
  }

  with mail.Transport = mailer.relay { jobs.require_sent(mail.try_send("", message)) }
}

fn is_still_true(news: News, held: Meeting) -> Bool {
  if news is not :closed and not held.takes_votes(Clock.now()) { return false }
  match news {
    :warned(may_close_from) => held.may_close_from() == may_close_from
    :extended(closes_at) => held.details.closes_at == closes_at
    :opened | :named_proxy(_) | :closed => true
  }
}

table subject(news: News) -> Text {
  :opened         => "The voting is open"
  :named_proxy(_) => "You've been named as a proxy"
  :warned(_)      => "The voting may close early"
  :extended(_)    => "The voting has been extended"
  :closed         => "The results are in"
}

fn explanation(news: News, held: Meeting) -> Text {
  match news {
    :opened => "Please vote your shares, or name a proxy, before {in_utc(held.details.closes_at)}."
    :named_proxy(name) =>
      "{name} has asked you to vote their shares where they leave no instructions."
    :warned(may_close_from) => "The voting may close at any time from {in_utc(may_close_from)}. "
      + "Please see that your shares are voted before then."
    :extended(closes_at) => "The voting has been extended, and now closes on {in_utc(closes_at)}."
    :closed => "The voting has closed, and you can see which resolutions passed."
  }
}

// The server doesn't know the reader's time zone.
fn in_utc(moment: Moment) -> Text { "{moment}".first_bytes(16).replace("T", " at ") + " UTC" }
