// The emails that tell holders about a meeting. None of them says how anyone voted.
import error
import json { Json }
import smtp
import server/backend { Tx }
import server/jobs
import server/mail
import server/rate
import ./account_mail
import ./mail_settings { Mailer }
import ./meeting { FormAction, FormChange, Meeting }
import ./state { database, State }

pub type News =
  | opened
  | named_proxy(holder_name: Text)
  | warned(may_close_from: Moment)
  | extended(closes_at: Moment)
  | disabled
  | proxy_disabled(proxy_id: Text)
  | closed
  | form_changed(action: FormAction, at: Moment)

// The mail is written when it's sent, so it has the closing time as it is by then.
data Notice { meeting_id: Text, recipient_id: Text, news: News }

Notice is Json { is_saved = true }

data Notices {}

Notices is jobs.Queue {
  name = "notices"
  Value = Notice
}

pub fn tell_holders(edit tx: Tx, meeting_id: Str, held: Meeting, news: News) {
  for recipient_id, _ in held.register {
    Notices {}.add(edit tx, meeting_id, Notice { meeting_id, recipient_id, news })
  }
}

// Tells a holder's new proxy, if there is one, and drops any waiting mail to or about their last.
pub fn tell_proxy(edit tx: Tx, meeting_id: Str, holder_id: Str, holder_name: Str, proxy_id: Text?) {
  owner: Text = "{meeting_id} {holder_id}"
  Notices {}.remove_for(edit tx, owner)
  Notices {}.remove_for(edit tx, lost_proxy_owner(meeting_id, holder_id))
  recipient_id = proxy_id else return
  Notices {}.add(edit tx, owner, Notice {
    meeting_id,
    recipient_id,
    news: :named_proxy(holder_name),
  })
}

pub fn tell_disabled(edit tx: Tx, meeting_id: Str, recipient_id: Str) {
  notice = Notice { meeting_id, recipient_id, news: :disabled }
  replace_waiting(edit tx, "disabled {meeting_id} {recipient_id}", notice)
}

pub fn tell_proxy_is_disabled(edit tx: Tx, meeting_id: Str, recipient_id: Str, proxy_id: Str) {
  notice = Notice { meeting_id, recipient_id, news: :proxy_disabled(proxy_id) }
  replace_waiting(edit tx, lost_proxy_owner(meeting_id, recipient_id), notice)
}

pub fn tell_form_changed(edit tx: Tx, meeting_id: Str, change: FormChange) {
  FormChange { holder_id, action, at, .. } = change
  notice = Notice { meeting_id, recipient_id: holder_id, news: :form_changed(action, at) }
  Notices {}.add(edit tx, "form {meeting_id} {holder_id}", notice)
}

fn lost_proxy_owner(meeting_id: Str, holder_id: Str) -> Text {
  "lost proxy {meeting_id} {holder_id}"
}

fn replace_waiting(edit tx: Tx, owner: Str, notice: Notice) {
  Notices {}.remove_for(edit tx, owner)
  Notices {}.add(edit tx, owner, notice)
}

// Sends the notices until the server stops. `account_mail.send_links` logs any bad setting.
pub fn send_all() {
  (mailer, site_url) = account_mail.read_settings() catch _ { return }
  Notices {}.run(database, :one_peer, job => send_in_turn(mailer, site_url, job.value), record)
}

type Delivery = sent | dropped

// This waits for the sending, so a mail that's dropped doesn't use up a disabled holder's one.
fn record(edit db: State, edit tx: Tx, notice: Notice, delivery: Delivery) {
  if notice.news is :disabled and delivery is :sent {
    db.told_disabled_at.put((notice.meeting_id, notice.recipient_id), tx.now)
  }
}

// For each holder at each meeting. Otherwise they could fill an inbox, or use up the relay's quota.
const proxy_mails = rate.Rate { name: "proxy_mails", n: 5, per: 24h, burst: 5 }

fn send_in_turn(mailer: Mailer, site_url: Href, notice: Notice) -> Delivery {
  :named_proxy(holder_name) = notice.news else return send(mailer, site_url, notice)
  receipt = rate.try_charge(proxy_mails, "{notice.meeting_id} {holder_name}", 1)
    else fail jobs.again_in(10m)
  delivery = send(mailer, site_url, notice) catch failure {
    rate.refund(proxy_mails, take receipt)
    fail failure
  }

  rate.commit(take receipt)
  delivery
}

fn send(mailer: Mailer, site_url: Href, notice: Notice) -> Delivery {
  // A paper holder has no account, and so gets no mail.
  recipient = database.members().get(notice.recipient_id) else return :dropped

  // This waits, or else disabling a holder would keep them from ever hearing of their form.
  if recipient.disabled and notice.news is :form_changed(_, _) { fail jobs.again_in(10m) }
  if recipient.disabled and notice.news is not :disabled { return :dropped }
  held = database.state().meetings.get(notice.meeting_id) else return :dropped
  if not is_still_news(notice, held) { return :dropped }
  address = smtp.Address.parse_international(recipient.name)
    else fail jobs.give_up(error.other("a holder's address can't be mailed"))
  link: Href = "{site_url}/meetings/{notice.meeting_id}"
  message = smtp.Mail {
    sender: smtp.Mailbox { name: "", address: mailer.sender },
    to: [smtp.Mailbox { name: "", address }],
    subject: subject(notice.news),
    text: "{held.details.title}\n\n{explanation(notice.news, held)}\n\n{link}\n",
  }

  with mail.Transport = mailer.relay { jobs.require_sent(mail.try_send("", message)) }
  :sent
}

fn is_still_news(notice: Notice, held: Meeting) -> Bool {
  Notice { meeting_id, recipient_id, news } = notice
  if news is not :closed | :form_changed(_, _) and not held.takes_votes(Clock.now()) {
    return false
  }

  match news {
    :warned(may_close_from) => held.may_close_from() == may_close_from
    :extended(closes_at) => held.details.closes_at == closes_at
    :disabled => is_disabled(recipient_id)
      and not database.state().told_disabled_at.has((meeting_id, recipient_id))
    :proxy_disabled(proxy_id) => is_disabled(proxy_id)
    :opened | :named_proxy(_) | :closed | :form_changed(_, _) => true
  }
}

fn is_disabled(member_id: Str) -> Bool { database.members().get(member_id)?.disabled == true }

table subject(news: News) -> Text {
  :opened                  => "The voting is open"
  :named_proxy(_)          => "You've been named as a proxy"
  :warned(_)               => "The voting may close early"
  :extended(_)             => "The voting has been extended"
  :disabled                => "Your account has been disabled"
  :proxy_disabled(_)       => "Your proxy can't vote for you"
  :closed                  => "The results are in"
  :form_changed(action, _) => "Your paper form has been {action.name}"
}

fn explanation(news: News, held: Meeting) -> Text {
  match news {
    :opened => "Please vote your shares, or name a proxy, before {in_utc(held.details.closes_at)}."
    :named_proxy(name) =>
      "{name} has asked you to vote their shares where they leave no instructions."
    :warned(may_close_from) => "The voting may close at any time from {in_utc(may_close_from)}. "
      + "Please see that your shares are voted before then."
    :extended(closes_at) => "The voting has been extended, and now closes on {in_utc(closes_at)}."
    :disabled => "The voting is open, but your account has been disabled, so you can't sign in. "
      + "Please ask the secretary about it."
    :proxy_disabled(_) => "Your proxy's account has been disabled, so they can't sign in. "
      + "Please vote your shares yourself, or name another proxy."
    :closed => "The voting has closed, and you can see which resolutions passed."
    :form_changed(action, at) =>
      "Your paper form was {action.name} by a secretary on {in_utc(at)}. "
        + "If you didn't ask for that, please object at once. "
        + "Anything that you do online before the voting closes overrules a form."
  }
}

// The server doesn't know the reader's time zone.
fn in_utc(moment: Moment) -> Text { "{moment}".first_bytes(16).replace("T", " at ") + " UTC" }
