// Naming a proxy, and voting as one.
import calls { Seen }
import server/backend { Tx, User }
import server/private_rows { Private }
import ../share/shares { Choice, Split }
import ./access
import ./meeting { Meeting }
import ./notices
import ./on_record
import ./state { database, State }
import ./voting { BallotPaper }

// Names the user's proxy, or removes them if `proxy_id` is none. `seen` may leave out a proxy who
// came from a form, so that no form can get this refused.
export mutation appoint(
  user: User,
  edit db: State,
  edit tx: Tx,
  id: Text,
  seen: Seen<Text?>,
  proxy_id: Text?,
) {
  spec former = on_record.proxy(old db, id, user.id)
  spec can_serve = if proxy_id is some(chosen) {
    on_record.can_serve(old db, id, user.id, chosen)
      and (old tx.members).get(chosen)?.disabled == false
  }

  claim succeeds
    == (on_record.is_open(old db, id, old tx.now)
      and on_record.is_holder(old db, id, user.id)
      and (seen.value == former
        or (seen.value is none and on_record.is_proxy_from_form(old db, id, user.id)))
      and (proxy_id == former or can_serve))

  // The holder's own votes stay, and a former proxy's go.
  claim if succeeds { on_record.proxy(db, id, user.id) == proxy_id }
  claim every resolution_id: Text {
    on_record.instruction(db, id, user.id, resolution_id)
      == on_record.instruction(old db, id, user.id, resolution_id)
  }

  claim if succeeds and proxy_id != former {
    every resolution_id: Text { on_record.proxy_vote(db, id, user.id, resolution_id) is none }
  } else {
    every resolution_id: Text {
      on_record.proxy_vote(db, id, user.id, resolution_id)
        == on_record.proxy_vote(old db, id, user.id, resolution_id)
    }
  }

  // Even naming the same proxy makes that the holder's own choice, which no form can then change.
  claim if succeeds {
    on_record.was_used_online(db, id, user.id) and not on_record.is_proxy_from_form(db, id, user.id)
  } else {
    identical(db, old db)
  }

  claim on_record.differs_only_in_ballot(db, old db, id, user.id)
  claim on_record.keeps_form(db, old db, id, user.id)
  claim if succeeds { on_record.has_own_ballot(db, id, user.id) }

  saved = access.meeting_to_vote_at(db, user, id, tx.now)
  var own = access.ballot_to_mark(db, user, id, saved)
  if seen.value is not none or not own.is_proxy_from_form { seen.check_unchanged(own.proxy_id) }
  if proxy_id != own.proxy_id { check_and_tell(edit tx, id, saved, user.id, proxy_id) }
  own.appoint(proxy_id)
  db.ballots.put((id, user.id), Private(user.id, own))
}

// Each change of a holder's proxy goes through this, whether it's made online or by a form.
pub fn check_and_tell(edit tx: Tx, id: Str, saved: Meeting, holder_id: Str, proxy_id: Text?) {
  if proxy_id is some(chosen) { check_can_serve(tx, saved, holder_id, chosen) }
  holding = saved.register.get(holder_id) else panic("only a holder has a ballot")
  notices.tell_proxy(edit tx, id, holder_id, holding.name, proxy_id)
}

fn check_can_serve(tx: Tx, saved: Meeting, holder_id: Str, proxy_id: Str) {
  if proxy_id == holder_id or not saved.register.has(proxy_id) {
    fail calls.invalid("A proxy has to be another holder on this meeting's register.")
  }

  if saved.paper_holders.has(proxy_id) {
    fail calls.invalid("A paper holder has no account, so they can't be a proxy.")
  }

  if tx.members.get(proxy_id)?.disabled != false {
    fail calls.invalid("That proxy's account has been disabled, so they couldn't vote.")
  }
}

pub type Hindrance = disabled | not_joined

// Why the user's proxy can't sign in. It's none if they can, or if the user has no proxy.
export query hindrance(user: User, id: Text) -> Hindrance? {
  // It opens a ballot only through a query that secrecy.stet covers.
  claim never uses private_rows.read_as except [voting.my_ballot]

  proxy_id = try voting.my_ballot(user, database.state(), id)?.proxy_id
  proxy = database.members().get(proxy_id) else panic("a holder has an account")
  if proxy.disabled { return :disabled }
  if proxy.invited { :not_joined } else { none }
}

// The ballots of the holders who have named the user.
export query carried(user: User, db: State, id: Text) -> List<BallotPaper> {
  claim succeeds == on_record.may_see(db, id, user)
  claim if succeeds and db.meetings.row(id) is some(held) {
    result.map(it => it.holder_id)
      == held.register.keys().filter(holder_id => on_record.proxy(db, id, holder_id) == user.id)
  }

  claim if succeeds {
    every paper in result { paper.is_as_saved(db, id) }
  }

  saved = access.visible_meeting(db, user, id)
  saved.register.keys().filter_map(holder_id => {
    BallotPaper(saved, holder_id, try access.carried_ballot(db, user, id, saved, holder_id))
  })
}

// Votes another holder's shares, or withdraws that vote if `vote` is none.
export mutation cast(
  user: User,
  edit db: State,
  edit tx: Tx,
  id: Text,
  holder_id: Text,
  resolution_id: Text,
  seen: Seen<Split?>,
  vote: Split?,
) {
  // It's accepted exactly when it's the user's to decide, is in time, fits, and replaces the one
  // that they saw.
  claim succeeds
    == (on_record.may_see(old db, id, user)
      and on_record.proxy(old db, id, holder_id) == user.id
      and on_record.instruction(old db, id, holder_id, resolution_id) is none
      and on_record.is_open(old db, id, old tx.now)
      and on_record.fits(old db, id, holder_id, resolution_id, vote)
      and seen.value == on_record.proxy_vote(old db, id, holder_id, resolution_id))

  claim if succeeds {
    on_record.proxy_vote(db, id, holder_id, resolution_id) == vote
      and on_record.instruction(db, id, holder_id, resolution_id) is none
  }

  claim on_record.differs_only_in_vote(db, old db, id, holder_id, resolution_id)
  claim if succeeds { on_record.has_own_ballot(db, id, holder_id) }
  claim on_record.keeps_form(db, old db, id, holder_id)
  claim on_record.was_used_online(db, id, holder_id)
    == on_record.was_used_online(old db, id, holder_id)

  // Whatever a proxy sends, every vote that any holder gave themselves still counts.
  claim every member: Text {
    every item: Text {
      if on_record.instruction(old db, id, member, item) is some(own) {
        on_record.vote(db, id, member, item) == own
      }
    }
  }

  saved = access.meeting_to_vote_at(db, user, id, tx.now)
  var theirs = access.carried_ballot(db, user, id, saved, holder_id)
    else fail calls.forbidden("You aren't their proxy. They may have just changed their mind.")
  voting.check_vote(saved, resolution_id, vote, theirs.shares)
  earlier = copy theirs.counted(resolution_id)
  if not theirs.vote_by_proxy(resolution_id, vote) {
    fail calls.forbidden("They've left their own instructions on this resolution, and those stand.")
  }

  seen.check_unchanged(earlier, message: voting.changed_elsewhere)
  db.ballots.put((id, holder_id), Private(holder_id, theirs))
}

// Puts each holding that the user carries under one choice, or withdraws those votes if `choice` is
// none. It leaves out any whose holder has left instructions. It takes no `Seen`, since it goes by
// the ballots as they are when it's saved.
export mutation cast_for_all(
  user: User,
  edit db: State,
  edit tx: Tx,
  id: Text,
  resolution_id: Text,
  choice: Choice?,
) {
  claim succeeds
    == (on_record.may_see(old db, id, user)
      and on_record.is_open(old db, id, old tx.now)
      and on_record.has_resolution(old db, id, resolution_id)
      and any holder_id: Text { on_record.carries(old db, id, user.id, holder_id) })

  // It's saved for every holding that's the user's to decide, or for none, and nothing else
  // changes.
  claim if fails { identical(db, old db) }
  claim identical(db, State { ..old db, ballots: db.ballots }) and identical(tx, old tx)
  claim if succeeds {
    every at: (Text, Text) {
      if at.0 == id and on_record.decides(old db, id, user.id, at.1, resolution_id) {
        on_record.follows_press(db, old db, id, at.1, resolution_id, choice)
      } else {
        identical(db.ballots.row(at), (old db).ballots.row(at))
      }
    }
  }

  // Whatever is pressed, the user's own ballot stays, and each holder's own votes still count.
  claim identical(db.ballots.row((id, user.id)), (old db).ballots.row((id, user.id)))
  claim every member: Text {
    every item: Text {
      if on_record.instruction(old db, id, member, item) is some(own) {
        on_record.vote(db, id, member, item) == own
      }
    }
  }

  saved = access.meeting_to_vote_at(db, user, id, tx.now)
  voting.check_resolution(saved, resolution_id)
  holder_ids = saved.register.keys()
  var carries_any = false
  for done, holder_id in holder_ids {
    invariant carries_any
      == any earlier in holder_ids[..done] { on_record.carries(old db, id, user.id, earlier) }
    invariant carries_any or identical(db, old db)
    invariant identical(db, State { ..old db, ballots: db.ballots })
    invariant identical(db.ballots.row((id, user.id)), (old db).ballots.row((id, user.id)))
    invariant every at: (Text, Text) {
      if at.0 == id
          and holder_ids[..done].has(at.1)
          and on_record.decides(old db, id, user.id, at.1, resolution_id) {
        on_record.follows_press(db, old db, id, at.1, resolution_id, choice)
      } else {
        identical(db.ballots.row(at), (old db).ballots.row(at))
      }
    }

    var theirs = access.carried_ballot(db, user, id, saved, holder_id) else continue
    if holder_id == user.id {
      panic("State.rules keeps a holder from being their own proxy")
    }

    carries_any = true
    vote = choice.map(it => Split.whole(it, theirs.shares))
    if theirs.vote_by_proxy(resolution_id, vote) {
      prove not holder_ids[..done].has(holder_id)
      prove identical(db.ballots.row((id, holder_id)), (old db).ballots.row((id, holder_id)))
      db.ballots.put((id, holder_id), Private(holder_id, theirs))
      prove on_record.has_own_ballot(db, id, holder_id)
      prove on_record.follows_press(db, old db, id, holder_id, resolution_id, choice)
    }
  }

  if not carries_any {
    fail calls.forbidden("You aren't anyone's proxy at this meeting.")
  }
}
