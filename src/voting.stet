// How a holder votes their own shares.
import calls { Seen }
import server/backend { Tx, User }
import server/private_rows { Private }
import ../share/figures
import ../share/shares { Shares, Split }
import ./access
import ./ballot { Ballot }
import ./meeting { Meeting }
import ./on_record
import ./state { State }

// The vote that counts for a holding on one resolution.
pub data Vote { split: Split, is_by_proxy: Bool, is_from_form: Bool = false }

// A ballot as its holder or their proxy is shown it. `votes` is by the resolution's id.
pub data BallotPaper {
  key holder_id: Text,
  shares: Shares,
  proxy_id: Text?,
  is_proxy_from_form: Bool,
  votes: Map<Text, Vote>,
  unvoted: Int,  // how many resolutions have no vote yet
}

pub fn BallotPaper.new(saved: Meeting, holder_id: Str, marked: Ballot) -> BallotPaper {
  claim result.holder_id == holder_id
    and result.shares == marked.shares
    and result.proxy_id == marked.proxy_id
    and result.is_proxy_from_form == marked.is_proxy_from_form
  claim every resolution in saved.resolutions { shows(result.votes, marked, resolution.id) }

  var votes = Map<Text, Vote>()
  for done, resolution in saved.resolutions {
    invariant every earlier in saved.resolutions[..done] { shows(votes, marked, earlier.id) }
    invariant every item, _ in votes { marked.counted(item) is not none }

    split = marked.counted(resolution.id) else continue
    votes[resolution.id] = Vote {
      split,
      is_by_proxy: not marked.instructions.has(resolution.id),
      is_from_form: marked.instructions_from_form.has(resolution.id),
    }
  }

  unvoted = saved.resolutions.size - votes.size
  BallotPaper {
    holder_id,
    shares: marked.shares,
    proxy_id: marked.proxy_id,
    is_proxy_from_form: marked.is_proxy_from_form,
    votes,
    unvoted,
  }
}

spec fn shows(votes: Map<Text, Vote>, marked: Ballot, resolution_id: Text) -> Bool {
  votes.get(resolution_id)?.split == marked.counted(resolution_id)
    and if votes.get(resolution_id) is some(shown) {
      shown.is_by_proxy == not marked.instructions.has(resolution_id)
        and shown.is_from_form == marked.instructions_from_form.has(resolution_id)
    }
}

// Whether a paper has its holder's shares and proxy, and each vote that counts, with who cast it.
pub spec fn BallotPaper.is_as_saved(self, db: State, id: Text) -> Bool {
  db.meetings.row(id) is some(held)
    and @shares == on_record.shares_of(held, @holder_id)
    and @proxy_id == on_record.proxy(db, id, @holder_id)
    and @is_proxy_from_form == on_record.is_proxy_from_form(db, id, @holder_id)
    and every resolution in held.resolutions {
      @votes.get(resolution.id)?.split == on_record.vote(db, id, @holder_id, resolution.id)
        and if @votes.get(resolution.id) is some(shown) {
          shown.is_by_proxy == (on_record.instruction(db, id, @holder_id, resolution.id) is none)
            and shown.is_from_form == on_record.is_from_form(db, id, @holder_id, resolution.id)
        }
    }
}

// This is none for a secretary who holds no shares.
export query my_ballot(user: User, db: State, id: Text) -> BallotPaper? {
  claim succeeds == on_record.may_see(db, id, user)
  claim if succeeds { (result is not none) == on_record.is_holder(db, id, user.id) }
  claim if succeeds and result is some(paper) {
    paper.holder_id == user.id and paper.is_as_saved(db, id)
  }

  saved = access.visible_meeting(db, user, id)
  BallotPaper(saved, user.id, try access.own_ballot(db, user, id, saved))
}

// Gives the user's own vote on a resolution, or withdraws it if `vote` is none. `seen` is their own
// earlier vote and never their proxy's, so nothing that a proxy does can get this refused. Nor can
// a form, since the page leaves its votes out too.
export mutation cast(
  user: User,
  edit db: State,
  edit tx: Tx,
  id: Text,
  resolution_id: Text,
  seen: Seen<Split?>,
  vote: Split?,
) {
  // A vote is accepted exactly when it's in time, fits, and replaces the one that the holder saw.
  claim succeeds
    == (on_record.is_open(old db, id, old tx.now)
      and on_record.fits(old db, id, user.id, resolution_id, vote)
      and (seen.value == on_record.instruction(old db, id, user.id, resolution_id)
        or (seen.value is none and on_record.is_from_form(old db, id, user.id, resolution_id))))

  // It's saved as it was sent, and erases the proxy's vote. A withdrawal leaves that alone.
  spec proxys_vote = on_record.proxy_vote(old db, id, user.id, resolution_id)
  claim if succeeds {
    on_record.instruction(db, id, user.id, resolution_id) == vote
      and on_record.proxy_vote(db, id, user.id, resolution_id)
        == if vote is none { proxys_vote } else { none }
  }

  claim on_record.differs_only_in_vote(db, old db, id, user.id, resolution_id)
  claim on_record.keeps_form(db, old db, id, user.id)

  // A holder who's told that their vote was saved has it counted, whatever their proxy had done.
  claim if succeeds and vote is not none { on_record.vote(db, id, user.id, resolution_id) == vote }

  // No form can then change, as State.rules has it.
  claim if succeeds {
    on_record.was_used_online(db, id, user.id)
      and not on_record.is_from_form(db, id, user.id, resolution_id)
  }

  saved = access.meeting_to_vote_at(db, user, id, tx.now)
  var own = access.ballot_to_mark(db, user, id, saved)
  check_vote(saved, resolution_id, vote, own.shares)
  if seen.value is not none or not own.instructions_from_form.has(resolution_id) {
    seen.check_unchanged(own.instructions.get(resolution_id), message: changed_elsewhere)
  }

  own.instruct(resolution_id, vote)
  db.ballots.put((id, user.id), Private(user.id, own))
  prove on_record.differs_only_in_ballot(db, old db, id, user.id)  // This shortens the search.
}

pub const changed_elsewhere =
  "This vote has just been changed somewhere else. Check it, and try again."

pub fn check_resolution(saved: Meeting, resolution_id: Str) {
  if not saved.resolutions.any(it => it.id == resolution_id) {
    fail calls.not_found("This meeting has no such resolution.")
  }
}

pub fn check_vote(saved: Meeting, resolution_id: Str, vote: Split?, shares: Shares) {
  check_resolution(saved, resolution_id)
  if vote is some(split) and split.total() != shares {
    (placed, held) = (figures.share_count(split.total()), shares.with_commas())
    fail calls.invalid("That adds up to {placed}, but it has to be exactly {held}.")
  }
}
