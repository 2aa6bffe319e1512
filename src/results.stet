// What a meeting decided.
import server/backend { User }
import ../share/majority { Majority }
import ./access
import ./ballot { Ballot }
import ./count { Outcome, Tally }
import ./meeting { FormChange, Meeting, Resolution }
import ./on_record
import ./state { State }

// `needed` is the fewest shares in favor that would carry it, out of `base`.
pub data Decision { resolution: Resolution, tally: Tally, base: Int, needed: Int, outcome: Outcome }

// What the minutes should say about how the voting went.
pub data Proceedings {
  opened_at: Moment?,  // unless it opened before such times were recorded
  was_short: Bool,     // whether it closed less than 24 hours after that
  warned_at: Moment?,  // only if it was closed early
  extended_from: Moment?,
  disabled_ids: List<Text>,  // in the order of the register
}

// `present` is how many shares took part.
pub data Results {
  present: Int,
  has_quorum: Bool,
  decisions: List<Decision>,
  exceptions: Proceedings,         // Replies have always had this name, so it stays.
  form_changes: List<FormChange>,  // oldest first
}

// This is none until the voting has closed.
export query get(user: User, db: State, id: Text) -> Results? {
  claim succeeds == on_record.may_see(db, id, user)
  claim if succeeds {
    (result is not none) == (db.meetings.row(id)?.stage is some(:closed(_)))
  }

  // What's sent for each resolution adds up to the register as it's saved.
  claim if succeeds and result is some(results) {
    db.meetings.row(id) is some(held)
      and held.stage is :closed(_)
      and every decision in results.decisions {
        decision.tally.in_favor
            + decision.tally.against
            + decision.tally.abstain
            + decision.tally.absent
          == held.register.values().sum(it => it.shares)
      }
  }

  // Each holding is counted once, the way that its saved ballot has it.
  claim if succeeds and result is some(results) and db.meetings.row(id) is some(held) {
    every decision in results.decisions { is_tally_of_ballots(decision, db, id, held) }
  }

  claim if succeeds and result is some(results) and db.meetings.row(id) is some(held) {
    results.present == on_record.shares_present(db, id, held)
      and results.has_quorum
        == (100 * results.present
          >= held.details.quorum * held.register.values().sum(it => it.shares))
  }

  // Every resolution is decided, in order, by those totals and its own majority.
  claim if succeeds and result is some(results) and db.meetings.row(id) is some(held) {
    results.decisions.size == held.resolutions.size and every i, decision in results.decisions {
      decision.resolution == held.resolutions[i]
        and follows_from_tally(decision, results.has_quorum)
    }
  }

  // The company is never bound without a quorum, or by a tie or a minority.
  claim if succeeds and result is some(results) {
    every decision in results.decisions {
      if decision.outcome is :passed {
        results.has_quorum and decision.tally.in_favor > decision.tally.against
      }
    }
  }

  // The proceedings are those on the meeting's row, which never changes once it has closed.
  claim if succeeds and result is some(results) and db.meetings.row(id) is some(held) {
    results.exceptions.is_as_saved(held)
  }

  // They have the meeting's whole record of forms, in the order that it was made.
  claim if succeeds and result is some(results) {
    results.form_changes.size == db.form_changes.count_in(:under(id))
      and every number, entry in results.form_changes { db.form_changes.row((id, number)) == entry }
  }

  saved = access.visible_meeting(db, user, id)
  ballots = try access.ballots_to_count(db, id, saved)
  form_changes = List.filled_by(db.form_changes.count_under(id), number => {
    db.form_changes.get((id, number)) else panic("entries are numbered from 0, and never removed")
  })

  count_meeting(saved, ballots, form_changes)
}

spec fn Proceedings.is_as_saved(self, held: Meeting) -> Bool {
  :closed(at) = held.stage else return false
  @opened_at == held.opened_at
    and @was_short == (held.opened_at is some(start) and at - start < 24h)
    and @warned_at == (if at < held.details.closes_at { held.warned_at } else { none })
    and @extended_from == held.extended_from
    and every id: Text {
      @disabled_ids.has(id) == (held.register.has(id) and held.disabled_holders.has(id))
    }
}

spec fn is_tally_of_ballots(decision: Decision, db: State, id: Text, held: Meeting) -> Bool {
  (item, tally) = (decision.resolution.id, decision.tally)
  tally.in_favor == on_record.shares_for(db, id, held, item)
    and tally.against == on_record.shares_against(db, id, held, item)
    and tally.abstain == on_record.shares_abstaining(db, id, held, item)
}

spec fn follows_from_tally(decision: Decision, has_quorum: Bool) -> Bool {
  Decision { resolution, tally, base, needed, outcome } = decision
  Majority { threshold, basis } = resolution.motion.majority
  left_out = match basis {
    :votes_cast => tally.abstain + tally.absent
    :shares_voted => tally.absent
    :register => 0
  }

  base == tally.in_favor + tally.against + tally.abstain + tally.absent - left_out
    and every shares: Int {
      (shares >= needed) == (shares > 0 and count.reaches(shares, base, threshold))
    }
    and (outcome is :no_quorum) == not has_quorum
    and (outcome is :passed) == (has_quorum and tally.in_favor >= needed)
}

// `ballots` has one for each holder on the register, even if it's blank.
fn count_meeting(held: Meeting, ballots: [Ballot], take form_changes: List<FormChange>) -> Results {
  claim result.present == ballots.sum(it => if it.took_part() { it.shares } else { 0 })
  claim result.has_quorum
    == (100 * result.present >= held.details.quorum * held.register.values().sum(it => it.shares))
  claim result.decisions.size == held.resolutions.size
  claim every i, decision in result.decisions {
    decision.resolution == held.resolutions[i]
      and decision.tally == count.tally(ballots, decision.resolution.id)
      and decision.outcome
        == count.outcome(decision.tally, decision.resolution.motion.majority, result.has_quorum)
  }

  present = ballots.sum(it => if it.took_part() { it.shares } else { 0 })
  has_quorum = present >= count.shares_for_quorum(held.total_shares(), held.details.quorum)
  decisions = held.resolutions.map(resolution => decide(resolution, ballots, has_quorum))
  Results { present, has_quorum, decisions, exceptions: proceedings_of(held), form_changes }
}

fn proceedings_of(held: Meeting) -> Proceedings {
  is_early = held.stage is :closed(at) and at < held.details.closes_at
  was_short = held.stage is :closed(end) and held.opened_at is some(start) and end - start < 24h
  Proceedings {
    opened_at: held.opened_at,
    was_short,
    warned_at: if is_early { held.warned_at } else { none },
    extended_from: held.extended_from,
    disabled_ids: held.register.keys().filter(id => held.disabled_holders.has(id)),
  }
}

fn decide(resolution: Resolution, ballots: [Ballot], has_quorum: Bool) -> Decision {
  majority = resolution.motion.majority
  tally = count.tally(ballots, resolution.id)
  base = tally.base(majority.basis)
  needed = count.shares_to_pass(base, majority.threshold)
  Decision { resolution, tally, base, needed, outcome: count.outcome(tally, majority, has_quorum) }
}
