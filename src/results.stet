// What a meeting decided.
import server/backend { User }
import ./access
import ./ballot { Ballot }
import ./count { Outcome, Tally }
import ./meeting { Meeting, Resolution }
import ./state { State }

// `needed` is the fewest shares in favor that would carry it, out of `base`.
pub data Decision { resolution: Resolution, tally: Tally, base: Int, needed: Int, outcome: Outcome }

// `present` is how many shares took part.
pub data Results { present: Int, has_quorum: Bool, decisions: List<Decision> }

// This is none until the voting has closed.
export query get(user: User, db: State, id: Text) -> Results? {
  // What's sent for each resolution adds up to the register as it's saved.
  claim if succeeds and result is some(results) {
    db.meetings.row(id) is some(held)
      and held.stage is :closed(_)
      and every decision in results.decisions {
        decision.tally.in_favor
            + decision.tally.against
            + decision.tally.abstain
            + decision.tally.absent
          == held.register.values().sum(it => it.shares)
      }
  }

  saved = access.visible_meeting(db, user, id)
  count_meeting(saved, try access.ballots_to_count(db, id, saved))
}

// `ballots` has one for each holder on the register, even if it's blank.
fn count_meeting(held: Meeting, ballots: [Ballot]) -> Results {
  claim result.present == ballots.sum(it => if it.took_part() { it.shares } else { 0 })
  claim result.has_quorum
    == (100 * result.present >= held.details.quorum * held.register.values().sum(it => it.shares))
  claim result.decisions.size == held.resolutions.size
  claim every i, decision in result.decisions {
    decision.resolution == held.resolutions[i]
      and decision.tally == count.tally(ballots, decision.resolution.id)
      and decision.outcome
        == count.outcome(decision.tally, decision.resolution.motion.majority, result.has_quorum)
  }

  present = ballots.sum(it => if it.took_part() { it.shares } else { 0 })
  has_quorum = present >= count.shares_for_quorum(held.total_shares(), held.details.quorum)
  decisions = held.resolutions.map(resolution => decide(resolution, ballots, has_quorum))
  Results { present, has_quorum, decisions }
}

fn decide(resolution: Resolution, ballots: [Ballot], has_quorum: Bool) -> Decision {
  majority = resolution.motion.majority
  tally = count.tally(ballots, resolution.id)
  base = tally.base(majority.basis)
  needed = count.shares_to_pass(base, majority.threshold)
  Decision { resolution, tally, base, needed, outcome: count.outcome(tally, majority, has_quorum) }
}
