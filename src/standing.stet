// Where a meeting stands for one person, which its card in the list sums up.
import server/backend { User }
import ./meeting { Meeting }
import ./proxies
import ./results
import ./state { State }
import ./voting

// `own` is how many resolutions the user's shares haven't been voted on, and `carried` is how many
// votes they've yet to cast as a proxy.
pub data ToDo { own: Int, has_proxy: Bool, carried: Int }

pub type Standing = no_ballot | voting(ToDo) | no_quorum | decided(passed: Int)

pub fn of(db: State, user: User, id: Text, saved: Meeting) -> Standing {
  if saved.stage is :draft { return :no_ballot }
  if results.get(user, db, id) is some(counted) {
    if not counted.has_quorum { return :no_quorum }
    return :decided(counted.decisions.count(it => it.outcome is :passed))
  }

  own = voting.my_ballot(user, db, id) else return :no_ballot
  carried = proxies.carried(user, db, id).sum(it => it.unvoted)
  :voting(ToDo { own: own.unvoted, has_proxy: own.proxy_id is not none, carried })
}
