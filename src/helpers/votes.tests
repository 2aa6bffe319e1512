// Voting online, as a holder or as their proxy. A helper whose name ends in `_call` only makes the
// call, for the test to send as anyone that it likes. The others act at once.
import calls { ExportCall, Seen }
import ../../share/shares { Choice, Split }
import ../proxies
import ../voting { Vote }
import ./accounts { Member }
import ./company { Company }

pub fn all_in_favor(holder: Member) -> Split { Split { in_favor: holder.shares } }

pub fn all_against(holder: Member) -> Split { Split { against: holder.shares } }

// What a call says it replaces, when it's the first vote on a resolution.
pub fn nothing_seen() -> Seen<Split?> { Seen<Split?>.of(none) }

// The vote that counts, as the holder is shown it.
pub fn vote_of(firm: Company, holder: Member, resolution_id: Str) -> Vote? {
  paper = holder.client.send(Server.voting.my_ballot(firm.id)) else panic("they hold shares")
  try paper.votes.get(resolution_id)
}

// ## As a holder

// The call for a holder's first vote on a resolution.
pub fn own_vote_call(firm: Company, resolution_id: Str, split: Split) -> ExportCall<()> {
  Server.voting.cast(firm.id, resolution_id, nothing_seen(), split)
}

pub fn vote_in_favor_of_accounts(firm: Company, holder: Member) {
  holder.client.send(own_vote_call(firm, firm.accounts, Split { in_favor: holder.shares }))
}

pub fn vote_in_favor_of_both(firm: Company, holder: Member) {
  for item in [firm.accounts, firm.articles] {
    holder.client.send(own_vote_call(firm, item, all_in_favor(holder)))
  }
}

// Has a holder name their first proxy.
pub fn name_proxy(firm: Company, holder: Member, proxy: Member) {
  holder.client.send(Server.proxies.appoint(firm.id, Seen<Text?>.of(none), proxy.id))
}

// ## As a proxy

// The call for a proxy's first vote on a resolution.
pub fn proxy_vote_call(
  firm: Company,
  holder: Member,
  resolution_id: Str,
  split: Split,
) -> ExportCall<()> {
  Server.proxies.cast(firm.id, holder.id, resolution_id, nothing_seen(), split)
}

pub fn press_for_all_call(firm: Company, resolution_id: Str, choice: Choice?) -> ExportCall<()> {
  Server.proxies.cast_for_all(firm.id, resolution_id, choice)
}
