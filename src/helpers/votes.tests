// Voting online, as a holder or as their proxy.
import calls { ExportCall, Seen }
import ../../share/shares { Choice, Split }
import ../proxies
import ../voting { Vote }
import ./company { Company, Member }

pub fn all_for(holder: Member) -> Split { Split { in_favor: holder.shares } }

pub fn all_against(holder: Member) -> Split { Split { against: holder.shares } }

pub fn nothing_seen() -> Seen<Split?> { Seen<Split?>.of(none) }

pub fn vote_of(firm: Company, holder: Member, resolution_id: Str) -> Vote? {
  paper = holder.client.send(Server.voting.my_ballot(firm.id)) else panic("they hold shares")
  try paper.votes.get(resolution_id)
}

// ## As a holder

// The call for a holder's first vote on a resolution.
pub fn first_vote(firm: Company, resolution_id: Str, split: Split) -> ExportCall<()> {
  Server.voting.cast(firm.id, resolution_id, nothing_seen(), split)
}

// Votes for the first resolution.
pub fn vote_in_favor(firm: Company, holder: Member) {
  holder.client.send(first_vote(firm, firm.accounts, Split { in_favor: holder.shares }))
}

pub fn vote_for_both(firm: Company, holder: Member) {
  for item in [firm.accounts, firm.articles] {
    holder.client.send(first_vote(firm, item, all_for(holder)))
  }
}

// Has a holder name their first proxy.
pub fn name_proxy(firm: Company, holder: Member, proxy: Member) {
  holder.client.send(Server.proxies.appoint(firm.id, Seen<Text?>.of(none), proxy.id))
}

// ## As a proxy

// The call for a proxy's first vote on a resolution.
pub fn vote_for(firm: Company, holder: Member, resolution_id: Str, split: Split) -> ExportCall<()> {
  Server.proxies.cast(firm.id, holder.id, resolution_id, nothing_seen(), split)
}

pub fn for_all(firm: Company, resolution_id: Str, choice: Choice?) -> ExportCall<()> {
  Server.proxies.cast_for_all(firm.id, resolution_id, choice)
}
