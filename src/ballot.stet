// One holder's ballot at one meeting. The holder's instructions are kept apart from their proxy's
// votes, so neither can overwrite the other, and the order in which they're saved can't matter.
import ../share/shares { Shares, Split }

// A paper form, as a secretary entered it. `votes` is by the resolution's id, and leaves out those
// on which the form is blank.
pub data Form { votes: Map<Text, Split> = Map(), proxy_id: Text? = none }

// Both maps are by the resolution's id.
pub data Ballot {
  shares: Shares,
  instructions: Map<Text, Split> = Map(),
  proxy_id: Text? = none,
  proxy_votes: Map<Text, Split> = Map(),

  // This stays as it was entered when the holder overrules it, so it never shows an online vote.
  form: Form? = none,
  form_revision: Int = 0,  // how often a form has been recorded, replaced or withdrawn

  // What the form put on this ballot, and the holder hasn't overruled.
  instructions_from_form: Set<Text> = Set(),
  is_proxy_from_form: Bool = false,

  // Before there were forms, a ballot was only saved once its holder had used it online. So that's
  // the default, and a new one is made by `Ballot.blank`.
  was_used_online: Bool = true,
}
  where instructions.all((_, split) => split.total() == shares)
    and proxy_votes.all((_, split) => split.total() == shares)

pub fn Ballot.blank(shares: Shares) -> Ballot { Ballot { shares, was_used_online: false } }

// The vote that counts on a resolution, or none if these shares are absent from it.
pub fn Ballot.counted(self, resolution_id: Str) -> Split? {
  claim if @instructions.has(resolution_id) {
    result == @instructions.get(resolution_id)
  } else {
    result == @proxy_votes.get(resolution_id)
  }

  claim if result is some(split) { split.total() == @shares }

  if @instructions.get(resolution_id) is some(own) { return own }
  try @proxy_votes.get(resolution_id)
}

// Naming a proxy isn't taking part, until the proxy votes.
pub fn Ballot.took_part(self) -> Bool {
  claim result == any id: Text { @counted(id) is not none }

  @instructions.size > 0 or @proxy_votes.size > 0
}

// Gives the holder's own vote online, or withdraws it if `vote` is none.
pub fn Ballot.instruct(edit self, resolution_id: Str, vote: Split?) {
  proved require if vote is some(split) { split.total() == @shares }
  claim @instructions.get(resolution_id) == vote
  claim every id: Text {
    id == resolution_id or @counted(id) == (old self).counted(id)
  }

  claim @proxy_id == old @proxy_id
  claim every id: Text {
    if id != resolution_id {
      @instructions.get(id) == (old @instructions).get(id)
        and @proxy_votes.get(id) == (old @proxy_votes).get(id)
    }
  }

  @was_used_online = true
  _ = @instructions_from_form.swap_remove(resolution_id)

  // allow(slow-guard): A ballot has at most one vote for each of a meeting's few resolutions.
  if vote is some(split) {
    @instructions[resolution_id] = split

    // Otherwise a vote that the holder has overruled would come back if they withdrew theirs.
    _ = @proxy_votes.swap_remove(resolution_id)
  } else {
    _ = @instructions.swap_remove(resolution_id)
  }
}

// Gives or withdraws the proxy's vote. Returns false if the holder has left instructions.
pub fn Ballot.vote_by_proxy(edit self, resolution_id: Str, vote: Split?) -> Bool {
  proved require if vote is some(split) { split.total() == @shares }
  claim identical(self, Ballot { ..old self, proxy_votes: @proxy_votes })
  claim every id: Text {
    id == resolution_id or @proxy_votes.get(id) == (old @proxy_votes).get(id)
  }

  claim result == not @instructions.has(resolution_id)
  claim if result { @counted(resolution_id) == vote } else { identical(self, old self) }
  claim every id: Text {
    id == resolution_id or @counted(id) == (old self).counted(id)
  }

  if @instructions.has(resolution_id) { return false }

  if vote is some(split) {
    @proxy_votes[resolution_id] = split
  } else {
    _ = @proxy_votes.swap_remove(resolution_id)
  }

  // allow(slow-guard): A ballot has at most one vote for each of a meeting's few resolutions.
  true
}

// Names a proxy online, or removes the present one if `proxy_id` is none.
pub fn Ballot.appoint(edit self, take proxy_id: Text?) {
  claim @proxy_id == proxy_id and identical(@instructions, old @instructions)

  // Nothing that a former proxy did still counts.
  claim if proxy_id != old @proxy_id {
    every id: Text { @counted(id) == @instructions.get(id) }
  }

  @was_used_online = true
  @is_proxy_from_form = false
  if proxy_id == @proxy_id { return }
  @proxy_id = proxy_id
  @proxy_votes = Map()
}

// The ballot once `form` has taken the place of any earlier one. None withdraws that.
pub fn Ballot.with_form(self, form: Form?) -> Ballot {
  proved require not @was_used_online
  proved require if form is some(entered) {
    every _, split in entered.votes { split.total() == @shares }
  }

  // It's as if the holder had given each vote, and named that proxy.
  claim every id: Text {
    result.counted(id)
      == if form?.votes.get(id) is some(own) {
        some(own)
      } else if form?.proxy_id == @proxy_id {
        @proxy_votes.get(id)
      } else {
        none
      }
  }

  Form { votes, proxy_id } = (form else Form {})
  var proxy_votes = if proxy_id == @proxy_id { copy @proxy_votes } else { Map<Text, Split>() }
  proxy_votes.retain((id, _) => not votes.has(id))
  Ballot {
    shares: @shares,
    instructions: votes,
    proxy_id,
    proxy_votes,
    form,
    form_revision: @form_revision + 1,
    instructions_from_form: Set.of(votes.keys()),
    is_proxy_from_form: proxy_id is not none,
    was_used_online: false,
  }
}
