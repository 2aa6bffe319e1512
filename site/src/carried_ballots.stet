// The ballots that a proxy carries for other holders, resolution by resolution.
import avatar { Avatar }
import calls { Seen }
import icons { Icon }
import locale
import extra/data_table/pagination { Pagination }
import ../../share/figures
import ../../share/shares { Choice, Split }
import ../../src/meeting { Resolution }
import ../../src/meetings { Papers }
import ../../src/proxies
import ../../src/voting { BallotPaper, Vote }
import ./register_table { name_of }
import ./resolution_text { ResolutionText }
import ./vote_buttons { ButtonsForAll, VoteButtons }

// Each is drawn once for every resolution, so hundreds at once would freeze the page.
const holders_per_page = 10

type Press = for_one | for_all(Choice?)
data Round { press: Press, number: Int = 0 }

var rounds = Map<Text, Round>()  // by the resolution's id

// A call that's just like an unanswered one is taken for a second try of it, and isn't saved again.
// That's wrong if another kind of press has come between, so each call carries this number.
fn round_for(resolution_id: Str, press: Press) -> Int {
  edit round = @rounds.get_or_insert(resolution_id, Round { press })
  if round.press != press { round = Round { press, number: round.number + 1 } }
  round.number
}

pub view CarriedBallots(papers: Papers, carried: List<BallotPaper>, has_own_proxy: Bool) {
  var wanted_page = 1
  live page_count = max(carried.size.ceil_div(holders_per_page), 1)
  live page = @wanted_page.clamp(1, @page_count)  // The last page can go, as holders leave.
  live start = (@page - 1) * holders_per_page
  live shown: List<BallotPaper> = carried[@start..min(@start + holders_per_page, carried.size)]
  live names = if @page_count > 1 {
    "{carried.size} holders"
  } else {
    locale.list(carried.map(it => name_of(papers, it.holder_id)))
  }

  <div class="alert summary">
    <Icon name={icons.users}/>
    <div>
      <strong>"You carry {figures.share_count(carried.sum(it => it.shares))} for {@names}"</strong>
      if papers.stage is :open {
        <p>"You decide only where they've left no instructions. They can see how you vote."</p>
      }
    </div>
  </div>
  if has_own_proxy and papers.stage is :open {
    <p class="alert warning">"Your own proxy can't vote these shares. Only you can."</p>
  }
  if @page_count > 1 {
    <Pagination
      page={@page}
      page_count={@page_count}
      label="Holders"
      on.change={@wanted_page = value}
    />
  }
  for i, resolution in papers.resolutions {
    <article class="card stack">
      <ResolutionText number={i + 1} motion={resolution.motion}/>
      if papers.stage is :open and carried.size >= 2 {
        <VoteForAll id={papers.id} resolution={resolution} carried={carried}/>
      }
      for ballot in @shown {
        <CarriedVote papers={papers} resolution={resolution} ballot={ballot}/>
      }
    </article>
  }
}

// What a press for all would cover. `choice` is the one that they're all under now, if any.
data Coverage { holdings: Int = 0, shares: Int = 0, choice: Choice? = none }

fn coverage(carried: [BallotPaper], resolution_id: Str) -> Coverage {
  var covered = Coverage {}
  for ballot in carried {
    vote = ballot.votes.get(resolution_id)
    if vote?.is_by_proxy == false { continue }
    choice = Choice.all.first_where(it => vote?.split.on(it) == ballot.shares)
    covered.choice = if covered.holdings == 0 or choice == covered.choice { choice } else { none }
    covered.holdings += 1
    covered.shares += ballot.shares
  }

  covered
}

// One row for the holdings on every page, apart from those that have instructions.
view VoteForAll(id: Text, resolution: Resolution, carried: List<BallotPaper>) {
  live covered = coverage(carried, resolution.id)
  live left_out = carried.size - @covered.holdings
  live is_saving =
    Server.proxies.cast_for_all.pending.any(it => it.args.resolution_id == resolution.id)

  <div class="for-all">
    <div>
      <strong>
        "All at once: {@covered.holdings.with_noun("holding", "holdings")}, {figures.share_count(@covered.shares)}"
      </strong>
      if @left_out > 0 {
        <p class="muted">
          "This leaves out {@left_out.with_noun("holding", "holdings")} with instructions."
        </p>
      }
    </div>
    <ButtonsForAll
      subject="{resolution.motion.title}, all at once"
      current={@covered.choice}
      is_saving={@is_saving}
      is_disabled={@covered.holdings == 0}
      on.vote={
        round = round_for(resolution.id, :for_all(value))
        Server.proxies.cast_for_all(id, resolution.id, value, round)
      }
    />
  </div>
}

view CarriedVote(papers: Papers, resolution: Resolution, ballot: BallotPaper) {
  live name = name_of(papers, ballot.holder_id)
  live vote: Vote? = ballot.votes.get(resolution.id)
  live is_instructed = @vote?.is_by_proxy == false

  // A new vote replaces the last one that's still on its way, for this holding or for all.
  live unsaved = Server.proxies.cast.pending.last_where(it => {
    it.args.holder_id == ballot.holder_id and it.args.resolution_id == resolution.id
  })

  live unsaved_for_all =
    Server.proxies.cast_for_all.pending.last_where(it => it.args.resolution_id == resolution.id)
  live latest: Split? = match (@unsaved, @unsaved_for_all) {
    (some(one), some(all)) if one.number > all.number => one.args.vote
    (_, some(all)) => all.args.choice.map(it => Split.whole(it, ballot.shares))
    (some(one), none) => one.args.vote
    (none, none) => @vote?.split
  }

  // allow(unchecked-edit): A new vote doesn't depend on the old one. This only stops a late call.
  live replaced = Seen<Split?>.of(@latest)

  <div class="carried">
    <div class="person">
      <Avatar name={@name}/>
      <div>
        <strong>"{@name}, {figures.share_count(ballot.shares)}"</strong>
        <p class="receipt" class.muted={@vote is none} aria-live="polite">
          match @vote {
            some(cast) if cast.is_by_proxy => "You voted {figures.split(cast.split)}."
            some(cast) => "They instructed {figures.split(cast.split)}."
            none if papers.stage is :open => "No instructions, so this is yours to decide."
            none => "These shares were absent."
          }
        </p>
      </div>
      if @is_instructed {
        <span class="badge end wide-only"><Icon name={icons.lock}/>"Instructed"</span>
      }
    </div>
    if papers.stage is :open and not @is_instructed {
      <VoteButtons
        subject="{resolution.motion.title}, for {@name}"
        held={ballot.shares}
        current={@vote?.split}
        is_saving={@unsaved is not none or @unsaved_for_all is not none}
        on.vote={
          round = round_for(resolution.id, :for_one)
          Server.proxies.cast(papers.id, ballot.holder_id, resolution.id, @replaced, value, round)
        }
        on.divide={
          round = round_for(resolution.id, :for_one)
          await Server.proxies.cast(
            papers.id, ballot.holder_id, resolution.id, @replaced, value, round,
          )
        }
      />
    }
  </div>
}
