// The ballots that a proxy carries for other holders, resolution by resolution.
import avatar { Avatar }
import icons { Icon }
import locale
import extra/data_table/pagination { Pagination }
import ../../share/figures
import ../../share/shares { Choice, Split }
import ../../src/meeting { Resolution }
import ../../src/meetings { Papers }
import ../../src/proxies
import ../../src/voting { BallotPaper, Vote }
import ./holders { name_of }
import ./presses { Press, Single }
import ./resolution_text { ResolutionText }
import ./vote_buttons { ButtonsForAll, VoteButtons }

// Each is drawn once for every resolution, so hundreds at once would freeze the page.
const holders_per_page = 10

pub view CarriedBallots(papers: Papers, carried: List<BallotPaper>, has_own_proxy: Bool) {
  var wanted_page = 1
  live page_count = max(carried.size.ceil_div(holders_per_page), 1)
  live page = @wanted_page.clamp(1, @page_count)  // The last page can go, as holders leave.
  live start = (@page - 1) * holders_per_page
  live shown: List<BallotPaper> = carried[@start..min(@start + holders_per_page, carried.size)]
  live names = if @page_count > 1 {
    "{carried.size} holders"
  } else {
    locale.list(carried.map(it => name_of(papers, it.holder_id)))
  }

  <div class="alert summary">
    <Icon name={icons.users}/>
    <div>
      <strong>"You carry {figures.share_count(carried.sum(it => it.shares))} for {@names}"</strong>
      if papers.stage is :open {
        <p>"You decide only where they've left no instructions. They can see how you vote."</p>
      }
    </div>
  </div>
  if has_own_proxy and papers.stage is :open {
    <p class="alert warning">"Your own proxy can't vote these shares. Only you can."</p>
  }
  if @page_count > 1 {
    <Pagination
      page={@page}
      page_count={@page_count}
      label="Holders"
      on.change={@wanted_page = value}
    />
  }
  for i, resolution in papers.resolutions {
    <article class="card stack">
      <ResolutionText number={i + 1} motion={resolution.motion}/>
      if papers.stage is :open and carried.size >= 2 {
        <VoteForAll id={papers.id} resolution={resolution} carried={carried}/>
      }
      for ballot in @shown {
        <CarriedVote papers={papers} resolution={resolution} ballot={ballot}/>
      }
    </article>
  }
}

// What a press for all would cover. `choice` is the one that they're all under now, if any.
data Coverage { holdings: Int = 0, shares: Int = 0, choice: Choice? = none }

fn coverage(carried: [BallotPaper], resolution_id: Str) -> Coverage {
  var covered = Coverage {}
  for ballot in carried {
    vote = ballot.votes.get(resolution_id)
    if vote?.is_by_proxy == false { continue }
    choice = vote?.split.whole_choice(ballot.shares)
    covered.choice = if covered.holdings == 0 or choice == covered.choice { choice } else { none }
    covered.holdings += 1
    covered.shares += ballot.shares
  }

  covered
}

// One row for the holdings on every page, apart from those that have instructions.
view VoteForAll(id: Text, resolution: Resolution, carried: List<BallotPaper>) {
  live covered = coverage(carried, resolution.id)
  live left_out = carried.size - @covered.holdings
  live is_saving =
    Server.proxies.cast_for_all.pending.any(it => it.args.resolution_id == resolution.id)

  <div class="for-all">
    <div>
      <strong>
        "All at once: {@covered.holdings.with_noun("holding", "holdings")}, {figures.share_count(@covered.shares)}"
      </strong>
      if @left_out > 0 {
        <p class="muted">
          "This leaves out {@left_out.with_noun("holding", "holdings")} with instructions."
        </p>
      }
    </div>
    <ButtonsForAll
      subject="{resolution.motion.title}, all at once"
      current={@covered.choice}
      is_saving={@is_saving}
      is_disabled={@covered.holdings == 0}
      on.vote={presses.start(id, resolution.id, :for_all(value))}
    />
  </div>
}

view CarriedVote(papers: Papers, resolution: Resolution, ballot: BallotPaper) {
  live name = name_of(papers, ballot.holder_id)
  live vote: Vote? = ballot.votes.get(resolution.id)
  live is_instructed = @vote?.is_by_proxy == false
  live is_saving = Server.proxies.cast_for_all.pending.any(
    it => it.args.resolution_id == resolution.id
  )
    or Server.proxies.cast.pending.any(it => {
      it.args.holder_id == ballot.holder_id and it.args.resolution_id == resolution.id
    })

  fn press(wanted: Split?) -> Press {
    BallotPaper { holder_id, shares, .. } = ballot
    :for_one(Single { holder_id, shares, is_own: false, shown: @vote?.split, vote: wanted })
  }

  <div class="carried">
    <div class="person">
      <Avatar name={@name}/>
      <div>
        <strong>"{@name}, {figures.share_count(ballot.shares)}"</strong>
        <p class="receipt" class.muted={@vote is none} aria-live="polite">
          match @vote {
            some(cast) if cast.is_by_proxy => "You voted {figures.split(cast.split)}."
            some(cast) => "They instructed {figures.split(cast.split)}."
            none if papers.stage is :open => "No instructions, so this is yours to decide."
            none => "These shares were absent."
          }
        </p>
      </div>
      if @is_instructed {
        <span class="badge end wide-only"><Icon name={icons.lock}/>"Instructed"</span>
      }
    </div>
    if papers.stage is :open and not @is_instructed {
      <VoteButtons
        subject="{resolution.motion.title}, for {@name}"
        held={ballot.shares}
        current={@vote?.split}
        is_saving={@is_saving}
        on.vote={presses.start(papers.id, resolution.id, press(value))}
        on.divide={await presses.finish(papers.id, resolution.id, press(value))}
      />
    }
  </div>
}
