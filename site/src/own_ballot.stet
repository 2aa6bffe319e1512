// A holder's own ballot, which they can change until the voting closes.
import icons { Icon }
import ../../share/figures
import ../../share/shares { Split }
import ../../src/meeting { Resolution }
import ../../src/meetings { Papers }
import ../../src/voting { BallotPaper, Vote }
import ./holders { possible_proxies }
import ./presses { Press, Single }
import ./resolution_text { ResolutionText }
import ./vote_buttons { VoteButtons }

pub view OwnBallot(papers: Papers, ballot: BallotPaper, proxy_can_vote: Bool) {
  live total = papers.resolutions.size
  live is_complete = ballot.unvoted == 0

  <div class="alert summary" class.success={@is_complete} role="status">
    <Icon name={if @is_complete { icons.circle_check } else { icons.vote }}/>
    <div>
      <strong>
        "Your {figures.share_count(ballot.shares)}: voted on {ballot.votes.size} of {@total.with_noun("resolution", "resolutions")}"
      </strong>
      if papers.stage is :open {
        <p>"Each vote is saved as you make it, and you can change it until the voting closes."</p>
        if ballot.proxy_id is none and not possible_proxies(papers, ballot.holder_id).is_empty() {
          <a class="narrow-only" href="#proxy">"Or name a proxy"</a>
        }
      }
    </div>
  </div>
  for i, resolution in papers.resolutions {
    <article class="card stack">
      <ResolutionText number={i + 1} motion={resolution.motion}/>
      <OwnVote
        papers={papers}
        resolution={resolution}
        ballot={ballot}
        proxy_can_vote={proxy_can_vote}
      />
    </article>
  }
}

view OwnVote(papers: Papers, resolution: Resolution, ballot: BallotPaper, proxy_can_vote: Bool) {
  live vote: Vote? = ballot.votes.get(resolution.id)
  live own = if @vote?.is_by_proxy == false { @vote?.split } else { none }
  live online = if @vote?.is_from_form == true { none } else { @own }
  live is_saving = Server.voting.cast.pending.any(it => it.args.resolution_id == resolution.id)

  fn press(wanted: Split?) -> Press {
    BallotPaper { holder_id, shares, .. } = ballot
    :for_one(Single { holder_id, shares, is_own: true, shown: @online, vote: wanted })
  }

  if papers.stage is :open {
    <VoteButtons
      subject={resolution.motion.title}
      held={ballot.shares}
      current={@own}
      is_saving={@is_saving}
      on.vote={presses.start(papers.id, resolution.id, press(value))}
      on.divide={await presses.finish(papers.id, resolution.id, press(value))}
    />
  }
  <p class="receipt" class.muted={@vote is none} aria-live="polite">
    match @vote {
      some(cast) if cast.is_by_proxy => "Your proxy voted {figures.split(cast.split)}."
      some(cast) if cast.is_from_form => "From your paper form: {figures.split(cast.split)}."
      some(cast) => "You voted {figures.split(cast.split)}."
      none if papers.stage is not :open => "Your shares were absent."
      none if proxy_can_vote => "Your proxy decides, unless you vote."
      none => "You haven't voted yet."
    }
  </p>
}
