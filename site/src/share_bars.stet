// Bars whose whole width is the register. Their figures are written out under them.
import ../../share/figures
import ../../src/count { Tally }
import ../../src/meetings { Papers }

table Part | label: Str {
  in_favor | "For"
  against  | "Against"
  abstain  | "Abstaining"
  absent   | "Absent"
}

table shares_in(tally: Tally, part: Part) -> Int {
  _ | :in_favor => tally.in_favor
  _ | :against  => tally.against
  _ | :abstain  => tally.abstain
  _ | :absent   => tally.absent
}

fn percent_of(shares: Int, total: Int) -> F64 { 100.0 * F64(shares) / F64(max(total, 1)) }

pub view TallyBar(tally: Tally, total: Int) {
  <div class="bar tally" aria-hidden="true">
    for part in Part.all {
      <span
        class="part-{part.name}"
        style.width="{percent_of(shares_in(tally, part), total)}%"
      ></span>
    }
  </div>
  <dl class="legend">
    for part in Part.all {
      shares = shares_in(tally, part)
      <div>
        <dt><span class="swatch part-{part.name}"></span>{part.label}</dt>
        <dd>
          "{shares.with_commas()} " <small class="muted">{figures.percent(shares, total)}</small>
        </dd>
      </div>
    }
  </dl>
}

// How many shares have taken part, with a mark at the quorum.
pub view QuorumBar(papers: Papers, present: Int) {
  live total = papers.total_shares

  <div class="quorum">
    <div class="gauge" aria-hidden="true">
      <div class="bar">
        <span class="present" style.width="{percent_of(present, @total)}%"></span>
      </div>
      <span class="mark" style.width="{percent_of(papers.quorum_shares, @total)}%"></span>
    </div>
    <p>
      <strong>"{present.with_commas()} of {figures.share_count(@total)}"</strong>
      " ({figures.percent(present, @total)}). The quorum is {papers.quorum_shares.with_commas()}."
    </p>
  </div>
}
