// The figures that a meeting's results are measured against.
import ../../share/figures
import ../../src/meetings { Papers }

pub view FactsCard(papers: Papers) {
  <section class="card stack">
    <h2>"At a glance"</h2>
    <dl class="facts">
      <div><dt>"Holders"</dt><dd>"{papers.holders.size}"</dd></div>
      <div><dt>"On the register"</dt><dd>{figures.share_count(papers.total_shares)}</dd></div>
      <div>
        <dt>"Quorum of {papers.details.quorum}%"</dt>
        <dd>{figures.share_count(papers.quorum_shares)}</dd>
      </div>
    </dl>
  </section>
}
