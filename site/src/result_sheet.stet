// A closed meeting's results: whether enough shares took part, and which resolutions passed.
import locale
import ../../share/figures
import ../../src/meeting { FormChange }
import ../../src/meetings { Papers }
import ../../src/results { Decision, Proceedings, Results }
import ./holders { name_of }
import ./outcome { OutcomeBadge }
import ./resolution_text { ResolutionText }
import ./share_bars { QuorumBar, TallyBar }

pub view ResultSheet(papers: Papers, results: Results) {
  <Verdict papers={papers} results={results}/>
  for i, decision in results.decisions key decision.resolution.id {
    <article class="card stack decision">
      <ResolutionText number={i + 1} motion={decision.resolution.motion}>
        <OutcomeBadge outcome={decision.outcome}/>
      </ResolutionText>
      <TallyBar tally={decision.tally} total={papers.total_shares}/>
      if results.has_quorum { <p class="margin muted">{margin(decision)}</p> }
    </article>
  }
  if not results.form_changes.is_empty() {
    <RecordOfForms papers={papers} changes={results.form_changes}/>
  }
}

view Verdict(papers: Papers, results: Results) {
  live passed = results.decisions.count(it => it.outcome is :passed)

  <div class="card stack verdict">
    <hgroup>
      if results.has_quorum {
        <h2>
          "{@passed} of {results.decisions.size.with_noun("resolution", "resolutions")} passed"
        </h2>
        <p>"Enough shares took part to make a quorum."</p>
      } else {
        <h2>"No quorum"</h2>
        <p>"Too few shares took part, so nothing passed."</p>
      }
    </hgroup>
    <QuorumBar papers={papers} present={results.present}/>
    <Notes papers={papers} proceedings={results.exceptions}/>
  </div>
}

// All that the minutes say about how the voting went, in the order that they say it.
view Notes(papers: Papers, proceedings: Proceedings) {
  live due = papers.details.closes_at

  if proceedings.opened_at is some(start) {
    <Note>
      "The voting opened {locale.date_time(start)}."
      if proceedings.was_short { " " <strong>"It was open for less than 24 hours."</strong> }
    </Note>
  }
  if papers.stage is :closed(at) and at < @due {
    <Note>
      "The secretary closed the voting early. It was due to close {locale.date_time(@due)}."
    </Note>
  }
  if proceedings.warned_at is some(at) {
    <Note>"The holders were warned {locale.date_time(at)} that it might close early."</Note>
  }
  if proceedings.extended_from is some(announced) {
    <Note>
      "The voting was extended. The closing time announced at its opening was {locale.date_time(announced)}."
    </Note>
  }
  if not proceedings.disabled_ids.is_empty() {
    <DisabledHolders papers={papers} holder_ids={proceedings.disabled_ids}/>
  }
  if locale.zone_name() is some(zone) { <Note>"Time zone: {zone}"</Note> }
}

view Note(children: view()) { <p class="muted note"><small>children()</small></p> }

view DisabledHolders(papers: Papers, holder_ids: [Text]) {
  <div class="disabled-holders">
    "Holders whose accounts were disabled during the voting:"
    <ul>
      for id in holder_ids { <li>{name_of(papers, id)}</li> }
    </ul>
  </div>
}

view RecordOfForms(papers: Papers, changes: [FormChange]) {
  <section class="card stack form-record">
    <h2>"Paper forms"</h2>
    <ol>
      for i, change in changes key i {
        <li>
          <strong>{name_of(papers, change.holder_id)}</strong>
          ": form {change.action.name} by {change.secretary_name}, {locale.date_time(change.at)}"
        </li>
      }
    </ol>
  </section>
}

fn margin(decision: Decision) -> Text {
  Decision { tally, base, needed, .. } = decision
  if base == 0 { return "No shares were voted for or against." }
  "{tally.in_favor.with_commas()} of the {base.with_commas()} that count were for it "
    + "({figures.percent(tally.in_favor, base)}). It needed {needed.with_commas()}."
}
