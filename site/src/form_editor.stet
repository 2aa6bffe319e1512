// Where a secretary types in a holder's paper form.
import calls { Seen }
import editing { Draft }
import widgets/combobox
import ../../share/shares { Choice, Shares, Split }
import ../../src/access { FormFile }
import ../../src/ballot { Form }
import ../../src/forms
import ../../src/meetings { Holder, Papers }
import ./holders { name_of, proxy_options }
import ./split_fields { SplitFields, TypedSplit }

table Mark | label: Str | choice: Choice? {
  blank    | "Blank"    | none
  in_favor | "For"      | :in_favor
  against  | "Against"  | :against
  abstain  | "Abstain"  | :abstain
  divided  | "Divided"  | none
}

// What's entered for one resolution. `division` is used only if it's marked as divided.
data Line { mark: Mark, division: TypedSplit }

fn Line.new(vote: Split?, held: Shares) -> Line {
  split = vote else return Line { mark: :blank, division: TypedSplit(none) }
  Line { mark: mark_for(split.whole_choice(held)), division: TypedSplit(vote) }
}

table mark_for(whole_choice: Choice?) -> Mark {
  some(:in_favor) => :in_favor
  some(:against)  => :against
  some(:abstain)  => :abstain
  none            => :divided
}

fn Line.vote(self, held: Shares) -> Split? {
  if @mark is :divided { @division.split() } else { Split.whole(try @mark.choice, held) }
}

// A form as it's typed, with a line for each resolution, in order.
data Sheet { lines: List<Line>, proxy_id: Text? }

fn Sheet.new(papers: Papers, entered: Form, held: Shares) -> Sheet {
  lines = papers.resolutions.map(it => Line(entered.votes.get(it.id), held))
  Sheet { lines, proxy_id: entered.proxy_id }
}

fn Sheet.to_form(self, papers: Papers, held: Shares) -> Form {
  var entered = Form { proxy_id: @proxy_id }
  for i, line in @lines {
    if line.vote(held) is some(split) { entered.votes[papers.resolutions[i].id] = split }
  }

  entered
}

// `start` is the saved form as the secretary saw it when they began.
pub view FormEditor(papers: Papers, holder: Holder, start: FormFile, on.close) {
  live held = holder.holding.shares
  live first = Sheet(papers, start.form else Form {}, @held)
  var draft = Draft<Sheet>.blank().preset((edit sheet) => sheet.set(@first))
  var search = ""

  fn save(sheet: Sheet) {
    // allow(unchecked-edit): Two papers can't be merged, so any later change has this refused.
    seen = Seen.of(start.revision)
    await Server.forms.save(papers.id, holder.id, seen, sheet.to_form(papers, @held))
  }

  <form
    edits={edit @draft}
    key={start.revision}
    data-never-store=""
    on.submit={
      await save(form)
      on.close()
    }
  >
    for i, _ in @draft.lines key i {
      <LineFields
        number={i + 1}
        title={papers.resolutions[i].motion.title}
        line={edit @draft.lines[i]}
      />
    }
    <label>
      "Proxy"
      <combobox.SelectField
        placeholder="None"
        value={edit @draft.proxy_id}
        saved={@first.proxy_id.map(id => combobox.Option { value: id, label: name_of(papers, id) })}
        options={proxy_options(papers, holder.id, @search)}
        on.search={@search = value}
      />
    </label>
    <p class="muted">
      "The results will say that you saved this form, and when."
      if not holder.is_on_paper { " The holder is told by email." }
    </p>
    <footer>
      <button class="primary">"Save the form"</button>
      <button type="button" on.click={on.close()}>"Cancel"</button>
    </footer>
  </form>
}

view LineFields(number: Int, title: Str, edit line: Draft<Line>) {
  <fieldset>
    <legend class="wording">"{number}. {title}"</legend>
    <div class="row">
      for mark in Mark.all {
        <label>
          <input
            type="radio"
            aria-label="{mark.label}: {number}. {title}"
            value={mark.name}
            checked={edit @line.mark}
            on.change={@line.division.set(TypedSplit(none))}
          />
          {mark.label}
        </label>
      }
    </div>
    if @line.mark.value() is some(:divided) {
      <SplitFields typed={edit @line.division}/>
    }
  </fieldset>
}
