// The controls for voting on one resolution, which holders and proxies both use.
import editing { Draft }
import icons { Icon }
import ../../share/figures
import ../../share/shares { Choice, Shares, Split }
import ./split_fields { SplitFields, TypedSplit }

// `subject` ends each button's label for a screen reader. `on.vote` gets none for a withdrawal. It
// mustn't await its save, since a button that's waiting drops its next press. `on.divide` should,
// so that a refusal is shown in the form.
pub view VoteButtons(
  subject: Text,
  held: Shares,
  current: Split?,
  is_saving: Bool,
  on.vote: Split?,
  on.divide: Split,
) {
  var is_dividing = false
  live chosen = current?.whole_choice(held)
  live is_divided = current is not none and @chosen is none

  fn send(vote: Split?) {
    on.vote(vote)
    @is_dividing = false
  }

  <div class="choices" aria-busy={is_saving}>
    for choice in Choice.all {
      <ChoiceButton
        choice={choice}
        subject={subject}
        is_chosen={@chosen == choice}
        on.click={send(Split.whole(choice, held))}
      />
    }
    if held > 1 {
      <button
        class="ghost"
        aria-label="Divide shares: {subject}"
        aria-pressed={@is_divided}
        on.click={@is_dividing = not @is_dividing}
      >
        <Icon name={icons.chart_pie}/>"Divide shares"
      </button>
    }
    if current is not none {
      <button class="ghost" aria-label="Withdraw: {subject}" on.click={send(none)}>
        "Withdraw"
      </button>
    }
  </div>
  if @is_dividing {
    <Division
      held={held}
      start={current}
      on.save={
        await on.divide(value.split())
        @is_dividing = false
      }
      on.cancel={@is_dividing = false}
    />
  }
}

// The same for several holdings at once, which can't be divided. `current` is the choice that
// they're all under, if there is one.
pub view ButtonsForAll(
  subject: Text,
  current: Choice?,
  is_saving: Bool,
  is_disabled: Bool,
  on.vote: Choice?,
) {
  <div class="choices" aria-busy={is_saving}>
    for choice in Choice.all {
      <ChoiceButton
        choice={choice}
        subject={subject}
        is_chosen={current == choice}
        disabled={is_disabled}
        on.click={on.vote(choice)}
      />
    }
    <button
      class="ghost"
      aria-label="Withdraw: {subject}"
      disabled={is_disabled}
      on.click={on.vote(none)}
    >
      "Withdraw"
    </button>
  </div>
}

view ChoiceButton(choice: Choice, subject: Text, is_chosen: Bool, ...button) {
  <button
    class="choice-{choice.name}"
    aria-label="{choice.label}: {subject}"
    aria-pressed={is_chosen}
    ...
  >
    if is_chosen { <Icon name={icons.check}/> }
    {choice.label}
  </button>
}

view Division(held: Shares, start: Split?, on.save: TypedSplit, on.cancel) {
  var draft = Draft<TypedSplit>.blank().preset((edit typed) => typed.set(TypedSplit(start)))
  live left = held - (@draft.value()?.split().total() else 0)

  <form class="division" edits={edit @draft} key={1} on.submit={await on.save(form)}>
    <SplitFields typed={edit @draft} takes_focus={true}/>
    <div class="row">
      <button class="primary">"Save vote"</button>
      <button type="button" on.click={on.cancel()}>"Cancel"</button>
      <output class="end" class.danger={@left < 0}>
        if @draft.value() is not none { {remainder(@left)} }
      </output>
    </div>
  </form>
}

fn remainder(left: Int) -> Text {
  if left == 0 { return "All placed" }
  if left > 0 {
    "{figures.share_count(left)} still to place"
  } else {
    "{figures.share_count(-left)} too many"
  }
}
