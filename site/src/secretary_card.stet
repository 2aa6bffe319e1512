// The secretary's buttons for a meeting as a whole.
import calls { Seen }
import editing { Draft }
import locale
import router
import widgets/dialog
import ../../share/figures
import ../../src/drafting
import ../../src/early_closing { Obstacles }
import ../../src/meetings { Papers }
import ../../src/poll { Choices }
import ./closing_time_field { ClosingTimeField }
import ./holders { name_of }
import ./share_bars { QuorumBar }

pub view SecretaryCard(papers: Papers, present: Int) {
  if papers.stage is :draft { <DraftControls papers={papers}/> }
  if papers.stage is :open { <OpenControls papers={papers} present={present}/> }
}

view DraftControls(papers: Papers) {
  live decision = calls.deciding_on(papers.revision)

  action open() {
    skip if running

    if await dialog.confirm("Open the voting?", opening_summary(papers), accept: "Open it") {
      await Server.poll.open(papers.id, @decision.seen)
    }
  }

  action delete() {
    skip if running

    detail = "Its resolutions and its register go with it."
    if await dialog.confirm("Delete this draft?", detail, accept: "Delete", is_destructive: true) {
      await Server.drafting.delete(papers.id, @decision.seen)
      router.push("/")
    }
  }

  <section class="card stack">
    <h2>"Preparing the meeting"</h2>
    <p class="muted">{papers.obstacle else "Holders see nothing until you open the voting."}</p>
    <button class="primary" disabled={papers.obstacle is not none} on.click={open()}>
      "Open the voting"
    </button>
    <div class="row">
      <a class="button" href="/meetings/{papers.id}/details">"Edit details"</a>
      <button class="ghost" on.click={delete()}>"Delete draft"</button>
    </div>
  </section>
}

fn opening_summary(papers: Papers) -> Text {
  holders = papers.holders.size.with_noun("holder", "holders")
  resolutions = papers.resolutions.size.with_noun("resolution", "resolutions")
  "{holders} with {figures.share_count(papers.total_shares)} will vote on {resolutions}. "
    + "After this, nobody can change the register, the resolutions or the quorum."
}

view OpenControls(papers: Papers, present: Int) {
  var is_extending = false
  live reply = Server.poll.choices(papers.id)
  live choices = @reply else none

  action close() {
    skip if running

    // allow(unchecked-edit): The question states both of these, and doesn't follow later changes.
    due = Seen.of(papers.details.closes_at)
    has_quorum = present >= papers.quorum_shares
    detail = closing_summary(due.value, has_quorum)
    if await dialog.confirm(
      "Close the voting early?",
      detail,
      accept: "Close it",
      is_destructive: true,
    ) {
      await Server.poll.close(papers.id, due, has_quorum)
    }
  }

  action warn() {
    restart if running  // so that each press is a new call (see repeats.stet)

    detail = "Every holder with an account is emailed that in 24 hours, you may close the voting. "
      + "It stays open until you do, or until its closing time."
    if await dialog.confirm("Warn the holders?", detail, accept: "Send the warning") {
      await Server.poll.warn(papers.id)
    }
  }

  <section class="card stack">
    <h2>"Turnout so far"</h2>
    <QuorumBar papers={papers} present={present}/>
    <p class="muted">"Nobody sees the totals for and against until the voting closes."</p>
    if @choices is some(choices) { <p class="advice">{advice(choices)}</p> }
    if @choices?.closing is some(:refused(obstacles)) {
      <MissingForms papers={papers} holder_ids={obstacles.formless_ids}/>
    }
    <div class="row">
      <button on.click={@is_extending = true}>"Extend"</button>
      if @choices?.may_warn == true { <button on.click={warn()}>"Warn the holders"</button> }
      <button disabled={@choices?.closing is not some(:allowed(_))} on.click={close()}>
        "Close and count"
      </button>
    </div>
    if @is_extending {
      <Extension papers={papers} on.close={@is_extending = false}/>
    }
  </section>
}

fn advice(choices: Choices) -> Text {
  match choices.closing {
    :allowed(:all_voted) =>
      "You can close the voting now, since every holding has voted on everything."
    :allowed(:warned) =>
      "You can close the voting now, since the holders have had 24 hours' warning."
    :allowed(:no_quorum) => "You can close the voting now, but with no quorum, nothing would pass."
    :refused(obstacles) => why_not_yet(obstacles, choices.may_warn)
  }
}

// Each case is written out in full, so that it reads here as it does on the screen.
fn why_not_yet(obstacles: Obstacles, may_warn: Bool) -> Text {
  match obstacles.warning {
    :has_stood => "You can't close the voting yet, though the warning has stood for 24 hours."
    :running(earliest) if obstacles.has_account_with_form =>
      "A holder with an account needs time to object to their paper form, so it takes a warning. "
        + "You can't close the voting until {locale.date_time(earliest)}."
    :running(earliest) => "You can't close the voting until every holding has voted on everything, "
      + "or until {locale.date_time(earliest)}."
    :not_given if may_warn and obstacles.has_account_with_form =>
      "A holder with an account needs time to object to their paper form, so it takes a warning. "
        + "You can't close the voting until 24 hours after you warn the holders."
    :not_given if may_warn =>
      "You can't close the voting until every holding has voted on everything, "
        + "or until 24 hours after you warn the holders."
    :not_given if obstacles.has_account_with_form =>
      "A holder with an account needs time to object to their paper form, so it takes a warning. "
        + "It closes by itself within 24 hours, so it's too late for a warning."
    :not_given => "You can't close the voting until every holding has voted on everything. "
      + "It closes by itself within 24 hours, so it's too late for a warning."
  }
}

view MissingForms(papers: Papers, holder_ids: [Text]) {
  if not holder_ids.is_empty() {
    <p>
      "A warning can't reach a paper holder, so closing early takes a form from each. "
      "{holder_ids.size.with_noun("is", "are")} still missing:"
    </p>
    <ul class="missing-forms" tabindex="0" aria-label="Paper holders with no form">
      for id in holder_ids { <li>{name_of(papers, id)}</li> }
    </ul>
  }
}

fn closing_summary(due: Moment, has_quorum: Bool) -> Text {
  quorum = if has_quorum { "There's a quorum." } else { "There's no quorum, so nothing will pass." }
  "{quorum} Holders expect to have until {locale.date_time(due)}. "
    + "The results are shown at once, and are final."
}

view Extension(papers: Papers, on.close) {
  var draft = Draft.of(papers.details.closes_at)

  <dialog.Dialog aria-label="Extend the voting" on.close={on.close()}>
    <form
      edits={edit @draft}
      key={papers.id}
      on.submit={
        await Server.poll.extend(papers.id, form)
        on.close()
      }
    >
      <h2>"Extend the voting"</h2>
      <ClosingTimeField closes_at={edit @draft}/>
      <p class="muted">
        "Every holder with an account is emailed the new time, and any warning is canceled."
      </p>
      <footer>
        <button class="primary">"Save"</button>
        <button type="button" on.click={on.close()}>"Cancel"</button>
      </footer>
    </form>
  </dialog.Dialog>
}
