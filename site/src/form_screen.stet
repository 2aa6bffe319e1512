// One holder's paper form, as a secretary sees it.
import calls
import icons { Icon }
import widgets/dialog
import ../../share/figures
import ../../src/access { FormFile }
import ../../src/ballot { Form }
import ../../src/forms
import ../../src/meetings { Holder, Papers }
import ./form_editor { FormEditor }
import ./holders { name_of }
import ./layout { Shell }

view FormScreen(id: Text, holder_id: Text) at "/meetings/{id}/forms/{holder_id}" in Shell {
  live papers = await Server.meetings.papers(id)
  live filed = await Server.forms.get(id, holder_id)
  live obstacle = await Server.forms.obstacle(id, holder_id)
  var being_replaced: FormFile? = none

  holder = @papers.holders.first_where(it => it.id == holder_id) else return

  <title>"Paper form for {holder.holding.name}"</title>
  <a class="row" href="/meetings/{id}?tab=register">
    <Icon name={icons.arrow_left}/>"Back to the register"
  </a>
  <header class="long-form">
    <hgroup>
      <h1>"Paper form for {holder.holding.name}"</h1>
      <p>"{@papers.details.title} · {figures.share_count(holder.holding.shares)}"</p>
    </hgroup>
    if @papers.stage is :open {
      <a class="button" href="/meetings/{id}/forms/{holder_id}/blank">
        <Icon name={icons.printer}/>"Blank form"
      </a>
    }
  </header>
  if @obstacle is some(reason) { <p class="alert warning long-form">{reason}</p> }
  <section class="card stack long-form">
    if @filed.form is some(entered) {
      <AsEntered papers={@papers} entered={entered}/>
    } else {
      <p class="muted">"This holder has no form."</p>
    }
    if @obstacle is none and @being_replaced is none {
      <FormButtons
        meeting_id={id}
        holder={holder}
        filed={@filed}
        on.enter={@being_replaced = @filed}
      />
    }
  </section>
  if @being_replaced is some(start) {
    <section class="card stack long-form">
      <h2>"New form"</h2>
      if start.revision != @filed.revision {
        <p class="alert warning">
          "The saved form has changed since you began. Check it above, then cancel and start again."
        </p>
      }
      <FormEditor papers={@papers} holder={holder} start={start} on.close={@being_replaced = none}/>
    </section>
  }
}

view AsEntered(papers: Papers, entered: Form) {
  <h2>"As it was entered"</h2>
  <dl class="facts">
    for i, resolution in papers.resolutions {
      <div>
        <dt class="wording">"{i + 1}. {resolution.motion.title}"</dt>
        <dd>{entered.votes.get(resolution.id).map(it => figures.split(it)) else "Blank"}</dd>
      </div>
    }
    <div>
      <dt>"Proxy"</dt>
      <dd class="wording">{entered.proxy_id.map(it => name_of(papers, it)) else "None"}</dd>
    </div>
  </dl>
}

view FormButtons(meeting_id: Text, holder: Holder, filed: FormFile, on.enter) {
  live decision = calls.deciding_on(filed.revision)

  action withdraw() {
    skip if running

    detail = "Its votes will no longer count, and nor will its proxy's. The results will list this."
    if await dialog.confirm(
      "Withdraw this form?",
      detail,
      accept: "Withdraw",
      is_destructive: true,
    ) {
      await Server.forms.save(meeting_id, holder.id, @decision.seen, none)
    }
  }

  <div class="row">
    <button class="primary" on.click={on.enter()}>
      if filed.form is none { "Record a form" } else { "Replace the form" }
    </button>
    if filed.form is not none { <button on.click={withdraw()}>"Withdraw the form"</button> }
  </div>
}
