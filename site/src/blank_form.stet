// A form to print, for one holder to fill in.
import icons { Icon }
import locale
import ../../share/figures
import ../../share/shares { Choice }
import ../../src/account
import ../../src/meeting { Holding }
import ../../src/meetings { Papers }
import ./layout { Shell }
import ./printer { Printer }
import ./resolution_text { ResolutionText }

view BlankFormScreen(
  id: Text,
  holder_id: Text,
) at "/meetings/{id}/forms/{holder_id}/blank" in Shell {
  live papers = await Server.meetings.papers(id)
  live is_secretary = await Server.account.is_secretary()
  live holding = @papers.holders.first_where(it => it.id == holder_id)?.holding

  <title>"Voting form"</title>
  if @is_secretary and @papers.stage is :open and @holding is some(holding) {
    <div class="row controls">
      <button class="primary" on.click={Printer.print()}>
        <Icon name={icons.printer}/>"Print"
      </button>
      <a class="button" href="/meetings/{id}?tab=register">"Back to the register"</a>
    </div>
    <BlankForm papers={@papers} holding={holding}/>
  } else {
    <p class="alert">"A secretary can print a holder's form while the voting is open."</p>
  }
}

view BlankForm(papers: Papers, holding: Holding) {
  live details = papers.details

  <div class="stack long-form">
    <h1>{@details.title}</h1>
    <p>
      <strong>
        "Voting form for {holding.name}, who holds {figures.share_count(holding.shares)}"
      </strong>
    </p>
    if not @details.notice.is_blank() { <p class="wording">{@details.notice}</p> }
    <p>
      "The secretary has to record this form before the voting closes on {locale.date_time(@details.closes_at)}"
      if locale.zone_name() is some(zone) { " ({zone})" }
      "."
    </p>
    <p>
      "For each resolution, tick one box, or divide all of your shares by writing a number in each. "
      "If you leave one blank, your proxy decides it, or else your shares are absent."
    </p>
    for i, resolution in papers.resolutions {
      <article class="card stack">
        <ResolutionText number={i + 1} motion={resolution.motion}/>
        <div class="row">
          for choice in Choice.all {
            <div class="choice">{choice.label}<div class="box"></div></div>
          }
        </div>
      </article>
    }
    <div class="ending">
      <p class="line">"Proxy, if you want one: another holder, who has an account"</p>
      <p class="line">"Signature"</p>
    </div>
  </div>
}
