// One meeting. What it shows depends on its stage, and on who is looking.
import ../../src/account
import ../../src/meetings
import ./agenda_editor { AgendaEditor }
import ./layout { Shell }
import ./secretary_card { SecretaryCard }
import ./stage { ClosingTime, StageBadge }

view MeetingScreen(id: Text) at "/meetings/{id}" in Shell {
  live papers = await Server.meetings.papers(id)
  live is_secretary = await Server.account.is_secretary()
  live details = @papers.details

  <title>{@details.title}</title>
  <div class="stack heading">
    <h1>{@details.title}</h1>
    <p class="row muted">
      <StageBadge stage={@papers.stage}/>
      <span><ClosingTime stage={@papers.stage} closes_at={@details.closes_at}/></span>
    </p>
    if not @details.notice.is_blank() { <p class="wording">{@details.notice}</p> }
  </div>
  <div class="body">
    <div class="stack"><AgendaEditor papers={@papers}/></div>
    <aside class="stack">
      if @is_secretary { <SecretaryCard papers={@papers}/> }
    </aside>
  </div>
}
