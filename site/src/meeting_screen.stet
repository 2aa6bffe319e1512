// One meeting. What it shows depends on its stage, and on who is looking.
import widgets/tabs
import ../../src/account
import ../../src/meetings
import ./agenda_editor { AgendaEditor }
import ./facts_card { FactsCard }
import ./layout { Shell }
import ./register_editor { RegisterEditor }
import ./register_table { RegisterTable }
import ./resolution_text { Agenda }
import ./secretary_card { SecretaryCard }
import ./stage { ClosingTime, StageBadge }

table Tab     | label: Str {
  resolutions | "Resolutions"
  register    | "Register"
}

view MeetingScreen(id: Text, edit tab: Tab = :resolutions) at "/meetings/{id}" in Shell {
  live papers = await Server.meetings.papers(id)
  live is_secretary = await Server.account.is_secretary()
  live details = @papers.details

  <title>{@details.title}</title>
  <div class="stack heading">
    <h1>{@details.title}</h1>
    <p class="row muted">
      <StageBadge stage={@papers.stage}/>
      <span><ClosingTime stage={@papers.stage} closes_at={@details.closes_at}/></span>
    </p>
    if not @details.notice.is_blank() { <p class="wording">{@details.notice}</p> }
  </div>
  <div class="body">
    <div class="stack">
      <tabs.Tabs
        id="meeting"
        aria-label="Meeting"
        items={Tab.all}
        selected={@tab}
        on.select={@tab = value}
      >
        view label(item) { {item.label} }
      </tabs.Tabs>
      <tabs.Panel id="meeting" class="stack">
        match @tab {
          :resolutions if @papers.stage is :draft => <AgendaEditor papers={@papers}/>
          :resolutions => <Agenda resolutions={@papers.resolutions}/>
          :register if @papers.stage is :draft => <RegisterEditor papers={@papers}/>
          :register => <RegisterTable papers={@papers}/>
        }
      </tabs.Panel>
    </div>
    <aside class="stack">
      if @is_secretary { <SecretaryCard papers={@papers}/> }
      <FactsCard papers={@papers}/>
    </aside>
  </div>
}
