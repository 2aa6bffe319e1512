// One meeting. What it shows depends on its stage, and on who is looking.
import widgets/tabs
import ../../src/account
import ../../src/meeting { Stage }
import ../../src/meetings { Papers }
import ../../src/voting
import ./agenda_editor { AgendaEditor }
import ./facts_card { FactsCard }
import ./layout { Shell }
import ./own_ballot { OwnBallot }
import ./register_editor { RegisterEditor }
import ./register_table { RegisterTable }
import ./resolution_text { Agenda }
import ./secretary_card { SecretaryCard }
import ./stage { ClosingTime, StageBadge }

table Tab     | label: Str {
  ballot      | "Your ballot"
  resolutions | "Resolutions"
  register    | "Register"
}

// A ballot lists the resolutions too, so they need their own tab only without one.
table is_offered(tab: Tab, stage: Stage, is_holder: Bool) -> Bool {
  :ballot      | :open or :closed(_) | true  => true
  :resolutions | :draft              | _     => true
  :resolutions | _                   | false => true
  :register    | _                   | _     => true
  _            | _                   | _     => false
}

view MeetingScreen(id: Text, edit tab: Tab? = none) at "/meetings/{id}" in Shell {
  live papers = await Server.meetings.papers(id)
  live ballot = await Server.voting.my_ballot(id)
  live is_secretary = await Server.account.is_secretary()
  live offered = Tab.all.filter(it => is_offered(it, @papers.stage, @ballot is not none))
  live shown = @offered.first_where(it => it == @tab) else @offered.first() else Tab.register

  <title>{@papers.details.title}</title>
  <Heading papers={@papers}/>
  <div class="body">
    <div class="stack">
      <tabs.Tabs
        id="meeting"
        aria-label="Meeting"
        items={@offered}
        selected={@shown}
        on.select={@tab = value}
      >
        view label(item) { {item.label} }
      </tabs.Tabs>
      <tabs.Panel id="meeting" class="stack">
        match @shown {
          :ballot => if @ballot is some(ballot) { <OwnBallot papers={@papers} ballot={ballot}/> }
          :resolutions if @papers.stage is :draft => <AgendaEditor papers={@papers}/>
          :resolutions => <Agenda resolutions={@papers.resolutions}/>
          :register if @papers.stage is :draft => <RegisterEditor papers={@papers}/>
          :register => <RegisterTable papers={@papers}/>
        }
      </tabs.Panel>
    </div>
    <aside class="stack">
      if @is_secretary { <SecretaryCard papers={@papers}/> }
      <FactsCard papers={@papers}/>
    </aside>
  </div>
}

view Heading(papers: Papers) {
  live details = papers.details

  <div class="stack heading">
    <h1>{@details.title}</h1>
    <p class="row muted">
      <StageBadge stage={papers.stage}/>
      <span><ClosingTime stage={papers.stage} closes_at={@details.closes_at}/></span>
    </p>
    if not @details.notice.is_blank() { <p class="wording">{@details.notice}</p> }
  </div>
}
