// One meeting. What it shows depends on its stage, and on who is looking.
import locale
import widgets/tabs
import ../../src/account
import ../../src/meeting { Stage }
import ../../src/meetings { Papers }
import ../../src/proxies
import ../../src/results
import ../../src/turnout
import ../../src/voting
import ./agenda_editor { AgendaEditor }
import ./carried_ballots { CarriedBallots }
import ./facts_card { FactsCard }
import ./holders { possible_proxies }
import ./layout { Shell }
import ./minutes_card { MinutesCard }
import ./own_ballot { OwnBallot }
import ./proxy_card { ProxyCard }
import ./register_editor { RegisterEditor }
import ./register_table { RegisterTable }
import ./resolution_text { Agenda }
import ./result_sheet { ResultSheet }
import ./secretary_card { SecretaryCard }
import ./stage { ClosingTime, StageBadge }

table Tab     | label: Str {
  results     | "Results"
  ballot      | "Your ballot"
  proxy       | "As proxy"
  resolutions | "Resolutions"
  register    | "Register"
}

fn tabs_for(stage: Stage, is_holder: Bool, is_proxy: Bool) -> List<Tab> {
  has_ballot = is_holder and stage is not :draft
  Tab.all.filter(tab => match tab {
    :results => stage is :closed(_)
    :ballot => has_ballot
    :proxy => is_proxy
    :resolutions => not has_ballot  // A ballot lists them too.
    :register => true
  })
}

view MeetingScreen(id: Text, edit tab: Tab? = none) at "/meetings/{id}" in Shell {
  live papers = await Server.meetings.papers(id)
  live ballot = await Server.voting.my_ballot(id)
  live carried = await Server.proxies.carried(id)
  live hindrance = await Server.proxies.hindrance(id)
  live results = await Server.results.get(id)
  live turnout = await Server.turnout.get(id)
  live is_secretary = await Server.account.is_secretary()
  live undecided = @carried.sum(it => it.unvoted)
  live offered =
    tabs_for(@papers.stage, is_holder: @ballot is not none, is_proxy: not @carried.is_empty())
  live shown = @offered.first_where(it => it == @tab) else @offered.first() else Tab.register

  <title>{@papers.details.title}</title>
  <Heading papers={@papers}/>
  <div class="body">
    <div class="stack">
      <tabs.Tabs
        id="meeting"
        aria-label="Meeting"
        items={@offered}
        selected={@shown}
        on.select={@tab = value}
      >
        view label(item) {
          {item.label}
          if item is :proxy and @papers.stage is :open and @undecided > 0 {
            <span class="badge warning" aria-hidden="true">"{@undecided} to decide"</span>
          }
        }
      </tabs.Tabs>
      <tabs.Panel id="meeting" class="stack">
        match @shown {
          :results => if @results is some(results) {
            <ResultSheet papers={@papers} results={results}/>
          }
          :ballot => if @ballot is some(ballot) {
            <OwnBallot
              papers={@papers}
              ballot={ballot}
              proxy_can_vote={ballot.proxy_id is not none and @hindrance is none}
            />
          }
          :proxy => <CarriedBallots
            papers={@papers}
            carried={@carried}
            has_own_proxy={@ballot?.proxy_id is not none}
          />
          :resolutions if @papers.stage is :draft => <AgendaEditor papers={@papers}/>
          :resolutions => <Agenda resolutions={@papers.resolutions}/>
          :register if @papers.stage is :draft => <RegisterEditor papers={@papers}/>
          :register => <RegisterTable
            papers={@papers}
            turnout={@turnout}
            is_secretary={@is_secretary}
          />
        }
      </tabs.Panel>
    </div>
    <aside class="stack">
      if @is_secretary {
        <SecretaryCard papers={@papers} present={(@turnout else []).sum(it => it.shares_present)}/>
      }
      if @papers.stage is :open
          and @ballot is some(ballot)
          and not possible_proxies(@papers, ballot.holder_id).is_empty() {
        <ProxyCard papers={@papers} ballot={ballot} hindrance={@hindrance}/>
      }
      if @shown is :results and @results is some(results) {
        <MinutesCard papers={@papers} results={results}/>
      }
      <FactsCard papers={@papers}/>
    </aside>
  </div>
}

view Heading(papers: Papers) {
  live details = papers.details

  <div class="stack heading">
    <h1>{@details.title}</h1>
    <p class="row muted">
      <StageBadge stage={papers.stage}/>
      <span><ClosingTime stage={papers.stage} closes_at={@details.closes_at}/></span>
    </p>
    if papers.stage is :open and papers.may_close_from is some(earliest) {
      <p class="alert warning">
        "The voting may close early, at any time from {locale.date_time(earliest)}."
      </p>
    }
    if not @details.notice.is_blank() { <p class="wording">{@details.notice}</p> }
  </div>
}
