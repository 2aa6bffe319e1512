// Reading a meeting's results.
import ../count { Outcome, Tally }
import ../results { Results }
import ./accounts { Member }
import ./calendar { wait_until }
import ./company { Company }

// The rest all go through this.
pub fn results_seen_by(firm: Company, reader: Member) -> Results {
  reader.client.send(Server.results.get(firm.id)) else panic("the voting is still open")
}

// ## Once the voting has closed

pub fn first_decision(firm: Company) -> (Tally, Outcome) {
  first = results_seen_by(firm, firm.sue).decisions[0]
  (first.tally, first.outcome)
}

pub fn disabled_in_results(firm: Company) -> List<Text> {
  results_seen_by(firm, firm.sue).exceptions.disabled_ids
}

// ## Whenever it closes
// Each `final_` helper waits for the closing time, unless the voting has closed already.

pub fn final_results(firm: Company) -> Results {
  papers = firm.papers()
  if papers.stage is :open { wait_until(papers.details.closes_at + 10s) }
  results_seen_by(firm, firm.ann)
}

// For, against, abstaining and absent, on each resolution.
pub fn final_totals(firm: Company) -> List<(Int, Int, Int, Int)> {
  final_results(firm).decisions
    .map(it => (it.tally.in_favor, it.tally.against, it.tally.abstain, it.tally.absent))
}

pub fn final_record_of_forms(firm: Company) -> List<Text> {
  final_results(firm).form_changes.map(it => "{it.action.name} by {it.secretary_name}")
}
