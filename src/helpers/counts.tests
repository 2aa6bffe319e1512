// Reading a meeting's results.
import ../count { Outcome, Tally }
import ../results { Results }
import ./calendar { on_march, wait_until }
import ./company { Company }

// Waits for the closing time, unless the voting has closed already.
pub fn final_results(firm: Company) -> Results {
  if firm.papers().stage is :open { wait_until(on_march(8, "09:00:10")) }
  firm.ann.client.send(Server.results.get(firm.id)) else panic("it has closed")
}

// For, against, abstaining and absent, on each resolution.
pub fn final_totals(firm: Company) -> List<(Int, Int, Int, Int)> {
  final_results(firm).decisions
    .map(it => (it.tally.in_favor, it.tally.against, it.tally.abstain, it.tally.absent))
}

pub fn final_record_of_forms(firm: Company) -> List<Text> {
  final_results(firm).form_changes.map(it => "{it.action.name} by {it.secretary_name}")
}

pub fn first_decision(firm: Company) -> (Tally, Outcome) {
  counted = firm.sue.client.send(Server.results.get(firm.id)) else panic("the voting is still open")
  (counted.decisions[0].tally, counted.decisions[0].outcome)
}

pub fn disabled_in_results(firm: Company) -> List<Text> {
  firm.sue.client.send(Server.results.get(firm.id))?.exceptions.disabled_ids
    else panic("it's still open")
}
