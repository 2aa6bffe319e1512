// Ways to keep a meeting's results, on paper or in a spreadsheet.
import browser
import csv
import icons { Icon }
import ../../src/meetings { Papers }
import ../../src/results { Results }
import ./outcome
import ./printer { Printer }

pub view MinutesCard(papers: Papers, results: Results) {
  <section class="card stack">
    <h2>"For the minutes"</h2>
    <div class="row">
      <button on.click={Printer.print()}><Icon name={icons.printer}/>"Print"</button>
      <button on.click={Files.download(File([spreadsheet(results)], "{papers.details.title}.csv"))}>
        <Icon name={icons.download}/>"Download CSV"
      </button>
    </div>
  </section>
}

fn spreadsheet(counted: Results) -> Text {
  var sheet = csv.Writer.for_people(',', [:general, :words])
  sheet.write_row([
    "No.", "Resolution", "Majority", "For", "Against", "Abstaining", "Absent", "Needed", "Result",
  ])
  for i, decision in counted.decisions {
    (motion, tally) = (decision.resolution.motion, decision.tally)
    for text in ["{i + 1}", motion.title, motion.majority.words()] { sheet.write_cell(text) }
    for shares in [tally.in_favor, tally.against, tally.abstain, tally.absent] {
      sheet.write_cell("{shares}")
    }

    sheet.write_cell("{decision.needed}")
    sheet.write_cell(outcome.words(decision.outcome))
    sheet.end_row()
  }

  "\u{feff}{sheet.take_text()}"  // Excel needs this mark to read the file as UTF-8.
}
