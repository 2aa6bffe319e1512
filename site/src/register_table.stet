// The register of a meeting that has opened.
import fields
import extra/data_table
import ../../share/figures
import ../../src/meetings { Papers }

data Line { id: Text, name: Text, shares: Int }

Line is fields.Fields

pub view RegisterTable(papers: Papers) {
  live lines =
    papers.holders.map(it => Line { id: it.id, name: it.holding.name, shares: it.holding.shares })
  live columns = [
    data_table.column("name", "Holder", cell_class: "wrap"),
    data_table.column("shares", "Shares"),
    data_table.column("stake", "Stake", numeric: true, has_data: false),
  ]
  live table = data_table.table(@lines, it => it.id, @columns, default_sort: "-shares")

  <data_table.Search table={@table} label="Find a holder"/>
  <data_table.Table table={@table} label="Holders">
    view cell(line, field) {
      match field {
        "shares" => "{line.shares.with_commas()}"
        "stake" => "{figures.percent(line.shares, papers.total_shares)}"
        else => "{@table.cell_text(line, field)}"
      }
    }
  </data_table.Table>
  if @table.page_count > 1 { <data_table.Footer table={@table}/> }
}

pub fn name_of(papers: Papers, holder_id: Str) -> Text {
  papers.holders.first_where(it => it.id == holder_id)?.holding.name else ""
}
