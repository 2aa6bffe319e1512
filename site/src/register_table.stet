// The register of a meeting that has opened, with who took part if the user may see that.
import fields
import extra/data_table
import ../../share/figures
import ../../src/meetings { Holder, Papers }
import ../../src/turnout { Attendance }
import ./holders { name_of }

type Presence = directly | both_ways | by_proxy | absent

table presence(directly: Bool, by_proxy: Bool) -> Presence {
  true  | false => :directly
  true  | true  => :both_ways
  false | true  => :by_proxy
  false | false => :absent
}

data Line {
  id: Text,
  name: Text,
  shares: Int,
  is_on_paper: Bool,
  proxy: Text = "",
  presence: Presence = :absent,
  voted: Int = 0,
  has_form: Bool = false,
}

Line is fields.Fields

fn Line.new(papers: Papers, holder: Holder, turnout: [Attendance]) -> Line {
  Holder { id, holding, is_on_paper } = holder
  var line = Line { id, name: holding.name, shares: holding.shares, is_on_paper }
  theirs = turnout.first_where(it => it.holder_id == holder.id) else return line
  if theirs.proxy_id is some(proxy_id) { line.proxy = name_of(papers, proxy_id) }
  line.presence = presence(theirs.directly > 0, theirs.by_proxy > 0)
  line.voted = theirs.directly + theirs.by_proxy
  line.has_form = theirs.has_form
  line
}

pub view RegisterTable(papers: Papers, turnout: List<Attendance>?, is_secretary: Bool) {
  live lines = papers.holders.map(holder => Line(papers, holder, turnout else []))
  live columns = [
    data_table.column("name", "Holder", cell_class: "wrap", also_shows: ["proxy"]),
    data_table.column("shares", "Shares"),
    data_table.column("stake", "Stake", numeric: true, has_data: false),
    data_table.column("presence", "Took part", hidden: turnout is none),
    data_table.column("voted", "Voted on", hidden: turnout is none),
    data_table.column("has_form", "Form", hidden: not is_secretary, searchable: false),
  ]
  live table = data_table.table(@lines, it => it.id, @columns, default_sort: "-shares")

  <data_table.Search table={@table} label="Find a holder"/>
  <data_table.Table table={@table} label="Holders">
    view cell(line, field) {
      match field {
        "shares" => "{line.shares.with_commas()}"
        "stake" => "{figures.percent(line.shares, papers.total_shares)}"
        "presence" => <TookPart presence={line.presence} is_open={papers.stage is :open}/>
        "voted" => "{line.voted} of {papers.resolutions.size}"
        "has_form" => if is_secretary { <FormLink papers={papers} line={line}/> }
        else => <Who line={line}/>
      }
    }
  </data_table.Table>
  if @table.page_count > 1 { <data_table.Footer table={@table}/> }
}

view Who(line: Line) {
  <div class="who">
    <span class="row">
      {line.name}
      if line.is_on_paper { <span class="badge">"On paper"</span> }
    </span>
    if not line.proxy.is_empty() { <small class="muted">"Proxy: {line.proxy}"</small> }
  </div>
}

view FormLink(papers: Papers, line: Line) {
  if line.has_form or papers.stage is :open {
    verb = if line.has_form { "View" } else { "Add" }
    <a href="/meetings/{papers.id}/forms/{line.id}" aria-label="{verb} form: {line.name}">{verb}</a>
  }
}

view TookPart(presence: Presence, is_open: Bool) {
  <span class="status" class.success={presence != :absent}>
    match presence {
      :directly => "Directly"
      :both_ways => "Directly and by proxy"
      :by_proxy => "By proxy"
      :absent => if is_open { "Not yet" } else { "Absent" }
    }
  </span>
}
