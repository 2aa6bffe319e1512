// A draft's register, as the secretary edits it.
import calls
import fields
import icons { Icon }
import extra/data_table
import widgets/dialog
import widgets/menus
import ../../share/figures
import ../../src/meeting { Holding }
import ../../src/meetings { Holder, Papers }
import ../../src/people { Person }
import ../../src/register
import ./holder_forms { EditHolder, NewHolder }

data Entry {
  id: Text,
  holding: Holding,
  email: Text,
  is_on_paper: Bool,
  is_invited: Bool,
  is_disabled: Bool,
}

Entry is fields.Fields

fn Entry.new(holder: Holder, accounts: [Person]) -> Entry {
  account = accounts.first_where(it => it.id == holder.id)
  Entry {
    id: holder.id,
    holding: holder.holding,
    email: account?.email else "",
    is_on_paper: holder.is_on_paper,
    is_invited: account?.is_invited else false,
    is_disabled: account?.is_disabled else false,
  }
}

pub view RegisterEditor(papers: Papers) {
  live accounts = Server.people.list()
  live entries = papers.holders.map(holder => Entry(holder, @accounts else []))
  live columns = [
    data_table.column("holding.name", "Holder", cell_class: "wrap", also_shows: ["email"]),
    data_table.column("holding.shares", "Shares"),
    data_table.column("stake", "Stake", numeric: true, has_data: false),
    data_table.actions_column("Actions", width: 104),
  ]
  live table = data_table.table(@entries, it => it.id, @columns, default_sort: "-holding.shares")

  <NewHolder meeting_id={papers.id}/>
  if @entries.is_empty() {
    <EmptyRegister meeting_id={papers.id}/>
  } else {
    <data_table.Search table={@table} label="Find a holder"/>
    <data_table.Table table={@table} label="Holders">
      view cell(entry, field) {
        match field {
          "holding.name" => <Who entry={entry}/>
          "holding.shares" => "{entry.holding.shares.with_commas()}"
          "stake" => "{figures.percent(entry.holding.shares, papers.total_shares)}"
          else => <EntryButtons meeting_id={papers.id} entry={entry}/>
        }
      }
    </data_table.Table>
    if @table.page_count > 1 { <data_table.Footer table={@table}/> }
  }
}

view EmptyRegister(meeting_id: Text) {
  live listed = Server.meetings.list()
  live others = (@listed else []).filter(it => it.id != meeting_id and it.holder_count > 0)

  action copy_from(source_id: Text) {
    restart if running  // so that each press is a new call (see repeats.stet)

    await Server.register.copy_from(meeting_id, source_id)
  }

  <div class="empty">
    <p>"Nobody is on the register yet."</p>
    if not @others.is_empty() {
      <menus.Menu>
        view label() { <Icon name={icons.copy_plus}/>"Copy another meeting's" }
        for other in @others {
          <menus.MenuItem on.click={copy_from(other.id)}>
            "{other.details.title} ({other.holder_count.with_noun("holder", "holders")})"
          </menus.MenuItem>
        }
      </menus.Menu>
    }
  </div>
}

view Who(entry: Entry) {
  <div class="who">
    <span class="row">
      {entry.holding.name}
      if entry.is_on_paper {
        <span class="badge">"On paper"</span>
      } else if entry.is_disabled {
        <span class="badge danger">"Disabled"</span>
      } else if entry.is_invited {
        <span class="badge">"Invited"</span>
      }
    </span>
    <small class="muted">{entry.email}</small>
  </div>
}

view EntryButtons(meeting_id: Text, entry: Entry) {
  live decision = calls.deciding_on(entry.holding)
  live name = entry.holding.name
  var is_editing = false

  action remove() {
    restart if running  // so that each press is a new call (see repeats.stet)

    if await dialog.confirm(
      "Take {@name} off the register?",
      accept: "Remove",
      is_destructive: true,
    ) {
      await Server.register.remove(meeting_id, entry.id, @decision.seen)
    }
  }

  <button class="ghost icon" aria-label="Edit {@name}" on.click={@is_editing = true}>
    <Icon name={icons.pencil}/>
  </button>
  <button class="ghost icon" aria-label="Remove {@name}" on.click={remove()}>
    <Icon name={icons.trash_2}/>
  </button>
  if @is_editing {
    <EditHolder
      meeting_id={meeting_id}
      holder_id={entry.id}
      holding={entry.holding}
      on.close={@is_editing = false}
    />
  }
}
