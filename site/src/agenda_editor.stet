// A draft's resolutions, which the secretary adds, edits, removes and drags into order.
import calls
import icons { Icon }
import extra/sortable { Sortable }
import widgets/dialog
import ../../src/meeting { Resolution }
import ../../src/meetings { Papers }
import ../../src/resolutions
import ./resolution_forms { EditResolution, NewResolution }
import ./resolution_text { ResolutionText }

pub view AgendaEditor(papers: Papers) {
  var is_adding = false

  // A move shows at once, so that the resolution doesn't jump back while it's being saved.
  live unsaved = Server.resolutions.move.pending_for(papers.id)
  live agenda = match @unsaved {
    some(move) => after_move(papers.resolutions, move.resolution_id, move.before)
    none => papers.resolutions
  }

  if @agenda.is_empty() {
    <p class="empty">
      "There are no resolutions yet. Add each thing that the holders will vote on."
    </p>
  } else {
    <Sortable
      items={@agenda}
      id={it => it.id}
      name={it => it.motion.title}
      label="Agenda"
      by_handle_only={true}
      class="agenda"
      on.move={Server.resolutions.move(papers.id, value.id, value.before)}
    >
      view row(resolution) {
        number = 1 + (@agenda.find_where(it => it.id == resolution.id) else return)
        <AgendaRow meeting_id={papers.id} number={number} resolution={resolution}/>
      }
    </Sortable>
  }
  <div>
    <button on.click={@is_adding = true}><Icon name={icons.plus}/>"Add a resolution"</button>
  </div>
  if @is_adding {
    <NewResolution meeting_id={papers.id} on.close={@is_adding = false}/>
  }
}

fn after_move(take agenda: List<Resolution>, id: Str, before: Text?) -> List<Resolution> {
  from = agenda.find_where(it => it.id == id) else return agenda
  moved = agenda.remove(from)
  agenda.insert(agenda.find_where(it => it.id == before) else agenda.size, moved)
  agenda
}

view AgendaRow(meeting_id: Text, number: Int, resolution: Resolution) {
  live decision = calls.deciding_on(resolution)
  live title = resolution.motion.title
  var is_editing = false

  action remove() {
    skip if running

    if await dialog.confirm("Remove “{@title}”?", accept: "Remove", is_destructive: true) {
      await Server.resolutions.remove(meeting_id, @decision.seen)
    }
  }

  <ResolutionText number={number} motion={resolution.motion}>
    <button class="ghost icon" aria-label="Edit {@title}" on.click={@is_editing = true}>
      <Icon name={icons.pencil}/>
    </button>
    <button class="ghost icon" aria-label="Remove {@title}" on.click={remove()}>
      <Icon name={icons.trash_2}/>
    </button>
  </ResolutionText>
  if @is_editing {
    <EditResolution meeting_id={meeting_id} resolution={resolution} on.close={@is_editing = false}/>
  }
}
