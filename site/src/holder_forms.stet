// The secretary's forms for adding a holder, and for correcting one.
import editing { Draft }
import widgets/dialog
import ../../src/meeting { Holding }
import ../../src/register
import ./layout { Field }

pub view NewHolder(meeting_id: Text) {
  <form
    class="card"
    on.submit={
      await Server.register.add(meeting_id, form)
      form.reset()
      Window.focus("new-holder")
    }
  >
    <div class="columns tight">
      <Field label="Holder's name" id="new-holder" name="name" required autocomplete="off"/>
      <Field label="Email" name="email" type="email" autocomplete="off"/>
      <Field label="Shares held" name="shares" inputmode="numeric" required autocomplete="off"/>
    </div>
    <div class="row">
      <button>"Add holder"</button>
      <small class="muted">
        "A new address is emailed an invitation. Leave it blank for a holder who votes on paper."
      </small>
    </div>
  </form>
}

pub view EditHolder(meeting_id: Text, holder_id: Text, holding: Holding, on.close) {
  var draft = Draft.of(holding)

  <dialog.Dialog aria-label="Edit holder" on.close={on.close()}>
    <form
      edits={edit @draft}
      key={holder_id}
      on.submit={
        await Server.register.update(meeting_id, holder_id, form)
        on.close()
      }
    >
      <h2>"Edit holder"</h2>
      <Field label="Name" value={edit @draft.name} required/>
      <Field label="Number of shares" inputmode="numeric" value={edit @draft.shares} required/>
      <footer>
        <button class="primary">"Save"</button>
        <button type="button" on.click={on.close()}>"Cancel"</button>
      </footer>
    </form>
  </dialog.Dialog>
}
