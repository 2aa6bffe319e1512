// The secretary's forms for adding a holder, and for correcting one.
import calls { Edit }
import editing { Draft }
import widgets/dialog
import ../../src/meeting { Holding }
import ../../src/register
import ./layout { Field }
import ./repeats

pub view NewHolder(meeting_id: Text) {
  fn add(email: Text?, holding: Holding) {
    await repeats.save_at(
      meeting_id,
      "add {holding.name}",
      () => await Server.register.add(meeting_id, email, holding),
      papers => papers.holders.any(it => it.holding == holding),
    )
  }

  <form
    class="card"
    on.submit={
      await add(form)
      form.reset()
      Window.focus("new-holder")
    }
  >
    <div class="columns tight">
      <Field label="Holder's name" id="new-holder" name="name" required autocomplete="off"/>
      <Field label="Email" name="email" type="email" autocomplete="off"/>
      <Field label="Shares held" name="shares" inputmode="numeric" required autocomplete="off"/>
    </div>
    <div class="row">
      <button>"Add holder"</button>
      <small class="muted">
        "A new address is emailed an invitation. Leave it blank for a holder who votes on paper."
      </small>
    </div>
  </form>
}

pub view EditHolder(meeting_id: Text, holder_id: Text, holding: Holding, on.close) {
  var draft = Draft.of(holding)

  fn save(change: Edit<Holding>) {
    typed = @draft.value()
    await repeats.save_at(
      meeting_id,
      "edit {holder_id}",
      () => await Server.register.update(meeting_id, holder_id, change),
      papers => papers.holders.any(it => it.id == holder_id and it.holding == typed),
    )
  }

  <dialog.Dialog aria-label="Edit holder" on.close={on.close()}>
    <form
      edits={edit @draft}
      key={holder_id}
      on.submit={
        await save(form)
        on.close()
      }
    >
      <h2>"Edit holder"</h2>
      <Field label="Name" value={edit @draft.name} required/>
      <Field label="Number of shares" inputmode="numeric" value={edit @draft.shares} required/>
      <footer>
        <button class="primary">"Save"</button>
        <button type="button" on.click={on.close()}>"Cancel"</button>
      </footer>
    </form>
  </dialog.Dialog>
}
