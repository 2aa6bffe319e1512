// The dialogs in which the secretary writes a resolution.
import calls { Edit }
import editing { Draft }
import widgets/dialog
import ../../src/meeting { Motion, Resolution }
import ../../src/resolutions
import ./layout { Field }
import ./repeats

pub view NewResolution(meeting_id: Text, on.close) {
  var draft = Draft<Motion>.blank()

  fn add(motion: Motion) {
    await repeats.save_at(
      meeting_id,
      "propose {motion.title}",
      () => await Server.resolutions.add(meeting_id, motion),
      papers => papers.resolutions.any(it => it.motion == motion),
    )
  }

  <dialog.AlertDialog aria-label="New resolution" class="editor" on.close={on.close()}>
    <form
      edits={edit @draft}
      key={meeting_id}
      on.submit={
        await add(form)
        on.close()
      }
    >
      <h2>"New resolution"</h2>
      <MotionFields motion={edit @draft}/>
      <footer>
        <button class="primary">"Add"</button>
        <button type="button" on.click={on.close()}>"Cancel"</button>
      </footer>
    </form>
  </dialog.AlertDialog>
}

pub view EditResolution(meeting_id: Text, resolution: Resolution, on.close) {
  var draft = Draft.of(resolution.motion)

  fn save(change: Edit<Motion>) {
    typed = @draft.value()
    await repeats.save_at(
      meeting_id,
      "edit {resolution.id}",
      () => await Server.resolutions.update(meeting_id, resolution.id, change),
      papers => papers.resolutions.any(it => it.id == resolution.id and it.motion == typed),
    )
  }

  <dialog.AlertDialog aria-label="Edit resolution" class="editor" on.close={on.close()}>
    <form
      edits={edit @draft}
      key={resolution.id}
      on.submit={
        await save(form)
        on.close()
      }
    >
      <h2>"Edit resolution"</h2>
      <MotionFields motion={edit @draft}/>
      <footer>
        <button class="primary">"Save"</button>
        <button type="button" on.click={on.close()}>"Cancel"</button>
      </footer>
    </form>
  </dialog.AlertDialog>
}

view MotionFields(edit motion: Draft<Motion>) {
  <Field label="Title" value={edit @motion.title} required autofocus/>
  <label>"Wording" <textarea value={edit @motion.wording} placeholder="That…"></textarea></label>
  <div class="columns">
    <label>
      "Majority needed"
      <select value={edit @motion.majority.threshold}>
        <option value="over_half">"More than half"</option>
        <option value="two_thirds">"At least two thirds"</option>
        <option value="three_quarters">"At least three quarters"</option>
        <option value="unanimous">"All"</option>
        <option value="percent">"Another percentage"</option>
      </select>
    </label>
    <label>
      "Out of"
      <select value={edit @motion.majority.basis}>
        <option value="votes_cast">"Shares voted for or against"</option>
        <option value="shares_voted">"Shares voted, with abstentions"</option>
        <option value="register">"All shares on the register"</option>
      </select>
    </label>
  </div>
  if @motion.majority.threshold.percent.is_on() {
    <Field
      label="At least (%)"
      inputmode="numeric"
      value={edit @motion.majority.threshold.percent}
      required
    />
  }
}
