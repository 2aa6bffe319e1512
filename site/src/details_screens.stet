// The secretary's forms for starting a meeting, and for changing a draft's details.
import calls { Edit }
import editing { Draft }
import router
import ../../src/drafting
import ../../src/meeting { Details }
import ../../src/meetings
import ./closing_time_field { ClosingTimeField }
import ./layout { Field, Shell }
import ./repeats

view NewMeeting() at "/new-meeting" in Shell {
  var draft = Draft<Details>.blank()

  fn create(details: Details) -> Text {
    await repeats.save(
      "create {details.title}",
      () => await Server.drafting.create(details),
      id => (await Server.meetings.list()).any(it => it.id == id and it.details == details),
    )
  }

  <title>"New meeting"</title>
  <hgroup>
    <h1>"New meeting"</h1>
    <p>"It stays a draft, which holders can't see, until you open the voting."</p>
  </hgroup>
  <form
    class="card long-form"
    edits={edit @draft}
    key={1}
    on.submit={
      id = await create(form)
      router.push("/meetings/{id}")
    }
  >
    <DetailsFields details={edit @draft}/>
    <footer>
      <button class="primary">"Create draft"</button>
      <button type="button" on.click={router.push("/")}>"Cancel"</button>
    </footer>
  </form>
}

view EditDetails(id: Text) at "/meetings/{id}/details" in Shell {
  live papers = await Server.meetings.papers(id)
  var draft = Draft.of(@papers.details)

  fn save(change: Edit<Details>) {
    typed = @draft.value()
    await repeats.save_at(
      id,
      "details",
      () => await Server.drafting.update(id, change),
      latest => latest.details == typed,
    )
  }

  <title>"Meeting details"</title>
  <h1>"Meeting details"</h1>
  <form
    class="card long-form"
    edits={edit @draft}
    key={id}
    on.submit={
      await save(form)
      router.push("/meetings/{id}")
    }
  >
    <DetailsFields details={edit @draft}/>
    <footer>
      <button class="primary">"Save"</button>
      <button type="button" on.click={router.push("/meetings/{id}")}>"Cancel"</button>
    </footer>
  </form>
}

view DetailsFields(edit details: Draft<Details>) {
  <Field label="Title" value={edit @details.title} placeholder="Annual General Meeting" required/>
  <label>
    "Notice to holders"
    <textarea
      value={edit @details.notice}
      placeholder="Where and when the meeting is held, and anything else that they should know"
    ></textarea>
  </label>
  <div class="columns">
    <ClosingTimeField closes_at={edit @details.closes_at}/>
    <Field label="Quorum (% of shares)" inputmode="numeric" value={edit @details.quorum} required/>
  </div>
  <p class="muted">
    "The time is in your own time zone. Unless at least the quorum takes part, nothing passes."
  </p>
}
