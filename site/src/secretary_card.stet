// The secretary's buttons for a meeting as a whole.
import calls
import router
import widgets/dialog
import ../../src/drafting
import ../../src/meetings { Papers }

pub view SecretaryCard(papers: Papers) {
  if papers.stage is :draft { <DraftControls papers={papers}/> }
}

view DraftControls(papers: Papers) {
  live decision = calls.deciding_on(papers.revision)

  action delete() {
    skip if running

    detail = "Its resolutions and its register go with it."
    if await dialog.confirm("Delete this draft?", detail, accept: "Delete", is_destructive: true) {
      await Server.drafting.delete(papers.id, @decision.seen)
      router.push("/")
    }
  }

  <section class="card stack">
    <h2>"Preparing the meeting"</h2>
    <div class="row">
      <a class="button" href="/meetings/{papers.id}/details">"Edit details"</a>
      <button class="ghost" on.click={delete()}>"Delete draft"</button>
    </div>
  </section>
}
