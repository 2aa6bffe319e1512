// Where a holder names their proxy, or removes them.
import avatar { Avatar }
import calls { Seen }
import widgets/combobox
import widgets/dialog
import ../../src/meetings { Papers }
import ../../src/proxies { Hindrance }
import ../../src/voting { BallotPaper }
import ./holders { name_of, proxy_options }
import ./repeats

pub view ProxyCard(papers: Papers, ballot: BallotPaper, hindrance: Hindrance?) {
  // The holder's choice stands whatever a form says, so a change of form mustn't stop it.
  live named_online = if ballot.is_proxy_from_form { none } else { ballot.proxy_id }
  live decision = calls.deciding_on(@named_online)

  fn appoint(seen: Seen<Text?>, proxy_id: Text?) {
    await repeats.save(
      "{papers.id} proxy",
      () => await Server.proxies.appoint(papers.id, seen, proxy_id),
      _ => (await Server.voting.my_ballot(papers.id))?.proxy_id == proxy_id,
    )
  }

  action remove(name: Text) {
    skip if running

    detail = "Any votes that they cast for you will no longer count. Your own votes stay."
    if await dialog.confirm("Remove {name} as your proxy?", detail, accept: "Remove") {
      await appoint(@decision.seen, none)
    }
  }

  <section class="card stack" id="proxy">
    if ballot.proxy_id is some(proxy_id) {
      name = name_of(papers, proxy_id)
      <h2>"Your proxy"</h2>
      <p class="person"><Avatar name={name}/><strong>{name}</strong></p>
      if ballot.is_proxy_from_form { <p>"Named on your paper form."</p> }
      if hindrance is some(reason) {
        <p class="alert warning">{warning(reason)}</p>
      } else {
        <p class="muted">"They decide only where you haven't voted. Your own vote always wins."</p>
      }
      <button on.click={remove(name)}>"Remove proxy"</button>
    } else {
      <h2>"Can't take part?"</h2>
      <p class="muted">
        "Name another holder as your proxy. They'll see any votes that you make, and decide the rest for you."
      </p>
      <form on.submit={await appoint(@decision.seen, form)}>
        <HolderPicker papers={papers} except_id={ballot.holder_id}/>
        <button>"Appoint proxy"</button>
      </form>
    }
  </section>
}

table warning(reason: Hindrance) -> Str {
  :disabled   => "Their account has been disabled, so they can't vote for you."
  :not_joined => "Until they accept their invitation, they can't vote for you."
}

view HolderPicker(papers: Papers, except_id: Text) {
  var search = ""
  live matches = proxy_options(papers, except_id, @search)

  <combobox.SearchableSelect
    name="proxy_id"
    aria-label="Proxy"
    placeholder="Choose a holder"
    required
    options={@matches}
    on.search={@search = value}
  />
}
