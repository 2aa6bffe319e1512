// Finding holders in a meeting's papers.
import locale
import text_search
import widgets/combobox
import ../../src/meetings { Holder, Papers }

pub fn name_of(papers: Papers, holder_id: Str) -> Text {
  papers.holders.first_where(it => it.id == holder_id)?.holding.name else ""
}

pub fn possible_proxies(papers: Papers, holder_id: Str) -> List<Holder> {
  papers.holders.filter(it => it.id != holder_id and not it.is_on_paper)
}

// The possible proxies whose names match a search, in order, for a field to offer.
pub fn proxy_options(papers: Papers, holder_id: Str, search: Str) -> List<combobox.Option> {
  var options = possible_proxies(papers, holder_id)
    .filter(it => text_search.contains(it.holding.name, search))
    .map(it => combobox.Option { value: it.id, label: it.holding.name })
  locale.sort_by(edit options, it => it.label)
  options
}
