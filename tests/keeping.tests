// Checks kept pages and the list of moves on random trees, over several releases.

import pagesets { Options, PageSet, Record }
import ./drafts { Draft }
import ./model { Page }
import ./reader

// Reads the pages back from the files.
fn pages_in(set: PageSet) -> List<Page> {
  site = reader.open(set)
  site.walk().map(name => Page { name, ids: site.pages[name].anchors.keys() })
}

fn Draft.new_page_size(edit self) -> Size { Size([0, 150, 250, 250, 400, 1_000][@rng.below(6)]) }

// Returns a line for each id of the last run that isn't where it was.
fn expected_moves(last_run: [Page], pages: [Page], draft: Draft) -> List<Text> {
  var lines = List<Text>()
  for old_page in last_run {
    for id in old_page.ids {
      now = draft.lines.first_where(line => line.former_ids.has(id))?.id else id
      address = pages.first_where(page => page.ids.has(now)).map(page => "{page.name}#{now}")
      old_address = "{old_page.name}#{id}"
      if address != old_address { lines.push("{id} {old_address} {address else "removed"}") }
    }
  }

  lines
}

test "the pages, their names and the moves are those of a slow model" (seed: u64) {
  var draft = drafts.random_draft(seed), record = Record(), last_run = List<Page>()
  var page_size = draft.new_page_size()
  for _ in 0..6 {
    keep_pages = draft.rng.below(5) > 0
    set = pagesets.build(draft.tree(), record, Options { page_size, keep_pages })
    pages = pages_in(set)
    expect pages
      == model.pages_of(draft.tree(), page_size, if keep_pages { last_run[..] } else { [] })
    expect set.moves.map(move => "{move.id} {move.from.href()} {move.to?.href() else "removed"}")
      == expected_moves(last_run, pages, draft)

    record = Record.decode(set.record.encode())
    last_run = pages
    draft.revise()
    if draft.rng.below(4) == 0 { page_size = draft.new_page_size() }
  }
}
