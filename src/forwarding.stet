// Works out where the addresses of earlier runs should lead now. Each `record` here already
// includes the current run.

import ./history { Record }
import ./layout { Layout, Location }
import ./naming { PageName }

// Where a visitor who asks for `id` is sent. There's no destination if the entry was removed.
pub data Forward { id: Text, destination: Destination? }

pub data Destination { location: Location, title: Text }

// Returns a forward for each id that has been on the page called `name`, and isn't there now.
pub fn forwards_from(name: PageName, layout: Layout, record: Record) -> List<Forward> {
  page = record.pages.get(name) else return []
  page.ids
    .filter(id => layout.location(id)?.path != name)
    .map(id => forward_for(id, layout, record))
}

// A page that was published, and that this run doesn't have. An address with no anchor goes to
// `fallback`, which is the section that the page belonged to.
pub data RetiredPage { name: PageName, fallback: Forward }

pub fn retired_pages(layout: Layout, record: Record) -> List<RetiredPage> {
  claim every i in 0..result.size {
    every j in 0..i { result[i].name != result[j].name }
  }

  claim every gone in result {
    every page in layout.pages { gone.name != page.name }
  }

  current = Set.of(layout.pages.map(page => page.name))
  var retired = List<RetiredPage>()
  for name, page in record.pages {
    invariant every gone in retired { not _rest.has(gone.name) }

    if not current.has(name) {
      retired.push(RetiredPage { name, fallback: forward_for(page.owner, layout, record) })
    }
  }

  retired
}

// This goes straight to where the entry is now, so forwards never form a chain or a loop.
fn forward_for(id: Str, layout: Layout, record: Record) -> Forward {
  latest = record.renamed.get(id) else id
  location = layout.location(latest) else return Forward { id, destination: none }
  title = layout.outline.pieces[layout.outline.positions[latest]].section.title
  Forward { id, destination: Destination { location, title } }
}
