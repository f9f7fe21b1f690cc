// Works out where the addresses of earlier runs should lead now. Each `record` here already
// includes the current run.

import ./history { Address, Record }
import ./layout { Layout, Location }
import ./naming { PageName }
import ./renames

// Where a visitor who asks for `id` is sent. There's no destination if the entry was removed.
pub data Forward { id: Text, destination: Destination? }

pub data Destination { location: Location, title: Text }

pub spec fn Forward.href(self) -> [u8]? {
  location = (try @destination).location
  location.path.bytes + "#" + location.anchor.bytes
}

// Where one of `id`'s addresses leads now, unless its entry was removed.
pub spec fn href_now(id: Str, address: Address, layout: Layout, record: Record) -> [u8]? {
  latest = try renames.id_now(id, address, layout.outline.positions, record)
  position = try layout.outline.positions.get(latest)
  layout.pages[layout.page_numbers[position]].name.bytes + "#" + naming.anchor_of(latest)
}

pub spec fn is_on(name: Str, id: Str, layout: Layout) -> Bool {
  layout.outline.positions.get(id) is some(position)
    and layout.pages[layout.page_numbers[position]].name == name
}

// Returns a forward for each id that has been on the page called `name`, and isn't there now.
pub fn forwards_from(name: PageName, layout: Layout, record: Record) -> List<Forward> {
  claim every forward in result {
    forward.href() == href_now(forward.id, :anchor_on(name), layout, record)
      and not is_on(name, forward.id, layout)
  }

  claim every id in record.pages.get(name)?.ids else [] {
    is_on(name, id, layout) or any forward in result { forward.id == id }
  }

  page = record.pages.get(name) else return []
  address = Address.anchor_on(name)
  page.ids
    .filter(id => layout.location(id)?.path != name)
    .map(id => forward_for(id, address, layout, record))
}

// A page that was published, and that this run doesn't have. An address with no anchor goes to
// `fallback`, which is the section that the page belonged to.
pub data RetiredPage { name: PageName, fallback: Forward }

pub fn retired_pages(layout: Layout, record: Record) -> List<RetiredPage> {
  claim every i in 0..result.size {
    every j in 0..i { result[i].name != result[j].name }
  }

  claim every gone in result {
    every page in layout.pages { gone.name != page.name }
  }

  claim every name, _ in record.pages {
    (any page in layout.pages { page.name == name }) or any gone in result { gone.name == name }
  }

  claim every gone in result {
    record.pages.get(gone.name)?.owner == gone.fallback.id
      and gone.fallback.href() == href_now(gone.fallback.id, :page(gone.name), layout, record)
  }

  current = Set.of(layout.pages.map(page => page.name))
  var retired = List<RetiredPage>()
  for name, page in record.pages {
    invariant every gone in retired { not _rest.has(gone.name) }

    if not current.has(name) {
      fallback = forward_for(page.owner, :page(name), layout, record)
      retired.push(RetiredPage { name, fallback })
    }
  }

  retired
}

// An id of the last run, the address that it had then, and the one that its entry has now. There's
// no new one if the entry was removed.
pub data Move { id: Text, from: Location, to: Location? }

pub spec fn Move.href(self) -> [u8]? {
  location = try @to
  location.path.bytes + "#" + location.anchor.bytes
}

// Returns a move for each id of the last run that's no longer at its address, in that run's order.
pub fn moves_since(previous: Record, layout: Layout, record: Record) -> List<Move> {
  claim are_moves_since(result, previous, layout, record)

  previous.last_run.flat_map(page => {
    address = Address.anchor_on(page.name)
    page.ids.filter(id => layout.location(id)?.path != page.name).map(id => Move {
      id,
      from: Location { path: page.name, anchor: naming.anchor_for(id) },
      to: forward_for(id, address, layout, record).destination?.location,
    })
  })
}

pub spec fn are_moves_since(
  moves: [Move],
  previous: Record,
  layout: Layout,
  record: Record,
) -> Bool {
  (every page in previous.last_run {
    every id in page.ids {
      is_on(page.name, id, layout)
        or any move in moves { move.id == id and move.from.path == page.name }
    }
  })
    and every move in moves {
      previous.last_had(move.from.path, move.id)
        and move.from.anchor == naming.anchor_of(move.id)
        and not is_on(move.from.path, move.id, layout)
        and move.href() == href_now(move.id, :anchor_on(move.from.path), layout, record)
    }
}

// This goes straight to where the entry is now, so forwards never form a chain or a loop.
fn forward_for(id: Str, address: Address, layout: Layout, record: Record) -> Forward {
  claim result.id == id and result.href() == href_now(id, address, layout, record)

  latest = renames.id_now(id, address, layout.outline.positions, record)
    else return Forward { id, destination: none }
  location = layout.location(latest) else panic("that id is in the tree")
  title = layout.outline.pieces[layout.outline.positions[latest]].section.title
  Forward { id, destination: Destination { location, title } }
}
