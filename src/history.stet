// The location record, which one run leaves for the next.

import json { Json }
import ./naming { PageName, is_page_name }

// Every page that has been published, the latest id of each section that was renamed, and the last
// run's pages in reading order. It's empty for a first run, and older versions saved no `last_run`.
// A rename moves from `renamed` to the end of its former id's list in `displaced` when something
// else takes that id.
pub type Record {
  internal pages: Map<PageName, Published>,
  internal renamed: Map<Text, Text> = Map(),
  internal displaced: Map<Text, List<Displaced>> = Map(),
  internal last_run: List<LastPage> = [],
} where every page in last_run { pages.has(page.name) }

// The section and the part that a page's name was made for. `owner` is the section's id, and its
// first page is part 1. When pages are kept, the page may have come to hold something else.
pub data Purpose { owner: Text, part: Int }

// A page as it's saved: the two fields of its purpose, and every id that has been on it. Anchors
// aren't saved, since they follow from the ids.
pub data Published { owner: Text, part: Int, ids: List<Text> }

pub fn Published.purpose(self) -> Purpose { Purpose { owner: @owner, part: @part } }

// The ids that were on a page in the last run, in reading order.
pub data LastPage { name: PageName, ids: List<Text> }

// One of an id's addresses: its anchor on a page, or just a page whose name was made for it.
pub type Address = anchor_on(path: Text) | page(path: Text)

// A renamed section's latest id, and the addresses that its former id had before the rename.
pub data Displaced { new_id: Text, addresses: Set<Address> }

Record is Json { is_saved = true }

pub fn Record.new() -> Record { Record { pages: Map() } }

// Whether any run has published a page at `path`.
pub fn Record.has_page(self, path: Str) -> Bool { is_page_name(path) and @pages.has(path) }

// Whether `id` has ever been on the page at `path`.
pub spec fn Record.has_address(self, path: Str, id: Str) -> Bool {
  is_page_name(path) and @pages.get(path) is some(page) and page.ids.has(id)
}

// Whether `id` was on the page at `path` in the last run.
pub spec fn Record.last_had(self, path: Str, id: Str) -> Bool {
  any page in @last_run { page.name == path and page.ids.has(id) }
}

pub spec fn Record.new_id_of(self, former: Str) -> [u8]? { (try @renamed.get(former)).bytes }

// Whether this has every page that `earlier` has, and every id that has been on each.
pub spec fn Record.keeps_addresses_of(self, earlier: Record) -> Bool {
  every name, page in earlier.pages { has_all(@pages, name, page.ids) }
}

spec fn has_all(pages: Map<PageName, Published>, name: PageName, ids: [Text]) -> Bool {
  pages.get(name) is some(page) and every id in ids { page.ids.has(id) }
}

spec fn Record.is_address_of(self, id: Text, address: Address) -> Bool {
  match address {
    :anchor_on(path) => any name, page in @pages { name == path and page.ids.has(id) }
    :page(path) => any name, page in @pages { name == path and page.owner == id }
  }
}

// Whether the section that's now `id` was renamed from `former`, and so has a right to `address`.
internal spec fn Record.has_rename(self, former: Text, address: Address, id: Text) -> Bool {
  @renamed.get(former) == id or is_among(@displaced, former, address, id)
}

spec fn is_among(
  displaced: Map<Text, List<Displaced>>,
  former: Text,
  address: Address,
  id: Text,
) -> Bool {
  displaced.get(former) is some(earlier)
    and any own in earlier { own.new_id == id and own.addresses.has(address) }
}

// Whether this has every rename that `earlier` has, under any new id that `renames` gives. A
// section that has gone back to its former id needs none.
internal spec fn Record.keeps_renames_of(self, earlier: Record, renames: Map<Text, Text>) -> Bool {
  every former: Text {
    every address: Address {
      every id: Text {
        if earlier.is_address_of(former, address) and earlier.has_rename(former, address, id) {
          (renames.get(id) else id) == former
            or @has_rename(former, address, renames.get(id) else id)
        }
      }
    }
  }
}

// Returns the record as JSON, indented so that its changes can be read in version control.
pub fn Record.encode(self) -> Text { "{json.pretty(json.encode(self))}\n" }

// Reads what `encode` wrote. Don't fall back to a new Record if this fails, since all the old
// addresses would be lost.
pub fn Record.decode(saved: [u8]) -> Record fails json.Error { json.decode_saved<Record>(saved) }

// Returns the record with a run's pages and renames added. No page is forgotten, so a name is never
// given to another section's page.
pub fn record_after(
  previous: Record,
  current: [(PageName, Published)],
  renames: Map<Text, Text> = Map(),
) -> Record {
  claim result.keeps_addresses_of(previous)
  claim result.keeps_renames_of(previous, renames)
  claim every (name, page) in current {
    every id in page.ids { result.has_address(name, id) }
  }

  claim every name, _ in result.pages {
    previous.pages.has(name) or any entry in current { entry.0 == name }
  }

  claim every former, id in renames { result.renamed.get(former) == id }

  claim result.last_run.size == current.size
  claim every at, (name, page) in current {
    result.last_run[at].name == name and result.last_run[at].ids == page.ids
  }

  // An id that's in use again means the entry that has it now.
  claim every (_, page) in current {
    every id in page.ids { renames.has(id) or not result.renamed.has(id) }
  }

  var pages = previous.pages
  for at, (name, page) in current {
    invariant every entry in current[..at] { has_all(pages, entry.0, entry.1.ids) }

    pages[name] = Published { ..page, ids: merged(pages.get(name)?.ids else [], page.ids) }
  }

  in_use = Set.of(current.flat_map(((_, page)) => page.ids))
  last_run = current.map(((name, page)) => LastPage { name, ids: page.ids })
  renamed = renames_after(previous.renamed, renames, in_use)
  Record { pages, renamed, displaced: displaced_after(previous, renames, renamed), last_run }
}

fn merged(earlier: [Text], later: [Text]) -> List<Text> {
  claim every id in earlier { result.has(id) }
  claim every id in later { result.has(id) }

  var ids = Set.of(earlier)
  ids.extend(later)
  ids.keys()
}

fn renames_after(
  earlier: Map<Text, Text>,
  renames: Map<Text, Text>,
  in_use: Set<Text>,
) -> Map<Text, Text> {
  claim every former, id in renames { result.get(former) == id }
  claim every former, _ in earlier { result.has(former) or in_use.has(former) }
  claim every former, _ in result { renames.has(former) or not in_use.has(former) }

  var renamed = Map<Text, Text>()
  for former, id in earlier {
    if not in_use.has(former) { renamed[former] = renames.get(id) else id }
  }

  for former, id in renames { renamed[former] = id }
  renamed
}

// Applies this run's `renames` to those that were displaced, and adds each of the previous record's
// that's no longer in `renamed`, unless its section has gone back to that former id.
fn displaced_after(
  previous: Record,
  renames: Map<Text, Text>,
  renamed: Map<Text, Text>,
) -> Map<Text, List<Displaced>> {
  claim carries_on(result, previous.displaced, renames)
  claim every former, id in previous.renamed {
    every address: Address {
      if previous.is_address_of(former, address)
          and renamed.get(former) != (renames.get(id) else id)
          and former != (renames.get(id) else id) {
        is_among(result, former, address, renames.get(id) else id)
      }
    }
  }

  var displaced = Map<Text, List<Displaced>>()
  for former, earlier in previous.displaced {
    displaced[former] =
      earlier.map(own => Displaced { ..own, new_id: renames.get(own.new_id) else own.new_id })
  }

  var lost = Map<Text, Text>()
  for former, id in previous.renamed {
    new_id = renames.get(id) else id
    if renamed.get(former) != new_id and new_id != former { lost[former] = new_id }
  }

  prove every former, id in previous.renamed {
    if renamed.get(former) != (renames.get(id) else id) and former != (renames.get(id) else id) {
      lost.get(former) == (renames.get(id) else id)
    }
  }

  addresses = previous.addresses_of(lost.keys())
  for former, new_id in lost {
    invariant carries_on(displaced, previous.displaced, renames)
    invariant every done, id in lost {
      _rest.has(done)
        or (displaced.get(done)?.last() is some(own)
          and own.new_id == id
          and identical(own.addresses, addresses[done]))
    }

    displaced.get_or_insert(former, []).push(Displaced { new_id, addresses: addresses[former] })
  }

  displaced
}

// Whether each list in `displaced` begins with the one in `before`, with `renames` applied.
spec fn carries_on(
  displaced: Map<Text, List<Displaced>>,
  before: Map<Text, List<Displaced>>,
  renames: Map<Text, Text>,
) -> Bool {
  every former, earlier in before {
    displaced.get(former) is some(later)
      and later.size >= earlier.size
      and every at, own in earlier {
        later[at].new_id == (renames.get(own.new_id) else own.new_id)
          and identical(later[at].addresses, own.addresses)
      }
  }
}

// Returns every address that each of `ids` has had.
fn Record.addresses_of(self, ids: [Text]) -> Map<Text, Set<Address>> {
  claim every id in ids { result.has(id) }
  claim every path, page in @pages { has_addresses(result, path, page.owner, page.ids) }

  var found = Map.of(ids, id => (id, Set<Address>()))
  for path, page in @pages {
    invariant every id in ids { found.has(id) }
    invariant every name, own in @pages {
      _rest.has(name) or has_addresses(found, name, own.owner, own.ids)
    }

    add_addresses(edit found, path, page)
  }

  found
}

// Adds one page's addresses, for just the ids that are in `found`.
fn add_addresses(edit found: Map<Text, Set<Address>>, path: Text, page: Published) {
  claim has_addresses(found, path, page.owner, page.ids)
  claim has_grown(found, old found)

  if edit found.get(page.owner) is some(own) { own.add(:page(path)) }
  for at, id in page.ids {
    invariant has_addresses(found, path, page.owner, page.ids[..at])
    invariant has_grown(found, old found)

    if edit found.get(id) is some(own) { own.add(:anchor_on(path)) }
  }
}

spec fn has_addresses(
  found: Map<Text, Set<Address>>,
  path: Text,
  owner: Text,
  ids: [Text],
) -> Bool {
  (if found.get(owner) is some(own) { own.has(:page(path)) }) and every id in ids {
    if found.get(id) is some(own) { own.has(:anchor_on(path)) }
  }
}

spec fn has_grown(found: Map<Text, Set<Address>>, before: Map<Text, Set<Address>>) -> Bool {
  (every id, _ in found { before.has(id) }) and every id, earlier in before {
    found.get(id) is some(own) and every address in earlier { own.has(address) }
  }
}
