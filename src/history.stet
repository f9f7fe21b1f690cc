// The location record, which one run leaves for the next. All the types that it saves are here.

import json { Json }
import ./naming { PageName, is_page_name }
import ./renames

// Every page that has been published, the latest id of each section that was renamed, and the last
// run's pages in reading order. It's empty for a first run, and older versions saved no `last_run`.
// src/renames.stet says how `renamed` and `displaced` decide where an old address leads.
pub type Record {
  internal pages: Map<PageName, Published>,
  internal renamed: Map<Text, Text> = Map(),
  internal displaced: Map<Text, List<Displaced>> = Map(),
  internal last_run: List<LastPage> = [],
} where every page in last_run { pages.has(page.name) }

// The section and the part that a page's name was made for. `owner` is the section's id, and its
// first page is part 1. When pages are kept, the page may have come to hold something else.
pub data Purpose { owner: Text, part: Int }

// A page as it's saved: the two fields of its purpose, and every id that has been on it. Anchors
// aren't saved, since they follow from the ids.
pub data Published { owner: Text, part: Int, ids: List<Text> }

pub fn Published.purpose(self) -> Purpose { Purpose { owner: @owner, part: @part } }

// The ids that were on a page in the last run, in reading order.
pub data LastPage { name: PageName, ids: List<Text> }

// One of an id's addresses: its anchor on a page, or just a page whose name was made for it.
pub type Address = anchor_on(path: Text) | page(path: Text)

// A renamed section's latest id, and the addresses that its former id had before the rename.
pub data Displaced { new_id: Text, addresses: Set<Address> }

Record is Json { is_saved = true }

pub fn Record.new() -> Record { Record { pages: Map() } }

// Whether any run has published a page at `path`.
pub fn Record.has_page(self, path: Str) -> Bool { is_page_name(path) and @pages.has(path) }

// Whether `id` has ever been on the page at `path`.
pub spec fn Record.has_address(self, path: Str, id: Str) -> Bool {
  is_page_name(path) and @pages.get(path) is some(page) and page.ids.has(id)
}

// Whether `id` was on the page at `path` in the last run.
pub spec fn Record.last_had(self, path: Str, id: Str) -> Bool {
  any page in @last_run { page.name == path and page.ids.has(id) }
}

pub spec fn Record.new_id_of(self, former: Str) -> [u8]? { (try @renamed.get(former)).bytes }

// Whether this has every page that `earlier` has, and every id that has been on each.
pub spec fn Record.keeps_addresses_of(self, earlier: Record) -> Bool {
  every name, page in earlier.pages { has_all(@pages, name, page.ids) }
}

spec fn has_all(pages: Map<PageName, Published>, name: PageName, ids: [Text]) -> Bool {
  pages.get(name) is some(page) and every id in ids { page.ids.has(id) }
}

// Returns the record as JSON, indented so that its changes can be read in version control.
pub fn Record.encode(self) -> Text { "{json.pretty(json.encode(self))}\n" }

// Reads what `encode` wrote. Don't fall back to a new Record if this fails, since all the old
// addresses would be lost.
pub fn Record.decode(saved: [u8]) -> Record fails json.Error { json.decode_saved<Record>(saved) }

// Returns the record with a run's pages added, and the `new_ids` of its former ids. No page is
// forgotten, so a name is never given to another section's page.
pub fn record_after(
  previous: Record,
  current: [(PageName, Published)],
  new_ids: Map<Text, Text> = Map(),
) -> Record {
  claim result.keeps_addresses_of(previous)
  claim renames.are_kept(previous, result, new_ids)
  claim every (name, page) in current {
    every id in page.ids { result.has_address(name, id) }
  }

  claim every name, _ in result.pages {
    previous.pages.has(name) or any entry in current { entry.0 == name }
  }

  claim every former, id in new_ids { result.renamed.get(former) == id }

  claim result.last_run.size == current.size
  claim every at, (name, page) in current {
    result.last_run[at].name == name and result.last_run[at].ids == page.ids
  }

  // An id that's in use again means the entry that has it now.
  claim every (_, page) in current {
    every id in page.ids { new_ids.has(id) or not result.renamed.has(id) }
  }

  var pages = previous.pages
  for at, (name, page) in current {
    invariant every entry in current[..at] { has_all(pages, entry.0, entry.1.ids) }

    pages[name] = Published { ..page, ids: merged(pages.get(name)?.ids else [], page.ids) }
  }

  in_use = Set.of(current.flat_map(((_, page)) => page.ids))
  last_run = current.map(((name, page)) => LastPage { name, ids: page.ids })
  renamed = renames.renamed_after(previous, new_ids, in_use)
  displaced = renames.displaced_after(previous, new_ids, renamed)
  Record { pages, renamed, displaced, last_run }
}

fn merged(earlier: [Text], later: [Text]) -> List<Text> {
  claim every id in earlier { result.has(id) }
  claim every id in later { result.has(id) }

  var ids = Set.of(earlier)
  ids.extend(later)
  ids.keys()
}
