// The location record, which one run leaves for the next.

import json { Json }
import ./naming { PageName, is_page_name }

// Every page that has been published, and the latest id of each section that was renamed. It's
// empty for a first run.
pub type Record {
  internal pages: Map<PageName, Published>,
  internal renamed: Map<Text, Text> = Map(),
}

// The section and the part that a page's name stands for, and every id that has been on that page.
// Anchors aren't saved, since they follow from the ids.
pub data Published { owner: Text, part: Int, ids: List<Text> }

Record is Json { is_saved = true }

pub fn Record.new() -> Record { Record { pages: Map() } }

// Whether any run has published a page at `path`.
pub fn Record.has_page(self, path: Str) -> Bool { is_page_name(path) and @pages.has(path) }

// Returns the record as JSON, indented so that its changes can be read in version control.
pub fn Record.encode(self) -> Text { "{json.pretty(json.encode(self))}\n" }

// Reads what `encode` wrote. Don't fall back to a new Record if this fails, since all the old
// addresses would be lost.
pub fn Record.decode(saved: [u8]) -> Record fails json.Error { json.decode_saved<Record>(saved) }

// Returns the record with a run's pages and renames added. No page is forgotten, so a name is never
// given to another section's page.
pub fn record_after(
  previous: Record,
  current: [(PageName, Published)],
  renames: Map<Text, Text> = Map(),
) -> Record {
  var pages = previous.pages
  for (name, page) in current {
    var ids = Set.of(previous.pages.get(name)?.ids else [])
    ids.extend(page.ids)
    pages[name] = Published { ..page, ids: ids.keys() }
  }

  // An id that's in use again means the entry that has it now.
  in_use = Set.of(current.flat_map(((_, page)) => page.ids))
  var renamed = Map<Text, Text>()
  for former, id in previous.renamed {
    if not in_use.has(former) { renamed[former] = renames.get(id) else id }
  }

  for former, id in renames { renamed[former] = id }
  Record { pages, renamed }
}
