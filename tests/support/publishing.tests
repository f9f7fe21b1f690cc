// Runs the package, and gives the tests short ways to look at what it returns.

import pagesets { File, Location, Move, Options, PageSet, Record, Section }
import ./reader { Site }

// A PageSet, as a type that can have these methods.
pub data Release {
  files: List<File>,
  locations: Map<Text, Location>,
  record: Record,
  moves: List<Move>,
}

pub const one_each = Options { page_size: 0 }

pub fn publish(
  root: Section,
  options: Options = Options {},
  previous: Record = Record(),
) -> Release {
  PageSet { files, locations, record, moves } = pagesets.build(root, previous, options)
  Release { files, locations, record, moves }
}

// Returns what a tree is refused for, or "" if it's accepted.
pub fn refusal_of(root: Section, options: Options = Options {}) -> Text {
  _ = publish(root, options) catch refused { return "{refused}" }
  ""
}

// Makes the next run, from this one's record as it would be saved and read back.
pub fn Release.then(self, root: Section, options: Options = Options {}) -> Release {
  publish(root, options, Record.decode(@record.encode()))
}

pub fn Release.contents(self, path: Str) -> Text {
  @files.first_where(file => file.path == path)?.contents else panic("no file is called {path}")
}

pub fn Release.site(self) -> Site { reader.open(@files) }

// Returns each page's path and ids, in reading order.
pub fn Release.ids_by_page(self) -> List<(Text, List<Text>)> {
  site = @site()
  site.walk().map(path => (path, site.pages[path].anchors.keys()))
}

// The same as one text, such as "index.html (m a), b.html (b)".
pub fn Release.pages(self) -> Text {
  @ids_by_page().map(((path, ids)) => "{path} ({ids.join(" ")})").join(", ")
}

pub fn Release.listed(self) -> List<Text> {
  @moves.map(move => "{move.id}: {move.from.href()} -> {move.to?.href() else "removed"}")
}
