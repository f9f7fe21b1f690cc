// Follows a small manual from one release to the next, to see where its pages end and what moves.

import markup
import pagesets { Options, PageSet, Record, Section }
import ./reader

const repacking = Options { page_size: 301 }

// With its title, this has a size of 100.
fn entry(id: Str) -> Section {
  Section { id, title: id, body: [markup.any_html(".".repeat(99))] }
}

fn entries(ids: Str) -> List<Section> { ids.words().map(id => entry(id)) }

fn root_of(children: List<Section>) -> Section { Section { id: "m", title: "m", children } }

fn manual(ids: Str) -> Section { root_of(entries(ids)) }

fn first_run(options: Options = repacking) -> PageSet {
  pagesets.build(manual("a b c d e f g h i"), Record(), options)
}

// Builds the next release, from this one's record as it would be saved and read back.
fn PageSet.then(self, root: Section, options: Options) -> PageSet {
  pagesets.build(root, Record.decode(@record.encode()), options)
}

// Returns each page's path and ids, in reading order.
fn PageSet.pages(self) -> Text {
  site = reader.open(self)
  site.walk().map(path => "{path} ({site.pages[path].anchors.keys().join(" ")})").join(", ")
}

fn PageSet.listed(self) -> List<Text> {
  @moves.map(move => "{move.id}: {move.from.href()} -> {move.to?.href() else "removed"}")
}

test "a first run lists nothing" {
  first = first_run()
  expect first.pages() == "index.html (m a b c), m-part-2.html (d e f), m-part-3.html (g h i)"
  expect first.moves.is_empty()
}

test "the ids that a new entry pushes along are listed, but not the new one" {
  expect first_run().then(manual("a x b c d e f g h i"), repacking).listed() == [
    "c: index.html#c -> m-part-2.html#c",
    "f: m-part-2.html#f -> m-part-3.html#f",
    "i: m-part-3.html#i -> i.html#i",
  ]
}

test "a removal or a rename is listed in the last run's order, and only once" {
  z = Section { ..entry("z"), former_ids: ["b"] }
  root = root_of(entries("i a") + [z] + entries("d e f g h"))
  second = first_run().then(root, repacking)
  expect second.listed() == [
    "b: index.html#b -> index.html#z",
    "c: index.html#c -> removed",
    "i: m-part-3.html#i -> index.html#i",
  ]

  expect second.then(root, repacking).moves.is_empty()
}

test "a move has the id as it's written, and its addresses have the anchor" {
  second = pagesets.build(manual("a|b"), Record()).then(manual("a|b"), Options { page_size: 0 })
  expect second.listed() == ["a|b: index.html#a~7cb -> a-b.html#a~7cb"]
}

// The first run's record, as it was saved before moves were listed.
const older_record = `{"pages":{"index.html":{"owner":"m","part":1,"ids":["m","a","b","c"]},`
  + `"m-part-2.html":{"owner":"m","part":2,"ids":["d","e","f"]},`
  + `"m-part-3.html":{"owner":"m","part":3,"ids":["g","h","i"]}},"renamed":{}}`

test "an older record still forwards, and lists nothing" {
  second = pagesets.build(manual("a x b c d e f g h i"), Record.decode(older_record), repacking)
  expect second.moves.is_empty()
  expect reader.open(second).pages["index.html"].notices["c"] == "m-part-2.html#c"
}
