// Checks which name a page gets, and that it keeps it from run to run.

import pagesets { Options, Record, Section }
import random
import ./support/publishing { one_each, publish }
import ./support/sections { flat, manual, marked, section }
import ./support/trees

test "a page keeps its path when a namesake is put before it" {
  first = publish(flat(["list"]), one_each)
  second = publish(flat(["List", "list"]), one_each, first.record)
  expect second.locations["list"].path == "list.html"
  expect second.locations["List"].path == "list-2.html"
}

test "a removed page's path isn't given to another section, and is there if it comes back" {
  first = publish(flat(["list"]), one_each)
  second = publish(flat(["List"]), one_each, first.record)
  third = publish(flat(["list"]), one_each, second.record)
  expect second.locations["List"].path == "list-2.html"
  expect third.locations["list"].path == "list.html"
}

test "the first page belongs to whichever section is the root" {
  first = publish(flat(["b"], "a"), one_each)
  second = publish(flat(["a"], "b"), one_each, first.record)
  third = publish(flat(["b"], "a"), one_each, second.record)
  expect second.locations["b"].path == "index.html" and second.locations["a"].path == "a.html"
  expect third.locations == first.locations
}

fn with_two_blocks(id: Str) -> Section {
  Section { id, title: id, body: ["<p id='{id}1'>x</p>", "<p id='{id}2'>x</p>"] }
}

test "the parts of namesakes keep their names when the two change places" {
  options = Options { page_size: 0, keep_pages: each(false, true) }
  (upper, lower) = (with_two_blocks("B"), with_two_blocks("b"))
  first = publish(section("m", [], [upper, lower]), options)
  expect first.pages()
    == "index.html (m), b.html (B B1), b-part-2.html (B2), b-2.html (b b1), b-part-2-2.html (b2)"
  expect first.then(section("m", [], [lower, upper]), options).locations == first.locations
}

test "a marked section chooses its name before an earlier page does" {
  (root, options) =
    (marked(manual("a Array array"), "a array"), Options { keep_pages: each(false, true) })
  first = publish(root, options)
  expect first.pages() == "index.html (m), a.html (a), array-2.html (Array), array.html (array)"
  expect first.then(root, options).moves.is_empty()
}

test "a marked section doesn't take a name that has been published" {
  first = publish(marked(manual("a Array"), "a"))
  expect first.pages() == "index.html (m), a.html (a), array.html (Array)"

  root = marked(manual("a Array array"), "a array")
  expect first.then(root, Options { keep_pages: each(false, true) }).pages()
    == "index.html (m), a.html (a), array.html (Array), array-2.html (array)"
}

// Returns the marked sections below `section` that aren't inside an indivisible one.
fn marked_below(section: Section) -> List<Section> {
  if section.is_indivisible { return [] }
  section.children.flat_map(child => [child].filter(own => own.has_own_page) + marked_below(child))
}

test "marked sections have the names that they would have if there were no other pages" (
  seed: u64,
) {
  var rng = random.new(seed)
  var entries = trees.random_entries(edit rng), record = Record()
  for _ in 0..3 {
    for edit entry in entries { entry.has_own_page = rng.below(3) == 0 }
    root = trees.tree_of(entries, edit rng)
    options = Options {
      page_size: [0, 800, 1_000_000][rng.below(3)],
      keep_pages: rng.below(2) == 0,
    }

    set = publish(root, options, record)

    children = marked_below(root).map(section => Section { id: section.id, title: section.title })
    alone = publish(
      Section { id: root.id, title: root.title, children },
      Options { page_size: 0 },
      record,
    )

    for id, location in alone.locations { expect set.locations[id] == location }

    record = set.record
    trees.revise(edit entries, edit rng)
  }
}
