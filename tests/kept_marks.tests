// Checks how a section that's marked `has_own_page` affects the pages that are kept.

import markup
import pagesets { Section }
import ./support/nine_entries { first_run, keeping, later_pages, nine, repacking, second_run }
import ./support/publishing { publish }
import ./support/sections { entries, entry, manual, marked, section }

test "a marked section's page has its own name, though a core begins on it" {
  second = second_run(marked(nine(), "d"))
  expect second.pages()
    == "index.html (m a b c), d.html (d), m-part-2.html (e f), m-part-3.html (g h i)"
  expect second.listed() == ["d: m-part-2.html#d -> d.html#d"]
  expect second.site().pages["m-part-2.html"].notices["d"] == "d.html#d"
}

test "once a mark is taken off, its page stays until a run repacks them" {
  second = second_run(marked(nine(), "d"))
  kept = second.then(nine(), keeping)
  expect kept.pages() == second.pages() and kept.moves.is_empty()

  repacked = second.then(nine(), repacking)
  expect repacked.pages() == first_run().pages()
  expect repacked.site().pages["d.html"].fallback == "m-part-2.html#d"
}

test "a new marked section doesn't join the next page, though there's room" {
  second = second_run(marked(manual("a b c x d e f g h i"), "x"), 601)
  expect second.pages() == "index.html (m a b c), x.html (x), {later_pages}"
  expect second.moves.is_empty()
}

test "a new marked section around older entries takes them to its own name" {
  root = section(
    "m",
    [],
    entries("a b c") + [Section { id: "w", title: "w", children: entries("d e f g h i") }],
  )
  expect second_run(marked(root, "w")).pages()
    == "index.html (m a b c), w.html (w d e f), m-part-3.html (g h i)"
}

// A marked section with the children `a` to `f`, after any entries that are named in `before`.
fn module(id: Str, intro_size: Int, before: Str = "") -> Section {
  intro = markup.any_html(".".repeat(intro_size))
  own = Section {
    id,
    title: id,
    body: [intro],
    children: entries("a b c d e f"),
    has_own_page: true,
  }

  section("m", [], entries(before) + [own])
}

const module_parts = "s-part-2.html (a b c), s-part-3.html (d e f)"

test "renaming a marked section moves no id on its later pages, though its first has room" {
  first = publish(module("s", 300), repacking)
  expect first.pages() == "index.html (m), s.html (s), {module_parts}"

  var root = module("t", 0)
  if each(false, true) { root.children[0].former_ids = ["s"] }
  second = first.then(root, keeping)
  expect second.pages() == "index.html (m), t.html (t), {module_parts}"
  expect second.moves.map(move => move.id) == ["s"]
}

test "moving an entry out of a marked section's first page moves no id on its later pages" {
  var root = module("s", 200)
  root.children[0].children.insert(0, entry("x"))
  first = publish(root, repacking)
  expect first.pages() == "index.html (m), s.html (s x), {module_parts}"
  expect first.then(module("s", 0, "x"), keeping).pages()
    == "index.html (m), x.html (x), s.html (s), {module_parts}"
}

test "a renamed marked section keeps the entries that shared its first page" {
  second = publish(module("s", 0), repacking).then(module("t", 0), keeping)
  expect second.pages() == "index.html (m), t.html (t a b c), s-part-2.html (d e f)"
}

test "a renamed marked section that was split, and now fits, is whole under its own name" {
  var root = module("s", 300)
  root.children[0].children = entries("a b")
  first = publish(root, repacking)
  expect first.pages() == "index.html (m), s.html (s), s-part-2.html (a b)"

  root.children[0] = Section { ..root.children[0], id: "t", body: [], former_ids: ["s"] }
  expect first.then(root, keeping).pages() == "index.html (m), t.html (t a b)"
}
