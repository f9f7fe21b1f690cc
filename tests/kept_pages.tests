// Checks where kept pages end, and which names they keep, from one run to the next.

import markup
import pagesets { Options, Refused, Section }
import ./support/nine_entries { first_run, keeping, later_pages, nine, repacking, second_run }
import ./support/publishing { publish }
import ./support/sections { entries, entry, manual, section }

test "what overflows a kept page gets a new one, until a run repacks them" {
  root = manual("a x b c d e f g h i")
  second = second_run(root)
  expect second.pages() == "index.html (m a x b), c.html (c), {later_pages}"
  expect second.listed() == ["c: index.html#c -> c.html#c"]

  again = second.then(root, keeping)
  expect again.files == second.files and again.moves.is_empty()

  repacked = second.then(root, repacking)
  expect repacked.pages()
    == "index.html (m a x b), m-part-2.html (c d e), m-part-3.html (f g h), i.html (i)"
  expect repacked.moves.map(move => move.id) == ["c", "f", "i"]
  expect repacked.site().pages["c.html"].fallback == "m-part-2.html#c"
}

test "a new part takes the lowest number that's free" {
  second = second_run(manual("a x y b c d e f g h i"))
  expect second.pages() == "index.html (m a x y), m-part-4.html (b c), {later_pages}"
  expect second.moves.map(move => move.id) == ["b", "c"]
}

test "a part's number is free again once its page only forwards" {
  third = second_run(manual("a b c g h i")).then(manual("a b c g h i x y"), keeping)
  expect third.pages() == "index.html (m a b c), m-part-3.html (g h i), m-part-2.html (x y)"
}

test "a section's own name stays with a shared page only while that section is on it" {
  third = second_run(manual("a x b c d e f g h i")).then(manual("a x y b c d e f g h i"), keeping)
  expect third.pages() == "index.html (m a x y), c.html (b c), {later_pages}"
  expect third.listed() == ["b: index.html#b -> c.html#b"]
  expect third.site().pages["c.html"].title == "b – c · m"

  fourth = third.then(manual("a x y b d e f g h i"), keeping)
  expect fourth.pages() == "index.html (m a x y), b.html (b), {later_pages}"
  expect fourth.listed() == ["b: c.html#b -> b.html#b", "c: c.html#c -> removed"]

  retired = fourth.contents("c.html")
  expect retired.contains(`id="c">Removed: c</p>`) and retired.contains(`fallback">Removed: c</p>`)
}

test "a section's own name doesn't go to a page where only an element has its id" {
  second = second_run(manual("a x b c d e f g h i"))
  y = section("y", [block_with("c")])
  third = second.then(section("m", [], entries("a x b") + [y] + entries("d e f g h i")), keeping)
  expect third.listed() == ["c: c.html#c -> y.html#c"]
}

test "what overflows joins the next page if there's room" {
  z = Section { ..entry("z"), former_ids: ["e"] }
  second = second_run(section("m", [], entries("a i b c") + [z] + entries("f g h")))
  expect second.pages() == "index.html (m a i b), m-part-2.html (c z f), m-part-3.html (g h)"
  expect second.listed() == [
    "c: index.html#c -> m-part-2.html#c",
    "d: m-part-2.html#d -> removed",
    "e: m-part-2.html#e -> m-part-2.html#z",
    "i: m-part-3.html#i -> index.html#i",
  ]
}

test "a core that begins in an indivisible section begins with it" {
  w = Section { id: "w", title: "w", children: entries("c d"), is_indivisible: true }
  expect second_run(section("m", [], entries("a b") + [w] + entries("e f g h i"))).pages()
    == "index.html (m a b), m-part-2.html (w c d e), f.html (f), m-part-3.html (g h i)"
}

test "kept pages follow this run's page size" {
  root = nine()
  larger = second_run(root, 601)
  expect larger.pages() == "index.html (m a b c), {later_pages}" and larger.moves.is_empty()

  whole = second_run(root, 901)
  expect whole.pages() == "index.html (m a b c d e f g h i)"
  expect whole.moves.map(move => move.id) == ["d", "e", "f", "g", "h", "i"]

  expect second_run(root, 201).pages()
    == "index.html (m a b), c.html (c), m-part-2.html (d e), f.html (f), "
      + "m-part-3.html (g h), i.html (i)"
}

// Pads `start` to a block of 100 bytes.
fn block(start: Str) -> Text { start.pad_end(100, '.') }

fn block_with(id: Str) -> Text { block("<i id='{id}'></i>") }

test "a long body's pages are kept by the ids in its blocks, and are titled in reading order" {
  var body = "p1 p2 p3 p4 p5 p6".words().map(id => block_with(id))
  first = publish(section("m", body), keeping)
  expect first.pages() == "index.html (m p1 p2 p3), m-part-2.html (p4 p5 p6)"

  body.insert(1, block(""))
  second = first.then(section("m", body), keeping)
  expect second.pages() == "index.html (m p1 p2), m-part-3.html (p3), m-part-2.html (p4 p5 p6)"
  expect second.listed() == ["p3: index.html#p3 -> m-part-3.html#p3"]

  site = second.site()
  expect site.walk().map(path => site.pages[path].title) == ["m", "m (2) · m", "m (3) · m"]
}

test "a reference is refused if kept pages part it from its id" {
  c = Section { id: "c", title: "c", body: ["<label for='d'>d</label>"] }
  root = section("m", [], entries("a b") + [c] + entries("d e f g h i"))
  expect first_run().then(root, Options { page_size: 326 }) succeeds
  expect second_run(root, 326) fails Refused { problems: [:parted_reference("c", "d")] }
}

test "a block with no id isn't kept in place, so a rerun can part its reference" {
  (p1, p2, label) = (block_with("p1"), block_with("p2"), block("<label for='p1'></label>"))
  full = ".".repeat(200)
  options = Options { page_size: 201, keep_pages: true }
  first = publish(section("m", [full, p1, p2]), options)

  root = section("m", [full, block(""), p1, label, p2])
  second = first.then(root, options)
  expect second.pages()
    == "index.html (m), m-part-3.html (), m-part-2.html (p1), m-part-4.html (p2)"
  expect second.then(root, options) fails Refused { problems: [:parted_reference("m", "p1")] }
}

test "an id in a block keeps it in place" {
  (p1, p2, label) = (block_with("p1"), block_with("p2"), block("<label id='l' for='p1'></label>"))
  full = ".".repeat(200)
  options = Options { page_size: 201, keep_pages: true }
  root = section("m", [full, block(""), p1, label, p2])
  second = publish(section("m", [full, p1, p2]), options).then(root, options)
  expect second.locations["l"].path == second.locations["p1"].path
  expect second.then(root, options).files == second.files
}

// A section `g` with the blocks p1 to p7, apart from `left_out`. The first fills a page.
fn long_section(left_out: Str) -> Section {
  body = "p1 p2 p3 p4 p5 p6 p7".words().filter(id => id != left_out).map(id => {
    markup.any_html("<i id='{id}'></i>".pad_end(if id == "p1" { 300 } else { 100 }, '.'))
  })

  section("m", [], [Section { id: "g", title: "g", body }])
}

test "a heading takes its new first block from the next kept page" {
  first = publish(long_section(""), repacking)
  expect first.pages()
    == "index.html (m), g.html (g p1), g-part-2.html (p2 p3 p4), g-part-3.html (p5 p6 p7)"
  expect first.then(long_section("p1"), keeping).pages()
    == "index.html (m), g.html (g p2 p3 p4), g-part-3.html (p5 p6 p7)"
  expect first.then(long_section("p2"), keeping).listed() == ["p2: g-part-2.html#p2 -> removed"]
}
