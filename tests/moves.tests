// Checks the list of moves. kept_pages_at_random.tests compares it with a slow model too.

import pagesets { Options, Record, Section }
import ./support/nine_entries { first_run, keeping, nine, repacking }
import ./support/publishing { publish }
import ./support/sections { entries, entry, manual, section }

test "a first run is packed afresh, and lists nothing" {
  first = first_run(each(repacking, keeping))
  expect first.pages() == "index.html (m a b c), m-part-2.html (d e f), m-part-3.html (g h i)"
  expect first.moves.is_empty()
}

test "the ids that a new entry pushes along are listed, but not the new one" {
  expect first_run().then(manual("a x b c d e f g h i"), repacking).listed() == [
    "c: index.html#c -> m-part-2.html#c",
    "f: m-part-2.html#f -> m-part-3.html#f",
    "i: m-part-3.html#i -> i.html#i",
  ]
}

test "a removal or a rename is listed in the last run's order, and only once" {
  z = Section { ..entry("z"), former_ids: ["b"] }
  root = section("m", [], entries("i a") + [z] + entries("d e f g h"))
  second = first_run().then(root, repacking)
  expect second.listed() == [
    "b: index.html#b -> index.html#z",
    "c: index.html#c -> removed",
    "i: m-part-3.html#i -> index.html#i",
  ]

  expect second.then(root, repacking).moves.is_empty()
}

test "a move has the id as it's written, and its addresses have the anchor" {
  second = publish(manual("a|b")).then(manual("a|b"), Options { page_size: 0 })
  expect second.listed() == ["a|b: index.html#a~7cb -> a-b.html#a~7cb"]
}

// The first run's record, as it was saved before moves were listed.
const older_record = `{"pages":{"index.html":{"owner":"m","part":1,"ids":["m","a","b","c"]},`
  + `"m-part-2.html":{"owner":"m","part":2,"ids":["d","e","f"]},`
  + `"m-part-3.html":{"owner":"m","part":3,"ids":["g","h","i"]}},"renamed":{}}`

test "an older record still forwards, but the pages are packed afresh and nothing is listed" {
  options = each(repacking, keeping)
  second = publish(manual("a x b c d e f g h i"), options, Record.decode(older_record))
  expect second.pages()
    == "index.html (m a x b), m-part-2.html (c d e), m-part-3.html (f g h), i.html (i)"
  expect second.moves.is_empty()
  expect second.site().pages["index.html"].notices["c"] == "m-part-2.html#c"

  third = second.then(nine(), keeping)
  expect third.listed() == ["x: index.html#x -> removed"]
}
