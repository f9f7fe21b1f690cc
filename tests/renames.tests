// Checks where a renamed section's old addresses lead, even once its former id is used again.

import markup
import pagesets { Options, Record, Section }
import random { Rng }
import ./support/meanings { Meaning }
import ./support/publishing { Release, one_each, publish }
import ./support/rules { sections_of }
import ./support/sections { flat, manual, section }
import ./support/trees { label_of }

fn renamed(id: Str, former: Str) -> Section {
  Section { ..flat([]), children: [Section { id, title: "The {id}", former_ids: [former] }] }
}

test "a section that's renamed twice is forwarded to directly, even once it stops saying so" {
  first = publish(flat(["a"]), one_each)
  second = publish(renamed("b", "a"), one_each, first.record)
  third = publish(renamed("c", "b"), one_each, second.record)
  fourth = publish(flat(["c"]), one_each, third.record)
  expect fourth.contents(each("a.html", "b.html")).contains(`Moved: <a href="c.html#c">The c</a>`)
}

test "a section that's renamed back returns to its page" {
  first = publish(flat(["a"]), one_each)
  second = publish(renamed("b", "a"), one_each, first.record)
  third = publish(renamed("a", "b"), one_each, second.record)
  expect third.locations == first.locations
  expect third.contents("b.html").contains(`Moved: <a href="a.html#a">The a</a>`)
}

// A marked section, and then `c`, which has a paragraph for each of `paragraph_ids`.
fn before_c(id: Str, former_ids: List<Text> = [], paragraph_ids: Str = "") -> Section {
  body = paragraph_ids.words().map(own => markup.any_html("<p id=\"{own}\">x</p>"))
  section(
    "m",
    [],
    [
      Section { id, title: id, has_own_page: true, former_ids },
      Section { id: "c", title: "c", body },
    ],
  )
}

// Renames `a` to `b`, and then gives its old id to a paragraph.
fn with_id_reused(options: Options) -> Release {
  first = publish(before_c("a"), options)
  expect first.pages() == "index.html (m), a.html (a), c.html (c)"
  first.then(before_c("b", ["a"]), options).then(before_c("b", [], "a"), options)
}

test "a renamed entry gets its old addresses back once what reused its id is removed" {
  options = Options { keep_pages: each(false, true) }
  third = with_id_reused(options)
  expect third.site().forward_from("a.html#a") == "c.html#a"

  fourth = third.then(before_c("b"), options)
  expect fourth.site().forward_from(each("a.html", "a.html#a")) == "b.html#b"
  expect fourth.site().forward_from("c.html#a") is none
  expect fourth.listed() == ["a: c.html#a -> removed"]
}

test "it gets them back though it was renamed again meanwhile, until it's removed itself" {
  options = Options { keep_pages: each(false, true) }
  fifth =
    with_id_reused(options).then(before_c("d", ["b"], "a"), options).then(before_c("d"), options)
  href = each("a.html#a", "b.html#b")
  expect fifth.site().forward_from(href) == "d.html#d"
  expect fifth.then(manual("c"), options).site().forward_from(href) is none
}

test "a newcomer that's renamed takes all of its id's addresses, for as long as it exists" {
  options = Options { keep_pages: each(false, true) }
  var root = before_c("b")
  root.children.push(Section { id: "z", title: "z", has_own_page: true, former_ids: ["a"] })
  fourth = with_id_reused(options).then(root, options)
  root.children[2].former_ids.clear()
  fifth = fourth.then(root, options)
  for href in ["a.html", "a.html#a", "c.html#a"] {
    expect fourth.site().forward_from(href) == "z.html#z"
      and fifth.site().forward_from(href) == "z.html#z"
  }

  sixth = fifth.then(before_c("b"), options)
  expect sixth.site().forward_from("a.html#a") == "b.html#b"
  expect sixth.site().forward_from("c.html#a") is none
}

test "a removed newcomer's move leads to the renamed entry, if that had the same address" {
  options = Options { keep_pages: each(false, true) }
  (a, b) = (Section { id: "a", title: "a" }, Section { id: "b", title: "b" })
  fourth = publish(section("m", [], [a]), options)
    .then(section("m", [], [Section { ..b, former_ids: ["a"] }]), options)
    .then(section("m", [], [b, a]), options)
    .then(section("m", [], [b]), options)

  expect fourth.listed() == ["a: index.html#a -> index.html#b"]
  expect fourth.site().forward_from("index.html#a") == "index.html#b"
}

// A record from after `a` became `b`, as it was saved before displaced renames were kept.
const record_with_rename = `{"pages":{"index.html":{"owner":"m","part":1,"ids":["m"]},`
  + `"a.html":{"owner":"a","part":1,"ids":["a"]},"c.html":{"owner":"c","part":1,"ids":["c"]},`
  + `"b.html":{"owner":"b","part":1,"ids":["b"]}},"renamed":{"a":"b"},"last_run":[`
  + `{"name":"index.html","ids":["m"]},{"name":"b.html","ids":["b"]},{"name":"c.html","ids":["c"]}]}`

test "an older record's rename still forwards, and outlasts a later reuse of its id" {
  record = Record.decode(record_with_rename)
  href = each("a.html", "a.html#a")
  expect publish(before_c("b"), Options {}, record).site().forward_from(href) == "b.html#b"

  reused = publish(before_c("b", [], "a"), Options {}, record)
  expect reused.site().forward_from(href) == "c.html#a"
  expect reused.then(before_c("b")).site().forward_from(href) == "b.html#b"
}

// A record from after `a` became `b`, and a paragraph in `c` then took the id `a`.
const record_with_reuse = `{"pages":{"index.html":{"owner":"m","part":1,"ids":["m"]},`
  + `"a.html":{"owner":"a","part":1,"ids":["a"]},"c.html":{"owner":"c","part":1,"ids":["c","a"]},`
  + `"b.html":{"owner":"b","part":1,"ids":["b"]}},"renamed":{},"displaced":{"a":[{"new_id":"b",`
  + `"addresses":[{"page":"a.html"},{"anchor_on":"a.html"}]}]},"last_run":[`
  + `{"name":"index.html","ids":["m"]},{"name":"b.html","ids":["b"]},`
  + `{"name":"c.html","ids":["c","a"]}]}`

test "a saved record's displaced rename still forwards, and is saved in the same form" {
  (record, options) = (Record.decode(record_with_reuse), Options { keep_pages: each(false, true) })
  set = publish(before_c("b"), options, record)
  expect set.site().forward_from(each("a.html", "a.html#a")) == "b.html#b"
  expect set.site().forward_from("c.html#a") is none
  expect set.listed() == ["a: c.html#a -> removed"]

  again = publish(before_c("b", [], "a"), options, record)
  expect again.record.encode().words().list().join("") == record_with_reuse
}

// Each of a few ids is a section's, a paragraph's, a former id or unused, so they're often reused.
fn tree_of_few_ids(edit rng: Rng) -> Section {
  var ids: List<Text> = ["a", "b", "c", "d", "e"]
  var sections: List<Section> = [Section { id: "m", title: label_of("m") }]
  rng.shuffle(edit ids)
  for id in ids {
    at = rng.below(sections.size)
    match rng.below(6) {
      0 | 1 => sections.push(Section { id, title: label_of(id), has_own_page: rng.below(2) == 0 })
      2 => sections[at].body.push("<p id='{id}'>{label_of(id)}</p>")
      3 => sections[at].former_ids.push(id)
      else => sections[at].body.push("<p>Some words that have no id.</p>")
    }
  }

  Section { ..sections[0], children: sections[1..] }
}

test "however ids are reused, an address says it's removed only if all its entries are" (
  seed: u64,
) {
  var rng = random.new(seed), record = Record(), published = Map<Text, Meaning>()
  for _ in 0..12 {
    root = tree_of_few_ids(edit rng)
    for section in sections_of(root) {
      for former in section.former_ids {
        for _, edit meaning in published { meaning.follow_rename(former, section.id) }
      }
    }

    options = Options { page_size: [0, 60, 1_000][rng.below(3)], keep_pages: rng.below(2) == 0 }
    set = publish(root, options, record)
    site = set.site()
    for href, meaning in published {
      if href.contains("#") or site.pages[href].is_retired {
        expect site.visit(href) == meaning.label(set.locations.keys())
      }
    }

    for move in set.moves {
      expect move.to?.href() == site.pages[move.from.path].notices[move.from.anchor]
    }

    for id, location in set.locations {
      _ = published.get_or_insert(location.href(), Meaning { id })
    }

    // A page's name begins with the id of the section that it was made for.
    for path in site.walk()[1..] { _ = published.get_or_insert(path, Meaning { id: path[..1] }) }
    record = Record.decode(set.record.encode())
  }
}
