// Checks that a tree is refused exactly when a split would part a reference from its id.

import pagesets { Options, Refused, Section }
import random { Rng }
import ./support/additions {
  Addition, blanks_for, cut_off, messages_for, messages_of, with_additions,
}
import ./support/publishing { publish, refusal_of }
import ./support/sections { clipped, entry, marked, pair, section }
import ./support/tags { escaped }
import ./support/trees

test "a <use> is refused if a split parts it from its symbol" {
  a = section("a", [`<svg><use href="#icon"></use></svg>`])
  root = section("m", [`<svg><symbol id="icon"><circle r="4"></circle></symbol></svg>`], [a])
  expect refusal_of(root, Options { page_size: 80 }) == cut_off("a", "icon")
  expect publish(root, Options { page_size: 98 }).locations["a"].path == "index.html"
  expect refusal_of(Section { ..root, is_indivisible: true }, Options { page_size: 80 }) == ""
}

test "a label is refused if a split parts it from its field" {
  (label, field) = (`<label for="q">Find</label>`, `<input id="q">`)
  options = Options { page_size: 30 }
  expect refusal_of(pair(label, field), options) == cut_off("a", "q")
  expect refusal_of(pair(label, `<input id="r">`), options) == ""

  set = publish(pair(`<i aria-describedby="q"></i>`, field), options)
  expect set.locations["b"].path == "b.html"
}

test "each url() is refused that a split parts from its id" {
  expect refusal_of(clipped(), Options { page_size: 80 })
    == "{cut_off("a", "c|1")}; {cut_off("a", "c|1")}"
}

test "a reference is refused if a mark parts it from its id" {
  root = section(
    "m",
    [],
    [Section { id: "a", title: "a", body: ["<label for='b'>b</label>"] }, entry("b")],
  )
  expect publish(root) succeeds
  expect publish(marked(root, each("a", "b"))) fails Refused {
    problems: [:parted_reference("a", "b")],
  }
}

// Each of these works only if `id` is on its page.
fn references_to(id: Str) -> List<Text> {
  name = escaped(id)
  address = "#" + id.percent_encode()
  var found: List<Text> = [
    "<svg><use href='{address}'/></svg>",
    "<svg><use href=' {address}'/></svg>",
    "<svg><image href='{address}'/></svg>",
    "<svg><text><textPath xlink:href='{address}'/></text></svg>",
    "<math><annotation-xml><svg><pattern href='{address}'/></svg></annotation-xml></math>",
    "<svg mask='url({address})'></svg>",
    "<svg><a href='/' fill='url({address}) red'/></svg>",
    "<svg><a href='#{id.percent_encode()}' stroke='url({address})'/></svg>",
    "<p style='mask: url(/a.png), URL( \"{address}\" )'></p>",
    "<label for='{name}'></label>",
    "<input list='{name}'>",
    "<select form='{name}'></select>",
    "<button popovertarget='{name}'></button>",
    "<button commandfor='{name}'></button>",
    "<noscript><label for='{name}'></label></noscript>",
    "<template><svg><use href='{address}'/></svg></template>",
    "<label for='{name}'></label><template><input id='{name}'></template>",
  ]

  if id.words().list() == [id] { found.push("<output for='unknown {name}'></output>") }
  found
}

// Each of these is accepted wherever `id` is.
fn mentions_of(id: Str) -> List<Text> {
  name = escaped(id)
  address = "#" + id.percent_encode()
  [
    "<i aria-describedby='{name}' aria-activedescendant='{name}' title='url({address})'></i>",
    "<my-chart for='{name}' list='{name}' href='{address}' fill='url({address})'></my-chart>",
    "<svg><a href='{address}'/></svg>",
    "<math><mi href='{address}'/></math>",
    "<style>p \{ mask: url({address}) }</style>",
    "<label for='{name} unknown'></label>",
    "<template><label for='{name}'></label><input id='{name}'></template>",
  ]
}

fn random_addition(own: Str, entries: [trees.Entry], edit rng: Rng) -> Addition {
  ids = trees.all_ids(entries)
  target = ids[rng.below(ids.size)]
  is_reference = rng.below(2) == 0
  sources = if is_reference { references_to(target) } else { mentions_of(target) }
  section = entries[rng.below(entries.size)].id
  Addition { section, own, target, source: sources[rng.below(sources.size)], is_reference }
}

test "a tree is refused for just the references that land on another page" (seed: u64) {
  var rng = random.new(seed), additions = List<Addition>()
  entries = trees.random_entries(edit rng)
  root = trees.tree_of(entries, edit rng)
  for number in 0..=rng.below(6) {
    additions.push(random_addition("added {number}", entries, edit rng))
  }

  options = Options { page_size: each(0, 800, 4_000, 1_000_000) }
  twin = publish(with_additions(root, blanks_for(additions)), options)
  parted = additions.filter(addition => {
    addition.is_reference
      and twin.locations[addition.own].path != twin.locations[addition.target].path
  })

  set = publish(with_additions(root, additions), options) catch refused {
    expect messages_of(refused.problems) == messages_for(parted)
    return
  }

  expect parted.is_empty()
  expect set.locations == twin.locations and set.record.encode() == twin.record.encode()
}
