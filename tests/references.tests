// Checks that a tree is refused exactly when a split would part a reference from its id.

import markup
import pagesets { Options, Problem, Record, Section }
import random { Rng }
import ./links { escaped }
import ./trees

// Each of these works only if `id` is on its page.
fn references_to(id: Str) -> List<Text> {
  name = escaped(id)
  address = "#" + id.percent_encode()
  var found: List<Text> = [
    "<svg><use href='{address}'/></svg>",
    "<svg><use href=' {address}'/></svg>",
    "<svg><image href='{address}'/></svg>",
    "<svg><text><textPath xlink:href='{address}'/></text></svg>",
    "<math><annotation-xml><svg><pattern href='{address}'/></svg></annotation-xml></math>",
    "<svg mask='url({address})'></svg>",
    "<svg><a href='/' fill='url({address}) red'/></svg>",
    "<svg><a href='#{id.percent_encode()}' stroke='url({address})'/></svg>",
    "<p style='mask: url(/a.png), URL( \"{address}\" )'></p>",
    "<label for='{name}'></label>",
    "<input list='{name}'>",
    "<select form='{name}'></select>",
    "<button popovertarget='{name}'></button>",
    "<button commandfor='{name}'></button>",
    "<noscript><label for='{name}'></label></noscript>",
    "<template><svg><use href='{address}'/></svg></template>",
    "<label for='{name}'></label><template><input id='{name}'></template>",
  ]

  if id.words().list() == [id] { found.push("<output for='unknown {name}'></output>") }
  found
}

// Each of these is accepted wherever `id` is.
fn mentions_of(id: Str) -> List<Text> {
  name = escaped(id)
  address = "#" + id.percent_encode()
  [
    "<i aria-describedby='{name}' aria-activedescendant='{name}' title='url({address})'></i>",
    "<my-chart for='{name}' list='{name}' href='{address}' fill='url({address})'></my-chart>",
    "<svg><a href='{address}'/></svg>",
    "<math><mi href='{address}'/></math>",
    "<style>p \{ mask: url({address}) }</style>",
    "<label for='{name} unknown'></label>",
    "<template><label for='{name}'></label><input id='{name}'></template>",
  ]
}

// A block that's added to a section. It has the id `own`, so that its page can be looked up.
data Addition { section: Text, own: Text, target: Text, source: Text, is_reference: Bool }

fn random_addition(own: Str, entries: [trees.Entry], edit rng: Rng) -> Addition {
  ids = trees.all_ids(entries)
  target = ids[rng.below(ids.size)]
  is_reference = rng.below(2) == 0
  sources = if is_reference { references_to(target) } else { mentions_of(target) }
  section = entries[rng.below(entries.size)].id
  Addition { section, own, target, source: sources[rng.below(sources.size)], is_reference }
}

fn with_additions(section: Section, additions: [Addition]) -> Section {
  added = additions
    .filter(addition => addition.section == section.id)
    .map(addition => markup.any_html("<i id='{addition.own}'></i>{addition.source}"))

  children = section.children.map(child => with_additions(child, additions))
  Section { ..section, body: section.body + added, children }
}

fn messages_of(problems: [Problem]) -> List<Text> {
  problems.map(problem => "{problem}".cut_text(", which is on another page").0 + "").sorted()
}

test "a tree is refused for just the references that land on another page" (seed: u64) {
  var rng = random.new(seed), additions = List<Addition>()
  entries = trees.random_entries(edit rng)
  root = trees.tree_of(entries, edit rng)
  for number in 0..=rng.below(6) {
    additions.push(random_addition("added {number}", entries, edit rng))
  }

  // Text of the same size is split in the same places.
  options = Options { page_size: each(0, 800, 4_000, 1_000_000) }
  blanks =
    additions.map(addition => Addition { ..addition, source: ".".repeat(addition.source.size) })
  twin = pagesets.build(with_additions(root, blanks), Record(), options)
  parted = additions.filter(addition => {
    addition.is_reference
      and twin.locations[addition.own].path != twin.locations[addition.target].path
  })

  set = pagesets.build(with_additions(root, additions), Record(), options) catch refused {
    expect messages_of(refused.problems)
      == parted
        .map(addition => "`{addition.section}` refers to the id `{addition.target}`")
        .sorted()
    return
  }

  expect parted.is_empty()
  expect set.locations == twin.locations and set.record.encode() == twin.record.encode()
}
