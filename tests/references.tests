// Checks that a tree is refused exactly when a split would part a reference from its id, or a
// picture from its map.

import html { Tag }
import markup
import pagesets { Options, Problem, Section }
import random { Rng }
import ./support/publishing { publish }
import ./support/tags { escaped }
import ./support/trees

// Each of these works only if `id` is on its page.
fn references_to(id: Str) -> List<Text> {
  name = escaped(id)
  address = "#" + id.percent_encode()
  var found: List<Text> = [
    "<svg><use href='{address}'/></svg>",
    "<svg><use href=' {address}'/></svg>",
    "<svg><image href='{address}'/></svg>",
    "<svg><text><textPath xlink:href='{address}'/></text></svg>",
    "<math><annotation-xml><svg><pattern href='{address}'/></svg></annotation-xml></math>",
    "<svg mask='url({address})'></svg>",
    "<svg><a href='/' fill='url({address}) red'/></svg>",
    "<svg><a href='#{id.percent_encode()}' stroke='url({address})'/></svg>",
    "<p style='mask: url(/a.png), URL( \"{address}\" )'></p>",
    "<label for='{name}'></label>",
    "<input list='{name}'>",
    "<select form='{name}'></select>",
    "<button popovertarget='{name}'></button>",
    "<button commandfor='{name}'></button>",
    "<noscript><label for='{name}'></label></noscript>",
    "<template><svg><use href='{address}'/></svg></template>",
    "<label for='{name}'></label><template><input id='{name}'></template>",
  ]

  if id.words().list() == [id] { found.push("<output for='unknown {name}'></output>") }
  found
}

// Each of these is accepted wherever `id` is.
fn mentions_of(id: Str) -> List<Text> {
  name = escaped(id)
  address = "#" + id.percent_encode()
  [
    "<i aria-describedby='{name}' aria-activedescendant='{name}' title='url({address})'></i>",
    "<my-chart for='{name}' list='{name}' href='{address}' fill='url({address})'></my-chart>",
    "<svg><a href='{address}'/></svg>",
    "<math><mi href='{address}'/></math>",
    "<style>p \{ mask: url({address}) }</style>",
    "<label for='{name} unknown'></label>",
    "<template><label for='{name}'></label><input id='{name}'></template>",
  ]
}

// A block that's added to a section. It has the id `own`, so that its page can be looked up.
data Addition { section: Text, own: Text, target: Text, source: Text, is_reference: Bool }

fn random_addition(own: Str, entries: [trees.Entry], edit rng: Rng) -> Addition {
  ids = trees.all_ids(entries)
  target = ids[rng.below(ids.size)]
  is_reference = rng.below(2) == 0
  sources = if is_reference { references_to(target) } else { mentions_of(target) }
  section = entries[rng.below(entries.size)].id
  Addition { section, own, target, source: sources[rng.below(sources.size)], is_reference }
}

fn with_additions(section: Section, additions: [Addition]) -> Section {
  added = additions
    .filter(addition => addition.section == section.id)
    .map(addition => markup.any_html("<i id='{addition.own}'></i>{addition.source}"))

  children = section.children.map(child => with_additions(child, additions))
  Section { ..section, body: section.body + added, children }
}

fn messages_of(problems: [Problem]) -> List<Text> {
  problems.map(problem => "{problem}".cut_text(", which is on another page").0 + "").sorted()
}

fn messages_for(parted: [Addition]) -> List<Text> {
  parted.map(addition => "`{addition.section}` refers to the id `{addition.target}`").sorted()
}

// Text of the same size is split in the same places.
fn blanks_for(additions: [Addition]) -> List<Addition> {
  additions.map(addition => Addition { ..addition, source: ".".repeat(addition.source.size) })
}

test "a tree is refused for just the references that land on another page" (seed: u64) {
  var rng = random.new(seed), additions = List<Addition>()
  entries = trees.random_entries(edit rng)
  root = trees.tree_of(entries, edit rng)
  for number in 0..=rng.below(6) {
    additions.push(random_addition("added {number}", entries, edit rng))
  }

  options = Options { page_size: each(0, 800, 4_000, 1_000_000) }
  twin = publish(with_additions(root, blanks_for(additions)), options)
  parted = additions.filter(addition => {
    addition.is_reference
      and twin.locations[addition.own].path != twin.locations[addition.target].path
  })

  set = publish(with_additions(root, additions), options) catch refused {
    expect messages_of(refused.problems) == messages_for(parted)
    return
  }

  expect parted.is_empty()
  expect set.locations == twin.locations and set.record.encode() == twin.record.encode()
}

// Some of these are what another becomes when it's respelled, decoded, trimmed or put in lower
// case.
const map_names: List<Text> = ["g", "G", "g ", "g|1", "g~7c1", "g~7e7c1", "g%7C1"]

// Each is a picture, a map or something that isn't one, and has its `own` id as a title.
fn random_pictures_and_maps(entries: [trees.Entry], edit rng: Rng) -> List<Addition> {
  names = map_names[rng.below(map_names.size - 2)..].first_items(3)
  var additions = List<Addition>(), unused_ids = copy names
  rng.shuffle(edit unused_ids)
  for number in 0..=rng.below(10) {
    (own, target) = ("added {number}", names[rng.below(names.size)])
    id: Text = if rng.below(3) == 0 and unused_ids.pop() is some(free) { "id='{free}'" } else { "" }
    kind = rng.below(8)
    source = match kind {
      0..=2 => "<img title='{own}' {id} usemap='#{target}'>"
      3 | 4 => "<map title='{own}' {id} name='{target}'></map>"
      5 => "<MAP title='{own}' {id}></MAP>"
      6 => "<svg><map title='{own}' {id} name='{target}'/></svg>"
      else => "<my-map title='{own}' {id} name='{target}' usemap='#{target}'></my-map>"
    }

    section = entries[rng.below(entries.size)].id
    additions.push(Addition { section, own, target, source, is_reference: kind <= 2 })
  }

  additions
}

fn tags_in(source: Str) -> List<Tag> {
  html.tokens(source).filter_map(token => if token is :start(tag) { some(tag) } else { none })
}

// Returns the title of each map in `source` that a browser takes `usemap` to name.
fn maps_named_by(usemap: Str, source: Str) -> List<Text> {
  name = usemap.cut('#').1 else return []
  tags_in(source)
    .filter(tag => tag.name == "map" and not tag.foreign)
    .filter(tag => tag.get("name") == name or tag.get("id") == name)
    .map(tag => "{tag.get("title") else ""}")
}

test "a picture has just its own maps on its page, or is refused if they're all on others" (
  seed: u64,
) {
  var rng = random.new(seed)
  entries = trees.random_entries(edit rng)
  root = trees.tree_of(entries, edit rng)
  additions = random_pictures_and_maps(entries, edit rng)
  options = Options { page_size: each(0, 4_000, 10_000, 1_000_000) }
  twin = publish(with_additions(root, blanks_for(additions)), options)

  var parted = List<Addition>(), expected = List<(Text, List<Text>)>()
  for picture in additions.filter(addition => addition.is_reference) {
    maps = additions.flat_map(addition => maps_named_by("#{picture.target}", addition.source))
    near = maps.filter(own => twin.locations[own].path == twin.locations[picture.own].path)
    if maps.is_empty() { continue }
    if near.is_empty() { parted.push(picture) } else { expected.push((picture.own, near)) }
  }

  set = publish(with_additions(root, additions), options) catch refused {
    expect messages_of(refused.problems) == messages_for(parted)
    return
  }

  expect parted.is_empty()
  for (own, maps) in expected {
    page = set.contents(set.locations[own].path)
    picture = tags_in(page).filter(tag => tag.get("title") == own)[0]
    expect maps_named_by(picture.get("usemap") else "", page).sorted() == maps
  }
}
