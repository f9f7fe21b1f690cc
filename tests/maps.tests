// Checks that a picture is published with its map, and still names it when names are respelled.

import html { Tag }
import pagesets { Options, Refused }
import random { Rng }
import ./support/additions {
  Addition, blanks_for, cut_off, messages_for, messages_of, with_additions,
}
import ./support/publishing { publish, refusal_of }
import ./support/sections { marked, pair, section }
import ./support/trees

const picture = `<img src="/x.png" usemap="#g">`

test "a picture is refused if the tree has its map, but only on other pages" {
  map = "<map {each("name", "id")}='g'><area href='#a'></map>"
  expect refusal_of(marked(pair(picture, map), "a b")) == cut_off("a", "g")
  expect publish(pair(picture, map)) succeeds
  expect publish(marked(pair(picture + `<map name="g"></map>`, map), "a b")) succeeds
  expect publish(marked(pair(picture, `<p id="g">x</p>`), "a b")) succeeds
}

test "a map's name isn't a target for a link" {
  expect publish(pair(`<a href="#g">x</a>`, `<map name="g"></map>`)) fails Refused {
    problems: [:broken_link("a", "g")],
  }
}

test "a map's name doesn't stand in for an id, nor an id for a map's name" {
  (label, map) = (`<label for="g">G</label>`, `<map name="g"></map>`)
  expect publish(marked(pair(label, map), "a b")) succeeds
  for (first, second) in [
    ("<template>{label}{map}</template>", `<input id="g">`),
    ("<template>{picture}<p id=\"g\">x</p></template>", map),
  ] {
    expect refusal_of(marked(pair(first, second), "a b")) == cut_off("a", "g")
  }
}

test "a picture or a map in a template is treated as other references and ids there are" {
  (name, map) = (each("template", "noscript"), `<map name="g"></map>`)
  expect publish(marked(pair(picture, "<{name}>{map}</{name}>"), "a b")) succeeds
  expect publish(marked(pair("<{name}>{picture}{map}</{name}>", map), "a b")) succeeds
  for first in ["<{name}>{picture}</{name}>", "{picture}<{name}>{map}</{name}>"] {
    expect refusal_of(marked(pair(first, map), "a b")) == cut_off("a", "g")
  }
}

test "a usemap is read from its first #, on each element that HTML has given one" {
  map = `<map name="g"></map>`
  for first in [`<img usemap="a.html#g">`, `<input usemap="#g">`, `<object usemap="#g"></object>`] {
    expect refusal_of(marked(pair(first, map), "a b")) == cut_off("a", "g")
  }

  expect publish(marked(pair(each(`<img usemap="g">`, `<img usemap="##g">`), map), "a b")) succeeds
}

test "a picture still names its map when the map's id becomes an anchor" {
  (attributes, written) = each(
    (`id="g|1"`, `usemap="#g~7c1"><map id="g~7c1">`),
    (`id="g|1" name="g|1"`, `usemap="#g~7c1"><map id="g~7c1" name="g~7c1">`),
    (`name="g|1"`, `usemap="#g|1"><map name="g|1">`),
  )

  block = `<img src="/x.png" usemap="#g|1">` + "<map {attributes}><area href='#m'></map>"
  expect publish(section("m", [block])).contents("index.html").contains(written)
}

test "a map's name is respelled if another map's id would turn into it" {
  block = `<map id="g|1"></map><map name="g~7c1"></map><img usemap="#g|1"><img usemap="#g~7c1">`
  expect publish(section("m", [block]))
    .contents("index.html")
    .contains(
      `<map id="g~7c1"></map><map name="g~7e7c1"></map><img usemap="#g~7c1"><img usemap="#g~7e7c1">`
    )
}

test "a usemap follows a map in a template, but is left alone if a script has to supply its map" {
  (other, written) = each(
    (`<template><map id="g|1"></map></template>`, `<img usemap="#g~7c1">`),
    (`<p id="g|1">x</p>`, `<IMG usemap=#g|1>`),
  )

  expect publish(pair(`<IMG usemap=#g|1>`, other)).contents("index.html").contains(written)
}

// Some of these are what another becomes when it's respelled, decoded, trimmed or put in lower
// case.
const map_names: List<Text> = ["g", "G", "g ", "g|1", "g~7c1", "g~7e7c1", "g%7C1"]

// Each is a picture, a map or something that isn't one, and has its `own` id as a title.
fn random_pictures_and_maps(entries: [trees.Entry], edit rng: Rng) -> List<Addition> {
  names = map_names[rng.below(map_names.size - 2)..].first_items(3)
  var additions = List<Addition>(), unused_ids = copy names
  rng.shuffle(edit unused_ids)
  for number in 0..=rng.below(10) {
    (own, target) = ("added {number}", names[rng.below(names.size)])
    id: Text = if rng.below(3) == 0 and unused_ids.pop() is some(free) { "id='{free}'" } else { "" }
    kind = rng.below(8)
    source = match kind {
      0..=2 => "<img title='{own}' {id} usemap='#{target}'>"
      3 | 4 => "<map title='{own}' {id} name='{target}'></map>"
      5 => "<MAP title='{own}' {id}></MAP>"
      6 => "<svg><map title='{own}' {id} name='{target}'/></svg>"
      else => "<my-map title='{own}' {id} name='{target}' usemap='#{target}'></my-map>"
    }

    section = entries[rng.below(entries.size)].id
    additions.push(Addition { section, own, target, source, is_reference: kind <= 2 })
  }

  additions
}

fn tags_in(source: Str) -> List<Tag> {
  html.tokens(source).filter_map(token => if token is :start(tag) { some(tag) } else { none })
}

// Returns the title of each map in `source` that a browser takes `usemap` to name.
fn maps_named_by(usemap: Str, source: Str) -> List<Text> {
  name = usemap.cut('#').1 else return []
  tags_in(source)
    .filter(tag => tag.name == "map" and not tag.foreign)
    .filter(tag => tag.get("name") == name or tag.get("id") == name)
    .map(tag => "{tag.get("title") else ""}")
}

test "a picture has just its own maps on its page, or is refused if they're all on others" (
  seed: u64,
) {
  var rng = random.new(seed)
  entries = trees.random_entries(edit rng)
  root = trees.tree_of(entries, edit rng)
  additions = random_pictures_and_maps(entries, edit rng)
  options = Options { page_size: each(0, 4_000, 10_000, 1_000_000) }
  twin = publish(with_additions(root, blanks_for(additions)), options)

  var parted = List<Addition>(), expected = List<(Text, List<Text>)>()
  for image in additions.filter(addition => addition.is_reference) {
    maps = additions.flat_map(addition => maps_named_by("#{image.target}", addition.source))
    near = maps.filter(own => twin.locations[own].path == twin.locations[image.own].path)
    if maps.is_empty() { continue }
    if near.is_empty() { parted.push(image) } else { expected.push((image.own, near)) }
  }

  set = publish(with_additions(root, additions), options) catch refused {
    expect messages_of(refused.problems) == messages_for(parted)
    return
  }

  expect parted.is_empty()
  for (own, maps) in expected {
    page = set.contents(set.locations[own].path)
    image = tags_in(page).filter(tag => tag.get("title") == own)[0]
    expect maps_named_by(image.get("usemap") else "", page).sorted() == maps
  }
}
