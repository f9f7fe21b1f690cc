// Checks links that are spelled as other programs spell them, and not just by interpolation.

import html
import markup
import pagesets { Options, Record, Section }
import random { Rng }
import ./reader
import ./trees

fn random_id(edit rng: Rng) -> Text {
  pieces = ["a", "é", " ", "<", "+", "%", "%20", "%3C", "%3c", "%25", "%C3%A9", "%ff"]
  var id = ""
  for _ in 0..=rng.below(4) { id.add(pieces[rng.below(pieces.size)]) }
  id + "."
}

// Escapes all of `text` but each % that can't be taken for the start of an escape.
fn with_lone_percents(text: Str) -> Text {
  text.percent_encode().replace("%25%", "%%").replace("%25.", "%.")
}

// A browser looks for a link's fragment as it is, and then with its escapes decoded.
test "a link that a browser would follow on one long page reaches the same element" (seed: u64) {
  var rng = random.new(seed)
  id = random_id(edit rng)
  fragment = each(id, id.percent_encode(), with_lone_percents(id))

  link = markup.any_html("<a href='#{fragment}'>Link</a>")
  root = Section { id: "root", title: "Root", body: [link, "<p id='{id}'>Target</p>"] }
  site = reader.open(pagesets.build(root, Record(), Options { page_size: 0 }))
  expect site.pages["index.html"].links.map(found => site.text_at(found.href)) == ["Target"]
}

// Returns the folders and the file that a host looks for, if it takes an escaped slash as part of a
// name.
fn names_asked_for(href: Str) -> List<Text> {
  var names = List<Text>()
  for segment in href.cut('#').0.cut('?').0.replace("\\", "/").split('/') {
    name = segment.percent_decode_lenient().utf8_lossy()
    if name == ".." { _ = names.pop() } else if name != "." { names.push(name) }
  }

  names
}

test "a link to an asset is accepted, and reaches it on a strict host, however it's spelled" {
  slash = each("/", "\\", "%2F", "%2f", "%5C", "%5c")
  start = each("", ".{slash}", "x{slash}..{slash}", "x/%2e%2E{slash}")
  href = "{start}im%67{slash}a%252Fb.png{each("", "?to=a/b", "#a%2Fb")}"

  root = Section { id: "root", title: "Root", body: [markup.any_html("<a href='{href}'>A</a>")] }
  site = reader.open(pagesets.build(root, Record(), Options { assets: ["img/a%2Fb.png"] }))
  written = site.pages["index.html"].links[0].href
  expect names_asked_for(written) == ["img", "a%2Fb.png"]
  expect written.cut_text(".png").1 == href.cut_text(".png").1
}

// Builds a section called `id` whose block is `source`, and returns the section's anchor, and the
// value that `attribute` has in the block's last start tag.
fn anchor_and_value(id: Str, source: Str, attribute: Str) -> (Text, Text) {
  set = pagesets.build(Section { id, title: "Title", body: [markup.any_html(source)] }, Record())
  :start(tag) = html.tokens(set.files[0].contents).last_where(token => token is :start(_))
    else panic("the block has a start tag")

  (set.locations[id].anchor, tag.get(attribute) else panic("{attribute} is gone"))
}

fn escaped(text: Str) -> Text {
  var out = ""
  out.add_html_escaped(text)
  out
}

test "an attribute that names an id still names the same element" {
  id = each(trees.ids)
  for (name, attribute) in [
    ("label", "for"),
    ("button", "form"),
    ("fieldset", "form"),
    ("output", "form"),
    ("button", "popovertarget"),
    ("button", "commandfor"),
    ("div", "aria-activedescendant"),
    ("input", "list"),
  ] {
    end_tag = if html.is_void(name) { "" } else { "</{name}>" }
    source = "<{name} {attribute}='{escaped(id)}'>{end_tag}"
    (anchor, value) = anchor_and_value(id, source, attribute)
    expect value == anchor
  }
}

test "an attribute that lists ids still names the same elements" {
  id = each(trees.ids.filter(word => word.words().list() == [word[..]]))
  for (name, attribute) in [
    ("td", "headers"),
    ("th", "headers"),
    ("output", "for"),
    ("div", "itemref"),
    ("div", "aria-labelledby"),
    ("div", "aria-describedby"),
    ("div", "aria-controls"),
    ("div", "aria-owns"),
    ("div", "aria-flowto"),
    ("div", "aria-details"),
    ("div", "aria-errormessage"),
  ] {
    source = "<table><td><{name} {attribute}='other\n{escaped(id)}'></{name}></table>"
    (anchor, value) = anchor_and_value(id, source, attribute)
    expect value.words().list() == ["other", anchor[..]]
  }
}

test "a shape in an SVG still names the same element" {
  (id, attribute) = (each(trees.ids), each("href", "xlink:href"))
  source = "<svg><{each("use", "textPath")} {attribute}='#{id.percent_encode()}'/></svg>"
  (anchor, value) = anchor_and_value(id, source, attribute)
  expect value.percent_decode() == "#{anchor}"
}

test "an attribute that only has the name of one of those is left alone" {
  attribute = each("for", "form", "list", "headers", "href")
  expect anchor_and_value("a", "<my-chart {attribute}='#[1]'></my-chart>", attribute).1 == "#[1]"
}
