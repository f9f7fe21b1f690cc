// Checks that an attribute or a url() still names its element when the id is respelled as an
// anchor.

import html
import markup
import pagesets { Section }
import ./support/publishing { publish }
import ./support/sections { clipped }
import ./support/tags { escaped, last_value_of }
import ./support/trees

// Builds a section called `id` whose block is `source`, and returns the section's anchor, and the
// value that `attribute` has in the block's last start tag.
fn anchor_and_value(id: Str, source: Str, attribute: Str) -> (Text, Text) {
  set = publish(Section { id, title: "Title", body: [markup.any_html(source)] })
  (set.locations[id].anchor, last_value_of(attribute, set.files[0].contents))
}

test "an attribute that names an id still names the same element" {
  id = each(trees.ids)
  for (name, attribute) in [
    ("label", "for"),
    ("button", "form"),
    ("fieldset", "form"),
    ("output", "form"),
    ("button", "popovertarget"),
    ("button", "commandfor"),
    ("div", "aria-activedescendant"),
    ("input", "list"),
  ] {
    end_tag = if html.is_void(name) { "" } else { "</{name}>" }
    source = "<{name} {attribute}='{escaped(id)}'>{end_tag}"
    (anchor, value) = anchor_and_value(id, source, attribute)
    expect value == anchor
  }
}

test "an attribute that lists ids still names the same elements" {
  id = each(trees.ids.filter(word => word.words().list() == [word[..]]))
  for (name, attribute) in [
    ("td", "headers"),
    ("th", "headers"),
    ("output", "for"),
    ("div", "itemref"),
    ("div", "aria-labelledby"),
    ("div", "aria-describedby"),
    ("div", "aria-controls"),
    ("div", "aria-owns"),
    ("div", "aria-flowto"),
    ("div", "aria-details"),
    ("div", "aria-errormessage"),
  ] {
    source = "<table><td><{name} {attribute}='other\n{escaped(id)}'></{name}></table>"
    (anchor, value) = anchor_and_value(id, source, attribute)
    expect value.words().list() == ["other", anchor[..]]
  }
}

test "a shape in an SVG still names the same element" {
  (id, attribute) = (each(trees.ids), each("href", "xlink:href"))
  source = "<svg><{each("use", "textPath")} {attribute}='#{id.percent_encode()}'/></svg>"
  (anchor, value) = anchor_and_value(id, source, attribute)
  expect value.percent_decode() == "#{anchor}"
}

test "an attribute that only has the name of one of those is left alone" {
  attribute = each("for", "form", "list", "headers", "href")
  expect anchor_and_value("a", "<my-chart {attribute}='#[1]'></my-chart>", attribute).1 == "#[1]"
}

test "a url() still names its id when that becomes an anchor" {
  page = publish(clipped()).contents("index.html")
  expect page.contains(`id="c~7c1"`)
  expect page.contains(`<g clip-path="url(#c~7c1)">`)
  expect page.contains(`<p style="clip-path:url('#c~7c1')">`)
}

// Each is the markup before an attribute that takes a url(), its name, and the markup after it.
fn places_for_urls() -> List<(Text, Text, Text)> {
  var places: List<(Text, Text, Text)> = [
    ("<p", "style", "></p>"),
    ("<my-chart", "style", "></my-chart>"),
    ("<math><mi", "style", "/></math>"),
    ("<svg", "clip-path", "></svg>"),
    ("<svg><a href='/'", "fill", "/></svg>"),
    ("<svg id='own'><a href='#own'", "fill", "/></svg>"),
    ("<svg><set attributeName='fill'", "to", "/></svg>"),
    ("<svg><animate attributeName='fill'", "values", "/></svg>"),
  ]

  names = "style fill stroke clip-path mask filter cursor marker-start marker-mid marker-end"
  for name in names.words() { places.push(("<svg><path", name, "/></svg>")) }
  places
}

// Each is the CSS before an address, the address of `id`, and the CSS after it.
fn urls_of(id: Str) -> List<(Text, Text, Text)> {
  encoded = id.percent_encode().replace("(", "%28").replace(")", "%29").replace("'", "%27")
  unambiguous = id.replace("%", "%25").replace(" ", "%20").replace("\t", "%09").char_list()
  in_hex = unambiguous.map(letter => "\\{Int(letter).hex(1)} ").join("")
  slashed =
    unambiguous.map(c => if c is 'a'..='z' | 'A'..='Z' | '0'..='9' { "{c}" } else { "\\{c}" })
  [
    ("url(", "#{encoded}", ")"),
    ("a:URL(\n", "#{encoded}", " ) red"),
    ("url( '", "#{encoded}", "' )"),
    ("url(\"", "#{slashed.join("")}", "\")"),
    ("url(", "#{slashed.join("")}", ")"),
    ("url(", "#{in_hex}", ")"),
    ("/* it's */ a:url(/a.png), url(#é) \"\\\"\" url(", "#{encoded}", ");b:url(#é)"),
  ]
}

// Returns the id that a browser looks for, given an address as it's written in a url().
fn id_sought_by(address: Str) -> Text {
  var plain = "", rest = address
  while rest.cut('\\') is (before, some(after)) {
    plain.add(before)
    if after.cut(' ').0.bytes.parse_digits(16) is some(code) {
      plain.push_char(Char.of(u32(code)) else panic("{code} isn't a character"))
      rest = after.cut(' ').1 else ""
    } else {
      first = after.char_list()[0]
      plain.push_char(first)
      rest = after[first.utf8_size()..]
    }
  }

  (plain + rest).trim_end().trim_prefix("#").percent_decode_lenient().utf8_lossy()
}

test "a url() still names the same element, wherever it is and however it's spelled" {
  id = each(trees.ids + ["f(x)", "f(x|y)"])
  for (start, attribute, end) in places_for_urls() {
    for (before, address, after) in urls_of(id) {
      source = "{start} {attribute}='{escaped(before + address + after)}'{end}"
      (anchor, value) = anchor_and_value(id, source, attribute)
      expect value.starts_with(before) and value.ends_with(after)

      written = value[before.size..value.size - after.size]
      expect id_sought_by(written) == anchor
      expect written.count(")") == written.count("\\)") or not after.trim().starts_with(")")
    }
  }
}

test "what only looks like a url() that names an id is left alone" {
  (name, attribute, value) = each(
    ("g", "style", "content:'url(#a|b)'"),
    ("g", "style", "/* url(#a|b) */"),
    ("g", "style", "a:my-url(#a|b)"),
    ("g", "style", "a:url(other.svg#a|b)"),
    ("g", "style", "a:url('data:image/svg+xml,<g x=\"()\" fill=\"url(#a|b)\"/>')"),
    ("g", "style", "a:url(data:,url\\(#a|b\\))"),
    ("g", "aria-label", "url(#a|b)"),
    ("g", "to", "url(#a|b)"),
    ("div", "fill", "url(#a|b)"),
  )

  element = "<{name} {attribute}='{escaped(value)}'></{name}>"
  expect anchor_and_value(
    "a|b",
    if name == "g" { "<svg>{element}</svg>" } else { element },
    attribute,
  ).1 == value
}

test "a url() follows an id in a template, but is left alone if a script has to supply its id" {
  shape = "<svg><g fill='url(#c|1)'/></svg>"
  template = "<template><svg><pattern id='c|1'/></svg></template>"
  expect anchor_and_value("a", template + shape, "fill").1 == "url(#c~7c1)"
  expect anchor_and_value("a", shape, "fill").1 == "url(#c|1)"
}
