// Checks links that are spelled as other programs spell them, and not just by interpolation.

import html
import markup
import pagesets { Options, Section }
import random { Rng }
import ./support/publishing { publish }
import ./support/reader { Link }
import ./support/tags { escaped, last_value_of, places_for_files, written_or_refused }
import ./support/trees

fn random_id(edit rng: Rng) -> Text {
  pieces = ["a", "é", " ", "<", "+", "%", "%20", "%3C", "%3c", "%25", "%C3%A9", "%ff"]
  var id = ""
  for _ in 0..=rng.below(4) { id.add(pieces[rng.below(pieces.size)]) }
  id + "."
}

// Escapes all of `text` but each % that can't be taken for the start of an escape.
fn with_lone_percents(text: Str) -> Text {
  text.percent_encode().replace("%25%", "%%").replace("%25.", "%.")
}

// A browser looks for a link's fragment as it is, and then with its escapes decoded.
test "a link that a browser would follow on one long page reaches the same element" (seed: u64) {
  var rng = random.new(seed)
  id = random_id(edit rng)
  fragment = each(id, id.percent_encode(), with_lone_percents(id))

  link = markup.any_html("<a href='#{fragment}'>Link</a>")
  root = Section { id: "root", title: "Root", body: [link, "<p id='{id}'>Target</p>"] }
  site = publish(root, Options { page_size: 0 }).site()
  expect site.pages["index.html"].links.map(found => site.text_at(found.href)) == ["Target"]
}

// Returns the folders and the file that a host looks for, if it takes an escaped slash as part of a
// name.
fn names_asked_for(href: Str) -> List<Text> {
  var names = List<Text>()
  for segment in href.cut('#').0.cut('?').0.replace("\\", "/").split('/') {
    name = segment.percent_decode_lenient().utf8_lossy()
    if name == ".." { _ = names.pop() } else if name != "." { names.push(name) }
  }

  names
}

test "a link to an asset is accepted, and reaches it on a strict host, however it's spelled" {
  slash = each("/", "\\", "%2F", "%2f", "%5C", "%5c")
  start = each("", ".{slash}", "x{slash}..{slash}", "x/%2e%2E{slash}")
  href = "{start}im%67{slash}a%252Fb.png{each("", "?to=a/b", "#a%2Fb")}"

  root = Section { id: "root", title: "Root", body: [markup.any_html("<a href='{href}'>A</a>")] }
  site = publish(root, Options { assets: ["img/a%2Fb.png"] }).site()
  written = site.pages["index.html"].links[0].href
  expect names_asked_for(written) == ["img", "a%2Fb.png"]
  expect written.cut_text(".png").1 == href.cut_text(".png").1
}

// Builds a section called `id` whose block is `source`, and returns the section's anchor, and the
// value that `attribute` has in the block's last start tag.
fn anchor_and_value(id: Str, source: Str, attribute: Str) -> (Text, Text) {
  set = publish(Section { id, title: "Title", body: [markup.any_html(source)] })
  (set.locations[id].anchor, last_value_of(attribute, set.files[0].contents))
}

test "an attribute that names an id still names the same element" {
  id = each(trees.ids)
  for (name, attribute) in [
    ("label", "for"),
    ("button", "form"),
    ("fieldset", "form"),
    ("output", "form"),
    ("button", "popovertarget"),
    ("button", "commandfor"),
    ("div", "aria-activedescendant"),
    ("input", "list"),
  ] {
    end_tag = if html.is_void(name) { "" } else { "</{name}>" }
    source = "<{name} {attribute}='{escaped(id)}'>{end_tag}"
    (anchor, value) = anchor_and_value(id, source, attribute)
    expect value == anchor
  }
}

test "an attribute that lists ids still names the same elements" {
  id = each(trees.ids.filter(word => word.words().list() == [word[..]]))
  for (name, attribute) in [
    ("td", "headers"),
    ("th", "headers"),
    ("output", "for"),
    ("div", "itemref"),
    ("div", "aria-labelledby"),
    ("div", "aria-describedby"),
    ("div", "aria-controls"),
    ("div", "aria-owns"),
    ("div", "aria-flowto"),
    ("div", "aria-details"),
    ("div", "aria-errormessage"),
  ] {
    source = "<table><td><{name} {attribute}='other\n{escaped(id)}'></{name}></table>"
    (anchor, value) = anchor_and_value(id, source, attribute)
    expect value.words().list() == ["other", anchor[..]]
  }
}

test "a shape in an SVG still names the same element" {
  (id, attribute) = (each(trees.ids), each("href", "xlink:href"))
  source = "<svg><{each("use", "textPath")} {attribute}='#{id.percent_encode()}'/></svg>"
  (anchor, value) = anchor_and_value(id, source, attribute)
  expect value.percent_decode() == "#{anchor}"
}

test "an attribute that only has the name of one of those is left alone" {
  attribute = each("for", "form", "list", "headers", "href")
  expect anchor_and_value("a", "<my-chart {attribute}='#[1]'></my-chart>", attribute).1 == "#[1]"
}

// Each is the markup before an attribute that takes a url(), its name, and the markup after it.
fn places_for_urls() -> List<(Text, Text, Text)> {
  var places: List<(Text, Text, Text)> = [
    ("<p", "style", "></p>"),
    ("<my-chart", "style", "></my-chart>"),
    ("<math><mi", "style", "/></math>"),
    ("<svg", "clip-path", "></svg>"),
    ("<svg><a href='/'", "fill", "/></svg>"),
    ("<svg id='own'><a href='#own'", "fill", "/></svg>"),
    ("<svg><set attributeName='fill'", "to", "/></svg>"),
    ("<svg><animate attributeName='fill'", "values", "/></svg>"),
  ]

  names = "style fill stroke clip-path mask filter cursor marker-start marker-mid marker-end"
  for name in names.words() { places.push(("<svg><path", name, "/></svg>")) }
  places
}

// Each is the CSS before an address, the address of `id`, and the CSS after it.
fn urls_of(id: Str) -> List<(Text, Text, Text)> {
  encoded = id.percent_encode().replace("(", "%28").replace(")", "%29").replace("'", "%27")
  unambiguous = id.replace("%", "%25").replace(" ", "%20").replace("\t", "%09").char_list()
  in_hex = unambiguous.map(letter => "\\{Int(letter).hex(1)} ").join("")
  slashed =
    unambiguous.map(c => if c is 'a'..='z' | 'A'..='Z' | '0'..='9' { "{c}" } else { "\\{c}" })
  [
    ("url(", "#{encoded}", ")"),
    ("a:URL(\n", "#{encoded}", " ) red"),
    ("url( '", "#{encoded}", "' )"),
    ("url(\"", "#{slashed.join("")}", "\")"),
    ("url(", "#{slashed.join("")}", ")"),
    ("url(", "#{in_hex}", ")"),
    ("/* it's */ a:url(/a.png), url(#é) \"\\\"\" url(", "#{encoded}", ");b:url(#é)"),
  ]
}

// Returns the id that a browser looks for, given an address as it's written in a url().
fn id_sought_by(address: Str) -> Text {
  var plain = "", rest = address
  while rest.cut('\\') is (before, some(after)) {
    plain.add(before)
    if after.cut(' ').0.bytes.parse_digits(16) is some(code) {
      plain.push_char(Char.of(u32(code)) else panic("{code} isn't a character"))
      rest = after.cut(' ').1 else ""
    } else {
      first = after.char_list()[0]
      plain.push_char(first)
      rest = after[first.utf8_size()..]
    }
  }

  (plain + rest).trim_end().trim_prefix("#").percent_decode_lenient().utf8_lossy()
}

test "a url() still names the same element, wherever it is and however it's spelled" {
  id = each(trees.ids + ["f(x)", "f(x|y)"])
  for (start, attribute, end) in places_for_urls() {
    for (before, address, after) in urls_of(id) {
      source = "{start} {attribute}='{escaped(before + address + after)}'{end}"
      (anchor, value) = anchor_and_value(id, source, attribute)
      expect value.starts_with(before) and value.ends_with(after)

      written = value[before.size..value.size - after.size]
      expect id_sought_by(written) == anchor
      expect written.count(")") == written.count("\\)") or not after.trim().starts_with(")")
    }
  }
}

test "what only looks like a url() that names an id is left alone" {
  (name, attribute, value) = each(
    ("g", "style", "content:'url(#a|b)'"),
    ("g", "style", "/* url(#a|b) */"),
    ("g", "style", "a:my-url(#a|b)"),
    ("g", "style", "a:url(other.svg#a|b)"),
    ("g", "style", "a:url('data:image/svg+xml,<g x=\"()\" fill=\"url(#a|b)\"/>')"),
    ("g", "style", "a:url(data:,url\\(#a|b\\))"),
    ("g", "aria-label", "url(#a|b)"),
    ("g", "to", "url(#a|b)"),
    ("div", "fill", "url(#a|b)"),
  )

  element = "<{name} {attribute}='{escaped(value)}'></{name}>"
  expect anchor_and_value(
    "a|b",
    if name == "g" { "<svg>{element}</svg>" } else { element },
    attribute,
  ).1 == value
}

test "a url() follows an id in a template, but is left alone if a script has to supply its id" {
  shape = "<svg><g fill='url(#c|1)'/></svg>"
  template = "<template><svg><pattern id='c|1'/></svg></template>"
  expect anchor_and_value("a", template + shape, "fill").1 == "url(#c~7c1)"
  expect anchor_and_value("a", shape, "fill").1 == "url(#c|1)"
}

test "each file that a page loads is checked and written exactly as a link to it is" {
  start = each("", " ", "./", "x%2F..%2F", "./../", "../", "/", "//example.test/", "https:")
  path = each("img/a b.png", "img%2fa%20b.png", "img%5Ca b.png", "img/A b.png", "img//a b.png", "")
  address = start + path + each("", "?to=a%2Fb#c%2Fd")
  expected = written_or_refused("<a href='{address}'></a>", "href")
  for (before, attribute, after) in places_for_files() {
    expect written_or_refused("{before} {attribute}='{address}'{after}", attribute) == expected
  }
}

test "only an SVG's address can name an id in place of a file" {
  (before, attribute, after) = each(places_for_files())
  outcome = written_or_refused("{before} {attribute}='#root'{after}", attribute)
  expect if before.starts_with("<svg>") {
    outcome == "#root"
  } else {
    outcome.starts_with("refused")
  }
}

test "other addresses are neither checked nor rewritten" {
  (before, attribute, after) = each(
    ("<img", "srcset", ">"),
    ("<img", "poster", ">"),
    ("<object", "data", "></object>"),
    ("<my-chart", "src", "></my-chart>"),
    ("<use", "href", "></use>"),
    ("<math><image", "href", "/></math>"),
    ("<svg><feImage", "href", "/></svg>"),
  )

  expect written_or_refused("{before} {attribute}='a%2Fgone'{after}", attribute) == "a%2Fgone"
}

// Stet escapes an id that follows a literal #, but replaces a whole address that it doesn't trust.
test "a link that's interpolated whole reaches its entry, or is refused if its address was lost" (
  ending: Text,
) {
  id = each(trees.ids) + ending + "."
  href = "#" + each(id.replace("%", "%25"), id.percent_encode())
  link: Html = match each(0..3) {
    0 => "<a href='{href}'>Link</a>"
    1 => "<map name='map'><area href='{href}'></map>"
    else => "<svg><a href='{href}'>Link</a></svg>"
  }

  set = publish(Section { id, title: "Target", body: [link] }) catch refused {
    expect refused.problems.size == 1 and not last_value_of("href", link.text()).starts_with("#")
    return
  }

  site = set.site()
  expect site.pages["index.html"].links.map(found => site.text_at(found.href)) == ["Target"]
}

test "of the addresses that have a scheme, just about:invalid is refused, wherever one is checked" {
  links: List<(Text, Text, Text)> = [
    ("<a", "href", "></a>"),
    ("<area", "href", ">"),
    ("<svg><a", "xlink:href", "/></svg>"),
  ]
  (before, attribute, after) = each(links + places_for_files())
  for address in ["about:invalid", "about:invalid#", "about:invalid#a?b", " ABOUT:invalid\n"] {
    expect written_or_refused("{before} {attribute}='{address}'{after}", attribute)
      .starts_with("refused: `root` links to `{address.trim()}`")
  }

  for address in ["about:blank", "about:invalidate", "about:blank#about:invalid", "x:invalid"] {
    expect written_or_refused("{before} {attribute}='{address}'{after}", attribute) == address
  }
}
