// Checks links that are spelled as other programs spell them, and not just by interpolation.

import markup
import pagesets { Options, Record, Section }
import random { Rng }
import ./reader

fn random_id(edit rng: Rng) -> Text {
  pieces = ["a", "é", " ", "<", "+", "%", "%20", "%3C", "%3c", "%25", "%C3%A9", "%ff"]
  var id = ""
  for _ in 0..=rng.below(4) { id.add(pieces[rng.below(pieces.size)]) }
  id + "."
}

// Escapes all of `text` but each % that can't be taken for the start of an escape.
fn with_lone_percents(text: Str) -> Text {
  text.percent_encode().replace("%25%", "%%").replace("%25.", "%.")
}

// A browser looks for a link's fragment as it is, and then with its escapes decoded.
test "a link that a browser would follow on one long page reaches the same element" (seed: u64) {
  var rng = random.new(seed)
  id = random_id(edit rng)
  fragment = each(id, id.percent_encode(), with_lone_percents(id))

  link = markup.any_html("<a href='#{fragment}'>Link</a>")
  root = Section { id: "root", title: "Root", body: [link, "<p id='{id}'>Target</p>"] }
  site = reader.open(pagesets.build(root, Record(), Options { page_size: 0 }))
  expect site.pages["index.html"].links.map(found => site.text_at(found.href)) == ["Target"]
}

// Returns the folders and the file that a host looks for, if it takes an escaped slash as part of a
// name.
fn names_asked_for(href: Str) -> List<Text> {
  var names = List<Text>()
  for segment in href.cut('#').0.cut('?').0.replace("\\", "/").split('/') {
    name = segment.percent_decode_lenient().utf8_lossy()
    if name == ".." { _ = names.pop() } else if name != "." { names.push(name) }
  }

  names
}

test "a link to an asset is accepted, and reaches it on a strict host, however it's spelled" {
  slash = each("/", "\\", "%2F", "%2f", "%5C", "%5c")
  start = each("", ".{slash}", "x{slash}..{slash}", "x/%2e%2E{slash}")
  href = "{start}im%67{slash}a%252Fb.png{each("", "?to=a/b", "#a%2Fb")}"

  root = Section { id: "root", title: "Root", body: [markup.any_html("<a href='{href}'>A</a>")] }
  site = reader.open(pagesets.build(root, Record(), Options { assets: ["img/a%2Fb.png"] }))
  written = site.pages["index.html"].links[0].href
  expect names_asked_for(written) == ["img", "a%2Fb.png"]
  expect written.cut_text(".png").1 == href.cut_text(".png").1
}
