// Checks that a link reaches its entry however it's spelled, and that a dead one is refused.

import markup
import pagesets { Options, Section }
import random { Rng }
import ./support/publishing { publish, refusal_of }
import ./support/sections { section }
import ./support/tags { last_value_of, places_for_files, written_or_refused }
import ./support/trees

test "a link reaches an id that has percent escapes of its own" {
  body: Html = "<h3 id='impl-From%3CT%3E'>impl</h3><a href='#impl-From%3CT%3E'>§</a>"
  set = publish(Section { id: "a", title: "A", body: [body] })
  expect set.contents("index.html").contains(`<a href="index.html#impl-From~253CT~253E">`)
}

fn random_id(edit rng: Rng) -> Text {
  pieces = ["a", "é", " ", "<", "+", "%", "%20", "%3C", "%3c", "%25", "%C3%A9", "%ff"]
  var id = ""
  for _ in 0..=rng.below(4) { id.add(pieces[rng.below(pieces.size)]) }
  id + "."
}

// Escapes all of `text` but each % that can't be taken for the start of an escape.
fn with_lone_percents(text: Str) -> Text {
  text.percent_encode().replace("%25%", "%%").replace("%25.", "%.")
}

// A browser looks for a link's fragment as it is, and then with its escapes decoded.
test "a link that a browser would follow on one long page reaches the same element" (seed: u64) {
  var rng = random.new(seed)
  id = random_id(edit rng)
  fragment = each(id, id.percent_encode(), with_lone_percents(id))

  link = markup.any_html("<a href='#{fragment}'>Link</a>")
  root = Section { id: "root", title: "Root", body: [link, "<p id='{id}'>Target</p>"] }
  site = publish(root, Options { page_size: 0 }).site()
  expect site.pages["index.html"].links.map(found => site.text_at(found.href)) == ["Target"]
}

test "a link or a file whose address is about:invalid is refused, along with any broken links" {
  root = section(
    "m",
    [],
    [
      section("a", [`<a href="about:invalid">x</a>`]),
      section("b", [`<img src="about:invalid#x">`]),
      section("c", [`<a href="#nowhere">x</a>`]),
    ],
  )

  expect refusal_of(root).split_text("; ").map(message => "{message.cut(',').0}")
    == ["`a` links to `about:invalid`", "`b` links to `about:invalid#x`", "`c` links to `#nowhere`"]

  expect publish(section("m", [`<iframe src="about:blank"></iframe>`])) succeeds
}

// Stet escapes an id that follows a literal #, but replaces a whole address that it doesn't trust.
test "a link that's interpolated whole reaches its entry, or is refused if its address was lost" (
  ending: Text,
) {
  id = each(trees.ids) + ending + "."
  href = "#" + each(id.replace("%", "%25"), id.percent_encode())
  link: Html = match each(0..3) {
    0 => "<a href='{href}'>Link</a>"
    1 => "<map name='map'><area href='{href}'></map>"
    else => "<svg><a href='{href}'>Link</a></svg>"
  }

  set = publish(Section { id, title: "Target", body: [link] }) catch refused {
    expect refused.problems.size == 1 and not last_value_of("href", link.text()).starts_with("#")
    return
  }

  site = set.site()
  expect site.pages["index.html"].links.map(found => site.text_at(found.href)) == ["Target"]
}

test "of the addresses that have a scheme, just about:invalid is refused, wherever one is checked" {
  links: List<(Text, Text, Text)> = [
    ("<a", "href", "></a>"),
    ("<area", "href", ">"),
    ("<svg><a", "xlink:href", "/></svg>"),
  ]
  (before, attribute, after) = each(links + places_for_files())
  for address in ["about:invalid", "about:invalid#", "about:invalid#a?b", " ABOUT:invalid\n"] {
    expect written_or_refused("{before} {attribute}='{address}'{after}", attribute)
      .starts_with("refused: `root` links to `{address.trim()}`")
  }

  for address in ["about:blank", "about:invalidate", "about:blank#about:invalid", "x:invalid"] {
    expect written_or_refused("{before} {attribute}='{address}'{after}", attribute) == address
  }
}
