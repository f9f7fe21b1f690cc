// Checks the contents lists of sections that have about 500 children, of many sizes and shapes.

import pagesets { Options, Section }
import random { Rng }
import ./support/publishing { publish }
import ./support/reader { Link }
import ./support/sections { section }

// Returns the lines of the root's contents list, when 100 of its children fit on a page.
fn contents_for(child_count: Int) -> List<Text> {
  children =
    List.filled_by(child_count, number => section("e{number.zero_pad(3)}", ["x".repeat(96)]))
  set = publish(section("m", [], children), Options { page_size: 10_001 })
  set.contents("index.html")
    .lines()
    .filter_map(line => line.strip_prefix("<li>"))
    .map(line => "{line}")
}

test "a section with more than 500 children lists a range for each page" {
  expect contents_for(501) == [
    `<a href="index.html#e000">e000 – e099</a></li>`,
    `<a href="m-part-2.html#e100">e100 – e199</a></li>`,
    `<a href="m-part-3.html#e200">e200 – e299</a></li>`,
    `<a href="m-part-4.html#e300">e300 – e399</a></li>`,
    `<a href="m-part-5.html#e400">e400 – e499</a></li>`,
    `<a href="e500.html#e500">e500</a></li>`,
  ]
}

test "a section with 500 children lists each of them" {
  lines = contents_for(500)
  expect lines.size == 500
  for number, line in lines {
    expect line.ends_with("#e{number.zero_pad(3)}\">e{number.zero_pad(3)}</a></li>")
  }
}

// Titles repeat, and need escaping. A few of these sections span pages of their own.
fn random_child(id: Str, edit rng: Rng) -> Section {
  var child = Section { id, title: "<{rng.below(5)}>", is_indivisible: rng.below(3) == 0 }
  for _ in 0..rng.below(3) { child.body.push("{".".repeat(rng.below(60))}") }
  if rng.below(40) == 0 {
    for number in 0..rng.below(20) { child.children.push(random_child("{id} {number}", edit rng)) }
  }

  child
}

test "a contents list leads to each child's page, by ranges if there are over 500" {
  var rng = random.new(u64(each(0..3)))
  var long = Section { id: "long", title: "Long", body: ["One", "{".".repeat(rng.below(900))}"] }
  for number in 0..each(500, 501, 640) { long.children.push(random_child("{number}", edit rng)) }

  after = Section { id: "after", title: "After" }
  root = if each(true, false) {
    long
  } else {
    Section { id: "root", title: "Root", children: [long, after] }
  }

  set = publish(root, Options { page_size: each(0, 150, 600, 20_000) })
  site = set.site()
  contents = site.pages[set.locations["long"].path].contents

  linked = Set.of(contents.map(link => "{link.href.cut('#').0}"))
  for child in long.children { expect linked.has(set.locations[child.id].path) }

  var expected = List<Link>()
  for path in site.walk() {
    here = long.children.filter(child => set.locations[child.id].path == path)
    if long.children.size > 500 and here.size > 1 {
      label = "{here[0].title} – {here[here.size - 1].title}"
      expected.push(Link { href: set.locations[here[0].id].href(), label })
    } else {
      for child in here {
        expected.push(Link { href: set.locations[child.id].href(), label: child.title })
      }
    }
  }

  expect contents == expected
}

test "a section that's all on one page has no list, however many children it has" {
  children = List.filled_by(501, number => Section { id: "{number}", title: "Child" })
  set = publish(Section { id: "root", title: "Root", children })
  expect set.site().pages["index.html"].contents == []
}
