// Checks what a refused tree's problems say, and their order.

import pagesets { Refused, Section }
import ./support/publishing { publish, refusal_of }
import ./support/sections { marked, pair, section }

test "a refusal reads as a message" {
  root = Section { id: "a", title: "A", body: ["<a href='#b'>b</a>", "<a href='b'>b</a>"] }
  expect refusal_of(root)
    == "`a` links to `#b`, but nothing has that id; "
      + "`a` links to `b`, which isn't a #id or an asset"
}

test "each block's broken links are reported first, then its dead addresses, then its files" {
  root = pair(
    `<img src="x.png"><a href="about:invalid">x</a><a href="#nowhere">x</a>`,
    `<a href="#gone">x</a>`,
  )

  expect publish(root) fails Refused {
    problems: [
      :broken_link("a", "nowhere"),
      :dead_address("a", "about:invalid"),
      :unknown_file("a", "x.png"),
      :broken_link("b", "gone"),
    ],
  }
}

test "references to ids are reported before those to maps, wherever they are" {
  var root = marked(pair(`<img src="/x.png" usemap="#g">`, `<label for="q">Q</label>`), "a b")
  root.children.push(Section {
    ..section("c", [`<map name="g"></map><input id="q">`]),
    has_own_page: true,
  })

  expect publish(root) fails Refused {
    problems: [:parted_reference("b", "q"), :parted_reference("a", "g")],
  }
}
