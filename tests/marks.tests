// Checks where pages split around a section that's marked `has_own_page`, in a single run.

import pagesets { Options, Section }
import ./support/nine_entries { nine, repacking }
import ./support/publishing { Release, publish }
import ./support/sections { entries, marked }

// The same manual, with children under `e`.
fn nested() -> Section {
  var root = nine()
  root.children[4].children = entries("x y z")
  root
}

fn Release.contents_on(self, path: Str) -> Text {
  @site().pages[path].contents.map(link => link.label).join(" ")
}

test "a marked section has its own page, however small it is" {
  set = publish(marked(nine(), "e"))
  expect set.pages() == "index.html (m a b c d), e.html (e), m-part-2.html (f g h i)"
  expect set.contents_on("index.html") == "a b c d e f g h i"
}

test "marking the root changes nothing" {
  page_size = each(0, 301, 32_000)
  expect publish(marked(nine(), "m"), Options { page_size }).files
    == publish(nine(), Options { page_size }).files
}

test "the sections around a marked one share pages as they would otherwise" {
  expect publish(marked(nine(), "e"), repacking).pages()
    == "index.html (m a b c), d.html (d), e.html (e), m-part-2.html (f g h), i.html (i)"
}

test "marked sections can come first, last and together" {
  expect publish(marked(nine(), "a b i")).pages()
    == "index.html (m), a.html (a), b.html (b), m-part-2.html (c d e f g h), i.html (i)"
}

test "a section that has a marked one below it is split as a large one is" {
  set = publish(marked(nested(), "y"))
  expect set.pages()
    == "index.html (m a b c d), e.html (e x), y.html (y), z.html (z), m-part-2.html (f g h i)"
  expect set.contents_on("e.html") == "x y z"

  y = set.site().pages["y.html"]
  expect y.crumbs == ["m", "e"]
  expect y.links.map(link => link.href) == ["index.html#m", "e.html#e"]
}

test "a marked section is split only if it's too large" {
  set = publish(marked(nested(), "e"))
  expect set.pages() == "index.html (m a b c d), e.html (e x y z), m-part-2.html (f g h i)"
  expect set.contents_on("e.html") == ""
  expect publish(marked(nested(), "e"), repacking).files == publish(nested(), repacking).files
}

test "a mark doesn't split an indivisible section, which gets the page instead" {
  var root = marked(nested(), each("y", "e", "e x z"))
  root.children[4].is_indivisible = true
  expect publish(root).pages()
    == "index.html (m a b c d), e.html (e x y z), m-part-2.html (f g h i)"

  root.is_indivisible = true
  expect publish(root).files == publish(nested()).files
}
