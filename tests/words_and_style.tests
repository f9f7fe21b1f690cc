// Checks that the caller's words and style are in the files.

import pagesets { Options, Section, Words }
import ./support/publishing { publish }
import ./support/sections { library, section }

test "the caller's words and style are used" {
  words = Words { language: "de", previous: "Zurück", next: "<Weiter>" }
  set = publish(library(), Options { page_size: 60, words, style: "p \{ color: teal }" })
  page = set.contents("list.html")
  expect page.contains(`lang="de"`)
    and page.contains("Zurück: ")
    and page.contains("&lt;Weiter&gt;")
  expect set.contents("pagesets.css").ends_with("p \{ color: teal }")
}

test "the caller's words label the navigation and the notices" {
  words = Words { breadcrumbs: "Pfad", contents: "Inhalt", moved: "<Neu>", removed: "Weg" }
  options = Options { page_size: 0, keep_pages: each(false, true) }
  children = "a b c".words().map(id => Section { id, title: id })
  z = Section { id: "z", title: "z", former_ids: ["a"] }
  second = publish(section("m", [], children), options)
    .then(section("m", [], [z, children[2]]), Options { ..options, words })

  expect second.contents("index.html").contains(`<nav class="contents" aria-label="Inhalt">`)
  expect second.contents("z.html").contains(`<nav class="breadcrumbs" aria-label="Pfad">`)
  expect second.contents("a.html").contains("<title>&lt;Neu&gt; · m</title>")
  expect second.contents("a.html").count(`>&lt;Neu&gt;: <a href="z.html#z">z</a></p>`) == 2
  expect second.contents("b.html").contains("<title>Weg · m</title>")
  expect second.contents("b.html").count(">Weg: b</p>") == 2
}
