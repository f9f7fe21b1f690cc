// Checks small trees, one run at a time.

import markup
import pagesets { Options, Refused, Section, Words }
import ./support/lines
import ./support/publishing { one_each, publish, refusal_of }
import ./support/sections { flat, marked, pair, section }

fn library() -> Section {
  get = Section { id: "List.get", title: "get", body: ["<p>See <a href='#max'>max</a>.</p>"] }
  pop = Section { id: "List.pop", title: "pop", body: ["<p>Removes.</p>"] }
  push = Section { id: "List.push", title: "push", body: ["<p>Adds.</p>"] }
  list = Section {
    id: "List",
    title: "List<T>",
    body: ["<p>Items.</p>"],
    children: [get, pop, push],
  }

  larger = Section { id: "max", title: "max", body: ["<p>The larger of two.</p>"] }
  Section { id: "std", title: "Manual", body: ["<p>Hello.</p>"], children: [list, larger] }
}

test "a small tree is one page, with no navigation" {
  set = publish(library())
  expect set.files.map(file => file.path) == ["index.html", "pagesets.css", "pagesets.js"]
  expect not set.contents("index.html").contains("<nav")
  expect set.contents("index.html").contains(`<h3 id="List.get">get</h3>`)
}

test "a page has breadcrumbs, contents, resolved links, and previous and next links" {
  expect publish(library(), Options { page_size: 60 }).contents("list.html") == """
    <!doctype html>
    <html lang="en">
    <head>
    <meta charset="utf-8">
    <meta name="viewport" content="width=device-width, initial-scale=1">
    <title>List&lt;T&gt; · Manual</title>
    <link rel="stylesheet" href="pagesets.css">
    </head>
    <body>
    <nav class="breadcrumbs" aria-label="Breadcrumbs"><ol>
    <li><a href="index.html#std">Manual</a></li>
    <li aria-current="page">List&lt;T&gt;</li>
    </ol></nav>
    <main>
    <h1 id="List">List&lt;T&gt;</h1>
    <p>Items.</p>
    <nav class="contents" aria-label="Contents"><ul>
    <li><a href="list.html#List.get">get</a></li>
    <li><a href="list-part-2.html#List.pop">pop</a></li>
    <li><a href="list-part-2.html#List.push">push</a></li>
    </ul></nav>
    <h2 id="List.get">get</h2>
    <p>See <a href="max.html#max">max</a>.</p>
    </main>
    <nav class="pager">
    <a rel="prev" href="index.html">Previous: Manual</a>
    <a rel="next" href="list-part-2.html">Next: pop – push</a>
    </nav>
    </body>
    </html>

    """
}

test "a page that siblings share is titled by them, and has their parent in its breadcrumbs" {
  page = publish(library(), Options { page_size: 60 }).contents("list-part-2.html")
  expect page.contains("<h1>pop – push</h1>\n<h2 id=\"List.pop\">pop</h2>")
  expect page.contains("Manual</a></li>\n<li><a href=\"list.html#List\">List&lt;T&gt;</a></li>")
}

test "a page that continues a body is numbered" {
  set = publish(Section { id: "guide", title: "Guide", body: ["a", "b"] }, Options { page_size: 1 })

  expect set.contents("guide-part-2.html").contains("<h1>Guide (2)</h1>\nb\n")
}

test "the caller's words and style are used" {
  words = Words { language: "de", previous: "Zurück", next: "<Weiter>" }
  set = publish(library(), Options { page_size: 60, words, style: "p \{ color: teal }" })
  page = set.contents("list.html")
  expect page.contains(`lang="de"`)
    and page.contains("Zurück: ")
    and page.contains("&lt;Weiter&gt;")
  expect set.contents("pagesets.css").ends_with("p \{ color: teal }")
}

test "an asset can't replace one of the set's own files" {
  expect publish(library(), Options {
    assets: ["logo.png", "Index.html", "pagesets.css"],
  }) fails Refused { problems: [:asset_clash("Index.html"), :asset_clash("pagesets.css")] }
}

// Each of these takes up `name` in the pages' folder, on some file system.
fn spellings_of(name: Str) -> List<Text> {
  [
    name,
    name.upper_ascii(),
    name.replace("s", "\u{17f}"),
    "./{name}",
    ".\\{name}",
    ".//{name}",
    "img/../{name}",
    "{name}.",
    "{name}/logo.png",
  ]
}

test "an asset can't replace one of the set's own files, however it's spelled" {
  previous = publish(flat(["search"]), one_each).record
  for asset in spellings_of(each("index.html", "pagesets.css", "pagesets.js", "search.html")) {
    expect publish(flat([]), Options { assets: [asset] }, previous) fails Refused {
      problems: [:asset_clash(asset)],
    }
  }
}

test "a page avoids an asset's name, however it's spelled" {
  for asset in spellings_of("search.html") {
    set = publish(flat(["search"]), Options { page_size: 0, assets: [asset] })
    expect set.locations["search"].path == "search-2.html"
  }
}

test "an asset in a folder leaves its name free for a page" {
  set = publish(flat(["a"]), Options { page_size: 0, assets: ["v1/a.html", "v1/index.html"] })

  expect set.locations["a"].path == "a.html"
}

test "an asset has to be inside the pages' folder" {
  asset: Text = each("", ".", "/index.html", "../site/index.html")
  expect publish(flat([]), Options { assets: [asset] }) fails Refused {
    problems: [:asset_outside(asset)],
  }
}

fn linking_to(href: Str) -> Section {
  Section { id: "a", title: "A", body: ["<a href='{href}'>a file</a>"] }
}

test "a link names an asset if a browser would reach it, however each is spelled" {
  options = Options { assets: [each("img/a.png", "./img/a.png", "img\\a.png")] }
  for href in ["img/a.png", "./img/./a.png", "x/../img/a.png?v=2"] {
    expect publish(linking_to(href), options) succeeds
  }

  for href in [
    "img/A.png", "img/a.png/", "img//a.png", "x//../img/a.png", "./../img/a.png", "img",
  ] {
    expect publish(linking_to(href), options) fails Refused { problems: [:unknown_file("a", href)] }
  }
}

test "a link reaches an id that has percent escapes of its own" {
  body: Html = "<h3 id='impl-From%3CT%3E'>impl</h3><a href='#impl-From%3CT%3E'>§</a>"
  set = publish(Section { id: "a", title: "A", body: [body] })
  expect set.contents("index.html").contains(`<a href="index.html#impl-From~253CT~253E">`)
}

test "a % that begins no escape doesn't stop a link's other escapes from being decoded" {
  root = Section { id: "a", title: "A", body: ["<a href='50%%20off.pdf'>Sale</a>"] }
  expect publish(root, Options { assets: ["50% off.pdf"] }) succeeds
  expect publish(root, Options { assets: ["50%%20off.pdf"] }) fails Refused { .. }
}

test "a link to an asset in a folder has plain slashes, though interpolation escaped them" {
  name = each("v1/a.pdf", "v1\\a.pdf")
  root = Section { id: "a", title: "A", body: ["<a href='files/{name}?from={name}'>A</a>"] }
  set = publish(root, Options { assets: ["files/{name}"] })
  expect set.contents("index.html").contains(`"files/v1/a.pdf?from=` + name.percent_encode())
}

test "a refusal reads as a message" {
  root = Section { id: "a", title: "A", body: ["<a href='#b'>b</a>", "<a href='b'>b</a>"] }
  expect refusal_of(root)
    == "`a` links to `#b`, but nothing has that id; "
      + "`a` links to `b`, which isn't a #id or an asset"
}

test "a page keeps its path when a namesake is put before it" {
  first = publish(flat(["list"]), one_each)
  second = publish(flat(["List", "list"]), one_each, first.record)
  expect second.locations["list"].path == "list.html"
  expect second.locations["List"].path == "list-2.html"
}

test "a removed page's path isn't given to another section, and is there if it comes back" {
  first = publish(flat(["list"]), one_each)
  second = publish(flat(["List"]), one_each, first.record)
  third = publish(flat(["list"]), one_each, second.record)
  expect second.locations["List"].path == "list-2.html"
  expect third.locations["list"].path == "list.html"
}

test "the first page belongs to whichever section is the root" {
  first = publish(flat(["b"], "a"), one_each)
  second = publish(flat(["a"], "b"), one_each, first.record)
  third = publish(flat(["b"], "a"), one_each, second.record)
  expect second.locations["b"].path == "index.html" and second.locations["a"].path == "a.html"
  expect third.locations == first.locations
}

test "an asset can't take the path of a page that was published" {
  first = publish(flat(["search"]), one_each)
  expect publish(flat([]), Options { assets: ["Search.html"] }, first.record) fails Refused {
    problems: [:asset_clash("Search.html")],
  }
}

test "an entry that gets its own page is forwarded from its old anchor" {
  first = publish(flat(["a"]))
  page = publish(flat(["a"]), one_each, first.record).contents("index.html")
  expect page.contains(`<p class="pagesets-forward" id="a">Moved: <a href="a.html#a">The a</a></p>`)
  expect page.contains(`<script src="pagesets.js" defer></script>`)
}

test "a page that's merged into another is replaced by one that forwards" {
  first = publish(flat(["a"]), one_each)
  page = publish(flat(["a"]), Options {}, first.record).contents("a.html")
  expect page.contains(`pagesets-fallback">Moved: <a href="index.html#a">The a</a></p>`)
  expect page.contains(`<script src="pagesets.js" defer></script>`)
}

test "a removed entry's address says so" {
  first = publish(flat(["<a>"]), one_each)
  page = publish(flat([]), Options {}, first.record).contents("a.html")
  expect page.contains(`id="~3ca~3e">Removed: &lt;a&gt;</p>`)
  expect page.contains(`pagesets-fallback">Removed: &lt;a&gt;</p>`)
}

fn own_classes_in(text: Str) -> Set<Text> {
  Set.of(
    text.split_in(ascii_set(" .\"[:"))
      .filter(word => word.starts_with("pagesets-"))
      .map(word => "{word}")
  )
}

// test/forwarding.sh runs them too, where node is installed.
test "the script and the style sheet name the classes that notices have" {
  set = publish(flat([]), Options {}, publish(flat(["a"]), one_each).record)
  classes = own_classes_in(set.contents("a.html"))
  expect classes == Set.of(["pagesets-forward", "pagesets-fallback"])
  expect own_classes_in(set.contents(each("pagesets.js", "pagesets.css"))) == classes
}

fn renamed(id: Str, former: Str) -> Section {
  Section { ..flat([]), children: [Section { id, title: "The {id}", former_ids: [former] }] }
}

test "a section that's renamed twice is forwarded to directly, even once it stops saying so" {
  first = publish(flat(["a"]), one_each)
  second = publish(renamed("b", "a"), one_each, first.record)
  third = publish(renamed("c", "b"), one_each, second.record)
  fourth = publish(flat(["c"]), one_each, third.record)
  expect fourth.contents(each("a.html", "b.html")).contains(`Moved: <a href="c.html#c">The c</a>`)
}

test "a section that's renamed back returns to its page" {
  first = publish(flat(["a"]), one_each)
  second = publish(renamed("b", "a"), one_each, first.record)
  third = publish(renamed("a", "b"), one_each, second.record)
  expect third.locations == first.locations
  expect third.contents("b.html").contains(`Moved: <a href="a.html#a">The a</a>`)
}

fn clipped() -> Section {
  a = section("a", [
    `<svg><g clip-path="url(#c|1)"></g></svg>`,
    `<p style="clip-path:url('#c|1')">x</p>`,
  ])
  section("m", [`<svg><clipPath id="c|1"><rect></rect></clipPath></svg>`], [a])
}

test "a url() still names its id when that becomes an anchor" {
  page = publish(clipped()).contents("index.html")
  expect page.contains(`id="c~7c1"`)
  expect page.contains(`<g clip-path="url(#c~7c1)">`)
  expect page.contains(`<p style="clip-path:url('#c~7c1')">`)
}

fn cut_off(section: Str, id: Str) -> Text {
  "`{section}` refers to the id `{id}`, which is on another page, "
    + "but one block or one indivisible section would keep them together"
}

test "a <use> is refused if a split parts it from its symbol" {
  a = section("a", [`<svg><use href="#icon"></use></svg>`])
  root = section("m", [`<svg><symbol id="icon"><circle r="4"></circle></symbol></svg>`], [a])
  expect refusal_of(root, Options { page_size: 80 }) == cut_off("a", "icon")
  expect publish(root, Options { page_size: 98 }).locations["a"].path == "index.html"
  expect refusal_of(Section { ..root, is_indivisible: true }, Options { page_size: 80 }) == ""
}

test "a label is refused if a split parts it from its field" {
  (label, field) = (`<label for="q">Find</label>`, `<input id="q">`)
  options = Options { page_size: 30 }
  expect refusal_of(pair(label, field), options) == cut_off("a", "q")
  expect refusal_of(pair(label, `<input id="r">`), options) == ""

  set = publish(pair(`<i aria-describedby="q"></i>`, field), options)
  expect set.locations["b"].path == "b.html"
}

test "each url() is refused that a split parts from its id" {
  expect refusal_of(clipped(), Options { page_size: 80 })
    == "{cut_off("a", "c|1")}; {cut_off("a", "c|1")}"
}

test "a picture has to be an asset, unless its address leaves the set" {
  root = section("m", [`<img src="logo.png" alt="">`])
  expect publish(root, Options { assets: ["logo.png"] }) succeeds
  for options in [Options {}, Options { assets: ["Logo.png"] }] {
    expect publish(root, options) fails Refused { problems: [:unknown_file("m", "logo.png")] }
  }

  for address in ["/logo.png", "../logo.png", "data:image/gif;base64,AA=="] {
    image = "<img src=\"{address}\" alt=\"\">"
    expect publish(section("m", [image])).contents("index.html").contains(image)
  }
}

test "a video, its poster and an SVG's icons are checked and written as links to assets are" {
  root = section("m", [
    `<video src="v%2Fa.webm" poster="v%2Fa.png"></video>`,
    `<svg><use href="icons.svg#icon"></use></svg>`,
  ])

  set = publish(root, Options { assets: ["v/a.webm", "v/a.png", "icons.svg"] })
  expect set.contents("index.html").contains(`<video src="v/a.webm" poster="v/a.png">`)
  expect set.contents("index.html").contains(`<use href="icons.svg#icon">`)
  expect publish(root) fails Refused {
    problems: [
      :unknown_file("m", "v/a.webm"),
      :unknown_file("m", "v/a.png"),
      :unknown_file("m", "icons.svg"),
    ],
  }
}

// Returns the lines of the root's contents list, when 100 of its children fit on a page.
fn contents_for(child_count: Int) -> List<Text> {
  children =
    List.filled_by(child_count, number => section("e{number.zero_pad(3)}", ["x".repeat(96)]))
  set = publish(section("m", [], children), Options { page_size: 10_001 })
  set.contents("index.html")
    .lines()
    .filter_map(line => line.strip_prefix("<li>"))
    .map(line => "{line}")
}

test "a section with more than 500 children lists a range for each page" {
  expect contents_for(501) == [
    `<a href="index.html#e000">e000 – e099</a></li>`,
    `<a href="m-part-2.html#e100">e100 – e199</a></li>`,
    `<a href="m-part-3.html#e200">e200 – e299</a></li>`,
    `<a href="m-part-4.html#e300">e300 – e399</a></li>`,
    `<a href="m-part-5.html#e400">e400 – e499</a></li>`,
    `<a href="e500.html#e500">e500</a></li>`,
  ]
}

test "a section with 500 children lists each of them" {
  lines = contents_for(500)
  expect lines.size == 500
  for number, line in lines {
    expect line.ends_with("#e{number.zero_pad(3)}\">e{number.zero_pad(3)}</a></li>")
  }
}

test "a link or a file whose address is about:invalid is refused, along with any broken links" {
  root = section(
    "m",
    [],
    [
      section("a", [`<a href="about:invalid">x</a>`]),
      section("b", [`<img src="about:invalid#x">`]),
      section("c", [`<a href="#nowhere">x</a>`]),
    ],
  )

  expect refusal_of(root).split_text("; ").map(message => "{message.cut(',').0}")
    == ["`a` links to `about:invalid`", "`b` links to `about:invalid#x`", "`c` links to `#nowhere`"]

  expect publish(section("m", [`<iframe src="about:blank"></iframe>`])) succeeds
}

const picture = `<img src="/x.png" usemap="#g">`

test "a picture is refused if the tree has its map, but only on other pages" {
  map = "<map {each("name", "id")}='g'><area href='#a'></map>"
  expect refusal_of(marked(pair(picture, map), "a b")) == cut_off("a", "g")
  expect publish(pair(picture, map)) succeeds
  expect publish(marked(pair(picture + `<map name="g"></map>`, map), "a b")) succeeds
  expect publish(marked(pair(picture, `<p id="g">x</p>`), "a b")) succeeds
}

test "a map's name isn't a target for a link" {
  expect publish(pair(`<a href="#g">x</a>`, `<map name="g"></map>`)) fails Refused {
    problems: [:broken_link("a", "g")],
  }
}

test "a picture still names its map when the map's id becomes an anchor" {
  (attributes, written) = each(
    (`id="g|1"`, `usemap="#g~7c1"><map id="g~7c1">`),
    (`id="g|1" name="g|1"`, `usemap="#g~7c1"><map id="g~7c1" name="g~7c1">`),
    (`name="g|1"`, `usemap="#g|1"><map name="g|1">`),
  )

  block = `<img src="/x.png" usemap="#g|1">` + "<map {attributes}><area href='#m'></map>"
  expect publish(section("m", [block])).contents("index.html").contains(written)
}

test "a picture or a map in a template is treated as other references and ids there are" {
  (name, map) = (each("template", "noscript"), `<map name="g"></map>`)
  expect publish(marked(pair(picture, "<{name}>{map}</{name}>"), "a b")) succeeds
  expect publish(marked(pair("<{name}>{picture}{map}</{name}>", map), "a b")) succeeds
  for first in ["<{name}>{picture}</{name}>", "{picture}<{name}>{map}</{name}>"] {
    expect refusal_of(marked(pair(first, map), "a b")) == cut_off("a", "g")
  }
}

test "a usemap is read from its first #, on each element that HTML has given one" {
  map = `<map name="g"></map>`
  for first in [`<img usemap="a.html#g">`, `<input usemap="#g">`, `<object usemap="#g"></object>`] {
    expect refusal_of(marked(pair(first, map), "a b")) == cut_off("a", "g")
  }

  expect publish(marked(pair(each(`<img usemap="g">`, `<img usemap="##g">`), map), "a b")) succeeds
}

test "a usemap follows a map in a template, but is left alone if a script has to supply its map" {
  (other, written) = each(
    (`<template><map id="g|1"></map></template>`, `<img usemap="#g~7c1">`),
    (`<p id="g|1">x</p>`, `<IMG usemap=#g|1>`),
  )

  expect publish(pair(`<IMG usemap=#g|1>`, other)).contents("index.html").contains(written)
}

test "references to ids are reported before those to maps, wherever they are" {
  var root = marked(pair(picture, `<label for="q">Q</label>`), "a b")
  root.children.push(Section {
    ..section("c", [`<map name="g"></map><input id="q">`]),
    has_own_page: true,
  })

  expect publish(root) fails Refused {
    problems: [:parted_reference("b", "q"), :parted_reference("a", "g")],
  }
}

test "each block's broken links are reported first, then its dead addresses, then its files" {
  root = pair(
    `<img src="x.png"><a href="about:invalid">x</a><a href="#nowhere">x</a>`,
    `<a href="#gone">x</a>`,
  )

  expect publish(root) fails Refused {
    problems: [
      :broken_link("a", "nowhere"),
      :dead_address("a", "about:invalid"),
      :unknown_file("a", "x.png"),
      :broken_link("b", "gone"),
    ],
  }
}

test "a map's name doesn't stand in for an id, nor an id for a map's name" {
  (label, map) = (`<label for="g">G</label>`, `<map name="g"></map>`)
  expect publish(marked(pair(label, map), "a b")) succeeds
  for (first, second) in [
    ("<template>{label}{map}</template>", `<input id="g">`),
    ("<template>{picture}<p id=\"g\">x</p></template>", map),
  ] {
    expect refusal_of(marked(pair(first, second), "a b")) == cut_off("a", "g")
  }
}

test "a map's name is respelled if another map's id would turn into it" {
  block = `<map id="g|1"></map><map name="g~7c1"></map><img usemap="#g|1"><img usemap="#g~7c1">`
  expect publish(section("m", [block]))
    .contents("index.html")
    .contains(
      `<map id="g~7c1"></map><map name="g~7e7c1"></map><img usemap="#g~7c1"><img usemap="#g~7e7c1">`
    )
}
