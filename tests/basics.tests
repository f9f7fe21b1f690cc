// Checks small trees, one run at a time.

import pagesets { Options, Section, Words }
import ./support/lines
import ./support/publishing { one_each, publish }
import ./support/sections { flat, library, section }

test "a small tree is one page, with no navigation" {
  set = publish(library())
  expect set.files.map(file => file.path) == ["index.html", "pagesets.css", "pagesets.js"]
  expect not set.contents("index.html").contains("<nav")
  expect set.contents("index.html").contains(`<h3 id="List.get">get</h3>`)
}

test "a page has breadcrumbs, contents, resolved links, and previous and next links" {
  expect publish(library(), Options { page_size: 60 }).contents("list.html") == """
    <!doctype html>
    <html lang="en">
    <head>
    <meta charset="utf-8">
    <meta name="viewport" content="width=device-width, initial-scale=1">
    <title>List&lt;T&gt; · Manual</title>
    <link rel="stylesheet" href="pagesets.css">
    </head>
    <body>
    <nav class="breadcrumbs" aria-label="Breadcrumbs"><ol>
    <li><a href="index.html#std">Manual</a></li>
    <li aria-current="page">List&lt;T&gt;</li>
    </ol></nav>
    <main>
    <h1 id="List">List&lt;T&gt;</h1>
    <p>Items.</p>
    <nav class="contents" aria-label="Contents"><ul>
    <li><a href="list.html#List.get">get</a></li>
    <li><a href="list-part-2.html#List.pop">pop</a></li>
    <li><a href="list-part-2.html#List.push">push</a></li>
    </ul></nav>
    <h2 id="List.get">get</h2>
    <p>See <a href="max.html#max">max</a>.</p>
    </main>
    <nav class="pager">
    <a rel="prev" href="index.html">Previous: Manual</a>
    <a rel="next" href="list-part-2.html">Next: pop – push</a>
    </nav>
    </body>
    </html>

    """
}

test "a page that siblings share is titled by them, and has their parent in its breadcrumbs" {
  page = publish(library(), Options { page_size: 60 }).contents("list-part-2.html")
  expect page.contains("<h1>pop – push</h1>\n<h2 id=\"List.pop\">pop</h2>")
  expect page.contains("Manual</a></li>\n<li><a href=\"list.html#List\">List&lt;T&gt;</a></li>")
}

test "a page that continues a body is numbered" {
  set = publish(Section { id: "guide", title: "Guide", body: ["a", "b"] }, Options { page_size: 1 })

  expect set.contents("guide-part-2.html").contains("<h1>Guide (2)</h1>\nb\n")
}

test "the caller's words and style are used" {
  words = Words { language: "de", previous: "Zurück", next: "<Weiter>" }
  set = publish(library(), Options { page_size: 60, words, style: "p \{ color: teal }" })
  page = set.contents("list.html")
  expect page.contains(`lang="de"`)
    and page.contains("Zurück: ")
    and page.contains("&lt;Weiter&gt;")
  expect set.contents("pagesets.css").ends_with("p \{ color: teal }")
}

test "a page keeps its path when a namesake is put before it" {
  first = publish(flat(["list"]), one_each)
  second = publish(flat(["List", "list"]), one_each, first.record)
  expect second.locations["list"].path == "list.html"
  expect second.locations["List"].path == "list-2.html"
}

test "a removed page's path isn't given to another section, and is there if it comes back" {
  first = publish(flat(["list"]), one_each)
  second = publish(flat(["List"]), one_each, first.record)
  third = publish(flat(["list"]), one_each, second.record)
  expect second.locations["List"].path == "list-2.html"
  expect third.locations["list"].path == "list.html"
}

test "the first page belongs to whichever section is the root" {
  first = publish(flat(["b"], "a"), one_each)
  second = publish(flat(["a"], "b"), one_each, first.record)
  third = publish(flat(["b"], "a"), one_each, second.record)
  expect second.locations["b"].path == "index.html" and second.locations["a"].path == "a.html"
  expect third.locations == first.locations
}

test "an entry that gets its own page is forwarded from its old anchor" {
  first = publish(flat(["a"]))
  page = publish(flat(["a"]), one_each, first.record).contents("index.html")
  expect page.contains(`<p class="pagesets-forward" id="a">Moved: <a href="a.html#a">The a</a></p>`)
  expect page.contains(`<script src="pagesets.js" defer></script>`)
}

test "a page that's merged into another is replaced by one that forwards" {
  first = publish(flat(["a"]), one_each)
  page = publish(flat(["a"]), Options {}, first.record).contents("a.html")
  expect page.contains(`pagesets-fallback">Moved: <a href="index.html#a">The a</a></p>`)
  expect page.contains(`<script src="pagesets.js" defer></script>`)
}

test "a removed entry's address says so" {
  first = publish(flat(["<a>"]), one_each)
  page = publish(flat([]), Options {}, first.record).contents("a.html")
  expect page.contains(`id="~3ca~3e">Removed: &lt;a&gt;</p>`)
  expect page.contains(`pagesets-fallback">Removed: &lt;a&gt;</p>`)
}

fn own_classes_in(text: Str) -> Set<Text> {
  Set.of(
    text.split_in(ascii_set(" .\"[:"))
      .filter(word => word.starts_with("pagesets-"))
      .map(word => "{word}")
  )
}

// test/forwarding.sh runs them too, where node is installed.
test "the script and the style sheet name the classes that notices have" {
  set = publish(flat([]), Options {}, publish(flat(["a"]), one_each).record)
  classes = own_classes_in(set.contents("a.html"))
  expect classes == Set.of(["pagesets-forward", "pagesets-fallback"])
  expect own_classes_in(set.contents(each("pagesets.js", "pagesets.css"))) == classes
}

fn renamed(id: Str, former: Str) -> Section {
  Section { ..flat([]), children: [Section { id, title: "The {id}", former_ids: [former] }] }
}

test "a section that's renamed twice is forwarded to directly, even once it stops saying so" {
  first = publish(flat(["a"]), one_each)
  second = publish(renamed("b", "a"), one_each, first.record)
  third = publish(renamed("c", "b"), one_each, second.record)
  fourth = publish(flat(["c"]), one_each, third.record)
  expect fourth.contents(each("a.html", "b.html")).contains(`Moved: <a href="c.html#c">The c</a>`)
}

test "a section that's renamed back returns to its page" {
  first = publish(flat(["a"]), one_each)
  second = publish(renamed("b", "a"), one_each, first.record)
  third = publish(renamed("a", "b"), one_each, second.record)
  expect third.locations == first.locations
  expect third.contents("b.html").contains(`Moved: <a href="a.html#a">The a</a>`)
}

// Returns the lines of the root's contents list, when 100 of its children fit on a page.
fn contents_for(child_count: Int) -> List<Text> {
  children =
    List.filled_by(child_count, number => section("e{number.zero_pad(3)}", ["x".repeat(96)]))
  set = publish(section("m", [], children), Options { page_size: 10_001 })
  set.contents("index.html")
    .lines()
    .filter_map(line => line.strip_prefix("<li>"))
    .map(line => "{line}")
}

test "a section with more than 500 children lists a range for each page" {
  expect contents_for(501) == [
    `<a href="index.html#e000">e000 – e099</a></li>`,
    `<a href="m-part-2.html#e100">e100 – e199</a></li>`,
    `<a href="m-part-3.html#e200">e200 – e299</a></li>`,
    `<a href="m-part-4.html#e300">e300 – e399</a></li>`,
    `<a href="m-part-5.html#e400">e400 – e499</a></li>`,
    `<a href="e500.html#e500">e500</a></li>`,
  ]
}

test "a section with 500 children lists each of them" {
  lines = contents_for(500)
  expect lines.size == 500
  for number, line in lines {
    expect line.ends_with("#e{number.zero_pad(3)}\">e{number.zero_pad(3)}</a></li>")
  }
}
