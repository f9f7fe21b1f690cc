// Checks small trees, one run at a time.

import pagesets { Options, Section, Words }
import ./support/publishing { publish }
import ./support/sections { library, section }

test "a small tree is one page, with no navigation" {
  set = publish(library())
  expect set.files.map(file => file.path) == ["index.html", "pagesets.css", "pagesets.js"]
  expect not set.contents("index.html").contains("<nav")
  expect set.contents("index.html").contains(`<h3 id="List.get">get</h3>`)
}

test "a page has breadcrumbs, contents, resolved links, and previous and next links" {
  expect publish(library(), Options { page_size: 60 }).contents("list.html") == """
    <!doctype html>
    <html lang="en">
    <head>
    <meta charset="utf-8">
    <meta name="viewport" content="width=device-width, initial-scale=1">
    <title>List&lt;T&gt; · Manual</title>
    <link rel="stylesheet" href="pagesets.css">
    </head>
    <body>
    <nav class="breadcrumbs" aria-label="Breadcrumbs"><ol>
    <li><a href="index.html#std">Manual</a></li>
    <li aria-current="page">List&lt;T&gt;</li>
    </ol></nav>
    <main>
    <h1 id="List">List&lt;T&gt;</h1>
    <p>Items.</p>
    <nav class="contents" aria-label="Contents"><ul>
    <li><a href="list.html#List.get">get</a></li>
    <li><a href="list-part-2.html#List.pop">pop</a></li>
    <li><a href="list-part-2.html#List.push">push</a></li>
    </ul></nav>
    <h2 id="List.get">get</h2>
    <p>See <a href="max.html#max">max</a>.</p>
    </main>
    <nav class="pager">
    <a rel="prev" href="index.html">Previous: Manual</a>
    <a rel="next" href="list-part-2.html">Next: pop – push</a>
    </nav>
    </body>
    </html>

    """
}

test "a page that siblings share is titled by them, and has their parent in its breadcrumbs" {
  page = publish(library(), Options { page_size: 60 }).contents("list-part-2.html")
  expect page.contains("<h1>pop – push</h1>\n<h2 id=\"List.pop\">pop</h2>")
  expect page.contains("Manual</a></li>\n<li><a href=\"list.html#List\">List&lt;T&gt;</a></li>")
}

test "a page that continues a body is numbered" {
  set = publish(Section { id: "guide", title: "Guide", body: ["a", "b"] }, Options { page_size: 1 })

  expect set.contents("guide-part-2.html").contains("<h1>Guide (2)</h1>\nb\n")
}

test "the caller's words and style are used" {
  words = Words { language: "de", previous: "Zurück", next: "<Weiter>" }
  set = publish(library(), Options { page_size: 60, words, style: "p \{ color: teal }" })
  page = set.contents("list.html")
  expect page.contains(`lang="de"`)
    and page.contains("Zurück: ")
    and page.contains("&lt;Weiter&gt;")
  expect set.contents("pagesets.css").ends_with("p \{ color: teal }")
}

// Returns the lines of the root's contents list, when 100 of its children fit on a page.
fn contents_for(child_count: Int) -> List<Text> {
  children =
    List.filled_by(child_count, number => section("e{number.zero_pad(3)}", ["x".repeat(96)]))
  set = publish(section("m", [], children), Options { page_size: 10_001 })
  set.contents("index.html")
    .lines()
    .filter_map(line => line.strip_prefix("<li>"))
    .map(line => "{line}")
}

test "a section with more than 500 children lists a range for each page" {
  expect contents_for(501) == [
    `<a href="index.html#e000">e000 – e099</a></li>`,
    `<a href="m-part-2.html#e100">e100 – e199</a></li>`,
    `<a href="m-part-3.html#e200">e200 – e299</a></li>`,
    `<a href="m-part-4.html#e300">e300 – e399</a></li>`,
    `<a href="m-part-5.html#e400">e400 – e499</a></li>`,
    `<a href="e500.html#e500">e500</a></li>`,
  ]
}

test "a section with 500 children lists each of them" {
  lines = contents_for(500)
  expect lines.size == 500
  for number, line in lines {
    expect line.ends_with("#e{number.zero_pad(3)}\">e{number.zero_pad(3)}</a></li>")
  }
}
