// Checks a page's title, breadcrumbs, and previous and next links. splitting.tests checks those of
// random trees.

import pagesets { Options, Section }
import ./support/publishing { publish }
import ./support/sections { library }

test "a small tree is one page, with no navigation" {
  set = publish(library())
  expect set.files.map(file => file.path) == ["index.html", "pagesets.css", "pagesets.js"]
  expect not set.contents("index.html").contains("<nav")
  expect set.contents("index.html").contains(`<h3 id="List.get">get</h3>`)
}

test "a page has breadcrumbs, contents, resolved links, and previous and next links" {
  expect publish(library(), Options { page_size: 60 }).contents("list.html") == """
    <!doctype html>
    <html lang="en">
    <head>
    <meta charset="utf-8">
    <meta name="viewport" content="width=device-width, initial-scale=1">
    <title>List&lt;T&gt; · Manual</title>
    <link rel="stylesheet" href="pagesets.css">
    </head>
    <body>
    <nav class="breadcrumbs" aria-label="Breadcrumbs"><ol>
    <li><a href="index.html#std">Manual</a></li>
    <li aria-current="page">List&lt;T&gt;</li>
    </ol></nav>
    <main>
    <h1 id="List">List&lt;T&gt;</h1>
    <p>Items.</p>
    <nav class="contents" aria-label="Contents"><ul>
    <li><a href="list.html#List.get">get</a></li>
    <li><a href="list-part-2.html#List.pop">pop</a></li>
    <li><a href="list-part-2.html#List.push">push</a></li>
    </ul></nav>
    <h2 id="List.get">get</h2>
    <p>See <a href="max.html#max">max</a>.</p>
    </main>
    <nav class="pager">
    <a rel="prev" href="index.html">Previous: Manual</a>
    <a rel="next" href="list-part-2.html">Next: pop – push</a>
    </nav>
    </body>
    </html>

    """
}

test "a page that siblings share is titled by them, and has their parent in its breadcrumbs" {
  page = publish(library(), Options { page_size: 60 }).contents("list-part-2.html")
  expect page.contains("<h1>pop – push</h1>\n<h2 id=\"List.pop\">pop</h2>")
  expect page.contains("Manual</a></li>\n<li><a href=\"list.html#List\">List&lt;T&gt;</a></li>")
}

test "a page that continues a body is numbered" {
  set = publish(Section { id: "guide", title: "Guide", body: ["a", "b"] }, Options { page_size: 1 })

  expect set.contents("guide-part-2.html").contains("<h1>Guide (2)</h1>\nb\n")
}
