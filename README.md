# pagesets

This Stet package turns one tree of titled sections into a set of linked HTML pages. It's meant for
reference generators, whose thousands of entries link to one another.

You write the content as if it were one long page, with links such as `<a href="#List.push">`. The
package decides where pages split, names them, points each link at the right page, and adds
breadcrumbs, contents, and previous and next links. It also returns a *record* of where everything
went. Give that to the next run, and the old addresses of entries that have moved still work.

## A first run

Make a program with `stet new manual tool empty`. In its folder, run
`stet add PATH_TO_THIS_FOLDER docs/pagesets`, and put this in src/main.stet:

```stet
import io
import docs/pagesets { Options, Record, Section }

fn main() {
  push = Section { id: "List.push", title: "push", body: ["<p>Adds an item.</p>"] }
  pop = Section {
    id: "List.pop",
    title: "pop",
    body: ["<p>Undoes a <a href='#{push.id}'>push</a>.</p>"],
  }

  manual = Section { id: "List", title: "List<T>", children: [push, pop] }

  saved: Path = "locations.json"
  previous = if io.exists(saved) { Record.decode(io.read(saved)) } else { Record() }
  set = pagesets.build(manual, previous, Options { page_size: 50 })

  io.save(saved, set.record.encode())
  io.make_folders("site")
  for file in set.files { io.save("site/{file.path}", file.contents) }
  Console.print("pop is at {set.locations[pop.id].href()}")
  for move in set.moves { Console.print("{move.id} was at {move.from.href()}") }
}
```

The package reads and writes nothing itself, but this program does. Run `stet needs --fix` to allow
that, and then `stet run`. It prints:

```text
pop is at list-pop.html#List.pop
```

It saves the record as locations.json, which you should keep with your sources, and writes four
files in site/. The root's page is always index.html, which here also has `push`. Then come
list-pop.html, a style sheet called pagesets.css, and a script called pagesets.js.

The pages are tiny because `page_size: 50` asks for 50 bytes of content on each, so that even this
manual is split. The default is 32,000.

## A second run

Change `page_size: 50` to `page_size: 32_000`, and run it again. Everything now fits on one page:

```text
pop is at index.html#List.pop
List.pop was at list-pop.html#List.pop
```

site/list-pop.html is still written, but now it holds only *notices*. A notice stands at an entry's
old address, and links to where the entry is now, or says "Removed". Open list-pop.html, and
pagesets.js follows that link to index.html#List.pop, so any static host will do. A visitor who has
no scripts clicks it. demo/main.stet is a longer example.

## What you give and get

| A `Section`'s field | What it does |
|-|-|
| `id` | Links use this name. It can be any text that isn't empty. |
| `title` | This is plain text. |
| `body` | These are *blocks* of `Html`. A page can end between two blocks, but not inside one. |
| `children` | These are the sections below it. |
| `is_indivisible` | This keeps it on one page with all that's below it, however large that is. |
| `has_own_page` | This keeps everything else off its pages, however small it is. Such a section is called *marked*. |
| `former_ids` | The addresses of these earlier ids will lead to it. You need only give them once. |

| An `Options` field | What it does |
|-|-|
| `page_size` | This is the preferred size of a page, in bytes of titles and blocks. |
| `assets` | These are your own files in the pages' folder. Links and pictures can name them, and pages avoid their names. |
| `style` | This CSS is added after the package's own, where a browser ignores an `@import`. |
| `words` | These give the pages' language, and translate "Previous", "Next" and so on. |
| `keep_pages` | This keeps entries on the pages that they had in the last run. It's off by default. |

`build` returns the `files`, which all go in one folder, the `record`, and the `locations` of all
the ids, for a search index. Its `moves` list each id of the last run whose address has changed, in
that run's order. Each has the location that it came `from`, and the one that it went `to`, under
any new id, unless it was removed. If the tree has problems, such as broken links, `build` fails
with `Refused`, which lists them.

## How it works

These are the basics, and NOTES.md has the exact rules.

**Pages.** A section that fits on a page isn't split, and small siblings share pages. A larger
section starts a page of its own (list.html) that lists its children, and continues on as many as it
needs (list-part-2.html). With more than 500 children, the list has a line for each page instead.

**Marked sections.** A marked `csv` begins csv.html, and is split as usual if it's too large. Each
section above it begins a page too. A mark never splits an indivisible section, and if the name was
ever another page's, it gets a number, as in csv-2.html.

**Links.** `#id` names a section, or an element in a block, and all ids have to be different. A link
that has a scheme, or starts with `/` or `../`, leaves the set and isn't checked. Any other has to
name one of the `assets`, and so does a picture's or a video's file. Interpolate just the id, as the
example does. Stet replaces a whole address that it doesn't trust with `about:invalid`, which is
refused.

**References.** A label's `for`, an SVG's `<use>`, a `url(#id)` and a picture's `usemap` work only
within a page. Such a *reference* is refused if a split parts it from what it names, though only
once the tree has no other problem. One block or one indivisible section keeps them together. A
reference to something that isn't in the tree is accepted, since a script may supply it.

**Blocks.** A block has to close what it opens. It's refused if it has a tag that a browser may
drop, such as a `<td>` outside a table, or navigation of its own, such as `<a rel="next">`.

**Kept pages.** A run packs the pages afresh, so one new entry can push many others along. With
`keep_pages`, the last run's pages keep their names and their entries. What overflows joins the next
page if there's room, and otherwise gets a new one.

## Limits

- All the files are held in memory. A run with 100,000 entries and 85 MB of pages takes a second or
  two, with or without `keep_pages`.
- A file can be much larger than the page size, which leaves out navigation, contents lists, notices
  and the page names that are added to links.
- Old addresses work only so long as each run is given the record of the one before. The record and
  the notices only grow, and a removed entry's id stays visible in its notice.
- If a newcomer takes a renamed entry's old id, the old addresses lead to the newcomer for as long
  as it exists, even if it's renamed itself. Once it's removed, those from before the rename lead to
  the first entry again.
- A record from an early version still forwards. But if it has no `last_run`, that run packs afresh
  and lists no moves. It may also have lost a rename whose id was reused, so give that former id
  once more.
- Kept pages grow less full over time, and the numbers in their names may not follow the reading
  order. One run without the option repacks them.
- Pages are kept by their ids, so a block that has none can change pages, even on a rerun. If that
  parts a reference in it, the run is refused. An id in the block keeps it in place.
- The check on blocks isn't a whole HTML parser. It may accept badly nested markup that leaves an
  element open around the rest of the page.
- These addresses and references aren't checked, and nor is any other that NOTES.md doesn't list:
  - `srcset`, a `<link>`'s `href`, an `<object>`'s `data`, an `<input>`'s `src` and a form's
    `action`;
  - a file in a `url()`, or in the `href` of an SVG element such as `feImage` or `script`;
  - the part after the `#` in an asset's address, as in `icons.svg#icon`;
  - `aria-*`, `headers`, `itemref`, an `href` in MathML, and an animation's `begin` and `end`;
  - anything in a style sheet or a script. That stays as it's written, even where the package has to
    respell an id, as it does `a|b`.

## How each promise is checked

What's proved holds whenever `build` returns a page set, for any tree, options and record. The tests
build awkward trees, many of them at random, and read the files back with an HTML tokenizer. Each
file that's named here is in tests/, and ends in `.tests`.

| Promise | What's proved | What's only tested |
|-|-|-|
| **Your content is published.** | The pages are given every heading and block, once each and in order, and no page is empty. Each section's heading is in its page's file. | A good tree is accepted, and a bad block is refused. Each block is written once, on the page that was chosen for it, with the right anchors and addresses (splitting, anchors, blocks). |
| **Paths are distinct.** | No two files have the same path, even when case is ignored, and none takes an asset's name. A page's name is checked for unsafe characters as it's made or read. | An asset's name is worked out from any spelling, and a page keeps its name (assets, page_names). |
| **Links work.** | Every section, every id that's found in a block and the target of every link that's found has a page, and an anchor that no other id has. | Every id and link is found. A link as it's written reaches its target, in blocks, breadcrumbs and contents lists, and the breadcrumbs are right (links, splitting, navigation). |
| **Linked files exist.** | Each file that a block is found to link to or load is one of the `assets`. | Every file is found. Addresses that leave the set or are `about:invalid` are told apart, and spellings of one file are matched (assets, links). |
| **Next links visit each page once.** | The pages begin at index.html, and each links to the next and the previous. Every other HTML file has a notice. | A page has no other next link, and the last has none (splitting). |
| **Pages split where they should.** | An indivisible section never spans pages. Nor does one that fits, unless there's a mark below it. A page is over the size only if it holds just one block, one heading with any first block, or one indivisible section. | `build` splits by the size that you gave it, and small sections share pages (splitting, kept_pages_at_random). |
| **A marked section has its own pages.** | They hold nothing from outside it, unless it's inside an indivisible section. | Its first page has its name, and chooses that before other pages do. The sections above it begin pages (marks, kept_marks, page_names). |
| **References aren't parted.** | Every run checks each reference that's found. The check refuses the tree if the id or map is only on other pages, and never otherwise. | Every reference and map is found, and a reference still names its element once ids are respelled (references, maps, anchors). |
| **A contents list reaches every child.** | When it groups children into lines, each begins on the same page as the first child of some line. | The right sections have lists, with the right lines (contents). |
| **Old addresses still work.** | The record keeps every address, and each of its pages is a file. An id that has left a page has a notice there, and the page loads the script. It links to where that id is now, or to the section that has it in `former_ids`. | Any other notice follows an earlier rename, or says "Removed". An address with no anchor leads to its section, and a saved record reads back (forwarding, renames). |
| **Renames last.** | Adding a run to the record forgets no rename, even if its old id is used again. An address that the record has a rename for doesn't say "Removed" while that entry exists. | This adds up over several runs. An address leads to the right one of several entries that have had its id, and one that only a removed newcomer had says "Removed" (renames). |
| **`moves` is exact.** | It has each id of the last run that left its page, and no other, with the old address and the one that its notice links to. The record's last run has exactly this run's ids, each on its page. | They are in order, and none is listed twice (moves, kept_pages_at_random). |
| **Kept pages stay put.** | An old page's *core* is the longest stretch of its ids that's still together. Two cores begin on one page only if they can't be parted. The first core on a page is all on it, unless the page begins with it or with what can't be parted from it. | The cores are found and their pages named as a slow model says. A rerun moves no id. A change to one page moves no id on another, unless the root changes, a split section must now be whole, or a heading's new first block was on another page (kept_pages, kept_pages_at_random). |
| **A browser reads the files as intended.** | Nothing is proved, beyond that some text is in a file. | test/forwarding.sh runs the script and the style sheet's hiding and scrolling rules in a small stand-in for a browser. Without node, only their class names are checked. Nothing has been tried in a real browser. |
| **Large trees are quick.** | Nothing is proved. | test/large.stet builds, keeps, marks and renames 100,000 entries, and checks that a badly nested block is refused quickly. |

Most of the claims are at the top of `build`, in the terms of src/rules.stet. To run every check,
use `stet prove` and `stet test --scripts`. That includes the two runs above.
