# pagesets

A Stet package that turns one tree of titled sections into a set of linked HTML pages. It's meant
for reference generators, whose thousands of entries link to one another.

Write the content as if it were one long page, with links such as `<a href="#List.push">`. The
package decides where pages split, names them, points each link at the right page, and adds
breadcrumbs, contents, and previous and next links. It returns the files and a location record. Give
that record to the next run, and the addresses of entries that have moved still work.

## Using it

Add it with `stet add PATH_TO_THIS_FOLDER docs/pagesets`. It needs no grants, since it reads and
writes nothing itself. This program does, so its limits in package.stet need the line
`may edit locations.json, site`.

```stet
import io
import docs/pagesets { Options, Record, Section }

fn main() {
  push = Section { id: "List.push", title: "push", body: ["<p>Adds an item.</p>"] }
  pop = Section {
    id: "List.pop",
    title: "pop",
    body: ["<p>Undoes a <a href='#{push.id}'>push</a>.</p>"],
  }

  manual = Section { id: "List", title: "List<T>", children: [push, pop] }

  saved: Path = "locations.json"
  previous = if io.exists(saved) { Record.decode(io.read(saved)) } else { Record() }
  set = pagesets.build(manual, previous, Options { page_size: 50, keep_pages: true })

  io.save(saved, set.record.encode())
  io.make_folders("site")
  for file in set.files { io.save("site/{file.path}", file.contents) }
  for move in set.moves { Console.print("{move.from.href()}: {move.to?.href() else "removed"}") }
}
```

Keep the record with your sources. demo/main.stet is a longer example. Build it with
`stet build demo/main.stet -o tmp/demo`, run `tmp/demo tmp/site` and then `tmp/demo tmp/site 600`,
and open tmp/site/list-part-2.html to be forwarded.

| A `Section` has | |
|-|-|
| `id` | The name that links use. It can be any text that isn't empty. |
| `title` | Plain text. |
| `body` | Blocks of `Html`. A page can end between two blocks, but not inside one. |
| `children` | The sections below it. |
| `is_indivisible` | Keeps it on one page with all that's below it, however large that is. |
| `has_own_page` | Keeps everything else off its pages, however small it is. It's off by default. |
| `former_ids` | Ids that it had before, whose addresses should now lead to it. |

| `Options` has | |
|-|-|
| `page_size` | The preferred size of a page, in bytes of titles and blocks. The default is 32,000. |
| `assets` | Files of your own in the pages' folder. Links and pictures can name them, and pages avoid their names. |
| `style` | CSS to add after the package's own, where a browser ignores an `@import`. |
| `words` | The pages' language, and translations of "Previous", "Next" and so on. |
| `keep_pages` | Keeps entries on the pages that they had in the last run. It's off by default. |

`build` returns `files`, which all go in one folder, the `record`, the `moves` since the last run,
and `locations`, which has the path and anchor of each id, for a search index. Or it fails with
`Refused`, which lists the problems, such as every broken link and repeated id.

**Links.** `#id` names a section, or an element in a block, such as `<dt id="List.push.item">`. All
ids have to be different. A link with a scheme, or one that starts with `/` or `../`, leaves the set
and isn't checked. Any other link has to name one of the `assets`.

The one exception is `about:invalid`, with or without a `#` part, which is refused. Stet writes that
in place of a whole address that it doesn't trust, so interpolate just the id, as in `href='#{id}'`.

**Pictures and other files.** These are checked and written just as a link to an asset is: the `src`
of `img`, `audio`, `video`, `source`, `track`, `script`, `iframe` and `embed`, a video's `poster`, and
the address of an SVG's `image` or `use`, unless it begins with `#`.

**References.** These work only within a page, so the tree is refused if a split parts one from the
id that it names. One block or one indivisible section keeps them together.
- A `#id` in the `href` or `xlink:href` of an SVG element that isn't a link, such as `<use>`.
- A `url(#id)` in a `style` attribute, or in an SVG attribute such as `fill` or `clip-path`.
- `for`, `list`, `form`, `popovertarget` and `commandfor`.
- A picture's `usemap`, which names a `<map>` whose `name` or `id` is exactly what follows the `#`.
  One such map on its page is enough. A map's name may be repeated, and isn't a target for a link.

They're reported once the tree has no other problem. One whose id or map isn't in the tree is
accepted, since a script may supply it.

**What isn't checked.** No other reference is, including:
- `srcset`, a `<link>`'s `href`, an `<object>`'s `data`, an `<input>`'s `src` and a form's `action`;
- a file in a `url()`, or in the `href` of another SVG element, such as `feImage` or `script`;
- the part after the `#` in an asset's address, as in `icons.svg#icon`;
- `aria-*`, `headers`, `itemref`, an `href` in MathML, and an animation's `begin` and `end`;
- anything in a style sheet or a script. Those stay as they're written, even if an id is respelled.

**Blocks.** A block has to close what it opens. It's refused if it has a tag that a browser may
drop, such as a `<td>` outside a table, or navigation of its own, such as `<a rel="next">`. NOTES.md
has the full list.

**Pages.** A section that fits on a page is never split, and small siblings share pages. A larger
section starts a page of its own (list.html) that lists its children, and continues on as many as it
needs (list-part-2.html). With more than 500 children, the list has one line for each page on which
any of them begin. It reads "first – last", or has just the title if there's one, and links to the
first.

**A page of its own.** To have `csv` at csv.html however small it is, mark it:

```stet
csv = Section { id: "csv", title: "csv", body: ["<p>Reads CSV files.</p>"], has_own_page: true }
```

It begins a page that's named from its id, with or without `keep_pages`, and what follows it begins
another. If it's too large for one page, it's split as usual. Each section above it no longer counts
as fitting on a page, so that begins one too, and lists its children. Marking the root changes
nothing. A mark never splits an indivisible section. If there's one inside, that whole section gets a
page to itself.

Marked sections choose their names first, in reading order, so a marked `array` gets array.html though
an unmarked `Array` comes before it. But a name that was ever another page's stays taken, and the
marked section then gets a number, as in array-2.html.

**Keeping pages.** A run packs the pages afresh, so one new entry can push many others along. With
`keep_pages`, a page ends where the next of the last run's pages begins, and keeps its name. What
overflows joins the next page if there's room, and otherwise gets a new one. So a change to one page
moves no id on another, unless the root changes, a section that was split must now be whole, or a
heading and the block that's now its first were on different pages. The numbers in the pages' names
may not follow the reading order. NOTES.md has the exact rules.

Pages are kept by their ids, so a block that has no id can change pages, even on a rerun of the same
tree. If that parts a reference in it from its id, the run is refused. An id in the block keeps it in
place.

Kept pages grow less full over time. One run without the option repacks them.

**What moved.** With or without the option, `moves` has each id of the last run whose address has
changed, in that run's reading order. A `Move` has the `id`, the location that it came `from`, and
the one that it went `to`, which is none if it was removed. Former ids are followed. A record that
was saved before there were `moves` still forwards, but the run that's given it packs afresh and
lists nothing.

**Forwarding.** Each address that was ever published stays in the files, as a notice that links to
where the entry is now, or says that it was removed. A small script, pagesets.js, follows that link,
so any static host will do. Without scripts, the visitor clicks it.

If something else takes a renamed entry's old id, as its id or a former one, the old addresses lead
to that newcomer. Once it's removed, those from before the rename lead to the renamed entry again,
and any that only the newcomer had say "Removed". There are two limits. If the newcomer is renamed
instead, all of the id's addresses follow it, for as long as it exists. And an older version's record
has lost any rename whose id was reused, so give that former id once more.

A run with 100,000 entries and 85 MB of pages takes a second or two, with or without `keep_pages`.
All the files are held in memory.

## What's proved

These hold whenever `build` returns a page set, for any tree, options and record. Most are stated at
the top of `build`, in the terms of src/rules.stet.

The proofs share some gaps. It's only tested that:
- a good tree is accepted;
- every id, link, file, reference and map in a block is found;
- each block is written once, on the page that was chosen for it, with the right anchors and addresses;
- a browser reads the files as intended. The proofs say only that some text is in a file.

| Proved | Where the proof stops |
|-|-|
| **Paths.** No two files have the same path, even when case is ignored, and none takes an asset's name. | Working out that name from the asset's spelling is only tested. That a page's name has only lower-case letters, digits and hyphens is checked as each name is made or read from a record. |
| **Links.** Every section, every id in a block and the target of every `#id` link has a location: one of the pages, and an anchor that no other id has. A section's heading and anchor are in that page's file. | That a link as it's written reaches that location is only tested, in blocks, breadcrumbs and contents lists alike. |
| **Assets.** Each file inside the pages' folder that a block links to or loads is one of the `assets`. | Telling which addresses leave the set or are `about:invalid`, and which spellings mean the same file, is only tested. |
| **Next links.** The pages begin at index.html, and each has a next link to the one after it and a previous link to the one before. Every other file, apart from the style sheet and the script, has a notice that forwards or says "Removed". | That a page has no other next link, and that the last has none, is only tested. |
| **Old addresses.** The record has every address of this run and of the record before, and each page in it is one of the files. An id that has left a page has a notice at its old anchor, and the page loads the script. The notice links to where that id is now, or to the section that has it in `former_ids`. | For any other id, there's a notice, but it's only tested that it follows an earlier run's rename or else says "Removed". It's also only tested that a page keeps its name, where an address with no anchor leads, and that a saved record reads back. |
| **Renames.** Adding a run to the record forgets no rename, even if its old id is used again. An address that the record has a rename for doesn't say "Removed" while the renamed entry exists. | That these add up over several runs is only tested. So is which entry an address leads to if several have had its id, and that one which only a removed newcomer had says "Removed". |
| **Moves.** `moves` has each id of the last run that's no longer on its page, and no other. Each has its old address, and the one that its notice links to, if any. The new record's last run has exactly this run's ids, each on its page. | Their order, and that none is listed twice, are only tested. |

Where pages split is proved too, with or without `keep_pages`:
- The pages are given all the headings and blocks, once each and in reading order. No page is empty.
- An indivisible section never spans pages. Nor does one that fits on a page, unless it has a marked
  section below it.
- The pages of a section that's marked `has_own_page` hold nothing from outside it, unless it's inside
  an indivisible section.
- A page's titles and blocks add up to more than the page size only if it holds just one block, one
  heading with any first block, or one indivisible section. The file can be much larger, since that
  sum leaves out navigation, contents lists, notices and the page names that are added to links.
- Every run checks that each reference, such as a label's `for`, is on the same page as the id that
  it names, and that each picture has its map on its page if the tree has one. Those checks refuse the
  tree if that isn't so, and never otherwise.
- When a contents list groups children into lines, each child begins on the same page as the first
  child of some line.

It's only tested that `build` splits by the page size that you gave it, and that small sections share
pages. So is the rest of a contents list: which sections have one, its lines, and the pages that they
stand for. For a marked section, it's only tested that its first page has its name, that it chooses
that before other pages do, and that the sections above it begin pages.

With `keep_pages`, it's only tested that a change to one page moves no id on another, apart from the
three exceptions above, and that a rerun moves none. Both depend on each old page's *core*, the longest
stretch of its ids that's still together. Finding the cores and naming their pages are only tested, but
these are proved:
- Two cores begin on one page only if they can't be parted, because they begin in one block, or in
  one section that's indivisible or fits on a page.
- The first core that begins on a page is all on it, unless the page begins with that core, or with
  something that can't be parted from it.

## What's only tested

The tests build random trees with awkward ids and many forms of block and link, and read the files
back with an HTML tokenizer, leaving out the tags that a browser drops. They check that every link
reaches what it names, that the next links visit each page exactly once, and that the breadcrumbs are
right. They also move, rename and remove entries over several runs, reuse their ids, and follow every
earlier address.

tests/links.tests has links, files and `url()`s that are spelled with escapes, and other attributes
that name an id. tests/references.tests checks just which references are refused in random trees,
and that each picture finds just its own maps in the files. tests/contents.tests reads back the
lists of sections with about 500 children. test/large.stet checks the links and references of
100,000 entries, that their pages are kept within seconds, even if half of them are marked, and that
a badly nested block is refused quickly.

tests/keeping.tests compares the pages, their names and the moves with a slow model, over random
releases with and without marks. It also runs each tree again, and changes each page in turn, to see
that nothing else moves. That includes adding, removing, reordering and rewriting any of its blocks.

Which blocks are refused is tested on a list of forms, and against the HTML standard's rules on
random paragraphs and lists. The check isn't a whole HTML parser, so other badly nested markup may be
accepted though a browser leaves an element open around the rest of the page.

test/forwarding.sh runs pagesets.js and applies the style sheet's hiding and scrolling rules on
built pages, in a small stand-in for a browser. It's skipped where node isn't installed, and then
only their class names are compared with the pages'. Neither has been tried in a real browser.
