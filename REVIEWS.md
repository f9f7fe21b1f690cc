# Reviews

## 2027-01-07, at e5ca7e2

**No bug was found.** I called the package from a program of my own, and tried:
- README.md's example, as it's written.
- About 580,000 random changes to one kept page, with and without marks. They included wrapping,
  unwrapping and swapping sections, and making them indivisible. No id on another page moved, outside
  rule 10's exceptions. Reruns moved none, old addresses led on, and marked sections had their own
  pages and names. Marking the root changed no file in 8,000 trees.
- About 80 awkward blocks by hand, and a million random ones, none of which caused a panic.
- The Go specification, with its chapters marked, over several page sizes. Every link and old address
  reached its anchor, once I'd repointed three links to ids that only Go's own tools add.
- Ids with control characters, escapes or 5,000 letters, and ids that want the same file name.
- Records that were cut short, doubled, or given a repeated or unsafe page name. Each was refused.
- 200,000 entries that were kept, reversed, shuffled, marked, renamed or removed, and as many blocks,
  assets and former ids. No run took 2 seconds.

I had no real browser, so pagesets.js and pagesets.css were only read.

### For the owner to decide
Each of these does what README.md or NOTES.md says, but could hurt a user. The worst are first.

1. **A marked section can lose its name to an unmarked one, with no warning.** Give the root a marked
   `a`, an unmarked `Array` and a marked `array`. `Array` is alone on a page, so it gets array.html,
   and `array` gets array-2.html, for good. Likewise, renaming a marked `CSV` to `csv` puts it at
   csv-2.html. Should a marked section choose its name first, and take over its former id's?
2. **Some references still break with no warning.** Each of these is accepted:
   - `<style>.x{clip-path:url(#c|1)}</style>` in an SVG stays as it is, while `id="c|1"` becomes
     `c~7c1`. So the drawing is wrong even on one page.
   - `<img usemap="#g">` with its `<map>` on another page, and a `<style>` block with the text that
     it styles on another page.
   - MathML's `<mi href="#b">` stays `#b` when `b` is on b.html.
   - `srcset="missing.png 2x"`, with no such asset.
3. **A mark inside an indivisible section is dropped, with no warning.** With a marked `csv` in an
   indivisible `w`, there's w.html and no csv.html. This is the first open question in NOTES.md.
4. **An entry that still exists can be called "Removed".** Rename `push` to `add` with `former_ids`,
   and its `<dt id="push.item">` to `add.item`. The old address of `push.item` says that it was
   removed, and an element can't be given a former id. Going back to an earlier tree does the same:
   after `a` becomes `b`, the tree with `a` says that `b` was removed.
5. **Marks bring back the endless contents list.** A root with 20,000 children of 100 bytes has an
   index.html of 43 KB. With each child marked it's 980 KB, since there's a line for each page.
6. **A file can be twice the preferred size, with no notices in it.** With 5,000 entries that are each
   one short link, and a page size of 32,000, the full pages are 69 KB each. The headings' markup
   and the page names that are added to links aren't counted.

A kept rerun of an accepted tree can also be refused, if a block with a reference has no id. I saw
that too, but the last ticket settled it.

## 2027-01-07, at 313bb0c

**No bug was found.** I looked where the review above didn't, again from a program of my own:
- Pages read back with html5lib, which builds a document as a browser does. I gave 1,947 real files as
  blocks: Rust's, Node's and Valgrind's manuals, and SVG icons, with their links to other files
  pointed outside the set. Two were refused for repeated ids, and the rest came back the same, apart
  from ids and addresses. So did 7,000 character references in tags that are rewritten.
- 80,000 randomly nested blocks. In the 42,000 that were accepted, html5lib found every id and every
  link's target, and no element swallowed the next heading or the pager. These had no `<template>`, and
  no `<hr>`, since html5lib predates their rules, and no `<main>` (see 8 below).
- Node's reference as one tree, with 9,000 ids and 9,400 links, over three page sizes. Every link and
  old address reached its anchor.
- 108,000 runs, with the record saved and read between each. A release made up to six changes at
  once, including a new root, a reused id, a moved block and another page size. Notices, moves,
  reading order and contents lists were as expected, and two kept reruns of each moved nothing.
- Earlier versions. 3,000 runs with no marks gave the same files, records and moves as at 1d9b9f0
  (rule 14), and 600 records that were written at 2f48a82 forwarded as today's do.
- Records with CR LF, a byte order mark or sorted keys, and one page set as another's assets.
- One block of 100,000 rows, shapes or attributes, a tag of 40 MB, 100,000 pages that want one name,
  and a tree 2,000 deep. None took a second. A million entries took 4 seconds.

I had no real browser either, and didn't run pagesets.js.

### For the owner to decide
README.md or NOTES.md allows each of these, or names the gap, but each could hurt a user. The worst
are first.

1. **A dead link is published with no warning if Stet has replaced its address.** With the id
   `App\User` and `href = "#{id}"`, Stet turns `"<a href='{href}'>"` into `href='about:invalid'`. That
   has a scheme, so the package accepts it. `"<a href='#{id}'>"` works. Should `about:invalid` be refused?
2. **A reused id takes over an entry's old addresses, for good.** Rename a marked `a` to `b` with
   `former_ids`. Let one release have a `<p id="a">` elsewhere, and take it out in the next. a.html now
   says "Removed: a", though the entry is at b.html. Numbered ids are reused all the time: when an
   earlier module gains a footnote, a.html#fn1 forwards to that module's.
3. **A notice takes an id that a script now supplies.** Publish `<label for="q">Q</label><input id="q">`,
   and then move the input into a `<template>`. From then on the page has a hidden
   `<p id="q">Removed: q</p>` before its content, so that's the first element that `q` names.
4. **Without `keep_pages`, notices come to outweigh the content.** Start with 5,000 entries of 300
   bytes, and add 50 at random in each of 50 releases. The largest file grows from 38 KB to 225 KB, and
   the record from 188 KB to 1.6 MB. With the option, they reach 44 KB and 319 KB.
5. **A record that git has merged can give wrong moves.** Publish `a` to `l`, of 99 bytes each, at a page
   size of 301. Two branches keep the pages at 401, one with `e` moved after `a`, and one after `j`. The
   records merge with no conflict, and the result is accepted with `e` on two pages of its last run. With
   the first tree again, `moves` lists `e` twice.
6. **Marked sections can get names that nobody would guess.** `C++`, `C#` and `C`, in that order, get
   c.html, c-2.html and c-3.html. `Größe` gets gr-e.html, and `配列` and `文字列` get page.html and
   page-2.html. `404` gets 404.html, which many static hosts show for every missing page.
7. **A page can say "Removed" though all that it held still exists.** Remove a split section `g`, and
   give its children to the root. After a run that repacks, g-part-2.html with no anchor says
   "Removed: g".
8. **Some odd content is accepted.**
   - An empty title gives links with no text, in the contents list and in its notice.
   - `<noscript><p id="a">` can repeat a section's id. With scripts off, it's the first `a` on the page.
   - `<svg><foreignObject><div><![CDATA[ > <a href="#z">z</a> ]]></div></foreignObject></svg>` isn't
     valid HTML, and html5lib finds a link in it that's left as `#z`.
   - A `<main>` between two nested `<a>`s, also invalid, displaces the heading that follows it.
