# Reviews

## 2027-01-07, at e5ca7e2

**No bug was found.** I called the package from a program of my own, and tried:
- README.md's example, as it's written.
- About 580,000 random changes to one kept page, with and without marks. They included wrapping,
  unwrapping and swapping sections, and making them indivisible. No id on another page moved, outside
  rule 10's exceptions. Reruns moved none, old addresses led on, and marked sections had their own
  pages and names. Marking the root changed no file in 8,000 trees.
- About 80 awkward blocks by hand, and a million random ones, none of which caused a panic.
- The Go specification, with its chapters marked, over several page sizes. Every link and old address
  reached its anchor, once I'd repointed three links to ids that only Go's own tools add.
- Ids with control characters, escapes or 5,000 letters, and ids that want the same file name.
- Records that were cut short, doubled, or given a repeated or unsafe page name. Each was refused.
- 200,000 entries that were kept, reversed, shuffled, marked, renamed or removed, and as many blocks,
  assets and former ids. No run took 2 seconds.

I had no real browser, so pagesets.js and pagesets.css were only read.

### For the owner to decide
Each of these does what README.md or NOTES.md says, but could hurt a user. The worst are first.

1. **A marked section can lose its name to an unmarked one, with no warning.** Give the root a marked
   `a`, an unmarked `Array` and a marked `array`. `Array` is alone on a page, so it gets array.html,
   and `array` gets array-2.html, for good. Likewise, renaming a marked `CSV` to `csv` puts it at
   csv-2.html. Should a marked section choose its name first, and take over its former id's?
2. **Some references still break with no warning.** Each of these is accepted:
   - `<style>.x{clip-path:url(#c|1)}</style>` in an SVG stays as it is, while `id="c|1"` becomes
     `c~7c1`. So the drawing is wrong even on one page.
   - `<img usemap="#g">` with its `<map>` on another page, and a `<style>` block with the text that
     it styles on another page.
   - MathML's `<mi href="#b">` stays `#b` when `b` is on b.html.
   - `srcset="missing.png 2x"`, with no such asset.
3. **A mark inside an indivisible section is dropped, with no warning.** With a marked `csv` in an
   indivisible `w`, there's w.html and no csv.html. This is the first open question in NOTES.md.
4. **An entry that still exists can be called "Removed".** Rename `push` to `add` with `former_ids`,
   and its `<dt id="push.item">` to `add.item`. The old address of `push.item` says that it was
   removed, and an element can't be given a former id. Going back to an earlier tree does the same:
   after `a` becomes `b`, the tree with `a` says that `b` was removed.
5. **Marks bring back the endless contents list.** A root with 20,000 children of 100 bytes has an
   index.html of 43 KB. With each child marked it's 980 KB, since there's a line for each page.
6. **A file can be twice the preferred size, with no notices in it.** With 5,000 entries that are each
   one short link, and a page size of 32,000, the full pages are 69 KB each. The headings' markup
   and the page names that are added to links aren't counted.

A kept rerun of an accepted tree can also be refused, if a block with a reference has no id. I saw
that too, but the last ticket settled it.
