# Notes

## Rules that must always hold
1. Every internal link reaches a page that exists, and an anchor that is on it.
2. Following the next links from the first page visits each page exactly once, and so reads
   everything in the tree, once and in order.
3. No two files have the same path, even when case is ignored.
4. An indivisible section never spans pages.
5. A page is no larger than the page size, unless it holds one thing that can't be split.
6. An address that was ever published still leads to the same entry, or says that it was removed.
   If a renamed entry's old id is used again, its old addresses lead to the newcomer. Once that's
   removed, even after a rename of its own, they lead to the first renamed entry again.
7. No reference that's checked, such as a `<use>`, a label's `for` or a picture's `usemap`, is
   published apart from the id or the map that it names.
8. Each file that's checked, such as a link's or a picture's, is an asset or is outside the set.
9. Every child of a section that has a contents list begins on a page that the list links to.
10. With `keep_pages`, a change to what's on one page moves no id on another page, unless the root
    changes, a section that was split must now be whole, or a heading and the block that's now its
    first were on different pages. A marked section's first page ends early where this rule needs it
    to.
11. With `keep_pages`, running again with the same tree and options moves no id.
12. The list of moves has exactly the ids of the last run that moved or went.
13. The pages of a section that's marked `has_own_page` hold nothing from outside it. If it's inside
    an indivisible section, that whole section gets a page to itself instead.
14. No unmarked section's page takes a never-used name that a marked section would otherwise have.

## Other rules

### Pages and navigation
- The same tree, options and record always give the same files.
- A heading stays with its section's first block, and a page never goes on past the end of its first
  item's parent.
- A section that has a marked one below it, at any depth, doesn't count as fitting on a page, even
  if the marked one is inside an indivisible section. Marking the root changes nothing.
- In a contents list with a line for each page, a line reads "first – last", or has just the title
  if one child begins on that page. It links to the first.
- A page's title, breadcrumbs and contents follow from what it holds. So the number in a title such
  as "Guide (2)" follows the reading order, though the one in its name may not.
- A caller can add nothing to a page's head but `style`. The package's own CSS also applies to a
  block's `contents`, `pager` and `breadcrumbs` classes.

### Page names
- Any page but the root's is named from the ASCII letters and digits of its section's id, up to 80
  of them with their hyphens, or is called "page" if there are none.
- A name gets -2, -3 and so on if it's taken, was ever another page's, or is a Windows device's.
- Marked sections' first pages choose their names first, in reading order, so a marked `array` gets
  array.html though an unmarked `Array` comes before it. Their later parts choose with the other
  pages, in reading order, and so does an unmarked, indivisible section that has a mark inside.

### Ids and anchors
- An anchor is its id, with `~` and two hex digits for each ASCII character that an address or an
  attribute would have to escape. An element's `id` is respelled that way, and so are the attributes
  that name it, such as `for`, `headers`, `aria-labelledby` and a `<use>`'s `href`.
- A `url(#id)` is respelled only if something in the tree has that id. So an id that a script
  supplies, such as `a|b`, has to be spelled `a~7cb` for a `for` or a `<use>`, and `a|b` for a
  `url(#a|b)`.
- If a map's id is respelled, so is each `usemap` and map's `name` that's the same as that id. A
  name that it would then clash with is respelled too. Any other stays as it's written.

### Links
- Only the `href` of `<a>` and `<area>`, or the `xlink:href` of an SVG's `<a>`, is resolved as a
  link. `href="#"` and `href=""` are refused.
- Only an `id` is a target, so a link to an `<a name>` or to a map's name is refused. So is a link
  to an id inside a `<template>` or a `<noscript>`.
- A link names the id that it spells with its `%` escapes decoded, or if nothing has that id, the
  one that it spells as it's written.
- `about:invalid` is refused with or without a `#` part, and whatever the case of its scheme. The
  rest has to match exactly.
- If an SVG's `<a>`, `<image>` or `<use>` has both an `href` and an `xlink:href`, its address is
  the `href`.
- Links and files are checked inside a `<template>` too.

### Files and assets
- These files are checked and written just as a link to an asset is: the `src` of `img`, `audio`,
  `video`, `source`, `track`, `script`, `iframe` and `embed`, a video's `poster`, and the address of
  an SVG's `image` or `use`, unless it begins with `#`.
- A `src` or a `poster` that's empty or begins with `#` is refused, as naming no asset.
- A link to an asset can have `.` and `..`, but has to match its case, and can't have `//`. A
  `%2F` or `%5C` in its path is written as `/`.
- An asset is refused if it's called index.html, pagesets.css or pagesets.js, or has the path of a
  page in the record, or isn't inside the pages' folder. That is reported before the tree is looked
  at.
- An asset's path is compared with the package's files as any file system would see it: `.` and `..`
  are followed, `\` is `/`, and case and a name's final dots and spaces are ignored. An asset in a
  folder takes that folder's name.
- Assets aren't compared with one another, so `Logo.png` and `logo.png` can both be listed.

### References
- These have to be on the same page as what they name:
  - `for`, `list`, `form`, `popovertarget` and `commandfor`;
  - a `#id` in the `href` or `xlink:href` of an SVG element that isn't a link, such as `<use>`;
  - a `url(#id)` in a `style` attribute, in an SVG's `fill`, `stroke`, `clip-path`, `mask`,
    `filter`, `cursor` or markers, or in the `from`, `to` or `values` of `<animate>` and `<set>`;
  - the `usemap` of an `img`, an `input` or an `object`.
- A `url(#id)` or a `<use>` names the id that it spells with its escapes decoded, as in a browser.
- A `usemap` names a `<map>` whose `name` or `id` is exactly what follows its first `#`. A map's
  name may be repeated, and one such map on the picture's page is enough.
- A reference to an id or a map that's only inside a `<template>` or a `<noscript>` is accepted on
  any page. A reference inside one is checked, unless its block also has what it names inside one.

### Blocks
- A block is refused if it has a `<base>`, ends inside a tag or a comment, or doesn't close what it
  opens. End tags that HTML makes optional can be left out, but not for an `<li>`, `<dd>` or the
  like that isn't directly in its list, and not where a browser would then ignore the next one, as
  in `<video><p>Sorry</video>`. A heading can't hold another, and nor can a list's item without a
  list between them. An SVG can hold HTML only where the standard allows it, as in
  `<foreignObject>`.
- A `<p>` that's left open at a block's end goes on into the next block, if that begins with text.
- A block is refused if it has a tag that a browser may drop: a part of a table that isn't directly
  in one, a table between another's cells, a form, button or `<noscript>` in another, markup in a
  `<select>`, a shadow root's `<template>` that has an id or no parent, or `<html>`, `<head>`,
  `<body>` or frames.
- A block is refused if it has a link whose `rel` is `next`, `prev` or `previous`, a `<meta>` that
  refreshes, or a class that begins with `pagesets-`.

### Forwarding and renames
- A page that only forwards isn't in the reading order. With no anchor, or an unknown one, it leads
  to the section that its name was made for. Any other page, such as list-part-2.html, shows
  whatever is on it now.
- Two runs' entries are the same if they have the same id, or `former_ids` says so. A former id is
  refused if it's also a current id, or is given twice.
- If an id is used again after a removal or a rename, its old addresses lead to whatever has it now,
  as its id or a former one. So a rename that's undone needs `former_ids` too, or the addresses of
  its other ids say "Removed".
- If that newcomer is removed, each address goes to the last section that was renamed from the id
  since the address was first published, of those that still exist. So if the newcomer was at such
  an address, its move is to that section, and isn't listed as a removal.

### Kept pages
- With `keep_pages`, each page of the last run has a *core*. That's the longest stretch of its ids,
  in today's reading order, with no id from another old page in between. It's counted in ids, and
  the earliest wins a tie. The core of index.html is the root alone.
- An id that the last run didn't have is new, even if its section was renamed. One that it had is
  old, even if its section has former ids.
- A core that begins inside a section that's indivisible, or that fits on a page, begins with the
  outermost such section. Of several that begin together, or in one block, only the earliest counts.
- A page ends just before each core begins. But one on which no core has begun goes on into the
  next, if it then holds that core's last id, while still ending before the core after that.
- A marked section's first page doesn't go on into a core that has all of its old page's ids, if the
  section may have begun the old page before that one. It may have if that page isn't index.html,
  and its first id is the section's or is gone. Pages with no ids are passed over.
- A page on which a core begins has the name of the core's old page. But a name that was made for
  one section, such as c.html, goes only to a page on which that section begins, under the same id.
- A marked section's first page has that section's own name, even if a core begins on it. The name
  of that core's old page is then free.
- Any other part takes the lowest number, from 2, that no other page of this run has for the same
  section. That can be the number of a page that only forwarded.
