# Notes

## Open questions
- **What is a page's size?** The spec doesn't say. Here it's the bytes of the titles and blocks on
  the page, without the navigation and forwarding that the package adds. Those can be far larger: a
  section with 100,000 children lists them all on its first page, in 6 MB. The list could be split,
  or name only each page's first and last entries.
- **Should references other than links be checked?** Here they aren't. A `<use href="#icon">` or a
  `<label for>` silently stops working when a split puts its target on another page, and an `<img>`
  can name a file that isn't an asset. Refusing those would also refuse some sites that work.
- **Should an id keep its spelling?** Here one such as `a|b` becomes its anchor, so a `url(#a|b)`, a
  selector or a script that names it silently stops working. Keeping it would change old addresses.
- **Where should `list-part-2.html` lead with no anchor?** Here it's to whatever is on that page now,
  which changes as entries are added. Naming the page for its first entry would keep that meaning,
  but retire many pages in each run.
- **For how long is a moved entry forwarded?** The spec speaks only of "the next run". Here it's for
  as long as each run is given the record of the one before, since bookmarks outlive a release.
  So the record and the notices only grow, and a removed entry's id stays visible in its notice.
  With 1% of new entries in each of 30 runs, the largest page went from 35 KB to 150 KB.
- **What makes two runs' entries the same entry?** Here it's their id, or `former_ids`. If an id is
  used again after a removal or a rename, its old addresses lead to whatever has it now. So a
  rename that's undone needs `former_ids` too, or the addresses of its other ids say "Removed".
- **What if a block has its own `rel="next"` link?** It would break the reading order, so here the
  tree is refused. Removing the `rel` instead would accept more, but silently change the block.
- **Do "paths stay distinct" among the caller's own assets?** Here they're compared only with the
  package's files, so `Logo.png` and `logo.png` can both be listed.
- **Should `<a name="x">` be a target?** Here only an `id` is, so a link to `#x` is refused.
- **Should the caller be able to add to a page's head?** Here there's only `style`, which comes after
  the package's rules, so it can't `@import` a font. Those rules also apply to a block's own
  `contents`, `pager` and `breadcrumbs` classes.

## Rules that must always hold
1. Every internal link reaches a page that exists, and an anchor that is on it.
2. Following the next links from the first page visits each page exactly once, and so reads
   everything that I wrote, once and in order.
3. No two files have the same path, even when case is ignored.
4. A section that I mark as indivisible never spans pages.
5. A page is no larger than I prefer, unless it holds one thing that can't be split.
6. An address that was ever published still leads to the same entry, or says that it was removed.

## Other rules
- The root's page is always index.html. Any other page is named from the ASCII letters and digits
  of its section's id, up to 80 of them with their hyphens, or is called "page" if there are none.
- A name gets -2, -3 and so on if it's taken, was ever another page's, or is a Windows device's.
- An anchor is its id, with `~` and two hex digits for each ASCII character that an address or an
  attribute would have to escape. An element's `id` is rewritten that way, and so are the attributes
  that name it, such as `for`, `headers`, `aria-labelledby` and a `<use>`'s `href`. An id in CSS, in a
  `url(#id)` or in a script isn't.
- Only the `href` of `<a>` and `<area>`, or the `xlink:href` of an SVG's `<a>`, is resolved and
  checked. `href="#"` and `href=""` are refused.
- A link names the id that it spells with its `%` escapes decoded, or if nothing has that id, the one
  that it spells as it's written.
- An id inside `<template>` or `<noscript>` can't be linked to.
- A block is refused if it has a `<base>`, ends inside a tag or a comment, or doesn't close what it
  opens. End tags that HTML makes optional can be left out, but not for an `<li>`, `<dd>` or the like
  that isn't directly in its list, and not where a browser would then ignore the next one, as in
  `<video><p>Sorry</video>`. A heading can't hold another, and nor can a list's item without a list
  between them. An SVG can hold HTML only where the standard allows it, as in `<foreignObject>`.
- A `<p>` that's left open at a block's end goes on into the next block, if that begins with text.
- A block is refused if it has a tag that a browser may drop: a part of a table that isn't directly
  in one, a table between another's cells, a form, button or `<noscript>` in another, markup in a
  `<select>`, a shadow root's `<template>` that has an id or no parent, or `<html>`, `<head>`,
  `<body>` or frames.
- A block is refused if it has a link whose `rel` is `next`, `prev` or `previous`, a `<meta>` that
  refreshes, or a class that begins with `pagesets-`.
- A former id is refused if it's also a current id, or is given twice.
- An asset is refused if it's called index.html, pagesets.css or pagesets.js, or has the path of a
  page in the record, or isn't inside the pages' folder. That is reported before the tree is looked
  at.
- An asset's path is compared with the package's files as any file system would see it: `.` and `..`
  are followed, `\` is `/`, and case and a name's final dots and spaces are ignored. An asset in a
  folder takes that folder's name.
- A link to an asset can have `.` and `..`, but has to match its case, and can't have `//`. A
  `%2F` or `%5C` in its path is written as `/`.
- A heading stays with its section's first block, and a page never goes on past the end of its first
  item's parent.
- A page that only forwards isn't in the reading order. With no anchor, or an unknown one, it leads
  to the section that it belonged to.
- The same tree, options and record always give the same files.
