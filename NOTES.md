# Notes

## Open questions
- **What is a page's size?** The spec doesn't say. Here it's the bytes of the titles and blocks on
  the page, without the navigation and forwarding that the package adds.
- **For how long is a moved entry forwarded?** The spec speaks only of "the next run". Here it's for
  as long as each run is given the record of the one before, since bookmarks outlive a release.

## Rules that must always hold
1. Every internal link reaches a page that exists, and an anchor that is on it.
2. Following the next links from the first page visits each page exactly once, and so reads
   everything that I wrote, once and in order.
3. No two files have the same path, even when case is ignored.
4. A section that I mark as indivisible never spans pages.
5. A page is no larger than I prefer, unless it holds one thing that can't be split.
6. An address that was ever published still leads to the same entry, or says that it was removed.
