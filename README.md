# pagesets

A Stet package that turns one tree of titled sections into a set of linked HTML pages.
