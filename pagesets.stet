// Turns one tree of titled sections into a set of linked HTML pages.

pub module
