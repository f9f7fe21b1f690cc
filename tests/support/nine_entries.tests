// A manual of nine entries, three of which fill a page, to follow from one run to the next.

import pagesets { Options, Section }
import ./publishing { Release, publish }
import ./sections { manual }

pub fn nine() -> Section { manual("a b c d e f g h i") }

pub const repacking = Options { page_size: 301 }
pub const keeping = Options { page_size: 301, keep_pages: true }

pub fn first_run(options: Options = repacking) -> Release { publish(nine(), options) }

// Keeps the pages of a first run, which may or may not have had the option itself.
pub fn second_run(root: Section, page_size: Size = 301) -> Release {
  first_run(each(repacking, keeping)).then(root, Options { ..keeping, page_size })
}

pub const later_pages = "m-part-2.html (d e f), m-part-3.html (g h i)"
