// Says what a tree holds, for claims to use. Nothing here is built, and it shares no code with the
// loop that flattens a tree.

import ./outline { Section }

// The section itself and every section below it.
pub spec fn sections_of(section: Section) -> [Section] {
  [section] + section.children.flat_map(child => sections_of(child))
}

// One of a section's blocks. Number 0 includes its heading, and is there even if it has no body.
pub spec data Row { section: Section, number: Int, depth: Int }

// Everything in the tree, in reading order.
pub spec fn rows_of(section: Section, depth: Int) -> [Row] {
  own_rows(section, depth) + section.children.flat_map(child => rows_of(child, depth + 1))
}

pub spec fn own_rows(section: Section, depth: Int) -> [Row] {
  range_list(0, max(1, section.body.size)).map(number => {
    Row { section, number, depth: if number == 0 { depth } else { depth + 1 } }
  })
}
