// Says what a tree holds, for claims to use. Nothing here is built, and it shares no code with the
// loop that flattens a tree.

import ./outline { Section }

// The section itself and every section below it.
pub spec fn sections_of(section: Section) -> [Section] {
  [section] + section.children.flat_map(child => sections_of(child))
}

// One of a section's blocks. Number 0 includes its heading, and is there even if it has no body.
pub spec data Row { section: Section, number: Int, depth: Int }

// Everything in the tree, in reading order.
pub spec fn rows_of(section: Section, depth: Int) -> [Row] {
  own_rows(section, depth) + section.children.flat_map(child => rows_of(child, depth + 1))
}

pub spec fn own_rows(section: Section, depth: Int) -> [Row] {
  range_list(0, max(1, section.body.size)).map(number => {
    Row { section, number, depth: if number == 0 { depth } else { depth + 1 } }
  })
}

// Whether `rows[start..end]` is `section` with all that's below it.
pub spec fn is_span_of(rows: [Row], start: Int, end: Int, section: Section) -> Bool {
  0 <= start < end <= rows.size and identical(rows[start..end], rows_of(section, rows[start].depth))
}

// Whether one of `rows[start..end]` is that block of `section`.
pub spec fn has_row(rows: [Row], start: Int, end: Int, section: Section, number: Int) -> Bool {
  0 <= start and end <= rows.size and any at in start..end {
    identical(rows[at].section, section) and rows[at].number == number
  }
}

pub spec fn has_span(rows: [Row], start: Int, end: Int, section: Section) -> Bool {
  any low in start..end {
    any high in low + 1..=end { is_span_of(rows, low, high, section) }
  }
}

pub proof fn begins_with_heading(section: Section, depth: Int) {
  spec rows = rows_of(section, depth)

  claim rows.size >= max(1, section.body.size) and rows[0].depth == depth
  claim every number in 0..max(1, section.body.size) {
    identical(rows[number].section, section) and rows[number].number == number
  }

  claim every at in 1..rows.size { rows[at].depth > depth }

  prove every child in section.children {
    every row in rows_of(child, depth + 1) { row.depth > depth }
  } by {
    begins_with_heading(child, depth + 1)
  }
}

pub proof fn every_section_has_a_span(rows: [Row], start: Int, end: Int, section: Section) {
  require is_span_of(rows, start, end, section)
  claim every inner in sections_of(section) { has_span(rows, start, end, inner) }

  spec depth = rows[start].depth
  prove every i, child in section.children {
    every inner in sections_of(child) { has_span(rows, start, end, inner) }
  } by {
    spec low = start
      + own_rows(section, depth).size
      + section.children[..i].flat_map(earlier => rows_of(earlier, depth + 1)).size
    spec high = low + rows_of(child, depth + 1).size
    child_has_a_span(rows, start, end, section, i, low, high)
    every_section_has_a_span(rows, low, high, child)
  }
}

proof fn child_has_a_span(
  rows: [Row],
  start: Int,
  end: Int,
  section: Section,
  i: Int,
  low: Int,
  high: Int,
) {
  require is_span_of(rows, start, end, section), 0 <= i < section.children.size

  spec depth = rows[start].depth
  spec before = section.children[..i].flat_map(child => rows_of(child, depth + 1))
  spec own = rows_of(section.children[i], depth + 1)

  require low == start + own_rows(section, depth).size + before.size, high == low + own.size

  claim start <= low and high <= end and is_span_of(rows, low, high, section.children[i])

  flat_map_join(
    section.children[..i + 1],
    section.children[i + 1..],
    child => rows_of(child, depth + 1),
  )
  prove identical(section.children[..i + 1] + section.children[i + 1..], section.children)
  begins_with_heading(section.children[i], depth + 1)
}

pub proof fn every_block_has_a_row(rows: [Row], start: Int, end: Int, section: Section) {
  require is_span_of(rows, start, end, section)
  claim every inner in sections_of(section) {
    every number in 0..max(1, inner.body.size) { has_row(rows, start, end, inner, number) }
  }

  every_section_has_a_span(rows, start, end, section)
}
