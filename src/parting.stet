// Checks that no reference has been parted from the id or the map that it names.

import ./layout { Layout }
import ./namespace { Kind }
import ./problems { Problem }

// Returns a problem for each parted reference: first those to ids, and then those to maps.
pub fn parted_references(layout: Layout) -> List<Problem> {
  claim result.is_empty() == (keeps_together(layout, :id) and keeps_together(layout, :map))

  map_pages = pages_with_maps(layout)
  parted(layout, :id, map_pages) + parted(layout, :map, map_pages)
}

fn parted(layout: Layout, kind: Kind, map_pages: Map<Text, Set<Size>>) -> List<Problem> {
  proved require are_pages_with_maps(map_pages, layout, layout.outline.pieces.size)
  claim result.is_empty() == keeps_together(layout, kind)

  var problems = List<Problem>()
  for at, piece in layout.outline.pieces {
    for name in piece.block.namespace(kind).needed {
      if is_only_elsewhere(layout, kind, name, layout.page_numbers[at], map_pages) {
        problems.push(:parted_reference(piece.section.id, name))
      }
    }
  }

  problems
}

// Whether the tree defines `name`, but not on the page `number`. A name that isn't in the tree is
// no problem, since a script may supply it. An id is on one page, but a map's name can be on
// several.
fn is_only_elsewhere(
  layout: Layout,
  kind: Kind,
  name: Text,
  number: Size,
  map_pages: Map<Text, Set<Size>>,
) -> Bool {
  proved require are_pages_with_maps(map_pages, layout, layout.outline.pieces.size)
  proved require number < layout.pages.size
  claim result == not can_be_named_on(layout, number, kind, name)

  match kind {
    :id => layout.outline.positions.get(name) is some(at) and layout.page_numbers[at] != number
    :map => map_pages.get(name) is some(numbers) and not numbers.has(number)
  }
}

// Returns the numbers of the pages that have a map of each name.
fn pages_with_maps(layout: Layout) -> Map<Text, Set<Size>> {
  claim are_pages_with_maps(result, layout, layout.outline.pieces.size)

  var pages = Map<Text, Set<Size>>()
  for at, piece in layout.outline.pieces {
    invariant are_pages_with_maps(pages, layout, at)

    for done, name in piece.block.maps.defined {
      invariant are_pages_with_maps(pages, layout, at)
      invariant every own in piece.block.maps.defined[..done] {
        pages.get(own) is some(numbers) and numbers.has(layout.page_numbers[at])
      }

      pages.get_or_insert(name, Set()).add(layout.page_numbers[at])
    }
  }

  pages
}

// Whether each reference of this kind has what it names on its own page, if any page has that.
pub spec fn keeps_together(layout: Layout, kind: Kind) -> Bool {
  every at, piece in layout.outline.pieces {
    every name in if kind == :id { piece.block.ids.needed } else { piece.block.maps.needed } {
      can_be_named_on(layout, layout.page_numbers[at], kind, name)
    }
  }
}

spec fn can_be_named_on(layout: Layout, number: Int, kind: Kind, name: Text) -> Bool {
  match kind {
    :id => if layout.outline.positions.get(name) is some(position) {
      layout.pages[number].run.start <= position < layout.pages[number].run.end
    }
    :map => if has_map(layout, name) { has_map_on(layout, number, name) }
  }
}

// Whether `pages` has the page of each map in the first `count` pieces, and only pages with maps.
spec fn are_pages_with_maps(pages: Map<Text, Set<Size>>, layout: Layout, count: Int) -> Bool {
  (every at, piece in layout.outline.pieces {
    every name in piece.block.maps.defined {
      if at < count {
        pages.get(name) is some(numbers) and numbers.has(layout.page_numbers[at])
      }
    }
  })
    and every name, numbers in pages {
      has_map(layout, name) and every number in numbers { has_map_on(layout, number, name) }
    }
}

spec fn has_map(layout: Layout, name: Text) -> Bool {
  any piece in layout.outline.pieces { piece.block.maps.defined.has(name) }
}

spec fn has_map_on(layout: Layout, number: Int, name: Text) -> Bool {
  any at, piece in layout.outline.pieces {
    piece.block.maps.defined.has(name) and layout.page_numbers[at] == number
  }
}
