// Puts the pieces on pages, and says where each id ended up.

import ./cores { Kept }
import ./history { Published, Purpose, Record }
import ./naming { PageName, index_name }
import ./outline { Outline }
import ./page_names
import ./splitting { Run }

// A page belongs to the section whose heading is the piece at `heading`. It either begins with that
// heading, or continues the section with more of its blocks or several of its children.
pub data Page { name: PageName, purpose: Purpose, run: Run, heading: Size }

pub fn Page.is_continuation(self) -> Bool { @heading != @run.start }

// A file's path, and the id of an element in it.
pub data Location { path: Text, anchor: Text }

// Returns the address to use in a link from another of the pages.
pub fn Location.href(self) -> Text { "{@path}#{@anchor}" }

pub type Layout {
  pub readonly outline: Outline,
  pub readonly pages: List<Page>,         // in reading order
  pub readonly page_numbers: List<Size>,  // the page that each piece is on
}
  claim every i in 0..@pages.size {
    every j in 0..i { @pages[i].name != @pages[j].name }
  }
  claim @pages.size > 0 and @pages[0].name == index_name
  claim @page_numbers.size == @outline.pieces.size
  claim every position, number in @page_numbers {
    number < @pages.size and @pages[number].run.start <= position < @pages[number].run.end
  }
  claim every number, page in @pages {
    page.run.end <= @page_numbers.size
      and every position in page.run.start..page.run.end { @page_numbers[position] == number }
  }
  claim every page in @pages { splitting.keeps_indivisible_whole(@outline.shapes, page.run) }

// A page keeps the name that it has in `previous`, and with nothing `kept` the pages are packed
// afresh. No new page gets a name that's `reserved`.
pub fn lay_out(
  take outline: Outline,
  page_size: Size,
  reserved: Set<Text>,
  previous: Record,
  kept: Kept = Kept {},
) -> Layout {
  proved require splitting.are_in_order(kept.runs, outline.shapes.size)
  claim identical(result.outline, old outline)
  claim result.pages.map(page => page.run)
    == splitting.split(result.outline.shapes, page_size, kept.runs)
  claim every page in result.pages {
    page.name == index_name or previous.pages.has(page.name) or not reserved.has(page.name)
  }

  runs = splitting.split(outline.shapes, page_size, kept.runs)
  page_numbers = page_numbers_of(runs)
  headings = runs.map(run => heading_over(outline, run))
  purposes = page_names.purposes_of(outline, runs, headings, page_numbers, kept.cores, previous)
  names = page_names.names_for(outline, purposes, reserved, previous)

  var pages = List<Page>()
  for number, run in runs {
    pages.push(Page {
      name: names[number],
      purpose: purposes[number],
      run,
      heading: headings[number],
    })
  }

  Layout { outline, pages, page_numbers }
}

pub fn Layout.location(self, id: Str) -> Location? {
  // An id is located on a page that holds a piece with that id.
  claim (result is not none) == @outline.positions.has(id)
  claim if result is some(location) { @is_location_of(id, location) }
  claim if result is some(location) {
    any page in @pages {
      page.name == location.path and any position, piece in @outline.pieces {
        page.run.start <= position < page.run.end and piece.has_id(id)
      }
    }
  }

  position = try @outline.positions.get(id)
  Location { path: @pages[@page_numbers[position]].name, anchor: naming.anchor_for(id) }
}

pub spec fn Layout.is_location_of(self, id: Str, location: Location) -> Bool {
  @outline.positions.get(id) is some(position)
    and location.path == @pages[@page_numbers[position]].name
    and location.anchor == naming.anchor_of(id)
}

pub spec fn Layout.has_locations(self, locations: Map<Text, Location>) -> Bool {
  (every id, _ in @outline.positions { locations.has(id) })
    and every id, location in locations { @is_location_of(id, location) }
}

pub fn Layout.locations(self) -> Map<Text, Location> {
  claim @has_locations(result)

  Map.of(@outline.positions.keys(), id => (id, @location(id) else panic("each id has a position")))
}

// Returns what the location record needs to know about these pages.
pub fn Layout.published(self) -> List<(PageName, Published)> {
  claim result.size == @pages.size
  claim every number, page in @pages { result[number].0 == page.name }
  claim every id, position in @outline.positions { result[@page_numbers[position]].1.ids.has(id) }
  claim every number, (_, page) in result {
    every id in page.ids {
      @outline.positions.get(id) is some(position) and @page_numbers[position] == number
    }
  }

  pieces = @outline.pieces
  @pages.map(page => {
    ids = pieces[page.run.start..page.run.end].flat_map(piece => piece.ids())
    (page.name, Published { owner: page.purpose.owner, part: page.purpose.part, ids })
  })
}

// Returns the heading of the section that a page belongs to. A page that siblings share belongs to
// their parent and not to the first of them, so that it keeps its name when a new sibling pushes
// the others along.
fn heading_over(outline: Outline, run: Run) -> Size {
  claim if run.start == 0 { result == 0 }

  lead = outline.pieces[run.start]
  if lead.is_heading() and run.end <= splitting.subtree_end(outline.shapes, run.start) {
    return run.start
  }

  lead.parent else panic("the root has no siblings")
}

fn page_numbers_of(runs: [Run]) -> List<Size> {
  spec piece_count = runs.last()?.end else 0

  proved require splitting.covers_in_order(runs, piece_count)
  claim result.size == piece_count
  claim every position, number in result {
    number < runs.size and runs[number].start <= position < runs[number].end
  }

  claim every number, run in runs {
    every position in run.start..run.end { result[position] == number }
  }

  var numbers = List<Size>()
  for number, run in runs { numbers.grow_to(run.end, number) }

  numbers
}
