// Puts the pieces on pages, names the pages, and says where each id ended up.

import ./cores { Core }
import ./history { Published, Purpose, Record }
import ./naming { PageName, Wish }
import ./outline { Outline }
import ./splitting { Run }

pub const first_page: PageName = "index.html"

// A page belongs to the section whose heading is the piece at `heading`. It either begins with that
// heading, or continues the section with more of its blocks or several of its children.
pub data Page { name: PageName, purpose: Purpose, run: Run, heading: Size }

pub fn Page.is_continuation(self) -> Bool { @heading != @run.start }

// A file's path, and the id of an element in it.
pub data Location { path: Text, anchor: Text }

// Returns the address to use in a link from another of the pages.
pub fn Location.href(self) -> Text { "{@path}#{@anchor}" }

pub type Layout {
  pub readonly outline: Outline,
  pub readonly pages: List<Page>,         // in reading order
  pub readonly page_numbers: List<Size>,  // the page that each piece is on
}
  claim every i in 0..@pages.size {
    every j in 0..i { @pages[i].name != @pages[j].name }
  }
  claim @pages.size > 0 and @pages[0].name == first_page
  claim @page_numbers.size == @outline.pieces.size
  claim every position, number in @page_numbers {
    number < @pages.size and @pages[number].run.start <= position < @pages[number].run.end
  }
  claim every number, page in @pages {
    page.run.end <= @page_numbers.size
      and every position in page.run.start..page.run.end { @page_numbers[position] == number }
  }
  claim every page in @pages { splitting.keeps_indivisible_whole(@outline.shapes, page.run) }

// A page keeps the name that it has in `previous`, and with no `cores` the pages are packed afresh.
// No new page gets a name that's `reserved`.
pub fn lay_out(
  take outline: Outline,
  page_size: Size,
  reserved: Set<Text>,
  previous: Record,
  cores: [Core] = [],
) -> Layout {
  proved require splitting.are_in_order(cores.map(core => core.run), outline.shapes.size)
  claim identical(result.outline, old outline)
  claim result.pages.map(page => page.run)
    == splitting.split(result.outline.shapes, page_size, cores.map(core => core.run))
  claim every page in result.pages {
    page.name == first_page or previous.pages.has(page.name) or not reserved.has(page.name)
  }

  runs = splitting.split(outline.shapes, page_size, cores.map(core => core.run))
  page_numbers = page_numbers_of(runs)
  headings = runs.map(run => heading_over(outline, run))
  kept = kept_purposes(outline, runs, page_numbers, cores, previous)
  purposes = purposes_of(outline, runs, headings, kept)

  var taken = copy reserved
  taken.add(first_page)
  for name, _ in previous.pages {
    invariant every own in reserved { taken.has(own) }

    taken.add(name)
  }

  names = naming.assign_names(wishes_for(outline, purposes, previous), taken)

  var pages = List<Page>()
  for number, run in runs {
    invariant pages.size == number and every i, page in pages { page.name == names[i] }

    pages.push(Page {
      name: names[number],
      purpose: purposes[number],
      run,
      heading: headings[number],
    })
  }

  Layout { outline, pages, page_numbers }
}

pub fn Layout.location(self, id: Str) -> Location? {
  // An id is located on a page that holds a piece with that id.
  claim (result is not none) == @outline.positions.has(id)
  claim if result is some(location) { @is_location_of(id, location) }
  claim if result is some(location) {
    any page in @pages {
      page.name == location.path and any position, piece in @outline.pieces {
        page.run.start <= position < page.run.end and piece.has_id(id)
      }
    }
  }

  position = try @outline.positions.get(id)
  Location { path: @pages[@page_numbers[position]].name, anchor: naming.anchor_for(id) }
}

pub spec fn Layout.is_location_of(self, id: Str, location: Location) -> Bool {
  @outline.positions.get(id) is some(position)
    and location.path == @pages[@page_numbers[position]].name
    and location.anchor == naming.anchor_of(id)
}

pub spec fn Layout.has_locations(self, locations: Map<Text, Location>) -> Bool {
  (every id, _ in @outline.positions { locations.has(id) })
    and every id, location in locations { @is_location_of(id, location) }
}

pub fn Layout.locations(self) -> Map<Text, Location> {
  claim @has_locations(result)

  Map.of(@outline.positions.keys(), id => (id, @location(id) else panic("each id has a position")))
}

// Returns what the location record needs to know about these pages.
pub fn Layout.published(self) -> List<(PageName, Published)> {
  claim result.size == @pages.size
  claim every number, page in @pages { result[number].0 == page.name }
  claim every id, position in @outline.positions { result[@page_numbers[position]].1.ids.has(id) }
  claim every number, (_, page) in result {
    every id in page.ids {
      @outline.positions.get(id) is some(position) and @page_numbers[position] == number
    }
  }

  pieces = @outline.pieces
  @pages.map(page => {
    ids = pieces[page.run.start..page.run.end].flat_map(piece => piece.ids())
    (page.name, Published { owner: page.purpose.owner, part: page.purpose.part, ids })
  })
}

// Returns the heading of the section that a page belongs to. A page that siblings share belongs to
// their parent and not to the first of them, so that it keeps its name when a new sibling pushes
// the others along.
fn heading_over(outline: Outline, run: Run) -> Size {
  claim if run.start == 0 { result == 0 }

  lead = outline.pieces[run.start]
  if lead.is_heading() and run.end <= splitting.subtree_end(outline.shapes, run.start) {
    return run.start
  }

  lead.parent else panic("the root has no siblings")
}

// Returns the purpose of each name that a core brings with it, by the number of the page that gets
// it.
fn kept_purposes(
  outline: Outline,
  runs: [Run],
  page_numbers: [Size],
  cores: [Core],
  previous: Record,
) -> Map<Size, Purpose> {
  claim not result.has(0)

  var kept = Map<Size, Purpose>()
  for together in cores.chunks_by(core => page_numbers[core.run.start]) {
    earliest = together[0]
    number = page_numbers[earliest.run.start]
    if number == 0 { continue }  // The first page is always the root's.

    // A page that begins with a marked section is named for it.
    if outline.shapes[runs[number].start].has_own_page { continue }

    // A name that was made for one section goes only to a page on which that section begins.
    purpose = previous.pages[earliest.name].purpose()
    if purpose.part != 1
        or outline.heading_of(purpose.owner).map(at => page_numbers[at]) == number {
      kept[number] = purpose
    }
  }

  kept
}

// A page that keeps no name is named for what it holds, and a part takes the lowest number that's
// free.
fn purposes_of(
  outline: Outline,
  runs: [Run],
  headings: [Size],
  kept: Map<Size, Purpose>,
) -> List<Purpose> {
  claim result.size == headings.size
  claim every i, heading in headings {
    if runs.get(i)?.start == heading and not kept.has(i) {
      result[i].owner == outline.pieces[heading].section.id and result[i].part == 1
    }
  }

  taken = Set.of(kept.values())
  var purposes = List<Purpose>(), last_numbers = Map<Size, Int>()
  for at, heading in headings {
    owner = outline.pieces[heading].section.id
    if kept.get(at) is some(purpose) {
      purposes.push(purpose)
    } else if heading == runs[at].start {
      purposes.push(Purpose { owner, part: 1 })
    } else {
      edit number = last_numbers.get_or_insert(heading, 1)
      number += 1
      while taken.has(Purpose { owner, part: number }) { number += 1 }
      purposes.push(Purpose { owner, part: number })
    }
  }

  purposes
}

fn wishes_for(outline: Outline, purposes: [Purpose], previous: Record) -> List<Wish> {
  claim result.size == purposes.size
  claim every i, purpose in purposes {
    if purpose.owner == outline.pieces[0].section.id and purpose.part == 1 {
      result[i].existing == first_page and result[i].chooses_first
    }
  }

  claim every wish in result {
    if wish.existing is some(name) { name == first_page or previous.pages.has(name) }
  }

  // The first page's name goes to the root, whichever section had it before.
  var names = Map<Purpose, PageName>()
  for name, page in previous.pages {
    // Without this step, the claim about existing names takes a long search.
    invariant every _, own in names { previous.pages.has(own) }

    if name != first_page { names[page.purpose()] = name }
  }

  names[Purpose { owner: outline.pieces[0].section.id, part: 1 }] = first_page

  purposes.map(purpose => {
    Purpose { owner, part } = purpose
    suffix = if part == 1 { "" } else { "-part-{part}" }
    existing = names.get(purpose)
    is_marked = outline.heading_of(owner) is some(at) and outline.shapes[at].has_own_page
    chooses_first = existing == first_page or (is_marked and part == 1)
    Wish { stem: naming.stem_for(owner) + suffix, existing, chooses_first }
  })
}

fn page_numbers_of(runs: [Run]) -> List<Size> {
  spec piece_count = runs.last()?.end else 0

  proved require splitting.covers_in_order(runs, piece_count)
  claim result.size == piece_count
  claim every position, number in result {
    number < runs.size and runs[number].start <= position < runs[number].end
  }

  claim every number, run in runs {
    every position in run.start..run.end { result[position] == number }
  }

  var numbers = List<Size>()
  for number, run in runs { numbers.grow_to(run.end, number) }

  numbers
}
