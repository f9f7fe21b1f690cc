// Finds what's left of the last run's pages in today's tree.

import ./history { LastPage, Record }
import ./naming { PageName, index_name }
import ./outline { Outline }
import ./splitting { Run }

// The pieces from the first to the last of the ids that should stay on the page called `name`.
pub data Core { name: PageName, run: Run }

// Ids that were on one page in the last run, with none from another page in between.
data Stretch { name: PageName, run: Run, id_count: Int = 0 }

// Returns the cores in reading order. A page's core is its longest stretch, or the earliest of
// those. The first page's is the root alone. A marked section's heading can be one too.
pub fn cores_of(outline: Outline, previous: Record) -> List<Core> {
  claim splitting.are_in_order(result.map(core => core.run), outline.shapes.size)

  stretches = stretches_in(outline, previous)
  var longest = Map<PageName, Size>()
  for at, stretch in stretches {
    edit best = longest.get_or_insert(stretch.name, at)
    if stretch.id_count > stretches[best].id_count { best = at }
  }

  var numbers = Map<PageName, Size>()
  for number, page in previous.last_run { numbers[page.name] = number }

  var cores: List<Core> = [Core { name: index_name, run: Run { start: 0, end: 1 } }]
  for at, stretch in stretches {
    invariant every core in cores {
      every later in stretches[at..] { core.run.start <= later.run.start }
    }

    if stretch.name != index_name and longest[stretch.name] == at {
      if heading_before(stretch, outline, previous.last_run, numbers[stretch.name]) is some(heading)
          and cores[cores.size - 1].run.start < heading.run.start < stretch.run.start {
        cores.push(heading)
      }

      cores.push(Core { name: stretch.name, run: stretch.run })
    }
  }

  cores
}

// A marked section's first page has its own name, so any core that it goes on into is moved. A
// change to just that page, such as a new id for the section, mustn't do that to the next. So this
// returns the section's heading as a core, if `stretch` is all of `last_run[number]`, and the
// section may have begun the page before that.
fn heading_before(stretch: Stretch, outline: Outline, last_run: [LastPage], number: Size) -> Core? {
  top = try marked_section_above(outline, stretch.run.start)
  before = try last_run[..number].last_where(page => not page.ids.is_empty())
  lead = before.ids[0]
  may_have_begun = before.name != index_name
    and (lead == outline.pieces[top].section.id or not outline.positions.has(lead))

  if not may_have_begun or stretch.id_count != last_run[number].ids.size { return none }
  Core { name: before.name, run: Run { start: top, end: top + 1 } }
}

// Returns the nearest marked heading above a piece, apart from those in an indivisible section.
fn marked_section_above(outline: Outline, position: Size) -> Size? {
  var nearest: Size? = none, above = outline.pieces[position].parent
  while above is some(at) {
    if nearest is none and outline.shapes[at].has_own_page { nearest = at }
    if outline.shapes[at].is_indivisible { nearest = none }
    above = outline.pieces[at].parent
  }

  nearest
}

// Former ids aren't followed, since a renamed section's address changes wherever it goes.
fn stretches_in(outline: Outline, previous: Record) -> List<Stretch> {
  claim splitting.are_in_order(result.map(stretch => stretch.run), outline.shapes.size)

  var old_pages = Map<Text, PageName>()
  for page in previous.last_run {
    for id in page.ids { old_pages[id] = page.name }
  }

  var stretches = List<Stretch>()
  for position, piece in outline.pieces {
    for id in piece.ids() {
      invariant splitting.are_in_order(stretches.map(stretch => stretch.run), position + 1)

      name = old_pages.get(id) else continue
      if stretches.last()?.name != name {
        stretches.push(Stretch { name, run: Run { start: position, end: position } })
      }

      edit stretch = stretches[stretches.size - 1]
      stretch.run.end = position + 1
      stretch.id_count += 1
    }
  }

  stretches
}
