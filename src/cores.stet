// Finds what's left of the last run's pages in today's tree.

import ./history { LastPage, Record }
import ./naming { PageName, index_name }
import ./outline { Outline }
import ./splitting { Run }

// Ids that were on the page called `name` in the last run, with none from another page in between.
// `run` goes from the piece that has the first of them to the one that has the last.
pub data Stretch { name: PageName, run: Run, id_count: Int = 0 }

// The stretch that should stay on the page with its name.
pub type Core = Stretch

// `runs` are what the split should keep on separate pages, in reading order. They are those of the
// `cores`, and the heading of each marked section whose first page has to end before a core.
pub data Kept { cores: List<Core> = [], runs: List<Run> = [] }

pub fn kept_from(outline: Outline, previous: Record) -> Kept {
  claim splitting.are_in_order(result.runs, outline.shapes.size)
  claim every core in result.cores { result.runs.has(core.run) }

  var numbers = Map<PageName, Size>()
  for number, page in previous.last_run { numbers[page.name] = number }

  cores = cores_of(outline, previous)
  var runs: List<Run> = [cores[0].run]
  for at in 1..cores.size {
    invariant splitting.are_in_order(runs, cores[at - 1].run.start + 1)

    core = cores[at]
    if marked_section_above(outline, core.run.start) is some(heading) {
      // Only a section's first core could end up on its first page.
      is_first_core = cores[at - 1].run.start < heading
      if is_first_core
          and must_end_before(heading, core, outline, previous.last_run, numbers[core.name]) {
        runs.push(Run { start: heading, end: heading + 1 })
      }
    }

    runs.push(core.run)
  }

  Kept { cores, runs }
}

// Returns the cores in reading order. A page's core is its longest stretch, or the earliest of
// those. The first page's is the root alone.
fn cores_of(outline: Outline, previous: Record) -> List<Core> {
  claim splitting.are_in_order(result.map(core => core.run), outline.shapes.size)

  stretches = stretches_in(outline, previous)
  var longest = Map<PageName, Size>()
  for at, stretch in stretches {
    edit best = longest.get_or_insert(stretch.name, at)
    if stretch.id_count > stretches[best].id_count { best = at }
  }

  var cores: List<Core> = [Core { name: index_name, run: Run { start: 0, end: 1 }, id_count: 1 }]
  for at, stretch in stretches {
    invariant every core in cores {
      every later in stretches[at..] { core.run.start <= later.run.start }
    }

    if stretch.name != index_name and longest[stretch.name] == at { cores.push(stretch) }
  }

  cores
}

// Whether the first page of the marked section at `heading` has to end before `core`, whose old
// page is `last_run[number]`.
//
// Say that a marked `s` had a long introduction on s.html, and its children on s-part-2.html. It's
// then renamed `t`, and loses the introduction. No core begins on its first page now, so that page
// would go on into the children's core. But a marked section's first page has its own name, t.html,
// so the children would all move, though only s.html had changed.
//
// So the page ends early if the core has all of its old page's ids, and the section may have begun
// the page before that one. It may have if that page began with the section's id, or with one
// that's gone.
fn must_end_before(
  heading: Size,
  core: Core,
  outline: Outline,
  last_run: [LastPage],
  number: Size,
) -> Bool {
  before = last_run[..number].last_where(page => not page.ids.is_empty()) else return false
  lead = before.ids[0]
  core.id_count == last_run[number].ids.size
    and before.name != index_name
    and (lead == outline.pieces[heading].section.id or not outline.positions.has(lead))
}

// Returns the nearest marked heading above a piece, apart from those in an indivisible section.
fn marked_section_above(outline: Outline, position: Size) -> Size? {
  claim if result is some(heading) { heading < position }

  var nearest: Size? = none, above = outline.pieces[position].parent
  while above is some(at) {
    invariant (if above is some(next) { next < position })
      and if nearest is some(heading) { heading < position }

    if nearest is none and outline.shapes[at].has_own_page { nearest = at }
    if outline.shapes[at].is_indivisible { nearest = none }
    above = outline.pieces[at].parent
  }

  nearest
}

// Former ids aren't followed, since a renamed section's address changes wherever it goes.
fn stretches_in(outline: Outline, previous: Record) -> List<Stretch> {
  claim splitting.are_in_order(result.map(stretch => stretch.run), outline.shapes.size)

  var old_pages = Map<Text, PageName>()
  for page in previous.last_run {
    for id in page.ids { old_pages[id] = page.name }
  }

  var stretches = List<Stretch>()
  for position, piece in outline.pieces {
    for id in piece.ids() {
      invariant splitting.are_in_order(stretches.map(stretch => stretch.run), position + 1)

      name = old_pages.get(id) else continue
      if stretches.last()?.name != name {
        stretches.push(Stretch { name, run: Run { start: position, end: position } })
      }

      edit stretch = stretches[stretches.size - 1]
      stretch.run.end = position + 1
      stretch.id_count += 1
    }
  }

  stretches
}
