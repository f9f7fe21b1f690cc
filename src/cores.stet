// Finds what's left of the last run's pages in today's tree.

import ./history { Record }
import ./layout { first_page }
import ./naming { PageName }
import ./outline { Outline }
import ./splitting { Run }

// The pieces from the first to the last of the ids that should stay on the page called `name`.
pub data Core { name: PageName, run: Run }

// An id of the last run that's still in the tree: the page that it was on, and its piece now.
data Survivor { name: PageName, position: Size }

// Returns the cores in reading order. A page's core is its longest stretch of ids with none from
// another page in between, or the earliest such stretch. The first page's is the root alone.
pub fn cores_of(outline: Outline, previous: Record) -> List<Core> {
  survivors = survivors_in(outline, previous)
  stretches = survivors.chunks_by(survivor => survivor.name)

  var longest = Map<PageName, Size>()
  for at, stretch in stretches {
    edit best = longest.get_or_insert(stretch[0].name, at)
    if stretch.size > stretches[best].size { best = at }
  }

  var cores: List<Core> = [Core { name: first_page, run: Run { start: 0, end: 1 } }]
  for at, stretch in stretches {
    (first, last) = (stretch[0], stretch[stretch.size - 1])
    if first.name != first_page and longest[first.name] == at {
      cores.push(Core {
        name: first.name,
        run: Run { start: first.position, end: last.position + 1 },
      })
    }
  }

  cores
}

// Former ids aren't followed, since a renamed section's address changes wherever it goes.
fn survivors_in(outline: Outline, previous: Record) -> List<Survivor> {
  var old_pages = Map<Text, PageName>()
  for page in previous.last_run {
    for id in page.ids { old_pages[id] = page.name }
  }

  var survivors = List<Survivor>()
  for position, piece in outline.pieces {
    for id in piece.ids() {
      if old_pages.get(id) is some(name) { survivors.push(Survivor { name, position }) }
    }
  }

  survivors
}
