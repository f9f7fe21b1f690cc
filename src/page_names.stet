// Chooses the pages' names, in two steps. Each page is given a purpose, which is a section and a
// part. It then has the name that an earlier run made for that purpose, or else a new one.

import ./cores { Core }
import ./history { Purpose, Record }
import ./naming { PageName, Wish, index_name }
import ./outline { Outline }
import ./splitting { Run }

// Returns each page's purpose. `headings` has the heading of the section that each belongs to.
pub fn purposes_of(
  outline: Outline,
  runs: [Run],
  headings: [Size],
  page_numbers: [Size],
  cores: [Core],
  previous: Record,
) -> List<Purpose> {
  claim result.size == headings.size
  claim if headings.first() == 0 and runs.first()?.start == 0 {
    result[0].owner == outline.pieces[0].section.id and result[0].part == 1
  }

  kept = kept_purposes(outline, runs, page_numbers, cores, previous)
  with_new_purposes(outline, runs, headings, kept)
}

// A page that has no `kept` purpose is named for the section that it belongs to, and a later part
// takes the lowest number that's free.
fn with_new_purposes(
  outline: Outline,
  runs: [Run],
  headings: [Size],
  kept: Map<Size, Purpose>,
) -> List<Purpose> {
  claim result.size == headings.size
  claim every i, heading in headings {
    if runs.get(i)?.start == heading and not kept.has(i) {
      result[i].owner == outline.pieces[heading].section.id and result[i].part == 1
    }
  }

  taken = Set.of(kept.values())
  var purposes = List<Purpose>(), last_parts = Map<Size, Int>()
  for number, heading in headings {
    owner = outline.pieces[heading].section.id
    if kept.get(number) is some(purpose) {
      purposes.push(purpose)
    } else if heading == runs[number].start {
      purposes.push(Purpose { owner, part: 1 })
    } else {
      edit part = last_parts.get_or_insert(heading, 1)
      part += 1
      while taken.has(Purpose { owner, part }) { part += 1 }
      purposes.push(Purpose { owner, part })
    }
  }

  purposes
}

// Returns the purpose of each name that a core brings with it, by the number of the page that gets
// it.
fn kept_purposes(
  outline: Outline,
  runs: [Run],
  page_numbers: [Size],
  cores: [Core],
  previous: Record,
) -> Map<Size, Purpose> {
  claim not result.has(0)

  var kept = Map<Size, Purpose>()
  for together in cores.chunks_by(core => page_numbers[core.run.start]) {
    earliest = together[0]
    number = page_numbers[earliest.run.start]
    if number == 0 { continue }  // The first page is always the root's.

    // A page that begins with a marked section is named for it.
    if outline.shapes[runs[number].start].has_own_page { continue }

    // A name that was made for one section goes only to a page on which that section begins.
    purpose = previous.pages[earliest.name].purpose()
    if purpose.part != 1
        or outline.heading_of(purpose.owner).map(at => page_numbers[at]) == number {
      kept[number] = purpose
    }
  }

  kept
}

// Returns a different name for each purpose. The first is the root's, which gets index.html
// whichever section had that before. No new name is one that's `reserved`, or that was ever
// published.
pub fn names_for(
  outline: Outline,
  purposes: [Purpose],
  reserved: Set<Text>,
  previous: Record,
) -> List<PageName> {
  proved require purposes.size > 0
  claim result.size == purposes.size and result[0] == index_name
  claim every i in 0..result.size {
    every j in 0..i { result[i] != result[j] }
  }

  claim every name in result {
    name == index_name or previous.pages.has(name) or not reserved.has(name)
  }

  var taken = copy reserved
  taken.add(index_name)
  for name, _ in previous.pages {
    invariant taken.has(index_name) and every own in reserved { taken.has(own) }

    taken.add(name)
  }

  others = naming.assign_names(wishes_for(outline, purposes[1..], previous), taken)
  [index_name] + others
}

fn wishes_for(outline: Outline, purposes: [Purpose], previous: Record) -> List<Wish> {
  claim result.size == purposes.size
  claim every wish in result {
    if wish.existing is some(name) { name != index_name and previous.pages.has(name) }
  }

  var names = Map<Purpose, PageName>()
  for name, page in previous.pages {
    // Without this step, the claim about existing names takes a long search.
    invariant every _, own in names { own != index_name and previous.pages.has(own) }

    if name != index_name { names[page.purpose()] = name }
  }

  purposes.map(purpose => {
    Purpose { owner, part } = purpose
    suffix = if part == 1 { "" } else { "-part-{part}" }
    is_marked = outline.heading_of(owner) is some(at) and outline.shapes[at].has_own_page
    Wish {
      stem: naming.stem_for(owner) + suffix,
      existing: names.get(purpose),
      chooses_first: is_marked and part == 1,
    }
  })
}
