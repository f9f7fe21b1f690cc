// Works out kept pages slowly, straight from the rules in NOTES.md. It shares no code with the
// package, and expects the plain ids of drafts.tests.

import pagesets { Section }

pub data Page { name: Text, ids: List<Text> }

// A block, with its section's heading if it's the first. `within` has the id of each section that
// it's part of, from the root down. Only a heading `is_marked`.
data Item {
  ids: List<Text>,
  size: Int,
  within: List<Text>,
  is_heading: Bool,
  is_marked: Bool = false,
}

fn Item.section(self) -> Text { @within[@within.size - 1] }

// The sections that it comes under, which for a heading leaves out its own.
fn Item.above(self) -> List<Text> { @within.filter(id => not @is_heading or id != @section()) }

fn items_of(section: Section, above: List<Text> = []) -> List<Item> {
  within = above + [section.id]
  var items: List<Item> = [
    Item {
      ids: [section.id],
      size: section.title.size,
      within,
      is_heading: true,
      is_marked: section.has_own_page,
    },
  ]
  for number, block in section.body {
    if number > 0 {
      items.push(Item { ids: [], size: 0, within, is_heading: false })
    }

    items[number].size += block.text().size
    for tag in block.text().split_text("id='") {
      if tag.cut('\'') is (id, some(_)) { items[number].ids.push(id) }
    }
  }

  items + section.children.flat_map(child => items_of(child, within))
}

// Returns the ids in each outermost section that's indivisible or fits on a page.
pub fn wholes_in(section: Section, page_size: Int) -> List<List<Text>> {
  items = items_of(section)
  fits = items.sum(item => item.size) <= page_size and not items[1..].any(item => item.is_marked)
  if section.is_indivisible or fits { return [items.flat_map(item => item.ids)] }

  section.children.flat_map(child => wholes_in(child, page_size))
}

// `first` and `last` are positions of items. A core that has all of its old page's ids knows the id
// that began the page before, unless that was index.html.
data Core { name: Text, first: Int, last: Int, lead_before: Text? = none }

fn lead_before(core: Page, last_run: [Page]) -> Text? {
  pages = last_run.filter(page => page.name != "index.html" and not page.ids.is_empty())
  at = try pages.find_where(page => page.name == core.name and page.ids.size == core.ids.size)
  (try pages.get(at - 1)).ids[0]
}

// Tries every stretch of the page's ids.
fn core_of(page: Page, last_run: [Page], ids: [Text]) -> List<Text> {
  old_ids = ids.filter(id => last_run.any(other => other.ids.has(id)))
  var best = List<Text>()
  for start in 0..old_ids.size {
    for end in start + 1..=old_ids.size {
      if not page.ids.has(old_ids[end - 1]) { break }
      if end - start > best.size { best = copy old_ids[start..end] }
    }
  }

  best
}

fn cores_of(items: [Item], wholes: [List<Text>], last_run: [Page]) -> List<Core> {
  ids = items.flat_map(item => item.ids)
  stretches = last_run
    .filter(page => page.name != "index.html")
    .map(page => Page { name: page.name, ids: core_of(page, last_run, ids) })

  var cores: List<Core> = [Core { name: "index.html", first: 0, last: 0 }]
  for id in ids {
    stretch = stretches.first_where(stretch => stretch.ids.first() == id) else continue
    opening = wholes.first_where(whole => whole.has(id))?.first() else id
    first = position_of(opening, items)
    last = position_of(stretch.ids[stretch.ids.size - 1], items)
    if cores.all(core => core.first != first) {
      cores.push(Core {
        name: stretch.name,
        first,
        last,
        lead_before: lead_before(stretch, last_run),
      })
    }
  }

  cores
}

fn position_of(id: Str, items: [Item]) -> Int {
  items.find_where(item => item.ids.has(id)) else panic("nothing has the id {id}")
}

// Whether a page can hold `items[start..end]`, leaving cores and marks aside. It may cut only the
// section that it begins with, has to stay inside its first item's parent, and has to fit unless
// it's one thing.
fn can_hold(items: [Item], wholes: [List<Text>], start: Int, end: Int, page_size: Int) -> Bool {
  (lead, page) = (items[start], items[start..end])
  still_open = items.get(end)?.above() else []
  cuts_section = page.any(
    item => item.is_heading
      and still_open.has(item.section())
      and (item != lead or wholes.any(whole => whole[0] == item.section()))
  )
  is_one_thing = page.size == 1
    or (lead.is_heading
      and wholes.any(whole => whole[0] == lead.section())
      and page.all(item => item.within.has(lead.section())))

  not cuts_section
    and page.all(item => lead.above().all(id => item.within.has(id)))
    and (is_one_thing or page.sum(item => item.size) <= page_size)
}

// Whether each section that's marked, or has a marked one below it, has all of `page` or none of
// it. That can't be asked of one that's inside an indivisible section.
fn respects_marks(items: [Item], wholes: [List<Text>], page: [Item]) -> Bool {
  items.filter(item => item.is_marked).flat_map(item => item.within).all(id => {
    wholes.any(whole => whole[1..].has(id))
      or page.all(item => item.within.has(id))
      or page.all(item => not item.within.has(id))
  })
}

// Whether no core begins in the middle of `start..end`, unless it's the only one and is all there.
fn suits(items: [Item], cores: [Core], start: Int, end: Int) -> Bool {
  match cores.filter(core => start <= core.first < end)[..] {
    [] => true
    [core] => core.first == start or (core.last < end and may_go_on_into(core, items, start))
    else => false
  }
}

fn may_go_on_into(core: Core, items: [Item], start: Int) -> Bool {
  id = core.lead_before else return true
  is_gone = not items.any(item => item.ids.has(id))
  not (items[start].is_marked and (is_gone or id == items[start].section()))
}

// With an empty `last_run`, the pages are packed afresh.
pub fn pages_of(root: Section, page_size: Int, last_run: [Page]) -> List<Page> {
  (items, wholes) = (items_of(root), wholes_in(root, page_size))
  cores = cores_of(items, wholes, last_run)

  var held = List<List<Item>>(), names = List<Text?>(), start = 0
  while start < items.size {
    var end = items.size
    while not (suits(items, cores, start, end)
        and can_hold(items, wholes, start, end, page_size)
        and respects_marks(items, wholes, items[start..end])) {
      end -= 1
    }

    held.push(copy items[start..end])
    core = cores.first_where(core => start <= core.first < end)
    names.push(
      if core is some(own) and can_have(own.name, items[start..end]) { own.name } else { none }
    )
    start = end
  }

  var pages = List<Page>()
  for at, page in held {
    name = names[at] else fresh_name(page, names)
    names[at] = name
    pages.push(Page { name, ids: page.flat_map(item => item.ids) })
  }

  pages
}

fn can_have(name: Str, page: [Item]) -> Bool {
  if name == "index.html" { return true }
  if page[0].is_marked { return false }
  name.contains("-part-") or page.any(item => item.is_heading and name == "{item.section()}.html")
}

fn fresh_name(page: [Item], taken: [Text?]) -> Text {
  lead = page[0]
  if lead.is_heading and page.all(item => item.within.has(lead.section())) {
    return "{lead.section()}.html"
  }

  parent = lead.above().last() else panic("the first page has a core")
  var number = 2
  while taken.any(name => name == "{parent}-part-{number}.html") { number += 1 }
  "{parent}-part-{number}.html"
}
