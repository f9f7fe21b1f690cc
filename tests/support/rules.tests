// Checks a page set against the tree that it was built from: its links, its next links, where it
// splits, and its breadcrumbs.

import pagesets { Section }
import ./publishing { Release }
import ./trees { block_id, label_of }

// A heading or a block, as the tree says that it should be.
data Item { label: Text, size: Int, ancestors: List<Text>, is_first_block: Bool = false }

fn items_of(section: Section, ancestors: List<Text>) -> List<Item> {
  var items: List<Item> = [Item { label: section.title, size: section.title.size, ancestors }]
  inside = ancestors + [section.title]
  for number, block in section.body {
    label = label_of(block_id(section.id, number))
    size = block.text().size
    items.push(Item { label, size, ancestors: inside, is_first_block: number == 0 })
  }

  for child in section.children { items.append(items_of(child, inside)) }
  items
}

pub fn sections_of(section: Section) -> List<Section> {
  [section] + section.children.flat_map(child => sections_of(child))
}

pub fn expect_rules(root: Section, page_size: Size, set: Release) {
  site = set.site()
  items = items_of(root, [])

  // Every link leads to what it names, and so does every location.
  for _, page in site.pages {
    for link in page.links { expect site.text_at(link.href) == link.label }
  }

  expect set.locations.size == items.size
  for id, location in set.locations { expect site.text_at(location.href()) == label_of(id) }

  // The next links visit each page once, and the pages hold everything once and in order.
  paths = site.walk()
  expect Set.of(paths).size == paths.size
  expect Set.of(paths) == Set.of(site.pages.keys().filter(path => not site.pages[path].is_retired))
  expect paths.flat_map(path => site.pages[path].content) == items.map(item => item.label)

  // A section is on one page if it's indivisible, or if it fits on one.
  var indivisible = List<List<Text>>()
  for section in sections_of(root) {
    own = items_of(section, [])
    labels = own.map(item => item.label)
    if section.is_indivisible { indivisible.push(labels) }
    has_mark_below = sections_of(section)[1..].any(inner => inner.has_own_page)
    if section.is_indivisible or (own.sum(item => item.size) <= page_size and not has_mark_below) {
      page = site.pages[set.locations[section.id].path]
      expect labels.all(label => page.content.has(label))
    }
  }

  // A marked section's pages hold nothing from outside it, unless it's in an indivisible one.
  for section in sections_of(root).filter(section => section.has_own_page) {
    labels = items_of(section, []).map(item => item.label)
    if indivisible.any(whole => whole[1..].has(section.title)) { continue }
    for content in paths.map(path => site.pages[path].content) {
      expect not content.any(label => labels.has(label)) or content.all(label => labels.has(label))
    }
  }

  var rest = items[..]
  for path in paths {
    page = site.pages[path]
    here = rest[..page.content.size]
    rest = rest[here.size..]

    // A page is too large only if it can't be split, and a heading isn't parted from its text.
    cant_split =
      here[1..].all(item => item.is_first_block) and here.size <= 2 or indivisible.has(page.content)

    expect cant_split or here.sum(item => item.size) <= page_size
    expect not here[0].is_first_block

    // The breadcrumbs are true of everything on the page.
    expect page.crumbs == here[0].ancestors
    expect here.all(item => item.ancestors.first_items(page.crumbs.size) == page.crumbs)
  }
}
