// Checks the rules in NOTES.md on the files that are built from random trees.

import markup
import pagesets { Options, Record, Section }
import random { Rng }
import ./support/publishing { Release, publish }
import ./support/sections
import ./support/trees { Entry, block_id, label_of }

// A heading or a block, as the tree says that it should be.
data Item { label: Text, size: Int, ancestors: List<Text>, is_first_block: Bool = false }

fn items_of(section: Section, ancestors: List<Text>) -> List<Item> {
  var items: List<Item> = [Item { label: section.title, size: section.title.size, ancestors }]
  inside = ancestors + [section.title]
  for number, block in section.body {
    label = label_of(block_id(section.id, number))
    size = block.text().size
    items.push(Item { label, size, ancestors: inside, is_first_block: number == 0 })
  }

  for child in section.children { items.append(items_of(child, inside)) }
  items
}

fn sections_of(section: Section) -> List<Section> {
  [section] + section.children.flat_map(child => sections_of(child))
}

pub fn expect_rules(root: Section, page_size: Size, set: Release) {
  site = set.site()
  items = items_of(root, [])

  // Every link leads to what it names, and so does every location.
  for _, page in site.pages {
    for link in page.links { expect site.text_at(link.href) == link.label }
  }

  expect set.locations.size == items.size
  for id, location in set.locations { expect site.text_at(location.href()) == label_of(id) }

  // The next links visit each page once, and the pages hold everything once and in order.
  paths = site.walk()
  expect Set.of(paths).size == paths.size
  expect Set.of(paths) == Set.of(site.pages.keys().filter(path => not site.pages[path].is_retired))
  expect paths.flat_map(path => site.pages[path].content) == items.map(item => item.label)

  // A section is on one page if it's indivisible, or if it fits on one.
  var indivisible = List<List<Text>>()
  for section in sections_of(root) {
    own = items_of(section, [])
    labels = own.map(item => item.label)
    if section.is_indivisible { indivisible.push(labels) }
    has_mark_below = sections_of(section)[1..].any(inner => inner.has_own_page)
    if section.is_indivisible or (own.sum(item => item.size) <= page_size and not has_mark_below) {
      page = site.pages[set.locations[section.id].path]
      expect labels.all(label => page.content.has(label))
    }
  }

  // A marked section's pages hold nothing from outside it, unless it's in an indivisible one.
  for section in sections_of(root).filter(section => section.has_own_page) {
    labels = items_of(section, []).map(item => item.label)
    if indivisible.any(whole => whole[1..].has(section.title)) { continue }
    for content in paths.map(path => site.pages[path].content) {
      expect not content.any(label => labels.has(label)) or content.all(label => labels.has(label))
    }
  }

  var rest = items[..]
  for path in paths {
    page = site.pages[path]
    here = rest[..page.content.size]
    rest = rest[here.size..]

    // A page is too large only if it can't be split, and a heading isn't parted from its text.
    cant_split =
      here[1..].all(item => item.is_first_block) and here.size <= 2 or indivisible.has(page.content)

    expect cant_split or here.sum(item => item.size) <= page_size
    expect not here[0].is_first_block

    // The breadcrumbs are true of everything on the page.
    expect page.crumbs == here[0].ancestors
    expect here.all(item => item.ancestors.first_items(page.crumbs.size) == page.crumbs)
  }
}

test "the rules hold for any tree and any page size" (seed: u64) {
  var rng = random.new(seed)
  var entries = trees.random_entries(edit rng)
  if each(false, true) { trees.revise_marks(edit entries, edit rng) }
  root = trees.tree_of(entries, edit rng)
  page_size = each(0, 300, 800, 2_000, 1_000_000)
  expect_rules(root, page_size, publish(root, Options { page_size }))
}

test "the rules hold for a section with nothing in it" {
  root = Section { id: "only", title: label_of("only") }
  expect_rules(root, 0, publish(root, Options { page_size: 0 }))
}

// Each of these would break a rule if it were written out as it is.
fn hazards(id: Str, target: Str) -> List<Html> {
  label = label_of(id)
  block: Html = "<b class='block' id='{id}'>{label}</b>"
  [
    "<td class='block' id='{id}'>{label}</td>",
    "<form><form class='block' id='{id}'>{label}</form></form>",
    "<select><option>{block}</select>",
    "<body class='block' id='{id}'>{label}</body>",
    "<template>{block}</template>",
    "{block}<a rel='next' href='#{target}'>{label_of(target)}</a>",
    "{block}<a rel='help PREV' href='#{target}'>{label_of(target)}</a>",
    "{block}<a href='gone.html'>Gone</a>",
    "{block}<a href='#gone'>Gone</a>",
    "<p class='pagesets-forward' id='{id}'>{label}</p>",
  ]
}

test "a tree with a block that would break a rule is refused" (seed: u64) {
  var rng = random.new(seed)
  root = trees.tree_of(trees.random_entries(edit rng), edit rng)
  id = block_id("extra", 1)
  harmless = with_linked_block(root, "<b class='block' id='{id}'>{label_of(id)}</b>")
  expect_rules(harmless, 0, publish(harmless, Options { page_size: 0 }))
  for hazard in hazards(id, root.id) { expect publish(with_linked_block(root, hazard)) fails }
}

// Adds a section whose first block links to its second, which is `block`.
fn with_linked_block(root: Section, block: Html) -> Section {
  (first, second) = (block_id("extra", 0), block_id("extra", 1))
  link: Html =
    "<p class='block' id='{first}'>{label_of(first)}<a href='#{second}'>{label_of(second)}</a>"
  extra = Section { id: "extra", title: label_of("extra"), body: [link, block] }
  Section { ..root, children: root.children + [extra] }
}

// Removes, adds, moves and rewrites a few entries. Any of them may be the root.
fn revise(edit entries: List<Entry>, edit rng: Rng) {
  for _ in 0..rng.below(8) {
    at = rng.below(entries.size)
    id = trees.ids[rng.below(trees.ids.size)]
    match rng.below(4) {
      0 => if entries.size > 1 { _ = entries.remove(at) }
      1 => if entries.all(entry => entry.id != id) {
        entries.insert(at, trees.random_entry(edit rng, id))
      }
      2 => entries.swap(at, rng.below(entries.size))
      else => entries[at] = trees.random_entry(edit rng, entries[at].id)
    }
  }
}

// Gives an entry an id that's free, and makes the addresses of its old id stand for the new one.
fn rename_one(edit entries: List<Entry>, edit published: Map<Text, Meaning>, edit rng: Rng) {
  for edit entry in entries { entry.former_ids.clear() }
  id = trees.ids[rng.below(trees.ids.size)]
  if entries.any(entry => entry.id == id) { return }

  edit chosen = entries[rng.below(entries.size)]
  chosen.former_ids = [chosen.id]
  for _, edit meaning in published { meaning.follow_rename(chosen.id, id) }
  chosen.id = id
}

// The id that an address was published for, and today's id of each section that has been renamed
// from that since.
data Meaning { id: Text, heirs: List<Text> = [] }

fn Meaning.follow_rename(edit self, former: Str, id: Str) {
  for edit heir in @heirs {
    if heir == former { heir = id }
  }

  if @id == former { @heirs.push(id) }
}

// Returns the text that the address should lead to, when the tree has the ids in `current`.
fn Meaning.label(self, current: [Text]) -> Text? {
  candidates = @heirs + [@id]
  label_of(try candidates.last_where(id => current.has(id)))
}

test "every address that was ever published leads to its entry, or says it's removed" (seed: u64) {
  set_time_limit(120s)
  var rng = random.new(seed)
  var entries = trees.random_entries(edit rng), record = Record()
  var published = Map<Text, Meaning>()
  (may_keep_pages, has_marks) = (each(false, true), each(false, true))
  for _ in 0..6 {
    if has_marks { trees.revise_marks(edit entries, edit rng) }
    root = trees.tree_of(entries, edit rng)
    options = Options {
      page_size: [0, 300, 800, 900, 2_000, 1_000_000][rng.below(6)],
      keep_pages: may_keep_pages and rng.below(4) > 0,
    }

    set = publish(root, options, record)
    expect_rules(root, options.page_size, set)

    site = set.site()
    current = trees.all_ids(entries)
    for href, meaning in published {
      if options.keep_pages and site.pages.get(href) is some(page) and not page.is_retired {
        // With no anchor, a kept page has its section, but others may have come before it.
        expect page.content.has(label_of(meaning.id))
      } else {
        expect site.visit(href) == meaning.label(current)
      }
    }

    for id, location in set.locations {
      _ = published.get_or_insert(location.href(), Meaning { id })

      // A section's own page is also found with no anchor. The other pages aren't any one entry's.
      is_own_page = site.pages[location.path].title == "{label_of(id)} · {root.title}"

      // A kept page may be left with one section, and still have a name that was made for a part.
      may_be_kept = options.keep_pages and record.has_page(location.path)
      if is_own_page and not may_be_kept {
        _ = published.get_or_insert(location.path, Meaning { id })
      }
    }

    // Building the same tree again changes nothing.
    record = Record.decode(set.record.encode())
    again = publish(root, options, record)
    expect again.files == set.files and again.record.encode() == record.encode()

    revise(edit entries, edit rng)
    rename_one(edit entries, edit published, edit rng)
  }
}

// Each of a few ids is a section's, a paragraph's, a former id or unused, so they're often reused.
fn tree_of_few_ids(edit rng: Rng) -> Section {
  var ids: List<Text> = ["a", "b", "c", "d", "e"]
  var sections: List<Section> = [Section { id: "m", title: label_of("m") }]
  rng.shuffle(edit ids)
  for id in ids {
    at = rng.below(sections.size)
    match rng.below(6) {
      0 | 1 => sections.push(Section { id, title: label_of(id), has_own_page: rng.below(2) == 0 })
      2 => sections[at].body.push("<p id='{id}'>{label_of(id)}</p>")
      3 => sections[at].former_ids.push(id)
      else => sections[at].body.push("<p>Some words that have no id.</p>")
    }
  }

  Section { ..sections[0], children: sections[1..] }
}

test "however ids are reused, an address says it's removed only if all its entries are" (
  seed: u64,
) {
  var rng = random.new(seed), record = Record(), published = Map<Text, Meaning>()
  for _ in 0..12 {
    root = tree_of_few_ids(edit rng)
    for section in sections_of(root) {
      for former in section.former_ids {
        for _, edit meaning in published { meaning.follow_rename(former, section.id) }
      }
    }

    options = Options { page_size: [0, 60, 1_000][rng.below(3)], keep_pages: rng.below(2) == 0 }
    set = publish(root, options, record)
    site = set.site()
    for href, meaning in published {
      if href.contains("#") or site.pages[href].is_retired {
        expect site.visit(href) == meaning.label(set.locations.keys())
      }
    }

    for move in set.moves {
      expect move.to?.href() == site.pages[move.from.path].notices[move.from.anchor]
    }

    for id, location in set.locations {
      _ = published.get_or_insert(location.href(), Meaning { id })
    }

    // A page's name begins with the id of the section that it was made for.
    for path in site.walk()[1..] { _ = published.get_or_insert(path, Meaning { id: path[..1] }) }
    record = Record.decode(set.record.encode())
  }
}

// Returns the marked sections below `section` that aren't inside an indivisible one.
fn marked_below(section: Section) -> List<Section> {
  if section.is_indivisible { return [] }
  section.children.flat_map(child => [child].filter(own => own.has_own_page) + marked_below(child))
}

test "marked sections have the names that they would have if there were no other pages" (
  seed: u64,
) {
  var rng = random.new(seed)
  var entries = trees.random_entries(edit rng), record = Record()
  for _ in 0..3 {
    for edit entry in entries { entry.has_own_page = rng.below(3) == 0 }
    root = trees.tree_of(entries, edit rng)
    options = Options {
      page_size: [0, 800, 1_000_000][rng.below(3)],
      keep_pages: rng.below(2) == 0,
    }

    set = publish(root, options, record)

    children = marked_below(root).map(section => Section { id: section.id, title: section.title })
    alone = publish(
      Section { id: root.id, title: root.title, children },
      Options { page_size: 0 },
      record,
    )

    for id, location in alone.locations { expect set.locations[id] == location }

    record = set.record
    revise(edit entries, edit rng)
  }
}
