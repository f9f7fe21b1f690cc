// Builds large page sets, and follows every link in them.

import html
import markup
import pagesets { Options, PageSet, Record, Section }

const module_count = 100

fn id_of(number: Int) -> Text { "module {number % module_count}::Entry<{number}>" }

fn reference(entry_count: Int) -> Section {
  var modules = List.filled_by(module_count, n => Section { id: "module {n}", title: "Module {n}" })
  for number in 0..entry_count {
    links: List<Html> = [1, 7, 1_009].map(step => {
      target = id_of((number + step) % entry_count)
      link: Html = "<a href='#{target}'>{target}</a> "
      link
    })

    body: List<Html> = ["<p>{"Some words. ".repeat(number % 80)}</p>", "<p>See {links}</p>"]
    entry = Section { id: id_of(number), title: "Entry {number}", body }
    modules[number % module_count].children.push(entry)
  }

  Section { id: "reference", title: "Reference", children: modules }
}

// None of these ids has an ASCII letter or digit, so all their pages want the same name.
fn dictionary(entry_count: Int) -> Section {
  children = List.filled_by(entry_count, number => {
    word = "{Char.of(u32(0x4e00 + number)) else panic("these are all characters")}"
    Section { id: word, title: word }
  })

  Section { id: "dictionary", title: "Dictionary", children }
}

// Each entry draws a shape from the one before it, whose id has to be respelled.
fn drawings(entry_count: Int) -> Section {
  children = List.filled_by(entry_count, number => {
    drawing = "<svg><g id='s|{number + 1}' fill='url(#s|{number})'/><use href='#s|{number}'/></svg>"
    Section {
      id: "{number}",
      title: "Drawing",
      body: [markup.any_html(drawing), "<img src='/a.png'>"],
    }
  })

  Section { id: "drawings", title: "Drawings", children }
}

// Each entry has a map of one shared name, and a picture that uses it. It has a second picture
// whose map is in the entry before, and has an id that has to be respelled.
fn diagrams(entry_count: Int) -> Section {
  children = List.filled_by(entry_count, number => {
    source =
      "<map id='g|{number + 1}' name='all'></map><img usemap='#all'><img usemap='#g|{number}'>"
    Section { id: "{number}", title: "Diagram", body: [markup.any_html(source)] }
  })

  Section { id: "diagrams", title: "Diagrams", children }
}

fn chain(depth: Int) -> Section {
  var section = Section { id: "bottom", title: "Bottom" }
  for level in 0..depth {
    section = Section { id: "{level}", title: "Level", children: [section] }
  }

  section
}

// Each of these blocks leaves out a great many end tags.
fn long_blocks(item_count: Int) -> Section {
  options = List.filled_by(item_count, number => {
    option: Html = "<option>{number}"
    option
  })

  rows = List.filled_by(item_count, number => {
    row: Html = "<tr><td id='row {number}'><p>{number}"
    row
  })

  Section {
    id: "long",
    title: "Long",
    body: ["<select>{options}</select>", "<table>{rows}</table>"],
  }
}

// Panics unless a long list whose items each forget an end tag is refused within seconds.
fn check_unclosed(item: Html, item_count: Int) {
  items = List.filled(item_count, item)
  started = Clock.monotonic()
  is_refused = {
    _ = pagesets.build(Section { id: "list", title: "List", body: ["<ul>{items}</ul>"] }, Record())
    false
  } catch _ {
    true
  }

  elapsed = Clock.monotonic() - started
  Console.print("{item.text()}: in {elapsed.ms()} ms")
  if not is_refused or elapsed > 10s { panic("it wasn't refused in time") }
}

fn problem_count_when_split(root: Section) -> Int {
  _ = pagesets.build(root, Record(), Options { page_size: 0 }) catch refused {
    return refused.problems.size
  }

  0
}

// Each of the root's children but the first has `reference_count` references to the one before.
// Panics unless they can all share a page, where each child has one that's `respelled`, and every
// one of them is refused once they can't.
fn check_references(root: Section, respelled: Str, reference_count: Int) {
  later_count = root.children.size - 1
  started = Clock.monotonic()
  page = pagesets.build(Section { ..root, is_indivisible: true }, Record()).files[0].contents
  problem_count = problem_count_when_split(root)
  Console.print("{root.title}: in {(Clock.monotonic() - started).ms()} ms")
  if page.count(respelled) != later_count { panic("a reference wasn't respelled") }
  if problem_count != reference_count * later_count {
    panic("{problem_count} references were refused")
  }
}

// Panics unless the files have every address that they link to, and every one in `old_addresses`.
fn check_links(set: PageSet, old_addresses: [Text]) {
  var present = Set<Text>(), wanted = Set.of(old_addresses)
  for file in set.files {
    present.add(file.path)
    for token in html.tokenizer(file.contents) {
      :start(tag) = token else continue
      if tag.get("id") is some(id) { present.add("{file.path}#{id}") }
      if tag.get("href") is some(href) { wanted.add(href) }
    }
  }

  for href in wanted {
    if not present.has(href) { panic("nothing is at {href}") }
  }
}

// Builds the tree with each page size in turn, handing each run's record to the next.
fn publish(root: Section, page_sizes: [Size]) {
  var saved = Record().encode(), addresses = List<Text>()
  for page_size in page_sizes {
    started = Clock.monotonic()
    set = pagesets.build(root, Record.decode(saved), Options { page_size })
    saved = set.record.encode()
    elapsed = Clock.monotonic() - started
    megabytes = set.files.sum(file => file.contents.size) / 1_000_000
    Console.print("{root.title}: {set.files.size} files, {megabytes} MB, in {elapsed.ms()} ms")

    check_links(set, addresses)
    for _, location in set.locations { addresses.push(location.href()) }
  }
}

// Builds the release after `first`. Panics unless that takes seconds, every link and old address is
// there, and a rerun moves nothing.
fn next_release(label: Str, first: PageSet, root: Section, options: Options) -> PageSet {
  saved = first.record.encode()
  started = Clock.monotonic()
  second = pagesets.build(root, Record.decode(saved), options)
  elapsed = Clock.monotonic() - started
  Console.print(
    "{label}: {second.files.size} files, {second.moves.size} moves, in {elapsed.ms()} ms"
  )
  if elapsed > 20s { panic("the release took too long") }

  check_links(second, first.locations.map((_, location) => location.href()))
  if not pagesets.build(root, second.record, options).moves.is_empty() {
    panic("a rerun moved an id")
  }

  second
}

// Panics unless a release that keeps its pages moves only ids from the pages that have a new entry.
// One is put before every hundredth entry of each module.
fn check_kept_pages(entry_count: Int, page_size: Size) {
  var root = reference(entry_count), changed_pages = Set<Text>()
  options = Options { page_size, keep_pages: true }
  first = pagesets.build(root, Record(), options)
  for edit module in root.children {
    var children = List<Section>()
    for at, child in module.children {
      if at % 100 == 0 {
        changed_pages.add(first.locations[child.id].path)
        children.push(Section { ..child, id: "new {child.id}" })
      }

      children.push(child)
    }

    module.children = children
  }

  second = next_release("Kept", first, root, options)
  if second.moves.any(move => not changed_pages.has(move.from.path)) {
    panic("an id moved from a page that didn't change")
  }
}

// Panics unless a release that keeps its pages, and marks each module and every `step`th entry,
// leaves each of those entries alone on a page.
fn check_marks(entry_count: Int, step: Int) {
  var root = reference(entry_count), marked = List<Text>()
  options = Options { keep_pages: true }
  first = pagesets.build(root, Record(), options)
  for edit module in root.children {
    module.has_own_page = true
    for at in 0..module.children.size by step {
      module.children[at].has_own_page = true
      marked.push(module.children[at].id)
    }
  }

  second = next_release("Marked", first, root, options)
  var id_counts = Map<Text, Int>()
  for _, location in second.locations { id_counts.increment(location.path) }
  for id in marked {
    if id_counts[second.locations[id].path] != 1 { panic("{id} shares its page") }
  }
}

// Panics unless every address leads to its entry within seconds, after each section is renamed, and
// its old id is used again and then removed. With a page for each block, an id has several
// addresses.
fn check_reused_ids(entry_count: Int, block_count: Int) {
  body = List.filled(block_count, markup.any_html("<p>Words</p>"))
  originals = List.filled_by(entry_count, number => Section { id: "a{number}", title: "Old", body })
  successors = List.filled_by(entry_count, number => Section { id: "b{number}", title: "New" })
  renames =
    List.filled_by(entry_count, at => Section { ..successors[at], former_ids: [originals[at].id] })

  started = Clock.monotonic()
  var set = pagesets.build(Section { id: "m", title: "Manual" }, Record())
  for children in [originals, renames, successors + originals, successors] {
    root = Section { id: "m", title: "Manual", children }
    set = pagesets.build(root, Record.decode(set.record.encode()), Options { page_size: 0 })
  }

  elapsed = Clock.monotonic() - started
  Console.print("Reused: {set.files.size} files, four runs in {elapsed.ms()} ms")
  if elapsed > 60s { panic("the reused ids took too long") }
  if set.files.any(file => file.contents.contains("Removed")) { panic("an entry lost an address") }
}

fn main() {
  publish(reference(100_000), [32_000, 0, 100_000])
  check_kept_pages(100_000, 32_000)
  check_marks(100_000, 2)
  publish(dictionary(20_000), [0, 1_000])
  publish(long_blocks(200_000), [32_000])
  publish(chain(2_000), [500])
  check_references(drawings(100_000), "url(#s~7c", 2)
  check_references(diagrams(100_000), `usemap="#g~7c`, 1)
  check_reused_ids(100_000, 1)
  check_reused_ids(1, 100_000)

  // No kind of tag may take longer for there being many elements open around it.
  for name in "p li dd rt option h2 table td form button select noscript template svg".words() {
    check_unclosed(markup.any_html("<div><{name}>Item</{name}></p>"), 100_000)
  }

  check_unclosed(markup.any_html("<li><b>Item"), 200_000)
}
