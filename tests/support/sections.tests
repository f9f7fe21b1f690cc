// Builds the small trees that tests spell out. Where ids are given as one text, spaces part them.

import markup
import pagesets { Section }

// A section whose title is its id.
pub fn section(id: Str, blocks: [Text] = [], children: List<Section> = []) -> Section {
  Section { id, title: id, body: blocks.map(block => markup.any_html(block)), children }
}

// Gives each of these sections its own page.
pub fn marked(root: Section, ids: Str) -> Section {
  children = root.children.map(child => marked(child, ids))
  Section { ..root, children, has_own_page: ids.words().has(root.id) }
}

// With its title, this has a size of 100.
pub fn entry(id: Str) -> Section { section(id, [".".repeat(99)]) }

pub fn entries(ids: Str) -> List<Section> { ids.words().map(id => entry(id)) }

// The root `m`, with an entry for each id.
pub fn manual(ids: Str) -> Section { section("m", [], entries(ids)) }

// The root `m`, whose children `a` and `b` have one block each.
pub fn pair(first: Str, second: Str) -> Section {
  section("m", [], [section("a", [first]), section("b", [second])])
}

// A root with an empty child for each id. Their titles aren't their ids, so a test can tell which
// of the two is shown.
pub fn flat(ids: [Str], root_id: Str = "root") -> Section {
  Section { id: root_id, title: "Root", children: ids.map(id => Section { id, title: "The {id}" }) }
}

// A tree with titles, links and three levels, as a real reference has.
pub fn library() -> Section {
  get = Section { id: "List.get", title: "get", body: ["<p>See <a href='#max'>max</a>.</p>"] }
  pop = Section { id: "List.pop", title: "pop", body: ["<p>Removes.</p>"] }
  push = Section { id: "List.push", title: "push", body: ["<p>Adds.</p>"] }
  list = Section {
    id: "List",
    title: "List<T>",
    body: ["<p>Items.</p>"],
    children: [get, pop, push],
  }

  larger = Section { id: "max", title: "max", body: ["<p>The larger of two.</p>"] }
  Section { id: "std", title: "Manual", body: ["<p>Hello.</p>"], children: [list, larger] }
}

// Its child has two url()s that name an id in the root, which has to be respelled.
pub fn clipped() -> Section {
  a = section("a", [
    `<svg><g clip-path="url(#c|1)"></g></svg>`,
    `<p style="clip-path:url('#c|1')">x</p>`,
  ])
  section("m", [`<svg><clipPath id="c|1"><rect></rect></clipPath></svg>`], [a])
}
