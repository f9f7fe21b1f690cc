// Builds the small trees that tests spell out. Where ids are given as one text, spaces part them.

import markup
import pagesets { Section }

// A section whose title is its id.
pub fn section(id: Str, blocks: [Text] = [], children: List<Section> = []) -> Section {
  Section { id, title: id, body: blocks.map(block => markup.any_html(block)), children }
}

// Gives each of these sections its own page.
pub fn marked(root: Section, ids: Str) -> Section {
  children = root.children.map(child => marked(child, ids))
  Section { ..root, children, has_own_page: ids.words().has(root.id) }
}

// With its title, this has a size of 100.
pub fn entry(id: Str) -> Section { section(id, [".".repeat(99)]) }

pub fn entries(ids: Str) -> List<Section> { ids.words().map(id => entry(id)) }

// The root `m`, with an entry for each id.
pub fn manual(ids: Str) -> Section { section("m", [], entries(ids)) }

// The root `m`, whose children `a` and `b` have one block each.
pub fn pair(first: Str, second: Str) -> Section {
  section("m", [], [section("a", [first]), section("b", [second])])
}

// A root with an empty child for each id. Their titles aren't their ids, so a test can tell which
// of the two is shown.
pub fn flat(ids: [Str], root_id: Str = "root") -> Section {
  Section { id: root_id, title: "Root", children: ids.map(id => Section { id, title: "The {id}" }) }
}
