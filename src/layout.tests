import ./outline { Section }

// With its title, this has a size of 10.
fn entry(id: Str, children: List<Section> = []) -> Section {
  Section { id, title: "Title", body: ["12345"], children }
}

fn paths(root: Section, page_size: Size, reserved: [Text] = []) -> List<Text> {
  lay_out(outline.outline_of(root, Set()), page_size, Set.of(reserved), Record.new()).pages
    .map(page => page.name)
}

test "a page is named for its section, or for the parent of the sections that share it" {
  list = entry("List", [entry("List.get"), entry("List.pop"), entry("List.push")])
  root = entry("std", [list, entry("min"), entry("max"), entry("abs")])
  expect paths(root, 20)
    == ["index.html", "list.html", "list-part-2.html", "std-part-2.html", "abs.html"]

  layout = lay_out(outline.outline_of(root, Set()), 20, Set(), Record.new())
  expect layout.location("List.get")?.href() == "list.html#List.get"
  expect layout.location("List.push")?.href() == "list-part-2.html#List.push"
  expect layout.location("list") is none
}

test "a long body goes on to further parts, and takes its elements' ids with it" {
  root = Section { id: "guide", title: "Guide", body: ["one", "two", "<p id='3 rd'>three</p>"] }
  layout = lay_out(outline.outline_of(root, Set()), 1, Set(), Record.new())
  expect layout.pages.size == 3
  expect layout.location("3 rd") == Location { path: "guide-part-3.html", anchor: "3~20rd" }
}

test "no page takes the name of the first page or of an asset" {
  root = entry("std", [entry("Index"), entry("search")])
  expect paths(root, 10, ["search.html"]) == ["index.html", "index-2.html", "search-2.html"]
}
