test "pieces are in reading order, with a section's later blocks before its children" {
  leaf = Section { id: "leaf", title: "Leaf", is_indivisible: true }
  root = Section {
    id: "root",
    title: "Root",
    body: ["<p>one</p>", "<p id='two'>two</p>"],
    children: [Section { id: "a", title: "A", children: [leaf] }, Section { id: "b", title: "B" }],
  }

  outline = outline_of(root, Set())
  expect outline.pieces.map(piece => piece.ids()) == [["root"], ["two"], ["a"], ["leaf"], ["b"]]
  expect outline.pieces.map(piece => piece.parent) == [none, 0, 0, 2, 0]
  expect outline.positions.get("two") == 1
  expect outline.shapes == [
    Shape { depth: 0, size: 14 },
    Shape { depth: 1, size: 19 },
    Shape { depth: 1, size: 1 },
    Shape { depth: 2, size: 4, is_indivisible: true },
    Shape { depth: 1, size: 1 },
  ]
}

test "a link can name a later section, an element or an asset" {
  root = Section {
    id: "root",
    title: "Root",
    body: ["<a href='#a'>a</a> <a href='#note'>note</a> <a href='guide.pdf'>guide</a>"],
    children: [Section { id: "a", title: "A", body: ["<p id='note'>Note</p>"] }],
  }

  expect outline_of(root, Set.of(["guide.pdf"])).pieces.size == 2
}

test "all of a tree's problems are reported together" {
  root = Section {
    id: "root",
    title: "Root",
    body: ["<p id='a'></p>", "<a href='#A'>wrong case</a> <a href='a.html'>a guessed path</a>"],
    children: [Section { id: "a", title: "A" }, Section { id: "", title: "Nameless" }],
  }

  expect outline_of(root, Set()) fails Refused {
    problems: [
      :empty_id("Nameless"),
      :duplicate_id("a"),
      :broken_link("root", "A"),
      :unknown_file("root", "a.html"),
    ],
  }
}

test "a former id can't be in use, or be claimed by two sections" {
  a = Section { id: "a", title: "A", former_ids: ["root", "old"] }
  root = Section { id: "root", title: "Root", former_ids: ["old"], children: [a] }
  expect outline_of(root, Set()) fails Refused {
    problems: [:duplicate_id("root"), :duplicate_id("old")],
  }
}
