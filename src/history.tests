fn page(name: PageName, owner: Text, ids: List<Text>) -> (PageName, Published) {
  (name, Published { owner, part: 1, ids })
}

test "a record keeps every page, and every id that has been on it" {
  first = record_after(Record.new(), [page("a.html", "a", ["a", "x"]), page("b.html", "b", ["b"])])
  second = record_after(first, [page("a.html", "a", ["y", "a"])])
  expect second.pages
    == Map.of_pairs([page("a.html", "a", ["a", "x", "y"]), page("b.html", "b", ["b"])])
}

test "a record reads back" (owner: Text, ids: List<Text>) {
  record = record_after(Record.new(), [page("a.html", owner, ids)])
  expect Record.decode(record.encode()) == record
}

fn saved_with(name: Str) -> Text {
  `{"pages":{"NAME":{"owner":"a","part":1,"ids":["a"]}}}`.replace("NAME", name)
}

test "a record can't name a file that isn't a page in the folder" {
  expect Record.decode(saved_with("a.html")).pages.size == 1
  name = each("../a.html", "/a.html", "A.html", "a.css", ".html", "")
  expect Record.decode(saved_with(name)) fails json.Error { .. }
}

test "a damaged record isn't taken for an empty one" {
  expect Record.decode(each("", "\{}", "[]", saved_with("a.html")[..20])) fails json.Error { .. }
}
