fn page(name: PageName, owner: Text, ids: List<Text>) -> (PageName, Published) {
  (name, Published { owner, part: 1, ids })
}

test "a record keeps every page, and every id that has been on it" {
  first = record_after(Record.new(), [page("a.html", "a", ["a", "x"]), page("b.html", "b", ["b"])])
  second = record_after(first, [page("a.html", "a", ["y", "a"])])
  expect second.pages
    == Map.of_pairs([page("a.html", "a", ["a", "x", "y"]), page("b.html", "b", ["b"])])
}

test "a record has the last run's pages and ids apart, in that run's order" {
  first = record_after(Record.new(), [page("a.html", "a", ["a", "x"]), page("b.html", "b", ["b"])])
  second = record_after(first, [page("c.html", "c", ["c"]), page("a.html", "a", ["y", "a"])])
  expect Record.decode(second.encode()).last_run
    == [LastPage { name: "c.html", ids: ["c"] }, LastPage { name: "a.html", ids: ["y", "a"] }]
}

test "a record reads back" (owner: Text, ids: List<Text>) {
  record = record_after(Record.new(), [page("a.html", owner, ids)])
  expect Record.decode(record.encode()) == record
}

fn saved_with(name: Str) -> Text {
  `{"pages":{"NAME":{"owner":"a","part":1,"ids":["a"]}}}`.replace("NAME", name)
}

test "a record can't name a file that isn't a page in the folder" {
  expect Record.decode(saved_with("a.html")).pages.size == 1
  name = each("../a.html", "/a.html", "A.html", "a.css", ".html", "")
  expect Record.decode(saved_with(name)) fails json.Error { .. }
}

test "a damaged record isn't taken for an empty one" {
  expect Record.decode(each("", "\{}", "[]", saved_with("a.html")[..20])) fails json.Error { .. }
}

test "a record that was saved with no last run still opens" {
  expect Record.decode(saved_with("a.html")).last_run.is_empty()
}

test "a record's last run can't have a page that was never published" {
  saved = record_after(Record.new(), [page("a.html", "a", ["a"])]).encode()
  expect Record.decode(saved.replace(`"name": "a.html"`, `"name": "b.html"`)) fails json.Error {
    ..,
  }
}
