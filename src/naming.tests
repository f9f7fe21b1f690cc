fn names_for(ids: [Str]) -> List<PageName> {
  assign_names(ids.map(id => Wish { stem: stem_for(id) }), Set())
}

expect stem_for("std::Vec<T>::push") == "std-vec-t-push"
expect stem_for("../..") == "page" and stem_for("日本語") == "page"
expect stem_for("x".repeat(79) + " yz") == "x".repeat(79)

test "ids that differ only in case or punctuation get numbers" {
  expect names_for(["List", "list", "list 2", "LIST"])
    == ["list.html", "list-2.html", "list-2-2.html", "list-3.html"]
}

test "the names of Windows devices are avoided" {
  expect names_for(["CON", "com1", "comb"]) == ["con-2.html", "com1-2.html", "comb.html"]
}

test "a page keeps its name, even from an earlier page that would like it" {
  wishes = [Wish { stem: "list" }, Wish { stem: "list", existing: "list.html" }]
  expect assign_names(wishes, Set.of(["list.html"])) == ["list-2.html", "list.html"]
}

test "any ids get short, distinct names" (ids: List<Text>) {
  names = names_for(ids.flat_map(id => [id[..], id[..]]))
  expect Set.of(names.map(name => name.lower_ascii())).size == 2 * ids.size
  expect names.all(name => name.size < 100)
}

expect anchor_for("List.push(item)") == "List.push(item)"
expect anchor_for("größe") == "größe"
expect anchor_for("a <b>~%") == "a~20~3cb~3e~7e~25"

test "an anchor can be read back, so no two ids share one" (id: Text) {
  anchor = anchor_for(id)
  expect anchor.replace("~", "%").percent_decode() == id
  expect anchor.find_in(ascii_set(" \t\r\n\"'<>&#%")) is none
}
