import markup
import ./history { Published }
import ./outline { Section }

fn page(name: PageName, ids: Str) -> (PageName, Published) {
  (name, Published { owner: "m", part: 2, ids: ids.words().map(id => "{id}") })
}

// Returns each core as its page's name and the positions of its pieces.
fn cores_in(root: Section) -> List<Text> {
  pages = [page("index.html", "m a b"), page("p.html", "p1 p2 p3"), page("q.html", "q1 q2")]
  cores_of(outline.outline_of(root, Set()), history.record_after(Record.new(), pages))
    .map(core => "{core.name} {core.run.start}..{core.run.end}")
}

// The first id is the root's, and the rest are its children's.
fn flat(ids: Str) -> Section {
  sections = ids.words().map(id => Section { id, title: id })
  Section { ..sections[0], children: sections[1..] }
}

test "the first page's core is the root alone, whichever section that is" {
  expect cores_in(flat(each("m a b", "new m a b"))) == ["index.html 0..1"]
  expect cores_in(flat("p1 p2 m")) == ["index.html 0..1", "p.html 0..2"]
}

test "a new id doesn't break a stretch, but one from another page does" {
  expect cores_in(flat("m p1 new p2 p3")) == ["index.html 0..1", "p.html 1..5"]
  expect cores_in(flat("m p1 a p2 p3")) == ["index.html 0..1", "p.html 3..5"]
}

test "the earliest stretch wins a tie, and the cores are in today's order" {
  expect cores_in(flat("m q1 p1 q2 p2")) == ["index.html 0..1", "q.html 1..2", "p.html 2..3"]
  expect cores_in(flat("m p1 q1 p2 p3")) == ["index.html 0..1", "q.html 2..3", "p.html 3..5"]
}

test "a stretch is counted in ids, and not in blocks" {
  body: List<Html> = ["<i id='p1'></i>", "", "<i id='a'></i>", "<i id='p2'></i><i id='p3'></i>"]
  expect cores_in(Section { id: "m", title: "m", body }) == ["index.html 0..1", "p.html 3..4"]
}

test "a renamed section counts as new, but not one that only takes over another's addresses" {
  var root = flat("m new p2")
  root.children[0].former_ids = ["p1"]
  root.children[1].former_ids = ["q1"]
  expect cores_in(root) == ["index.html 0..1", "p.html 2..3"]
}

test "a marked heading that has to end its page is kept apart, but isn't a core" {
  pages = [page("index.html", "m"), page("s.html", "s"), page("p.html", "p1 p2")]
  root = Section { ..flat("m"), children: [Section { ..flat("t p1 p2"), has_own_page: true }] }
  kept = kept_from(outline.outline_of(root, Set()), history.record_after(Record.new(), pages))
  expect kept.cores.map(core => core.name) == ["index.html", "p.html"]
  expect kept.runs.map(run => (run.start, run.end)) == [(0, 1), (1, 2), (2, 4)]
}
