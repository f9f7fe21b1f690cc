// Checks kept pages and the list of moves on random trees, over several releases.

import pagesets { Options, Record }
import ./support/drafts { Draft }
import ./support/lines { Line }
import ./support/model { Page }
import ./support/publishing { Release, publish }

fn Draft.new_page_size(edit self) -> Size { Size([0, 150, 250, 250, 400, 1_000][@rng.below(6)]) }

// Returns a line for each id of the last run that isn't where it was.
fn expected_moves(last_run: [Page], pages: [Page], draft: Draft) -> List<Text> {
  var lines = List<Text>()
  for old_page in last_run {
    for id in old_page.ids {
      now = draft.lines.first_where(line => line.former_ids.has(id))?.id else id
      address = pages.first_where(page => page.ids.has(now)).map(page => "{page.name}#{now}")
      old_address = "{old_page.name}#{id}"
      if address != old_address {
        lines.push("{id}: {old_address} -> {address else "removed"}")
      }
    }
  }

  lines
}

test "the pages, their names and the moves are those of a slow model" (seed: u64) {
  var draft = drafts.random_draft(seed, has_marks: each(false, true))
  var record = Record()
  var last_run = List<Page>()
  var page_size = draft.new_page_size()
  for _ in 0..6 {
    keep_pages = draft.rng.below(5) > 0
    set = publish(draft.tree(), Options { page_size, keep_pages }, record)
    pages = set.ids_by_page().map(((name, ids)) => Page { name, ids })
    expect pages
      == model.pages_of(draft.tree(), page_size, if keep_pages { last_run[..] } else { [] })
    expect set.listed() == expected_moves(last_run, pages, draft)

    record = Record.decode(set.record.encode())
    last_run = pages
    draft.revise()
    if draft.rng.below(4) == 0 { page_size = draft.new_page_size() }
  }
}

// Publishes a few releases, so that the pages are no longer packed, and returns the last.
fn Draft.aged(edit self, options: Options) -> Release {
  var set = publish(@tree(), Options { ..options, page_size: @new_page_size() })
  for _ in 0..@rng.below(4) {
    @revise()
    set = publish(@tree(), options, set.record)
  }

  publish(@tree(), options, set.record)
}

test "running again with the same tree and options moves no id" (seed: u64) {
  var draft = drafts.random_draft(seed, has_marks: each(false, true))
  options = Options { page_size: draft.new_page_size(), keep_pages: true }
  var set = publish(draft.tree(), options)
  for _ in 0..6 {
    again = publish(draft.tree(), options, set.record)
    expect again.locations == set.locations and again.moves.is_empty()

    draft.revise()
    set = publish(draft.tree(), options, set.record)
  }
}

// Makes a few changes, each to something that `set` has on the page at `path`.
fn Draft.revise_page(edit self, path: Str, set: Release) {
  for _ in 0..=@rng.below(4) {
    here = List
      .filled_by(@lines.size, at => at)
      .filter(at => set.locations.get(@lines[at].id)?.path == path)
    if @rng.choice(here) is some(at) { @revise_line(at) }
  }

  // A long body's later blocks can be on a page with no heading.
  for at in 0..@lines.size {
    for number in reverse 1..max(1, @lines[at].blocks.size) {
      if not @lines[at].blocks[number].ids.any(id => set.locations.get(id)?.path == path) {
        continue
      }

      match @rng.below(4) {
        0 => _ = @lines[at].blocks.remove(number)
        1 => @lines[at].blocks.insert(number, @new_block())
        2 => @lines[at].blocks[number].padding = @rng.below(300)
        else => {}
      }
    }
  }
}

// Changes only what's on the page that the line's heading is on. The root stays the root.
fn Draft.revise_line(edit self, at: Int) {
  @revise_mark(at)
  line = @lines[at]
  is_leaf = @lines.get(at + 1).map(next => next.depth <= line.depth) else true
  match @rng.below(4) {
    0 => if at > 0 and is_leaf and line.blocks.size <= 1 { _ = @lines.remove(at) }
    1 => if at > 0 { @lines.insert(at, Line { ..@new_line(), depth: line.depth }) }
    2 => if at > 0 { @rename(at) }
    else => if line.blocks.size > 0 { @lines[at].blocks[0].padding = @rng.below(300) }
  }
}

test "a change to one page moves no id on another, unless it makes a split section whole" (
  seed: u64,
) {
  var draft = drafts.random_draft(seed, has_marks: each(false, true))
  options = Options { page_size: draft.new_page_size(), keep_pages: true }
  before = draft.aged(options)
  for (path, _) in before.ids_by_page() {
    var revised = copy draft
    revised.revise_page(path, before)
    joins_pages = model.wholes_in(revised.tree(), options.page_size).any(ids => {
      // A marked section takes its ids to its own name, so it counts even if it was renamed.
      former_ids = revised.lines.first_where(
        line => line.id == ids[0] and line.has_own_page
      )?.former_ids else []
      Set.of((ids + former_ids).filter_map(id => before.locations.get(id)?.path)).size > 1
    })

    after = publish(revised.tree(), options, before.record)
    for id, location in before.locations {
      expect joins_pages or location.path == path or after.locations[id] == location
    }
  }
}

// The blocks at `start..end` of one of a draft's lines. With a `start` of 0, it has the heading
// too.
data Span { line: Int, start: Int, end: Int, path: Text }

// Returns the part of each line that's on each page. A block may have no id, so this counts them in
// the files, where each is a line of its own. So is an empty body.
fn Draft.spans_in(self, set: Release) -> List<Span> {
  var paths = List<Text>(), spans = List<Span>()
  for file in set.files[..set.ids_by_page().size] {
    for line in file.contents.lines() {
      if line.starts_with("<i ") or not line.starts_with("<") { paths.push(file.path) }
    }
  }

  for at, line in @lines {
    for number in 0..max(1, line.blocks.size) {
      path = paths.remove(0)
      if number == 0 or spans.last()?.path != path {
        spans.push(Span { line: at, start: number, end: number, path })
      }

      spans[spans.size - 1].end = min(number + 1, line.blocks.size)
    }
  }

  expect paths.is_empty()
  spans
}

// Adds, removes, moves and rewrites a few of the blocks in `spans`, which are those of one page.
// Returns any line whose first block is now one from another page.
fn Draft.revise_blocks(edit self, spans: [Span]) -> List<Int> {
  var bodies = spans.map(span => copy @lines[span.line].blocks[span.start..span.end])
  for _ in 0..=@rng.below(4) {
    (source, target) = (@rng.below(bodies.size), @rng.below(bodies.size))
    var block = @new_block()
    if not bodies[source].is_empty() and @rng.below(4) > 0 {
      block = bodies[source].remove(@rng.below(bodies[source].size))
    }

    match @rng.below(8) {
      0 | 1 => continue
      2 => block.padding = @rng.below(500)
      3 => block.padding = 0
      4 => block.ids = @new_block().ids
      5 => if edit bodies[source].last() is some(other) { swap(edit block.ids, edit other.ids) }
      6 => bodies[source].clear()
      else => {}
    }

    bodies[target].insert(@rng.below(bodies[target].size + 1), block)
  }

  var joined = List<Int>()
  for at, span in spans {
    blocks = @lines[span.line].blocks
    if span.start == 0 and bodies[at].is_empty() and span.end < blocks.size {
      joined.push(span.line)
    }

    @lines[span.line].blocks = blocks[..span.start] + bodies[at] + blocks[span.end..]
  }

  joined
}

test "a change to one page's blocks moves ids only on that page, and on any that it has to join" (
  seed: u64,
) {
  var draft = drafts.random_draft(seed, has_marks: each(false, true))
  options = Options { page_size: draft.new_page_size(), keep_pages: true }
  before = draft.aged(options)
  spans = draft.spans_in(before)
  for here in spans.chunks_by(span => span.path) {
    var revised = copy draft
    joined = revised.revise_blocks(here)
    draft.rng = revised.rng

    // A heading takes its first block from the line's next page, and a section may now be whole.
    var affected = Set.of([here[0].path])
    for line in joined {
      affected.add(spans.filter(span => span.line == line)[1].path)
    }

    for ids in model.wholes_in(revised.tree(), options.page_size) {
      paths =
        Set.of(spans.filter(span => ids.has(draft.lines[span.line].id)).map(span => span.path))
      if paths.size > 1 { affected.add_all(paths) }
    }

    after = publish(revised.tree(), options, before.record)
    for id, location in before.locations {
      if not affected.has(location.path) { expect after.locations[id] == location }
    }
  }
}
