// Decides where pages begin and end. This module knows only the shape of the content.
//
// The tree is given as a list of pieces in reading order. A piece's subtree is the piece itself and
// the deeper pieces that directly follow it. A subtree fits on a page if it's within the limit, and
// no piece below its top is marked as having its own page.

part proofs/splitting

pub data Shape { depth: Size, size: Size, is_indivisible: Bool = false, has_own_page: Bool = false }

// The pieces at `start..end`.
pub data Run { start: Size, end: Size }

// Cuts the pieces into pages of at most `limit` in size, where that's possible. `cores` are the
// stretches that should each stay on a page of their own, in reading order.
pub fn split(shapes: [Shape], limit: Size, cores: [Run] = []) -> List<Run> {
  proved require are_in_order(cores, shapes.size)
  claim covers_in_order(result, shapes.size)
  claim every page in result { keeps_indivisible_whole(shapes, page) }
  claim every page in result { keeps_marked_apart(shapes, page) }
  claim every page in result { respects_limit(shapes, page, limit) }
  claim every page in result { cuts_only_what_does_not_fit(shapes, page, limit) }
  claim every page in result { keeps_cores_apart(shapes, page, limit, cores) }
  claim every page in result { pushes_no_core_along(shapes, page, limit, cores) }
  claim terminates

  counted = cores_that_count(shapes, limit, cores)
  var pages = List<Run>(), start: Size = 0, begun: Size = 0
  while start < shapes.size {
    // No page begins inside what's kept whole, so a core is on the page that it's counted on.
    invariant can_begin_page(shapes, start, limit)
    invariant every i, core in counted { (i < begun) == (core.start < start) }

    end = page_end(shapes, start, limit, counted[begun..])
    proof page_suits_cores(shapes, Run { start, end }, limit, cores, counted)
    pages.push(Run { start, end })
    start = end
    while begun < counted.size and counted[begun].start < end { begun += 1 }
  }

  pages
}

// A core that begins inside a subtree that's kept whole begins with the outermost one. Of several
// that then begin together, only the earliest counts.
fn cores_that_count(shapes: [Shape], limit: Size, cores: [Run]) -> List<Run> {
  proved require are_in_order(cores, shapes.size)
  claim are_page_starts(shapes, limit, result)
  claim account_for_cores(shapes, limit, result, cores)

  var counted = List<Run>(), whole = Run { start: 0, end: 0 }
  for at, core in cores {
    invariant are_page_starts(shapes, limit, counted)
    invariant whole.end <= shapes.size and can_begin_page(shapes, whole.end, limit)
    invariant every i in whole.start..whole.end { binds(shapes, whole.start, i, limit) }
    invariant if at == 0 {
      counted.is_empty() and whole.end == 0
    } else {
      counted.last()?.start == whole.start
        and whole.start < whole.end
        and (any i in 0..at { whole.start <= cores[i].start })
        and every i in 0..at { cores[i].start < whole.end }
    }

    invariant account_for_cores(shapes, limit, counted, cores[..at])

    if core.start < whole.end { continue }
    while whole.end <= core.start {
      invariant whole.end <= shapes.size and can_begin_page(shapes, whole.end, limit)
      invariant can_begin_page(shapes, whole.start, limit) or whole.end <= core.start
      invariant every i in whole.start..whole.end { binds(shapes, whole.start, i, limit) }
      decreases shapes.size - whole.end

      whole = Run { start: whole.end, end: whole_end(shapes, whole.end, limit) }
    }

    counted.push(Run { start: whole.start, end: core.end })
  }

  counted
}

// `cores` are those that haven't begun yet. A page ends before the first of them, unless it begins
// with that one or can hold all of it. Then it ends before the second.
fn page_end(shapes: [Shape], start: Size, limit: Size, cores: [Run]) -> Size {
  require start < shapes.size
  proved require are_page_starts(shapes, limit, cores)
  proved require every core in cores { start <= core.start }
  claim start < result <= shapes.size
  claim keeps_indivisible_whole(shapes, Run { start, end: result })
  claim keeps_marked_apart(shapes, Run { start, end: result })
  claim respects_limit(shapes, Run { start, end: result }, limit)
  claim cuts_only_what_does_not_fit(shapes, Run { start, end: result }, limit)
  claim every i in 1..cores.size { result <= cores[i].start }
  claim every core in cores {
    if start < core.start < result { core.end <= result }
  }

  end = filled_end(shapes, start, limit, cores.get(1)?.start else shapes.size)
  if cores.first() is some(core) and start < core.start and end < core.end {
    return filled_end(shapes, start, limit, core.start)
  }

  end
}

// A page takes its first piece, and then whole subtrees for as long as they fit and don't go past
// `stop`. So a subtree that is too large for any page gets to begin one. So does one that has a
// mark in it, and its pages take nothing from after it.
fn filled_end(shapes: [Shape], start: Size, limit: Size, stop: Size) -> Size {
  require start < shapes.size
  claim start < result <= shapes.size
  claim keeps_indivisible_whole(shapes, Run { start, end: result })
  claim keeps_marked_apart(shapes, Run { start, end: result })
  claim respects_limit(shapes, Run { start, end: result }, limit)
  claim cuts_only_what_does_not_fit(shapes, Run { start, end: result }, limit)
  claim if start < stop and not binds(shapes, start, stop, limit) { result <= stop }

  lead = shapes[start]
  var end: Size = whole_end(shapes, start, limit)
  if has_mark(shapes[start..end]) and end == subtree_end(shapes, start) { return end }
  var used = total_size(shapes[start..end])

  // A page stays inside its first piece's parent, so that its breadcrumbs are true of all of it.
  while end < shapes.size and shapes[end].depth >= lead.depth {
    invariant used == shapes[start..end].sum(shape => shape.size)

    next_end = subtree_end(shapes, end)
    used += total_size(shapes[end..next_end])
    if used > limit or next_end > stop or has_mark(shapes[end..next_end]) { break }
    end = next_end
  }

  end
}

// Returns the end of what has to share a page with the piece at `top`. That's its subtree if it's
// indivisible or fits on a page, and otherwise just the piece.
fn whole_end(shapes: [Shape], top: Size, limit: Size) -> Size {
  require top < shapes.size
  claim top < result <= shapes.size
  claim every last in top..result { binds(shapes, top, last, limit) }
  claim every inner in top..result { not binds(shapes, inner, result, limit) }

  end = subtree_end(shapes, top)
  fits = total_size(shapes[top..end]) <= limit and not has_mark(shapes[top + 1..end])
  if shapes[top].is_indivisible or fits { end } else { top + 1 }
}

// Returns the position just after the subtree that begins at `top`.
pub fn subtree_end(shapes: [Shape], top: Size) -> Size {
  require top < shapes.size
  claim top < result <= shapes.size
  claim every i in top + 1..result { shapes[i].depth > shapes[top].depth }
  claim result == shapes.size or shapes[result].depth <= shapes[top].depth

  var end = top + 1
  while end < shapes.size and shapes[end].depth > shapes[top].depth { end += 1 }
  end
}

fn total_size(shapes: [Shape]) -> Int { shapes.sum(shape => shape.size) }

fn has_mark(shapes: [Shape]) -> Bool { shapes.any(shape => shape.has_own_page) }

// The pages follow one another from the first piece to the last, and none is empty.
pub spec fn covers_in_order(pages: [Run], piece_count: Int) -> Bool {
  (pages.last()?.end else 0) == piece_count and every i, page in pages {
    page.start == (if i == 0 { 0 } else { pages[i - 1].end })
      and page.start < page.end <= piece_count
  }
}

// Whether the subtree at `top` goes on past the end of the page.
pub spec fn is_cut(shapes: [Shape], top: Int, page: Run) -> Bool {
  0 <= top < page.end < shapes.size
    and every i in top + 1..=page.end { shapes[i].depth > shapes[top].depth }
}

pub spec fn keeps_indivisible_whole(shapes: [Shape], page: Run) -> Bool {
  page.end <= shapes.size and every top in page.start..page.end {
    if shapes[top].is_indivisible { not is_cut(shapes, top, page) }
  }
}

// Whether the piece at `at` is in the subtree at `top`.
pub spec fn is_within(shapes: [Shape], top: Int, at: Int) -> Bool {
  0 <= top <= at < shapes.size and every i in top + 1..=at { shapes[i].depth > shapes[top].depth }
}

// A page that has any of a marked subtree has nothing else, unless that's inside an indivisible
// one.
pub spec fn keeps_marked_apart(shapes: [Shape], page: Run) -> Bool {
  every top, shape in shapes {
    if shape.has_own_page and any at in page.start..page.end { is_within(shapes, top, at) } {
      (every at in page.start..page.end { is_within(shapes, top, at) }) or any outer in 0..top {
        shapes[outer].is_indivisible and is_within(shapes, outer, top)
      }
    }
  }
}

// A page is over the limit only if it's one piece, or one indivisible subtree.
pub spec fn respects_limit(shapes: [Shape], page: Run, limit: Int) -> Bool {
  page.start < page.end <= shapes.size
    and (shapes[page.start..page.end].sum(shape => shape.size) <= limit
      or page.end == page.start + 1
      or shapes[page.start].is_indivisible
        and every i in page.start + 1..page.end { shapes[i].depth > shapes[page.start].depth })
}

pub spec fn cuts_only_what_does_not_fit(shapes: [Shape], page: Run, limit: Int) -> Bool {
  every top in page.start..page.end {
    if is_cut(shapes, top, page) {
      any stop in 0..=shapes.size { overflows(shapes, top, stop, limit) }
    }
  }
}

// Whether `top..stop` lies within the subtree at `top`, and already doesn't fit on a page.
pub spec fn overflows(shapes: [Shape], top: Int, stop: Int, limit: Int) -> Bool {
  0 <= top < stop <= shapes.size
    and (every i in top + 1..stop { shapes[i].depth > shapes[top].depth })
    and (shapes[top..stop].sum(shape => shape.size) > limit
      or any i in top + 1..stop { shapes[i].has_own_page })
}

// Whether the piece at `last` has to be on the same page as the one at `top`, since it's that
// piece, or is in its subtree and that's indivisible or fits on a page.
pub spec fn binds(shapes: [Shape], top: Int, last: Int, limit: Int) -> Bool {
  0 <= top <= last < shapes.size
    and (every i in top + 1..=last { shapes[i].depth > shapes[top].depth })
    and (top == last
      or shapes[top].is_indivisible
      or not any stop in 0..=shapes.size { overflows(shapes, top, stop, limit) })
}

// Whether each core begins at one of the pieces, and none before the one that it follows.
pub spec fn are_in_order(cores: [Run], piece_count: Int) -> Bool {
  every j, core in cores {
    core.start < piece_count and every i in 0..j { cores[i].start <= core.start }
  }
}

// Two cores begin on one page only if they can't be parted.
pub spec fn keeps_cores_apart(shapes: [Shape], page: Run, limit: Int, cores: [Run]) -> Bool {
  every first in cores {
    every second in cores {
      if page.start <= first.start <= second.start < page.end {
        any top in page.start..=first.start { binds(shapes, top, second.start, limit) }
      }
    }
  }
}

// The first core that begins on a page is all there, unless it begins as early on it as it can.
pub spec fn pushes_no_core_along(shapes: [Shape], page: Run, limit: Int, cores: [Run]) -> Bool {
  every i, core in cores {
    if page.start <= core.start < page.end and (i == 0 or cores[i - 1].start < page.start) {
      core.end <= page.end or binds(shapes, page.start, core.start, limit)
    }
  }
}
