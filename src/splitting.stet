// Decides where pages begin and end. This module knows only the shape of the content.
//
// The tree is given as a list of pieces in reading order. A piece's subtree is the piece itself and
// the deeper pieces that directly follow it.

pub data Shape { depth: Size, size: Size, is_indivisible: Bool = false }

// The pieces at `start..end`.
pub data Run { start: Size, end: Size }

// Cuts the pieces into pages of at most `limit` in size, where that's possible.
pub fn split(shapes: [Shape], limit: Size) -> List<Run> {
  claim covers_in_order(result, shapes.size)
  claim every page in result { keeps_indivisible_whole(shapes, page) }
  claim every page in result { respects_limit(shapes, page, limit) }
  claim every page in result { cuts_only_what_is_too_large(shapes, page, limit) }
  claim terminates

  var pages = List<Run>(), start: Size = 0
  while start < shapes.size {
    end = page_end(shapes, start, limit)
    pages.push(Run { start, end })
    start = end
  }

  pages
}

// A page takes its first piece, and then whole subtrees for as long as they fit. So a subtree that
// is too large for any page gets to begin one.
fn page_end(shapes: [Shape], start: Size, limit: Size) -> Size {
  require start < shapes.size
  claim start < result <= shapes.size
  claim keeps_indivisible_whole(shapes, Run { start, end: result })
  claim respects_limit(shapes, Run { start, end: result }, limit)
  claim cuts_only_what_is_too_large(shapes, Run { start, end: result }, limit)

  lead = shapes[start]
  var end: Size = if lead.is_indivisible { subtree_end(shapes, start) } else { start + 1 }
  var used = total_size(shapes[start..end])

  // A page stays inside its first piece's parent, so that its breadcrumbs are true of all of it.
  while end < shapes.size and shapes[end].depth >= lead.depth {
    invariant used == shapes[start..end].sum(shape => shape.size)
    invariant every top in start + 1..end { not is_cut(shapes, top, Run { start, end }) }

    next_end = subtree_end(shapes, end)
    used += total_size(shapes[end..next_end])
    if used > limit {
      prove if is_cut(shapes, start, Run { start, end }) {
        overflows(shapes, start, next_end, limit)
      }

      break
    }

    end = next_end
  }

  end
}

// Returns the position just after the subtree that begins at `top`.
pub fn subtree_end(shapes: [Shape], top: Size) -> Size {
  require top < shapes.size
  claim top < result <= shapes.size
  claim every i in top + 1..result { shapes[i].depth > shapes[top].depth }
  claim result == shapes.size or shapes[result].depth <= shapes[top].depth

  var end = top + 1
  while end < shapes.size and shapes[end].depth > shapes[top].depth { end += 1 }
  end
}

fn total_size(shapes: [Shape]) -> Int { shapes.sum(shape => shape.size) }

// The pages follow one another from the first piece to the last, and none is empty.
pub spec fn covers_in_order(pages: [Run], piece_count: Int) -> Bool {
  (pages.last()?.end else 0) == piece_count and every i, page in pages {
    page.start == (if i == 0 { 0 } else { pages[i - 1].end })
      and page.start < page.end <= piece_count
  }
}

// Whether the subtree at `top` goes on past the end of the page.
pub spec fn is_cut(shapes: [Shape], top: Int, page: Run) -> Bool {
  0 <= top < page.end < shapes.size
    and every i in top + 1..=page.end { shapes[i].depth > shapes[top].depth }
}

pub spec fn keeps_indivisible_whole(shapes: [Shape], page: Run) -> Bool {
  page.end <= shapes.size and every top in page.start..page.end {
    if shapes[top].is_indivisible { not is_cut(shapes, top, page) }
  }
}

// A page is over the limit only if it's one piece, or one indivisible subtree.
pub spec fn respects_limit(shapes: [Shape], page: Run, limit: Int) -> Bool {
  page.start < page.end <= shapes.size
    and (shapes[page.start..page.end].sum(shape => shape.size) <= limit
      or page.end == page.start + 1
      or shapes[page.start].is_indivisible
        and every i in page.start + 1..page.end { shapes[i].depth > shapes[page.start].depth })
}

pub spec fn cuts_only_what_is_too_large(shapes: [Shape], page: Run, limit: Int) -> Bool {
  every top in page.start..page.end {
    if is_cut(shapes, top, page) {
      any stop in 0..=shapes.size { overflows(shapes, top, stop, limit) }
    }
  }
}

// Whether `top..stop` lies within the subtree at `top`, and is already over the limit.
pub spec fn overflows(shapes: [Shape], top: Int, stop: Int, limit: Int) -> Bool {
  0 <= top < stop <= shapes.size
    and (every i in top + 1..stop { shapes[i].depth > shapes[top].depth })
    and shapes[top..stop].sum(shape => shape.size) > limit
}
