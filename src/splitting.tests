// Each piece is given as (depth, size), and each core as (start, end). Returns where the pages
// start.
fn starts(
  pieces: [(Size, Size)],
  limit: Size,
  indivisible: [Int] = [],
  cores: [(Size, Size)] = [],
) -> List<Int> {
  var shapes = List<Shape>()
  for at, (depth, size) in pieces {
    shapes.push(Shape { depth, size, is_indivisible: indivisible.has(at) })
  }

  runs = cores.map(((start, end)) => Run { start, end })
  split(shapes, limit, runs).map(page => Int(page.start))
}

test "a tree that fits exactly is one page, and one that's a byte larger is two" {
  expect starts([(0, 2), (1, 4), (1, 4)], 10) == [0]
  expect starts([(0, 2), (1, 4), (1, 5)], 10) == [0, 2]
}

test "small siblings share pages" {
  expect starts([(0, 9), (1, 4), (1, 4), (1, 4), (1, 4), (1, 4)], 10) == [0, 1, 3, 5]
}

test "a subtree that fits on a page moves to the next one whole" {
  expect starts([(0, 5), (1, 2), (2, 2), (2, 2)], 10) == [0, 1]
}

test "a large subtree begins a page, and what follows it begins another" {
  expect starts([(0, 1), (1, 1), (2, 6), (2, 6), (1, 1)], 10) == [0, 1, 3, 4]
}

test "an indivisible subtree stays whole, and alone if it's too large" {
  expect starts([(0, 1), (1, 1), (2, 6), (2, 6), (1, 1)], 10, [1]) == [0, 1, 4]
  expect starts([(0, 1), (1, 1), (2, 6), (2, 6), (1, 1)], 10, [0]) == [0]
}

test "a limit of zero gives each piece a page" {
  expect starts([(0, 1), (1, 1), (1, 1)], 0) == [0, 1, 2]
}

// With a limit of 10, a page holds the root or two of its children.
const siblings: List<(Size, Size)> = [(0, 9), (1, 4), (1, 4), (1, 4), (1, 4), (1, 4)]

test "a page that has a core ends before the next, though there's room" {
  expect starts(siblings, 10, cores: [(0, 1), (1, 2), (2, 4)]) == [0, 1, 2, 4]
}

test "a page that has no core goes on into the next only if all of it fits" {
  expect starts(siblings, 10, cores: [(0, 1), (2, 3)]) == [0, 1, 3, 5]
  expect starts(siblings, 10, cores: [(0, 1), (2, 4)]) == [0, 1, 2, 4]
}

test "a page that has gone on into one core ends before the next" {
  expect starts(siblings, 12, cores: [(0, 1), (2, 3), (3, 4)]) == [0, 1, 3]
}

test "a core that's too large for a page still begins one" {
  expect starts(siblings, 10, cores: [(0, 1), (2, 6)]) == [0, 1, 2, 4]
}

test "a core begins with the outermost subtree that's kept whole" {
  nested: List<(Size, Size)> = [(0, 5), (1, 1), (2, 2), (3, 2), (2, 2)]
  expect starts(nested, 10, cores: [(0, 1), (3, 4)]) == [0, 1]
  expect starts(nested, 6, cores: [(0, 1), (1, 2), (3, 4)]) == [0, 1, 2]
  expect starts(nested, 6, [1], [(0, 1), (3, 4)]) == [0, 1]
}

test "of the cores that begin together, only the earliest has to fit" {
  pieces: List<(Size, Size)> = [(0, 9), (1, 4), (1, 2), (2, 2), (2, 2), (1, 4)]
  expect starts(pieces, 10, cores: [(0, 1), (3, 4), (4, 6)]) == [0, 1, 5]
}

test "a page can't hold all of a core if the one after begins with its last piece" {
  expect starts(siblings, 12, cores: [(0, 1), (2, 4), (3, 5)]) == [0, 1, 2, 3]
}
