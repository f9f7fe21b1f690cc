// Each piece is given as (depth, size). Returns where the pages start.
fn starts(pieces: [(Size, Size)], limit: Size, indivisible: [Int] = []) -> List<Int> {
  var shapes = List<Shape>()
  for at, (depth, size) in pieces {
    shapes.push(Shape { depth, size, is_indivisible: indivisible.has(at) })
  }

  split(shapes, limit).map(page => Int(page.start))
}

test "a tree that fits exactly is one page, and one that's a byte larger is two" {
  expect starts([(0, 2), (1, 4), (1, 4)], 10) == [0]
  expect starts([(0, 2), (1, 4), (1, 5)], 10) == [0, 2]
}

test "small siblings share pages" {
  expect starts([(0, 9), (1, 4), (1, 4), (1, 4), (1, 4), (1, 4)], 10) == [0, 1, 3, 5]
}

test "a subtree that fits on a page moves to the next one whole" {
  expect starts([(0, 5), (1, 2), (2, 2), (2, 2)], 10) == [0, 1]
}

test "a large subtree begins a page, and what follows it begins another" {
  expect starts([(0, 1), (1, 1), (2, 6), (2, 6), (1, 1)], 10) == [0, 1, 3, 4]
}

test "an indivisible subtree stays whole, and alone if it's too large" {
  expect starts([(0, 1), (1, 1), (2, 6), (2, 6), (1, 1)], 10, [1]) == [0, 1, 4]
  expect starts([(0, 1), (1, 1), (2, 6), (2, 6), (1, 1)], 10, [0]) == [0]
}

test "a limit of zero gives each piece a page" {
  expect starts([(0, 1), (1, 1), (1, 1)], 0) == [0, 1, 2]
}
