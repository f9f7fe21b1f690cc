// Flattens the tree into pieces in reading order, and checks its ids and links.

import markup
import ./blocks { Block }
import ./image_maps
import ./links { Target }
import ./namespace { Kind }
import ./naming
import ./paths
import ./problems { Problem, Refused }
import ./splitting { Shape }
import ./tree { Row }

// - `id` is the name that links use, as in `<a href="#id">`. It can be any text that isn't empty,
//   and should stay the same from run to run.
// - `body` comes before the children. A page can end between two of its blocks, but not inside one.
// - `is_indivisible` keeps the section on one page with all that's below it, however large that is.
// - `has_own_page` keeps everything else off its pages, however small it is. Inside an indivisible
//   section, it's that whole section that gets a page to itself.
// - `former_ids` are ids that it had in earlier runs, whose addresses should now lead here. The
//   record remembers them, so they need only be given once.
pub data Section {
  id: Text,
  title: Text,
  body: List<Html> = [],
  children: List<Section> = [],
  is_indivisible: Bool = false,
  has_own_page: Bool = false,
  former_ids: List<Text> = [],
}

// The smallest thing that's put on a page. A section's heading and first block are one piece, so
// that they stay together. Its other blocks are that piece's first children. `number` says
// which block it is.
pub data Piece { section: read Section, parent: Size?, number: Size, block: Block }

pub fn Piece.is_heading(self) -> Bool { @number == 0 }

pub fn Piece.ids(self) -> List<Text> {
  claim every id in result { @has_id(id) }
  claim if @number == 0 { result.has(@section.id) }
  claim every id in @block.ids.defined { result.has(id) }

  if @is_heading() { [@section.id] + @block.ids.defined } else { @block.ids.defined }
}

pub spec fn Piece.has_id(self, id: Str) -> Bool {
  (@number == 0 and @section.id == id) or any own in @block.ids.defined { own == id }
}

pub type Outline {
  pub readonly pieces: List<Piece>,
  pub readonly shapes: List<Shape>,         // one for each piece
  pub readonly positions: Map<Text, Size>,  // the piece that has each id
  pub readonly renamed: Map<Text, Text>,    // the id that each former id has become
  inert_ids: Set<Text>,
  respelled_maps: Set<Text>,
}
  claim @shapes.size == @pieces.size
  claim @pieces.size > 0 and @pieces[0].parent is none
  claim follow_their_parents(@pieces)
  claim every id, position in @positions {
    position < @pieces.size and @pieces[position].has_id(id)
  }

  claim are_located(@pieces, @positions)
  claim are_renames_of(@pieces, @positions, @renamed)

  // No link is broken.
  claim every piece in @pieces {
    every target in piece.block.links.targets {
      @positions.has(target.decoded) or @positions.has(target.written)
    }
  }

// Returns the id that one of the pieces' links names.
pub fn Outline.id_named_by(self, target: Target) -> Text { named_id(target, @positions) }

// Whether an id or a map's name is written as an anchor that differs from it. One that nothing in
// the tree has must come from a script, which doesn't respell it.
pub fn Outline.respells(self, kind: Kind, name: Str) -> Bool {
  match kind {
    :id => (@positions.has(name) or @inert_ids.has(name)) and naming.anchor_for(name) != name
    :map => @respelled_maps.has(name)
  }
}

// Returns the position of the section that has this id, or none if only an element or nothing does.
pub fn Outline.heading_of(self, id: Str) -> Size? {
  position = try @positions.get(id)
  if @pieces[position].section.id == id { position } else { none }
}

fn named_id(target: Target, positions: Map<Text, Size>) -> Text {
  if positions.has(target.decoded) { target.decoded } else { target.written }
}

// `assets` are the normalized paths of the files that links may name.
pub fn outline_of(root: Section, assets: Set<Text>) -> Outline fails Refused {
  from root
  claim if succeeds {
    match_rows(result.pieces, result.shapes, tree.rows_of(root, 0))
  }

  claim if succeeds {
    every piece in result.pieces {
      every path in piece.block.links.files {
        paths.normalized(path) is some(normal) and assets.has(normal)
      }
    }
  }

  var problems = List<Problem>()
  (pieces, shapes) = flatten(root, edit problems)
  positions = positions_of(pieces, edit problems)
  renamed = renames_of(pieces, positions, edit problems)
  for piece in pieces {
    for target in piece.block.links.targets {
      if not positions.has(named_id(target, positions)) {
        problems.push(:broken_link(piece.section.id, target.decoded))
      }
    }

    for address in piece.block.links.dead_addresses {
      problems.push(:dead_address(piece.section.id, address))
    }

    for path in piece.block.links.files {
      if not is_asset(path, assets) { problems.push(:unknown_file(piece.section.id, path)) }
    }
  }

  if not problems.is_empty() { fail Refused { problems } }
  inert_ids = Set.of(pieces.flat_map(piece => piece.block.ids.inert))
  respelled_maps = image_maps.names_to_respell(
    pieces.flat_map(piece => piece.block.map_ids),
    Set.of(pieces.flat_map(piece => piece.block.maps.defined + piece.block.maps.inert)),
  )

  Outline { pieces, shapes, positions, renamed, respelled_maps, inert_ids }
}

// A file system reads `a//b` as `a/b`, but a browser and some hosts don't.
fn is_asset(path: Str, assets: Set<Text>) -> Bool {
  not path.replace("\\", "/").contains("//")
    and paths.normalized(path) is some(normal)
    and assets.has(normal)
}

data Pending { section: read Section, parent: Size?, depth: Size }

// This keeps its own stack, so that a tree can be of any depth.
fn flatten(root: Section, edit problems: List<Problem>) -> (List<Piece>, List<Shape>) {
  from root
  claim match_rows(result.0, result.1, tree.rows_of(root, 0))
  claim result.0.size > 0 and result.0[0].parent is none
  claim follow_their_parents(result.0)

  var pieces = List<Piece>(), shapes = List<Shape>()
  var stack: List<Pending> = [Pending { section: root, parent: none, depth: 0 }]
  spec var done = List<Row>()
  while not stack.is_empty() {
    invariant match_rows(pieces, shapes, done)
    invariant follow_their_parents(pieces)
    invariant every pending in stack {
      if pending.parent is some(above) { above < pieces.size }
    }

    invariant if pieces.is_empty() {
      stack.size == 1 and stack[0].parent is none
    } else {
      pieces[0].parent is none
    }

    invariant identical(done + rows_waiting_in(stack), tree.rows_of(root, 0))

    Pending { section, parent, depth } = stack.pop() else panic("the stack isn't empty")
    if section.id.is_empty() { problems.push(:empty_id(section.title)) }

    heading = pieces.size
    for number in 0..max(1, section.body.size) {
      invariant match_rows(pieces, shapes, done + tree.own_rows(section, depth)[..number])
      invariant follow_their_parents(pieces)

      (block, flaws) = read_block_of(section, number)
      problems.append(flaws)
      size = section.body.get(number)?.text().size else 0
      if number == 0 {
        pieces.push(Piece { section, parent, number, block })
        shapes.push(Shape {
          depth,
          size: section.title.size + size,
          is_indivisible: section.is_indivisible,
          has_own_page: section.has_own_page,
        })
      } else {
        pieces.push(Piece { section, parent: heading, number, block })
        shapes.push(Shape { depth: depth + 1, size })
      }
    }

    spec done += tree.own_rows(section, depth)
    spec others = rows_waiting_in(stack)
    for at, child in reverse section.children {
      invariant identical(
        rows_waiting_in(stack),
        section.children[at..].flat_map(child => tree.rows_of(child, depth + 1)) + others,
      )

      stack.push(Pending { section: child, parent: heading, depth: depth + 1 })
    }
  }

  (pieces, shapes)
}

// Returns one of a section's blocks, and what's wrong with it. A section with no body has an empty
// one.
pub fn read_block_of(section: Section, number: Int) -> (Block, List<Problem>) {
  var problems = List<Problem>()
  block = blocks.read_block(section.body.get(number)?.text() else "", section.id, edit problems)
  (block, problems)
}

spec fn rows_waiting_in(stack: [Pending]) -> [Row] {
  top = stack.last() else return []
  tree.rows_of(top.section, top.depth) + rows_waiting_in(stack[..stack.size - 1])
}

// Whether there's a piece and a shape for each row, in order, and no others.
pub spec fn match_rows(pieces: [Piece], shapes: [Shape], rows: [Row]) -> Bool {
  pieces.size == rows.size
    and shapes.size == rows.size
    and every i, row in rows { is_piece_of(pieces[i], row) and is_shape_of(shapes[i], row) }
}

spec fn follow_their_parents(pieces: [Piece]) -> Bool {
  every at, piece in pieces {
    if piece.parent is some(above) { above < at }
  }
}

pub spec fn is_piece_of(piece: Piece, row: Row) -> Bool {
  identical(piece.section, row.section)
    and piece.number == row.number
    and read_block_of(piece.section, piece.number) returns _
    and identical(piece.block, read_block_of(piece.section, piece.number).0)
}

pub spec fn is_shape_of(shape: Shape, row: Row) -> Bool {
  title_size = if row.number == 0 { row.section.title.size } else { 0 }
  shape.depth == row.depth
    and shape.size == title_size + (row.section.body.get(row.number)?.text().size else 0)
    and shape.is_indivisible == (row.number == 0 and row.section.is_indivisible)
    and shape.has_own_page == (row.number == 0 and row.section.has_own_page)
}

fn positions_of(pieces: [Piece], edit problems: List<Problem>) -> Map<Text, Size> {
  claim every id, position in result { position < pieces.size and pieces[position].has_id(id) }
  claim problems.size >= old problems.size
  claim if problems.size == old problems.size { are_located(pieces, result) }

  var positions = Map<Text, Size>()
  for at, piece in pieces {
    invariant if problems.size == old problems.size { are_located(pieces[..at], positions) }

    ids = piece.ids()
    for done, id in ids {
      invariant if problems.size == old problems.size {
        are_located(pieces[..at], positions)
          and every own in ids[..done] { positions.get(own) == at }
      }

      if positions.has(id) { problems.push(:duplicate_id(id)) } else { positions[id] = at }
    }
  }

  positions
}

// Whether each id leads to the piece that has it, so that no two pieces have the same one.
pub spec fn are_located(pieces: [Piece], positions: Map<Text, Size>) -> Bool {
  every at, piece in pieces {
    (if piece.number == 0 { positions.get(piece.section.id) == at })
      and every id in piece.block.ids.defined { positions.get(id) == at }
  }
}

// An old address can lead to only one place, so a former id can't be anything else's id as well.
fn renames_of(
  pieces: [Piece],
  positions: Map<Text, Size>,
  edit problems: List<Problem>,
) -> Map<Text, Text> {
  claim problems.size >= old problems.size
  claim if problems.size == old problems.size { are_renames_of(pieces, positions, result) }

  var renamed = Map<Text, Text>()
  for at, piece in pieces {
    invariant if problems.size == old problems.size {
      are_renames_of(pieces[..at], positions, renamed)
    }

    if not piece.is_heading() { continue }
    for done, former in piece.section.former_ids {
      invariant if problems.size == old problems.size {
        are_renames_of(pieces[..at], positions, renamed)
          and every own in piece.section.former_ids[..done] { renamed.get(own) == piece.section.id }
      }

      if positions.has(former) or renamed.has(former) { problems.push(:duplicate_id(former)) }
      renamed[former] = piece.section.id
    }
  }

  renamed
}

pub spec fn are_renames_of(
  pieces: [Piece],
  positions: Map<Text, Size>,
  renamed: Map<Text, Text>,
) -> Bool {
  (every former, _ in renamed { not positions.has(former) }) and every piece in pieces {
    if piece.number == 0 {
      every former in piece.section.former_ids { renamed.get(former) == piece.section.id }
    }
  }
}
