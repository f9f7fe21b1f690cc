// Flattens the tree into pieces in reading order, and checks its ids and links.

import markup
import ./blocks { Block }
import ./paths
import ./problems { Problem, Refused }
import ./splitting { Shape }

// - `id` is the name that links use, as in `<a href="#id">`. It can be any text that isn't empty,
//   and should stay the same from run to run.
// - `body` comes before the children. A page can end between two of its blocks, but not inside one.
// - `is_indivisible` keeps the section on one page with all that's below it, however large that is.
// - `former_ids` are ids that it had in earlier runs, whose addresses should now lead here. The
//   record remembers them, so they need only be given once.
pub data Section {
  id: Text,
  title: Text,
  body: List<Html> = [],
  children: List<Section> = [],
  is_indivisible: Bool = false,
  former_ids: List<Text> = [],
}

// The smallest thing that's put on a page. A section's heading and first block are one piece, so
// that they stay together. Its other blocks are that piece's first children.
pub data Piece { section: read Section, parent: Size?, is_heading: Bool, block: Block }

pub fn Piece.ids(self) -> List<Text> {
  claim every id in result { @has_id(id) }

  if @is_heading { [@section.id] + @block.ids } else { @block.ids }
}

pub spec fn Piece.has_id(self, id: Str) -> Bool {
  (@is_heading and @section.id == id) or any own in @block.ids { own == id }
}

pub type Outline {
  pub readonly pieces: List<Piece>,
  pub readonly shapes: List<Shape>,         // one for each piece
  pub readonly positions: Map<Text, Size>,  // the piece that has each id
  pub readonly renamed: Map<Text, Text>,    // the id that each former id has become
}
  claim @shapes.size == @pieces.size
  claim every id, position in @positions {
    position < @pieces.size and @pieces[position].has_id(id)
  }

  // No link is broken.
  claim every piece in @pieces {
    every target in piece.block.targets { @positions.has(target) }
  }

// `assets` are the normalized paths of the files that links may name.
pub fn outline_of(root: Section, assets: Set<Text>) -> Outline fails Refused {
  from root

  var problems = List<Problem>()
  (pieces, shapes) = flatten(root, edit problems)
  positions = positions_of(pieces, edit problems)
  renamed = renames_of(pieces, positions, edit problems)
  for piece in pieces {
    for target in piece.block.targets {
      if not positions.has(target) { problems.push(:broken_link(piece.section.id, target)) }
    }

    for path in piece.block.files {
      if not is_asset(path, assets) { problems.push(:unknown_file(piece.section.id, path)) }
    }
  }

  if not problems.is_empty() { fail Refused { problems } }
  Outline { pieces, shapes, positions, renamed }
}

// A file system reads `a//b` as `a/b`, but a browser and some hosts don't.
fn is_asset(path: Str, assets: Set<Text>) -> Bool {
  not path.replace("\\", "/").contains("//")
    and paths.normalized(path) is some(normal)
    and assets.has(normal)
}

data Pending { section: read Section, parent: Size?, depth: Size }

// This keeps its own stack, so that a tree can be of any depth.
fn flatten(root: Section, edit problems: List<Problem>) -> (List<Piece>, List<Shape>) {
  from root
  claim result.0.size == result.1.size

  var pieces = List<Piece>(), shapes = List<Shape>()
  var stack: List<Pending> = [Pending { section: root, parent: none, depth: 0 }]
  while stack.pop() is some(Pending { section, parent, depth }) {
    if section.id.is_empty() { problems.push(:empty_id(section.title)) }

    heading = pieces.size
    opening = section.body.first()?.text() else ""
    block = blocks.read_block(opening, section.id, edit problems)
    pieces.push(Piece { section, parent, is_heading: true, block })
    size = section.title.size + opening.size
    shapes.push(Shape { depth, size, is_indivisible: section.is_indivisible })

    for at in 1..section.body.size {
      source = section.body[at].text()
      later = blocks.read_block(source, section.id, edit problems)
      pieces.push(Piece { section, parent: heading, is_heading: false, block: later })
      shapes.push(Shape { depth: depth + 1, size: source.size })
    }

    for child in reverse section.children {
      stack.push(Pending { section: child, parent: heading, depth: depth + 1 })
    }
  }

  (pieces, shapes)
}

fn positions_of(pieces: [Piece], edit problems: List<Problem>) -> Map<Text, Size> {
  claim every id, position in result { position < pieces.size and pieces[position].has_id(id) }

  var positions = Map<Text, Size>()
  for at, piece in pieces {
    for id in piece.ids() {
      if positions.has(id) { problems.push(:duplicate_id(id)) } else { positions[id] = at }
    }
  }

  positions
}

// An old address can lead to only one place, so a former id can't be anything else's id as well.
fn renames_of(
  pieces: [Piece],
  positions: Map<Text, Size>,
  edit problems: List<Problem>,
) -> Map<Text, Text> {
  var renamed = Map<Text, Text>()
  for piece in pieces {
    if not piece.is_heading { continue }
    for former in piece.section.former_ids {
      if positions.has(former) or renamed.has(former) { problems.push(:duplicate_id(former)) }
      renamed[former] = piece.section.id
    }
  }

  renamed
}
