// A tree written as the lines of a table of contents, which are easy to draw and to revise.

import markup
import pagesets { Section }

// A line's parent is the last line before it that's less deep, or else the first line, which is the
// root. A `Block` is whatever its HTML is made from.
pub data Line<Block: Owned> {
  id: Text,
  depth: Int,
  is_indivisible: Bool,
  blocks: List<Block>,
  has_own_page: Bool = false,
  former_ids: List<Text> = [],
}

pub fn Line.section(self, title: Str, take body: List<Html>) -> Section {
  Section {
    id: @id,
    title,
    body,
    is_indivisible: @is_indivisible,
    has_own_page: @has_own_page,
    former_ids: @former_ids,
  }
}

// Nests `sections`, which has one for each line.
pub fn subtree<Block: Owned>(lines: [Line<Block>], sections: [Section]) -> Section {
  var top = copy sections[0], start = 1
  while start < lines.size {
    var end = start + 1
    while end < lines.size and lines[end].depth > lines[start].depth { end += 1 }
    top.children.push(subtree(lines[start..end], sections[start..end]))
    start = end
  }

  top
}
