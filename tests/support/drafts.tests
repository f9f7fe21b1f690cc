// Makes random trees and revises them. Their ids are plain, so a page's name is easy to predict,
// and a block can have any number of them.

import markup
import pagesets { Section }
import random { Rng }
import ./lines { Line, subtree }

pub data Block { ids: List<Text>, padding: Int }

// Only a draft that `has_marks` ever gives a section its own page.
pub data Draft { lines: List<Line<Block>>, rng: Rng, has_marks: Bool, id_count: Int = 0 }

pub fn random_draft(seed: u64, has_marks: Bool) -> Draft {
  var draft = Draft { lines: [], rng: random.new(seed), has_marks }
  for _ in 0..=draft.rng.below(30) { draft.lines.push(draft.new_line()) }
  draft
}

pub fn Draft.new_id(edit self) -> Text {
  @id_count += 1
  "e{@id_count}"
}

pub fn Draft.new_block(edit self) -> Block {
  var ids = List<Text>()
  for _ in 0..[0, 0, 1, 1, 3][@rng.below(5)] { ids.push(@new_id()) }
  Block { ids, padding: @rng.below(80) }
}

pub fn Draft.new_line(edit self) -> Line<Block> {
  var blocks = List<Block>()
  for _ in 0..[0, 1, 1, 1, 2, 6][@rng.below(6)] { blocks.push(@new_block()) }
  depth = [0, 1, 1, 1, 2, 2, 3][@rng.below(7)]
  has_own_page = @has_marks and @rng.below(5) == 0
  Line { id: @new_id(), depth, is_indivisible: @rng.below(12) == 0, has_own_page, blocks }
}

pub fn Draft.rename(edit self, at: Int) {
  @lines[at].former_ids.push(@lines[at].id)
  @lines[at].id = @new_id()
}

// Sometimes gives the line a mark, or takes its mark off.
pub fn Draft.revise_mark(edit self, at: Int) {
  if @has_marks and @rng.below(3) == 0 { @lines[at].has_own_page = not @lines[at].has_own_page }
}

// Makes a few changes of any kind. Any of them may be to the root.
pub fn Draft.revise(edit self) {
  for _ in 0..@rng.below(6) {
    (at, other) = (@rng.below(@lines.size), @rng.below(@lines.size))
    @revise_mark(other)
    match @rng.below(8) {
      0 => if @lines.size > 1 { _ = @lines.remove(at) }
      1 => @lines.insert(at, @new_line())
      2 => @lines.swap(at, other)
      3 => @lines[at].depth = @rng.below(4)
      4 => @lines[at].is_indivisible = not @lines[at].is_indivisible
      5 => @rename(at)
      6 => @lines[at].blocks.insert(0, @new_block())
      else => if @lines[at].blocks.pop() is some(block) { @lines[other].blocks.push(block) }
    }
  }
}

pub fn Block.html(self) -> Text {
  @ids.map(id => "<i id='{id}'></i>").join("") + ".".repeat(@padding)
}

pub fn Draft.tree(self) -> Section {
  sections = @lines.map(line => {
    line.section(line.id, line.blocks.map(block => markup.any_html(block.html())))
  })

  subtree(@lines, sections)
}
