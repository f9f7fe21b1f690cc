// Makes random trees, with ids that are chosen to collide as paths and to need escaping.

import markup
import pagesets { Section }
import random { Rng }

pub const ids: List<Text> = [
  "index", "Index", "list", "List", "LIST", "list-2", "list 2", "list part 2", "list_part_3", "a b",
  "a%20b", "a~20b", "a\tb", "Vec<T>", "Vec<&T>", "\"quoted\"", "it's", "#", "?", "../up", "..",
  "con", "NUL", "page", "日本", "中国", "é", "É", "top", "pagesets.css", "a:~:b", "&amp;", " ",
]

// One line of a table of contents. Its parent is the last line before it that's less deep.
pub data Entry {
  id: Text,
  depth: Int,
  is_indivisible: Bool,
  block_sizes: List<Int>,
  former_ids: List<Text> = [],
}

pub fn random_entry(edit rng: Rng, id: Str) -> Entry {
  var block_sizes = List<Int>()
  for _ in 0..rng.below(4) { block_sizes.push(rng.below(200)) }
  Entry { id, depth: rng.below(8), is_indivisible: rng.below(7) == 0, block_sizes }
}

pub fn random_entries(edit rng: Rng) -> List<Entry> {
  var unused = copy ids, entries = List<Entry>()
  rng.shuffle(edit unused)
  for id in unused[..1 + rng.below(ids.size)] { entries.push(random_entry(edit rng, id)) }
  entries
}

// Whatever has the id `id` begins with this text, and so does each link to it.
pub fn label_of(id: Str) -> Text { "<{id}>" }

pub fn block_id(section: Str, number: Int) -> Text { "{section}/{number}" }

pub fn all_ids(entries: [Entry]) -> List<Text> {
  var found = List<Text>()
  for entry in entries {
    found.push(entry.id)
    for number in 0..entry.block_sizes.size { found.push(block_id(entry.id, number)) }
  }

  found
}

// The first entry is the root, whatever its depth. Each block links to a random section or block.
pub fn tree_of(entries: [Entry], edit rng: Rng) -> Section {
  subtree(entries, all_ids(entries), edit rng)
}

fn subtree(entries: [Entry], targets: [Text], edit rng: Rng) -> Section {
  top = entries[0]
  var section = Section {
    id: top.id,
    title: label_of(top.id),
    is_indivisible: top.is_indivisible,
    former_ids: top.former_ids,
  }

  for number, size in top.block_sizes {
    id = block_id(top.id, number)
    target = targets[rng.below(targets.size)]
    link: Html = "<a href='#{target}'>{label_of(target)}</a>"
    section.body.push("<div id='{id}'>{label_of(id)}{link}{".".repeat(size)}</div>")
  }

  var rest = entries[1..]
  while rest.first() is some(child) {
    size = 1 + (rest[1..].find_where(entry => entry.depth <= child.depth) else (rest.size - 1))
    section.children.push(subtree(rest[..size], targets, edit rng))
    rest = rest[size..]
  }

  section
}
