// Makes random trees, with ids that are chosen to collide as paths and to need escaping.

import markup
import pagesets { Section }
import random { Rng }
import ./lines { Line, subtree }

pub const ids: List<Text> = [
  "index", "Index", "list", "List", "LIST", "list-2", "list 2", "list part 2", "list_part_3", "a b",
  "a%20b", "a~20b", "a\tb", "Vec<T>", "Vec<&T>", "\"quoted\"", "it's", "#", "?", "../up", "..",
  "con", "NUL", "page", "日本", "中国", "é", "É", "top", "pagesets.css", "a:~:b", "&amp;", " ",
]

// Each of an entry's blocks is given by its size.
pub type Entry = Line<Int>

pub fn random_entry(edit rng: Rng, id: Str) -> Entry {
  var block_sizes = List<Int>()
  for _ in 0..rng.below(4) { block_sizes.push(rng.below(200)) }
  Entry { id, depth: rng.below(8), is_indivisible: rng.below(7) == 0, blocks: block_sizes }
}

pub fn random_entries(edit rng: Rng) -> List<Entry> {
  var unused = copy ids, entries = List<Entry>()
  rng.shuffle(edit unused)
  for id in unused[..1 + rng.below(ids.size)] { entries.push(random_entry(edit rng, id)) }
  entries
}

// Removes, adds, moves and rewrites a few entries. Any of them may be the root.
pub fn revise(edit entries: List<Entry>, edit rng: Rng) {
  for _ in 0..rng.below(8) {
    at = rng.below(entries.size)
    id = ids[rng.below(ids.size)]
    match rng.below(4) {
      0 => if entries.size > 1 { _ = entries.remove(at) }
      1 => if entries.all(entry => entry.id != id) {
        entries.insert(at, random_entry(edit rng, id))
      }
      2 => entries.swap(at, rng.below(entries.size))
      else => entries[at] = random_entry(edit rng, entries[at].id)
    }
  }
}

// Gives a few of the entries their own pages, and takes a few such marks off.
pub fn revise_marks(edit entries: List<Entry>, edit rng: Rng) {
  for _ in 0..rng.below(5) {
    edit entry = entries[rng.below(entries.size)]
    entry.has_own_page = not entry.has_own_page
  }
}

// Whatever has the id `id` begins with this text, and so does each link to it.
pub fn label_of(id: Str) -> Text { "<{id}>" }

pub fn block_id(section: Str, number: Int) -> Text { "{section}/{number}" }

pub fn all_ids(entries: [Entry]) -> List<Text> {
  var found = List<Text>()
  for entry in entries {
    found.push(entry.id)
    for number in 0..entry.blocks.size { found.push(block_id(entry.id, number)) }
  }

  found
}

// The first entry is the root, whatever its depth. Each block links to random sections or blocks.
pub fn tree_of(entries: [Entry], edit rng: Rng) -> Section {
  targets = all_ids(entries)
  var sections = List<Section>()
  for entry in entries {
    var body = List<Html>()
    for number, size in entry.blocks {
      body.push(random_block(block_id(entry.id, number), size, targets, edit rng))
    }

    sections.push(entry.section(label_of(entry.id), body))
  }

  subtree(entries, sections)
}

// The element that has the block's id is of the class `block`, so that a reader can pick it out.
fn random_block(id: Str, size: Int, targets: [Text], edit rng: Rng) -> Html {
  var extras = List<Html>()
  for _ in 0..rng.below(3) {
    extras.push(random_extra(targets[rng.below(targets.size)], edit rng))
  }

  rest: Html = "{extras}{".".repeat(size)}"
  inside: Html = "{label_of(id)}<wbr>{rest}"
  match rng.below(8) {
    0 => "<div class='block' id='{id}'>{inside}</div>"
    1 => "<P CLASS=\"block\" ID=\"{id}\">{inside}"
    2 => "<table><tr><th>Cell<td class='block' id='{id}'>{inside}</table>"
    3 => "<dl><dt class='block' id='{id}'>{inside}<dd>Term</dl>"
    4 => "<ul><li><p>Item<li><b class='block' id='{id}'>{inside}</b></ul>"
    5 => "<form><select><option>A</select><label class='block' id='{id}'>{inside}</label></form>"
    6 => "<svg><text class='block' id='{id}'>{label_of(id)}</text></svg>{rest}"
    else => "Text <span class='block' id='{id}' id='ignored'>{inside}</span> and more"
  }
}

// Returns a link to `target`, or something that only looks like a link to it, or like its anchor.
fn random_extra(target: Str, edit rng: Rng) -> Html {
  label = label_of(target)
  match rng.below(9) {
    0 => "<a href='#{target}'>{label}</a>"
    1 => "<A rel='help' HREF=\"#{target}\">{label}</A>"
    2 => "<map name='map'><area href='#{target}' alt='{label}'></map>"
    3 => "<svg><a href='#{target}'>{label}</a></svg>"
    4 => "<svg><a xlink:href='#{target}'>{label}</a></svg>"
    5 => "<a href='https://example.test/#{target}'>{label}</a>"
    6 => "<template><tr id='{target}'><td>Unused</template>"
    7 => "<noscript><i id='list'>Unused</i></noscript>"
    else => "<!-- <a rel='next' href='#nowhere' id='top'> -->"
  }
}
