// Makes file names and anchors from ids, which can be any text.

// A page's file name. It has no capitals, so file systems that ignore case can't confuse two of
// them, and no slash, so it can't lead out of the folder.
pub type PageName = Text where is_page_name(it), "isn't the name of a page"

// The root's page, which is the first.
pub const index_name: PageName = "index.html"

const stem_bytes = ascii_set("abcdefghijklmnopqrstuvwxyz0123456789-")

// This leaves room for suffixes and the folder's own path, which Windows limits to 260 in all.
const max_stem_size = 80

pub fn is_page_name(name: Str) -> Bool {
  stem = name.strip_suffix(".html") else return false
  not stem.is_empty() and stem.bytes.all(byte => stem_bytes.has(byte))
}

// Returns the ASCII letters and digits of `id` in lower case, with a hyphen for each gap.
pub fn stem_for(id: Str) -> Text {
  var stem = ""
  for byte in id.bytes {
    if byte.is_letter() or byte.is_digit() {
      stem.push(byte.lower_ascii())
    } else if not stem.is_empty() and not stem.ends_with("-") {
      stem.push('-')
    }
  }

  shortened = stem.first_bytes(max_stem_size).trim_suffix("-")
  if shortened.is_empty() { "page" } else { shortened }
}

// What a page would like to be called: the name that it already has, or else one made from `stem`.
pub data Wish { stem: Text, existing: PageName? = none, chooses_first: Bool = false }

// Returns a name for each wish. Those that choose first do so in order, and then the others do.
// `taken` holds names in lower case that no new page may have.
pub fn assign_names(wishes: [Wish], taken: Set<Text>) -> List<PageName> {
  claim result.size == wishes.size
  claim every i in 0..result.size {
    every j in 0..i { result[i].lower_ascii() != result[j].lower_ascii() }
  }

  claim every i, name in result { wishes[i].existing == some(name) or not taken.has(name) }

  claim if wishes.size > 0 and wishes[0].chooses_first and wishes[0].existing is some(name) {
    result[0] == name
  }

  var chosen = Map<Int, PageName>(), given = Set<Text>()

  // Counting on from a stem's last number keeps thousands of pages with one stem from being slow.
  var tries = Map<Text, Int>()
  for round in 0..2 {
    for at, wish in wishes {
      invariant are_good_choices(chosen, wishes, taken, given)
      invariant round > 0 or at > 0 or given.is_empty()

      if wish.chooses_first != (round == 0) { continue }

      var name = wish.existing else numbered(wish.stem, edit tries)
      while given.has(name) or (wish.existing != some(name) and taken.has(name)) {
        invariant if given.is_empty() and wish.existing is some(first) { name == first }

        name = numbered(wish.stem, edit tries)
      }

      given.add(name)
      chosen[at] = name
    }
  }

  names = List.filled_by(wishes.size, at => chosen[at])

  // Without this step, the proof that names differ in more than case takes a long search.
  prove every name in names { name.lower_ascii() == name }
  names
}

// What `assign_names` claims of its result, for the wishes that have had their turn.
spec fn are_good_choices(
  chosen: Map<Int, PageName>,
  wishes: [Wish],
  taken: Set<Text>,
  given: Set<Text>,
) -> Bool {
  every i, name in chosen {
    wishes.get(i) is some(wish)
      and given.has(name)
      and (every j, other in chosen { i == j or name != other })
      and (wish.existing == some(name) or not taken.has(name))
      and if i == 0 and wish.chooses_first and wish.existing is some(first) { name == first }
  }
}

// Returns stem.html at first, and then stem-2.html, stem-3.html and so on.
fn numbered(stem: Str, edit tries: Map<Text, Int>) -> PageName {
  edit count = tries.get_or_insert(stem, if is_windows_device(stem) { 1 } else { 0 })
  count += 1

  // allow(slow-guard): A name is short, and few are tried for each page.
  if count == 1 { "{stem}.html" } else { "{stem}-{count}.html" }
}

// Windows can't have a file with one of these names, whatever its extension.
fn is_windows_device(stem: Str) -> Bool {
  stem is "con" | "prn" | "aux" | "nul"
    or (stem.size == 4
      and (stem.starts_with("com") or stem.starts_with("lpt"))
      and stem[3].is_digit())
}

// These need no escape in an address or an attribute. `~` is left out because it marks an escape.
const anchor_punctuation = ascii_set("-_.:!$()*+,;=@/?")

const hex_digits = "0123456789abcdef"

// Returns the anchor for `id`. Different ids have different anchors, so an anchor doesn't depend on
// what else is on its page, and stays the same from run to run. Saved records rely on that, so
// this mustn't change.
pub fn anchor_for(id: Str) -> Text {
  claim result == anchor_of(id)

  var anchor = List<u8>()
  for at, byte in id.bytes {
    invariant anchor == anchor_of(id.bytes[..at])

    if byte >= 128 or byte.is_letter() or byte.is_digit() or anchor_punctuation.has(byte) {
      anchor.push(byte)
    } else {
      anchor.extend(['~', hex_digits[byte / 16], hex_digits[byte % 16]])
    }
  }

  anchor.into_text() else panic("only ASCII bytes were replaced")
}

// This spells the format out a second time, so that a change to `anchor_for` can't go unnoticed.
pub spec fn anchor_of(id: [u8]) -> [u8] {
  opaque

  id.flat_map(byte => spelling_of(byte))
}

spec fn spelling_of(byte: u8) -> [u8] {
  if is_escaped(byte) { ['~', hex_digit(byte / 16), hex_digit(byte % 16)] } else { [byte] }
}

spec fn is_escaped(byte: u8) -> Bool {
  byte <= ' '
    or byte == 127
    or byte is '"' | '#' | '%' | '&' | '\'' | '<' | '>' | '[' | '\\' | ']' | '^' | '`' | '{' | '|'
      | '}' | '~'
}

spec fn hex_digit(value: u8) -> u8 {
  u8.wrap(if value < 10 { '0' + value } else { 'a' + value - 10 })
}

pub proof fn anchors_differ(a: [u8], b: [u8]) {
  claim if a != b { anchor_of(a) != anchor_of(b) }
  decreases a.size

  if a.size > 0 and b.size > 0 and anchor_of(a) == anchor_of(b) { anchors_differ(a[1..], b[1..]) }
}

// An anchor can be put in an attribute or an address as it is.
pub proof fn anchors_need_no_escape(id: [u8]) {
  claim every byte in anchor_of(id) {
    byte > ' ' and byte is not '"' | '#' | '%' | '&' | '\'' | '<' | '>'
  }
}
