// Finds the addresses that a tag links to or loads, and tells what each of them leads to.

import html { Tag }
import html/editing

// What follows the # in a link. It names the id `decoded`, or if nothing has that, the id
// `written`. A browser tries them the other way round, but then an interpolated link to `a b` could
// be taken for one to `a%20b`.
pub data Target { decoded: Text, written: Text }

// An address that doesn't leave the set. A file has its decoded `path` within the pages' folder,
// and the `address` to write in the tag's `attribute`.
pub type Link =
  | to_id(Target)
  | to_file(attribute: Str, path: Text, address: Text)
  | dead(address: Text)

// All of one block's links, by kind. `files` has their paths.
pub data Links {
  targets: List<Target> = [],
  files: List<Text> = [],
  dead_addresses: List<Text> = [],
}

pub fn Links.add(edit self, links: [Link]) {
  for link in links {
    match link {
      :to_id(target) => @targets.push(target)
      :to_file(_, path, _) => @files.push(path)
      :dead(address) => @dead_addresses.push(address)
    }
  }
}

pub fn links_in(tag: Tag, is_svg: Bool) -> List<Link> {
  address_attributes(tag, is_svg).filter_map(attribute => link_in(tag, attribute))
}

// Points a link's start tag at `address`.
pub fn with_address(tag: Tag, address: Str) -> Tag {
  editing.with_attribute(tag, link_attribute(tag), address)
}

// Returns the attributes of `tag` whose addresses are checked.
fn address_attributes(tag: Tag, is_svg: Bool) -> List<Str> {
  match tag.name {
    "a" | "area" => [link_attribute(tag)]
    "image" | "use" if is_svg => [link_attribute(tag)]
    "video" => ["src", "poster"]
    "img" | "audio" | "source" | "track" | "script" | "iframe" | "embed" => ["src"]
    else => []
  }
}

// Diagrams, such as Graphviz's, still write their links in SVG's older way.
fn link_attribute(tag: Tag) -> Str {
  if tag.foreign and tag.get("href") is none { "xlink:href" } else { "href" }
}

fn link_in(tag: Tag, attribute: Str) -> Link? {
  address = (try tag.get(attribute)).trim()
  if address.strip_prefix("#") is some(written) {
    if tag.name is "a" | "area" { return :to_id(Target { decoded: decoded(written), written }) }

    // An SVG can draw another element, and that's a reference. Anything else would load its own
    // page, so it counts as a file with an empty path.
    if tag.name is "image" | "use" { return none }
  }

  if is_dead(address) { return :dead(address) }
  if has_scheme(address) or address.starts_with("/") or address.starts_with("../") { return none }

  path = address.cut('#').0.cut('?').0
  :to_file(attribute, decoded(path), with_plain_slashes(path) + address[path.size..])
}

// Interpolation escapes a path's slashes, and many hosts then take them as part of a file's name.
fn with_plain_slashes(path: Str) -> Text {
  path.replace("%2F", "/").replace("%2f", "/").replace("%5C", "/").replace("%5c", "/")
}

// As in a browser, a % that doesn't begin an escape stands for itself.
fn decoded(text: Str) -> Text { text.percent_decode_lenient().utf8_lossy() }

// Stet and other template languages write this in place of an address that they don't trust.
fn is_dead(address: Str) -> Bool {
  (scheme, rest) = address.cut('#').0.cut(':')
  scheme.equals_no_case_ascii("about") and rest == "invalid"
}

fn has_scheme(address: Str) -> Bool {
  (scheme, rest) = address.cut(':')
  rest is not none
    and scheme.get(0) is some(first)
    and first.is_letter()
    and scheme.bytes.all(byte => byte.is_letter() or byte.is_digit() or byte is '+' | '-' | '.')
}
