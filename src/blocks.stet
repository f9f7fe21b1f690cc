// Reads one block of a section's body, to find its ids, links and other references.

import html { Tag }
import html/editing
import ./image_maps
import ./namespace { Collector, Namespace }
import ./nesting { Nesting }
import ./problems { Problem }
import ./references
import ./wording { includes }

pub type Block {
  parts: List<Part> = [],
  pub readonly ids: Namespace = Namespace {},
  pub readonly maps: Namespace = Namespace {},  // A map goes by its name, and by its id.
  pub readonly map_ids: List<Text> = [],        // whether they're inert or not
  pub readonly targets: List<Target> = [],
  // the paths that it links to or loads within the pages' folder
  pub readonly files: List<Text> = [],
  pub readonly dead_addresses: List<Text> = [],
}

// What follows the # in a link. It names the id `decoded`, or if nothing has that, the id
// `written`. A browser tries them the other way round, but then an interpolated link to `a b` could
// be taken for one to `a%20b`.
pub data Target { decoded: Text, written: Text }

// A link's start tag can't be written until its target has a page, nor one with a url() or a map's
// name until all the tree's ids are known.
type Part = markup(Text) | link(tag: Tag, target: Target) | with_names(tag: Tag, written: Text)

// Reads a block of the section with the id `section`, and adds what's wrong with it to `problems`.
pub fn read_block(source: Str, section: Str, edit problems: List<Problem>) -> Block {
  spans = complete_spans(source) else {
    problems.push(:unfinished_markup(section))
    return Block {}
  }

  // Text that a browser skips, such as a byte order mark, may be in no span, but is still kept.
  var block = Block {}, nesting = Nesting(), done = 0
  var ids = Collector(), maps = Collector()
  for span in spans {
    written = source[done..span.hi]
    done = span.hi
    if span.token is :end(name) { nesting.leave(name) } else { nesting.pass_over(written) }
    if span.token is :start(tag) {
      if tag.name == "base" { problems.push(:base_tag(section)) }
      if own_navigation(tag) is some(marker) { problems.push(:own_navigation(section, marker)) }
      (is_inert, is_svg) = (nesting.is_inert(), nesting.is_svg(tag))
      references.collect(tag, is_inert, is_svg, edit ids)
      image_maps.collect(tag, is_inert, edit maps)
      if image_maps.is_map(tag) and tag.get("id") is some(id) { block.map_ids.push(id) }
      block.add_start_tag(tag, written, is_svg)
      nesting.enter(tag)
    } else {
      block.add_markup(written)
    }
  }

  block.add_markup(source[done..])
  block.ids = ids.finish()
  block.maps = maps.finish()

  match nesting.fault() {
    some(:unbalanced(name)) => problems.push(:unbalanced_tag(section, name))
    some(:misplaced(name)) => problems.push(:misplaced_tag(section, name))
    none => {}
  }

  block
}

// Returns what makes `tag` a rival of the package's own next links or forwarding, if anything does.
fn own_navigation(tag: Tag) -> Text? {
  if tag.name is "a" | "area" | "form" | "link" {
    for relation in (tag.get("rel") else "").lower_ascii().words() {
      if relation is "next" | "prev" | "previous" { return "rel={relation}" }
    }
  }

  if tag.name == "meta" and (tag.get("http-equiv") else "").equals_no_case_ascii("refresh") {
    return "http-equiv=refresh"
  }

  "class={try (tag.get("class") else "").words().first_where(name => name.starts_with("pagesets-"))}"
}

// Returns none if `source` ends inside a tag, a comment or a script. A tag that's put after it is
// then not read as a tag of its own.
fn complete_spans(source: Str) -> List<editing.Span>? {
  extended = "{source}<br>"
  var spans = editing.spans_of(extended)
  last = try spans.pop()
  if last.token == :start(Tag { name: "br" }) and last.hi == extended.size { spans } else { none }
}

// Adds the block's HTML to `out`, with each link's target replaced by its address. `has_id` says
// whether anything in the tree has an id.
pub fn Block.write(
  self,
  edit out: Text,
  address_of: fn(Target) -> Text,
  has_id: fn(Str) -> Bool,
  respelled_maps: Set<Text>,
) {
  claim every text: List<u8> {
    if includes(old out, text) { includes(out, text) }
  }

  for part in @parts {
    match part {
      :markup(text) => out.add(text)
      :link(tag, target) => {
        linked = editing.with_attribute(tag, link_attribute(tag), address_of(target))
        out.add(editing.written(references.with_anchored_urls(linked, has_id)))
      }
      :with_names(tag, written) => {
        rewritten =
          image_maps.with_anchored_name(references.with_anchored_urls(tag, has_id), respelled_maps)
        if rewritten == tag { out.add(written) } else { out.add(editing.written(rewritten)) }
      }
    }
  }
}

fn Block.add_markup(edit self, text: Str) {
  if edit @parts.last() is some(:markup(last)) {
    last.add(text)
  } else {
    @parts.push(:markup(text))
  }
}

fn Block.add_start_tag(edit self, tag: Tag, written: Str, is_svg: Bool) {
  var rewritten = references.with_anchors(tag)
  for attribute in address_attributes(tag, is_svg) {
    href = tag.get(attribute) else continue
    match destination_of(href) {
      :id(target) if tag.name is "a" | "area" => {
        @targets.push(target)
        return @parts.push(:link(rewritten, target))
      }

      // An SVG can draw another element. Anything else would load its own page, as an empty path
      // does.
      :id(_) => if tag.name is not "image" | "use" { @files.push("") }
      :file(path, address) => {
        @files.push(path)
        rewritten = editing.with_attribute(rewritten, attribute, address)
      }
      :dead(address) => @dead_addresses.push(address)
      :outside => {}
    }
  }

  text: Text = if rewritten == tag { written } else { editing.written(rewritten) }
  if references.has_urls(tag)
      or image_maps.is_map(tag)
      or image_maps.name_used_by(tag) is not none {
    @parts.push(:with_names(rewritten, text))
  } else {
    @add_markup(text)
  }
}

// Returns the attributes of `tag` whose addresses are checked.
fn address_attributes(tag: Tag, is_svg: Bool) -> List<Text> {
  match tag.name {
    "a" | "area" => [link_attribute(tag)]
    "image" | "use" if is_svg => [link_attribute(tag)]
    "video" => ["src", "poster"]
    "img" | "audio" | "source" | "track" | "script" | "iframe" | "embed" => ["src"]
    else => []
  }
}

// Diagrams, such as Graphviz's, still write their links in SVG's older way.
fn link_attribute(tag: Tag) -> Text {
  if tag.foreign and tag.get("href") is none { "xlink:href" } else { "href" }
}

type Destination = id(Target) | file(path: Text, address: Text) | dead(address: Text) | outside

fn destination_of(href: Str) -> Destination {
  address = href.trim()
  if address.strip_prefix("#") is some(written) {
    return :id(Target { decoded: decoded(written), written })
  }

  if is_dead(address) { return :dead(address) }
  if has_scheme(address) or address.starts_with("/") or address.starts_with("../") {
    return :outside
  }

  path = address.cut('#').0.cut('?').0
  :file(decoded(path), with_plain_slashes(path) + address[path.size..])
}

// Interpolation escapes a path's slashes, and many hosts then take them as part of a file's name.
fn with_plain_slashes(path: Str) -> Text {
  path.replace("%2F", "/").replace("%2f", "/").replace("%5C", "/").replace("%5c", "/")
}

// As in a browser, a % that doesn't begin an escape stands for itself.
fn decoded(text: Str) -> Text { text.percent_decode_lenient().utf8_lossy() }

// Stet and other template languages write this in place of an address that they don't trust.
fn is_dead(address: Str) -> Bool {
  (scheme, rest) = address.cut('#').0.cut(':')
  scheme.equals_no_case_ascii("about") and rest == "invalid"
}

fn has_scheme(address: Str) -> Bool {
  (scheme, rest) = address.cut(':')
  rest is not none
    and scheme.get(0) is some(first)
    and first.is_letter()
    and scheme.bytes.all(byte => byte.is_letter() or byte.is_digit() or byte is '+' | '-' | '.')
}
