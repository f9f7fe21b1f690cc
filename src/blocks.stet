// Reads one block of a section's body, to find its ids, links and other references.

import html { Tag }
import html/editing
import ./image_maps
import ./links { Link, Links, Target }
import ./namespace { Collector, Kind, Namespace }
import ./nesting { Nesting }
import ./problems { Problem }
import ./references
import ./wording { includes }

pub type Block {
  fragments: List<Fragment> = [],
  pub readonly ids: Namespace = Namespace {},
  pub readonly maps: Namespace = Namespace {},  // A map goes by its name, and by its id.
  pub readonly map_ids: List<Text> = [],        // whether they're inert or not
  pub readonly links: Links = Links {},
}

// A link's start tag can't be written until its target has a page, nor one with a url() or a map's
// name until all the tree's ids are known.
type Fragment = markup(Text) | link(tag: Tag, target: Target) | with_names(tag: Tag, written: Text)

pub fn Block.namespace(self, kind: Kind) -> read Namespace {
  match kind {
    :id => @ids
    :map => @maps
  }
}

// Reads a block of the section with the id `section`, and adds what's wrong with it to `problems`.
pub fn read_block(source: Str, section: Str, edit problems: List<Problem>) -> Block {
  spans = complete_spans(source) else {
    problems.push(:unfinished_markup(section))
    return Block {}
  }

  // Text that a browser skips, such as a byte order mark, may be in no span, but is still kept.
  var block = Block {}, nesting = Nesting(), done = 0
  var ids = Collector(), maps = Collector()
  for span in spans {
    written = source[done..span.hi]
    done = span.hi
    if span.token is :end(name) { nesting.leave(name) } else { nesting.pass_over(written) }
    if span.token is :start(tag) {
      if tag.name == "base" { problems.push(:base_tag(section)) }
      if own_navigation(tag) is some(marker) { problems.push(:own_navigation(section, marker)) }
      (is_inert, is_svg) = (nesting.is_inert(), nesting.is_svg(tag))
      references.collect(tag, is_inert, is_svg, edit ids)
      image_maps.collect(tag, is_inert, edit maps)
      if image_maps.is_map(tag) and tag.get("id") is some(id) { block.map_ids.push(id) }
      tag_links = links.links_in(tag, is_svg)
      block.links.add(tag_links)
      block.add_start_tag(tag, written, tag_links)
      nesting.enter(tag)
    } else {
      block.add_markup(written)
    }
  }

  block.add_markup(source[done..])
  block.ids = ids.finish()
  block.maps = maps.finish()

  match nesting.fault() {
    some(:unbalanced(name)) => problems.push(:unbalanced_tag(section, name))
    some(:misplaced(name)) => problems.push(:misplaced_tag(section, name))
    none => {}
  }

  block
}

// Returns what makes `tag` a rival of the package's own next links or forwarding, if anything does.
fn own_navigation(tag: Tag) -> Text? {
  if tag.name is "a" | "area" | "form" | "link" {
    for relation in (tag.get("rel") else "").lower_ascii().words() {
      if relation is "next" | "prev" | "previous" { return "rel={relation}" }
    }
  }

  if tag.name == "meta" and (tag.get("http-equiv") else "").equals_no_case_ascii("refresh") {
    return "http-equiv=refresh"
  }

  "class={try (tag.get("class") else "").words().first_where(name => name.starts_with("pagesets-"))}"
}

// Returns none if `source` ends inside a tag, a comment or a script. A tag that's put after it is
// then not read as a tag of its own.
fn complete_spans(source: Str) -> List<editing.Span>? {
  extended = "{source}<br>"
  var spans = editing.spans_of(extended)
  last = try spans.pop()
  if last.token == :start(Tag { name: "br" }) and last.hi == extended.size { spans } else { none }
}

// Adds the block's HTML to `out`, with each link's target replaced by its address. `is_respelled`
// says whether the tree writes an id or a map's name as something else, which is its anchor.
pub fn Block.write(
  self,
  edit out: Text,
  address_of: fn(Target) -> Text,
  is_respelled: fn(Kind, Str) -> Bool,
) {
  claim every text: List<u8> {
    if includes(old out, text) { includes(out, text) }
  }

  for fragment in @fragments {
    match fragment {
      :markup(text) => out.add(text)
      :link(tag, target) => {
        linked = links.with_address(tag, address_of(target))
        out.add(editing.written(respelled(linked, is_respelled)))
      }
      :with_names(tag, written) => {
        rewritten = respelled(tag, is_respelled)
        if rewritten == tag { out.add(written) } else { out.add(editing.written(rewritten)) }
      }
    }
  }
}

fn respelled(take tag: Tag, is_respelled: fn(Kind, Str) -> Bool) -> Tag {
  with_urls = references.with_anchored_urls(tag, id => is_respelled(:id, id))
  image_maps.with_anchored_name(with_urls, name => is_respelled(:map, name))
}

fn Block.add_markup(edit self, text: Str) {
  if edit @fragments.last() is some(:markup(last)) {
    last.add(text)
  } else {
    @fragments.push(:markup(text))
  }
}

// Rewrites what depends on the tag alone. What depends on the rest of the tree is left for `write`.
fn Block.add_start_tag(edit self, tag: Tag, written: Str, take tag_links: List<Link>) {
  var rewritten = references.with_anchors(tag)
  for link in take tag_links {
    match take link {
      :to_id(target) => return @fragments.push(:link(rewritten, target))
      :to_file(attribute, _, address) =>
        rewritten = editing.with_attribute(rewritten, attribute, address)
      :dead(_) => {}
    }
  }

  text: Text = if rewritten == tag { written } else { editing.written(rewritten) }
  if references.has_urls(tag) or image_maps.has_name(tag) {
    @fragments.push(:with_names(rewritten, text))
  } else {
    @add_markup(text)
  }
}
