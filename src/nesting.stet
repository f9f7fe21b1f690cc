// Follows which elements are open in a block.
//
// A browser's parser drops some tags, along with their ids, and ignores some end tags, so that an
// element swallows the rest of its page. This isn't that parser. It accepts only markup that nests
// plainly enough for the tags to say what the parser will build.

import html { Tag }

// - `unbalanced` is an element that isn't closed where it should be, or an end tag with no start.
// - `misplaced` is a start tag that a browser may drop.
pub type Fault = unbalanced(Text) | misplaced(Text)

// `is_foreign` is true of SVG and MathML.
data Element { name: Text, is_foreign: Bool, is_svg: Bool, needs_end_tag: Bool }

// - `positions` says where in `open` the HTML elements of each name are. One forgotten end tag in a
//   long list leaves a great many elements open, so searching them at each tag would take minutes.
// - Only the first fault is kept, since later ones may just follow from it.
pub type Nesting {
  open: List<Element> = [],
  positions: Map<Text, List<Size>> = Map(),
  first_fault: Fault? = none,
}

pub fn Nesting.new() -> Nesting { Nesting {} }

pub fn Nesting.enter(edit self, tag: Tag) {
  if not tag.foreign {
    if @is_misplaced(tag) { @note(:misplaced(tag.name)) }
    if is_heading(tag.name) and @nearest(["h1", "h2", "h3", "h4", "h5", "h6"]) is not none {
      @note(:unbalanced(tag.name))  // A browser ends one heading at the start of the next.
    }

    @close_before(tag.name)
    if @cut_short_by(tag.name) is some(name) { @note(:unbalanced(name)) }
  }

  is_foreign = tag.foreign or tag.name is "svg" | "math"
  is_empty = if is_foreign { tag.is_self_closing } else { html.is_void(tag.name) }
  if is_empty { return }

  is_out_of_place = not can_be_left_open_in(tag.name, @open.last()?.name else "")
  if not is_foreign { @positions.get_or_insert(tag.name, []).push(@open.size) }
  needs_end_tag = is_foreign or is_out_of_place
  @open.push(Element { name: tag.name, is_foreign, is_svg: @is_svg(tag), needs_end_tag })
}

pub fn Nesting.leave(edit self, name: Str) {
  at = @open.find_last_where(element => element.name == name or element.needs_end_tag) else {
    if always_needs_end_tag(name) { @note(:unbalanced(name)) }
    return
  }

  element = @open[at]
  if element.name == name {
    if @open[at + 1..].first_where(inner => inner.keeps_open(element)) is some(inner) {
      @note(:unbalanced(inner.name))
    }

    @close_from(at)
  } else if element.name is "table" | "template" and is_table_part(name) {
    @close_from(at + 1)  // Its start tag may have been implied, as a <tbody>'s is.
  } else if always_needs_end_tag(name)
      or @is_in(name)
      or element.is_foreign
      or (is_table_part(name) and @is_in("table")) {
    @note(:unbalanced(element.name))
  }
}

// Notes what was written for a token that isn't an end tag. With scripts on, a `<noscript>` holds
// only text, so it ends at the first `</noscript`, even in what looks like a comment or a value.
pub fn Nesting.pass_over(edit self, written: Str) {
  if @is_in("noscript") and written.lower_ascii().contains("</noscript") {
    @note(:unbalanced("noscript"))
  }
}

// Returns what's wrong with the block, if it ends here.
pub fn Nesting.fault(self) -> Fault? {
  if @first_fault is not none { return @first_fault }
  :unbalanced((try @innermost()).name)
}

// Whether a browser may leave what's here out of the page, so that a link couldn't reach it.
pub fn Nesting.is_inert(self) -> Bool { @is_in("template") or @is_in("noscript") }

// Whether `tag` would begin an SVG element here, and not one of HTML's or MathML's.
pub fn Nesting.is_svg(self, tag: Tag) -> Bool {
  tag.name == "svg" or (tag.foreign and @open.last() is some(parent) and parent.is_svg)
}

fn Nesting.is_misplaced(self, tag: Tag) -> Bool {
  parent = @innermost()?.name else ""
  if parent == "select" {
    return tag.name is not "option" | "optgroup" | "hr" | "script" | "template"
  }

  match tag.name {
    "html" | "head" | "body" | "frameset" | "frame" => true
    "button" | "form" | "noscript" => @is_in(tag.name)
    "table" => @nearest(["table", "td", "th", "caption"]) == "table"
    "col" => parent != "table"

    // This kind gives way to a shadow root, which replaces what its parent shows.
    "template" =>
      tag.get("shadowrootmode") is not none and (parent == "" or tag.get("id") is not none)
    else => is_table_part(tag.name) and parent is not "table" | "template"
  }
}

// Returns an element that a browser ends at this start tag, before its own end tag. That end tag is
// then ignored, and so doesn't end the items that were left open for it.
fn Nesting.cut_short_by(self, name: Str) -> Text? {
  sibling = match name {
    "li" => @nearest(["li", "ul", "ol", "menu", "dir", "template"])
    "dt" | "dd" => @nearest(["dt", "dd", "dl", "template"])
    "rt" | "rp" if @is_in("ruby") => @open.last()?.name
    else => none
  }

  if sibling is some(open) and not always_needs_end_tag(open) { return open }

  // A paragraph ends with all that's open in it, and these are the lists that can be.
  if not ends_paragraph(name) or not @is_in("p") or @is_in("select") { return none }
  @nearest(["ruby", "rtc", "datalist", "optgroup"])
}

// Closes the elements that an HTML start tag ends.
fn Nesting.close_before(edit self, name: Str) {
  while @open.last() is some(last) {
    if last.is_foreign and not html.is_integration_tag(last.name) {
      return @note(:unbalanced(last.name))
    }

    is_ended = match last.name {
      "p" => ends_paragraph(name)
      "li" => name == "li"
      "dt" | "dd" => name is "dt" | "dd"
      "rt" | "rp" => name is "rt" | "rp" and @is_in("ruby")
      "option" => name is "option" | "optgroup"
      "optgroup" => name == "optgroup" and @is_in("select")
      else => false
    }

    if last.needs_end_tag or not (is_ended or is_table_part(name)) { return }
    @close_from(@open.size - 1)
  }
}

fn Nesting.close_from(edit self, position: Size) {
  for element in @open.split_off(position) {
    if not element.is_foreign { _ = @positions[element.name].pop() }
  }
}

fn Nesting.innermost(self) -> read Element? { @open.last_where(element => element.needs_end_tag) }

// Returns the name of the innermost open HTML element that has one of `names`.
fn Nesting.nearest(self, names: [Str]) -> Text? {
  @open[try names.filter_map(name => @position_of(name)).max()].name
}

fn Nesting.is_in(self, name: Str) -> Bool { @position_of(name) is not none }

fn Nesting.position_of(self, name: Str) -> Size? { try (try @positions.get(name)).last() }

fn Nesting.note(edit self, take fault: Fault) {
  if @first_fault is none { @first_fault = fault }
}

// Whether a browser may ignore `outer`'s end tag while this is still open inside it, as it does in
// `<video><p>Sorry</video>`.
fn Element.keeps_open(self, outer: Element) -> Bool {
  ends_what_it_holds = ends_paragraph(outer.name)
    or is_table_part(outer.name)
    or outer.name is "button" | "object" | "template"

  outer.is_foreign or (@name is "p" | "li" | "dt" | "dd" and not ends_what_it_holds)
}

// An item's end tag is optional only in its list, since it's the list's own end tag that ends it.
fn can_be_left_open_in(name: Str, parent: Str) -> Bool {
  match name {
    "li" => parent is "ul" | "ol" | "menu" | "dir" | "template"
    "dt" | "dd" => parent is "dl" | "div" | "template"
    "rt" | "rp" => parent is "ruby" | "rtc" | "template"
    "optgroup" => parent is "select" | "template"
    "option" => parent is "select" | "datalist" | "optgroup" | "template"
    else => name == "p" or is_table_part(name)
  }
}

fn always_needs_end_tag(name: Str) -> Bool {
  may_omit_it = name is "p" | "li" | "dt" | "dd" | "rt" | "rp" | "optgroup" | "option"
  not may_omit_it and not is_table_part(name) and not html.is_void(name)
}

fn is_table_part(name: Str) -> Bool {
  name is "caption" | "colgroup" | "col" | "thead" | "tbody" | "tfoot" | "tr" | "td" | "th"
}

fn is_heading(name: Str) -> Bool { name is "h1" | "h2" | "h3" | "h4" | "h5" | "h6" }

fn ends_paragraph(name: Str) -> Bool {
  is_heading(name)
    or name is "address" | "article" | "aside" | "blockquote" | "center" | "dd" | "details"
      | "dialog" | "dir" | "div" | "dl" | "dt" | "fieldset" | "figcaption" | "figure" | "footer"
      | "form" | "header" | "hgroup" | "hr" | "li" | "main" | "menu" | "nav" | "ol" | "p" | "pre"
      | "search" | "section" | "summary" | "table" | "ul"
}
