// Writes the HTML of a page.
//
// This builds Text and not Html, since a package's Html can't be a whole document. So every value
// that comes from the caller has to go through `escaped`.

import ./forwarding { Forward }
import ./layout { Layout, Page }
import ./naming
import ./options { Words }
import ./outline { Section }
import ./splitting
import ./wording { includes }

pub const style_path = "pagesets.css"
pub const style: Str = embed "pagesets.css"
pub const script_path = "pagesets.js"
pub const script: Str = embed "pagesets.js"

// With more children than this, a section's contents list has a line for each page instead.
const max_listed_children = 500

pub fn page_html(layout: Layout, number: Size, forwards: [Forward], words: Words) -> Text {
  claim links_to_neighbors(result, layout, number)
  claim forwards_all(result, forwards, words)
  claim has_headings(result, layout, layout.pages[number].run.start, layout.pages[number].run.end)

  page = layout.pages[number]
  title = page_title(layout, page)
  site = layout.outline.pieces[0].section.title
  body = breadcrumbs(layout, page, words)
    + notices(forwards, words)
    + "<main>\n{content(layout, page, words)}</main>\n"
    + pager(layout, number, words)

  document(
    if number == 0 { title } else { "{title} · {site}" },
    body,
    not forwards.is_empty(),
    words,
  )
}

// Returns what's left at the path of a page that's gone. It isn't part of the reading order.
pub fn retired_html(layout: Layout, forwards: [Forward], fallback: Forward, words: Words) -> Text {
  claim forwards_all(result, forwards, words)
  claim includes(result, wording.fallback(fallback.id, fallback.href(), words))
  claim includes(result, wording.script_tag())

  root = layout.outline.pieces[0].section
  word = if fallback.destination is none { words.removed } else { words.moved }
  last = notice("<p class=\"pagesets-forward pagesets-fallback\">", fallback, words)
  body = "<nav>{link_to(layout, root.id, root.title)}</nav>\n<main>\n{notices(forwards, words)}"
    + "{last}</main>\n"

  document("{word} · {root.title}", body, true, words)
}

// Whether `html` has a notice for each of `forwards`, and loads the script that follows them.
pub spec fn forwards_all(html: [u8], forwards: [Forward], words: Words) -> Bool {
  has_notices(html, forwards, words)
    and (forwards.size == 0 or includes(html, wording.script_tag()))
}

spec fn has_notices(html: [u8], forwards: [Forward], words: Words) -> Bool {
  every forward in forwards {
    includes(html, wording.notice(forward.id, forward.href(), words))
  }
}

// Each old anchor stays on its page, as a notice that shows only when an address names it. The
// script follows the notice's link, and a visitor who has no scripts can click it.
fn notices(forwards: [Forward], words: Words) -> Text {
  claim has_notices(result, forwards, words)

  var out = ""
  for at, forward in forwards {
    invariant has_notices(out, forwards[..at], words)

    anchor = escaped(naming.anchor_for(forward.id))
    out.add(notice("<p class=\"pagesets-forward\" id=\"{anchor}\">", forward, words))
  }

  out
}

fn notice(start_tag: Str, forward: Forward, words: Words) -> Text {
  claim includes(result, start_tag + wording.message(forward.id, forward.href(), words))

  proof wording.includes_itself(start_tag + wording.message(forward.id, forward.href(), words))
  to = forward.destination
    else return start_tag + escaped("{words.removed}: {forward.id}") + "</p>\n"

  opening = start_tag + "{escaped(words.moved)}: <a href=\"{escaped(to.location.href())}\">"
  opening + "{escaped(to.title)}</a></p>\n"
}

fn document(title: Str, body: Str, has_forwards: Bool, words: Words) -> Text {
  claim every part: List<u8> {
    if includes(body, part) { includes(result, part) }
  }

  claim if has_forwards { includes(result, wording.script_tag()) }

  script_tag = if has_forwards { "<script src=\"{script_path}\" defer></script>\n" } else { "" }
  """
    <!doctype html>
    <html lang="{escaped(words.language)}">
    <head>
    <meta charset="utf-8">
    <meta name="viewport" content="width=device-width, initial-scale=1">
    <title>{escaped(title)}</title>
    <link rel="stylesheet" href="{style_path}">
    {script_tag}</head>
    <body>
    {body}</body>
    </html>

    """
}

// A page that siblings share is titled like a dictionary's, by the first and the last of them.
fn page_title(layout: Layout, page: Page) -> Text {
  pieces = layout.outline.pieces[page.run.start..page.run.end]
  lead = pieces[0]
  if not page.is_continuation() { return lead.section.title }
  if not lead.is_heading() {
    // A section's blocks come before its children, so the pages since its heading are all its own.
    count = layout.page_numbers[page.run.start] - layout.page_numbers[page.heading] + 1
    return "{lead.section.title} ({count})"
  }

  last = pieces.last_where(piece => piece.parent == lead.parent) else panic("the lead is one")
  "{lead.section.title} – {last.section.title}"
}

fn breadcrumbs(layout: Layout, page: Page, words: Words) -> Text {
  var crumbs = List<Text>(), above = layout.outline.pieces[page.run.start].parent
  while above is some(position) {
    ancestor = layout.outline.pieces[position]
    crumbs.push("<li>{link_to(layout, ancestor.section.id, ancestor.section.title)}</li>\n")
    above = ancestor.parent
  }

  if crumbs.is_empty() { return "" }
  crumbs.reverse()
  crumbs.push("<li aria-current=\"page\">{escaped(page_title(layout, page))}</li>\n")
  "<nav class=\"breadcrumbs\" aria-label=\"{escaped(words.breadcrumbs)}\"><ol>\n"
    + "{crumbs.join("")}</ol></nav>\n"
}

fn content(layout: Layout, page: Page, words: Words) -> Text {
  claim has_headings(result, layout, page.run.start, page.run.end)

  var out = if page.is_continuation() {
    "<h1>{escaped(page_title(layout, page))}</h1>\n"
  } else {
    ""
  }

  // The list of contents goes between the section's own blocks and its first child.
  var contents = contents_list(layout, page, words)
  for position in page.run.start..page.run.end {
    invariant has_headings(out, layout, page.run.start, position)

    piece = layout.outline.pieces[position]
    if piece.is_heading() {
      if position != page.heading { out.add(replace(edit contents, "")) }
      depth_on_page =
        layout.outline.shapes[position].depth - layout.outline.shapes[page.heading].depth
      out.add(heading(piece.section, min(depth_on_page + 1, 6)))  // HTML has only six levels.
    }

    piece.block.write(
      edit out,
      target => address_of(layout, layout.outline.id_named_by(target)),
      (kind, name) => layout.outline.respells(kind, name),
    )
    out.push('\n')
  }

  out + contents
}

// Whether `html` has the heading of each section that begins among the pieces at `start..end`.
pub spec fn has_headings(html: [u8], layout: Layout, start: Int, end: Int) -> Bool {
  every position, piece in layout.outline.pieces {
    if start <= position < end and piece.number == 0 {
      includes(html, wording.heading(piece.section.id, piece.section.title))
    }
  }
}

fn heading(section: Section, level: Int) -> Text {
  claim includes(result, wording.heading(section.id, section.title))

  middle = " id=\"{escaped(naming.anchor_for(section.id))}\">{escaped(section.title)}</h"
  "<h{level}" + middle + "{level}>\n"
}

// A section that spans pages lists its children on the first of them.
fn contents_list(layout: Layout, page: Page, words: Words) -> Text {
  children = layout.outline.pieces[page.heading].section.children
  if page.is_continuation() or children.is_empty() { return "" }
  if splitting.subtree_end(layout.outline.shapes, page.heading) == page.run.end { return "" }

  items = listed_ranges(layout, children).map(range => {
    (first, last) = (range[0], range[range.size - 1])
    label: Text = if range.size == 1 { first.title } else { "{first.title} – {last.title}" }
    "<li>{link_to(layout, first.id, label)}</li>\n"
  })

  "<nav class=\"contents\" aria-label=\"{escaped(words.contents)}\"><ul>\n{items.join("")}</ul></nav>\n"
}

// Returns the children that each line of a contents list stands for.
fn listed_ranges(layout: Layout, children: [Section]) -> List<[Section]> {
  from children

  // A line links to the first child of its range.
  claim every child in children {
    any range in result {
      range.size > 0 and page_number_of(layout, range[0]) == page_number_of(layout, child)
    }
  }

  if children.size <= max_listed_children { return children.chunks(1).list() }
  ranges = children.chunks_by(child => page_number_of(layout, child))
  prove identical(ranges.flat_map(range => range), children)

  prove every child in children {
    any range in ranges {
      any own in range { identical(own, child) }
    }
  }

  ranges
}

fn page_number_of(layout: Layout, section: Section) -> Size {
  layout.page_numbers[layout.outline.positions[section.id]]
}

fn pager(layout: Layout, number: Size, words: Words) -> Text {
  claim links_to_neighbors(result, layout, number)

  var links = ""
  if layout.pages.get(number - 1) is some(page) {
    links.add(pager_link(layout, "prev", words.previous, page))
  }

  if layout.pages.get(number + 1) is some(page) {
    links.add(pager_link(layout, "next", words.next, page))
  }

  if links.is_empty() { "" } else { "<nav class=\"pager\">\n{links}</nav>\n" }
}

pub spec fn links_to_neighbors(html: [u8], layout: Layout, number: Int) -> Bool {
  (if layout.pages.get(number - 1) is some(page) {
    includes(html, wording.previous_link(page.name))
  })
    and if layout.pages.get(number + 1) is some(page) {
      includes(html, wording.next_link(page.name))
    }
}

fn pager_link(layout: Layout, relation: Str, word: Str, page: Page) -> Text {
  claim if relation == "prev" { includes(result, wording.previous_link(page.name)) }
  claim if relation == "next" { includes(result, wording.next_link(page.name)) }

  start = "<a rel=\"{relation}\" href=\"{page.name}\">"
  proof wording.includes_itself(start)
  start + escaped("{word}: {page_title(layout, page)}") + "</a>\n"
}

fn link_to(layout: Layout, id: Str, label: Str) -> Text {
  "<a href=\"{escaped(address_of(layout, id))}\">{escaped(label)}</a>"
}

fn address_of(layout: Layout, id: Str) -> Text {
  claim layout.location(id) is some(location) and result == location.path + "#" + location.anchor

  location = layout.location(id) else panic("an outline has every id that's linked to")
  location.href()
}

fn escaped(text: Str) -> Text {
  claim result == text.bytes.html_escaped()

  var out = ""
  out.add_html_escaped(text)
  out
}
