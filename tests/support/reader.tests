// Reads a page set as a visitor's browser would, from nothing but the files.

import html
import pagesets { File }

pub data Link { href: Text, label: Text }

pub data Page {
  title: Text = "",
  anchors: Map<Text, Text> = Map(),  // the text that each element with an id begins with
  links: List<Link> = [],            // apart from previous, next and notices
  previous: Text? = none,
  next: Text? = none,
  crumbs: List<Text> = [],
  contents: List<Link> = [],
  content: List<Text> = [],           // the text of each section's heading, and of each block
  notices: Map<Text, Text?> = Map(),  // where each old anchor leads, if anywhere
  fallback: Text? = none,             // where a retired page leads otherwise
  is_retired: Bool = false,
  has_script: Bool = false,
}

pub type Site { pub readonly pages: Map<Text, Page> }

pub fn open(files: [File]) -> Site {
  expect Set.of(files.map(file => file.path.upper_ascii())).size == files.size
  pages = files.filter(file => file.path.ends_with(".html"))
  for path in ["pagesets.css", "pagesets.js"] { expect files.any(file => file.path == path) }
  Site { pages: Map.of(pages, file => (file.path, read_page(file.contents))) }
}

fn read_page(source: Str) -> Page {
  var page = Page {}, is_in_breadcrumbs = false, is_in_contents = false
  tokens = kept_tokens(source)
  for at, token in tokens {
    if token == :end("nav") {
      is_in_breadcrumbs = false
      is_in_contents = false
    }

    :start(tag) = token else continue
    text = if tokens.get(at + 1) is some(:text(words)) { words[..] } else { "" }
    if tag.get("class") == "breadcrumbs" { is_in_breadcrumbs = true }
    if tag.get("class") == "contents" { is_in_contents = true }
    if tag.name == "title" { page.title = text }
    if tag.get("src") == "pagesets.js" { page.has_script = true }

    // A notice is a few words, and then a link unless its entry was removed.
    onward = if tokens.get(at + 2) is some(:start(link)) { link.get("href") } else { none }
    if tag.get("id") is some(id) {
      expect not page.anchors.has(id) and not page.notices.has(id)
      if tag.get("class") == "pagesets-forward" {
        page.notices[id] = onward
      } else {
        page.anchors[id] = text
      }
    } else if tag.get("class") == "pagesets-forward pagesets-fallback" {
      page.is_retired = true
      page.fallback = onward
    }

    is_heading = tag.name is "h1" | "h2" | "h3" | "h4" | "h5" | "h6" and tag.get("id") is not none
    if is_heading or tag.get("class") == "block" { page.content.push(text) }
    expect tag.get("http-equiv") is none and tag.name != "base"
    href = (tag.get("href") else tag.get("xlink:href")) else continue
    relations = (tag.get("rel") else "").lower_ascii()
    if relations.words().has("prev") {
      expect page.previous is none
      page.previous = href
    } else if relations.words().has("next") {
      expect page.next is none
      page.next = href
    } else if tag.name is "a" | "area" and not href.starts_with("https:") {
      if tokens[at - 1] != :text("Moved: ") {
        page.links.push(Link { href, label: tag.get("alt") else text })
      }

      if is_in_breadcrumbs { page.crumbs.push(text) }
      if is_in_contents { page.contents.push(Link { href, label: text }) }
    }
  }

  page
}

// Leaves out the start tags that HTML's parsing rules drop, and those that they keep out of the
// page. This is written from the standard, and shares nothing with src/nesting.stet.
fn kept_tokens(source: Str) -> List<html.Token> {
  var kept = List<html.Token>(), open = Map<Text, Int>()
  for token in html.tokens(source) {
    if token is :end(name) { open.get_or_insert(name, 0) -= 1 }
    if token is :start(tag) {
      is_dropped = is_dropped_among(open, tag.name)
      open.increment(tag.name)
      if is_dropped { continue }
    }

    kept.push(token)
  }

  kept
}

fn is_dropped_among(open: Map<Text, Int>, name: Str) -> Bool {
  around = open.keys().filter(key => open[key] > 0)
  if around.has("template") or around.has("noscript") { return true }
  if around.has("select") { return name is not "option" | "optgroup" }
  match name {
    "caption" | "col" | "colgroup" | "tbody" | "td" | "tfoot" | "th" | "thead" | "tr" =>
      not around.has("table")
    "form" | "html" => around.has(name)
    "body" | "head" => around.has("body")
    else => name is "frame" | "frameset"
  }
}

// Returns the text that's at an address, or none if its page or anchor is missing.
pub fn Site.text_at(self, href: Str) -> Text? {
  (path, anchor) = href.cut('#')
  try (try @pages.get(path)).anchors.get(try anchor)
}

// Returns the address that an old one's notice links to, or none if it says that the entry was
// removed. If there's no such notice, the test fails.
pub fn Site.forward_from(self, href: Str) -> Text? {
  (path, anchor) = href.cut('#')
  page = @pages[path]
  expect page.has_script and (anchor is not none or page.is_retired)
  if anchor is some(name) { page.notices[name] } else { page.fallback }
}

// Returns the text that an old address ends up at, or none if the visitor is told that it was
// removed. Any other ending fails the test, and so does a forward to another forward.
pub fn Site.visit(self, href: Str) -> Text? {
  if not href.contains("#") and not @pages[href].is_retired { return @pages[href].content[0] }
  if @text_at(href) is some(text) { return text }

  onward = try @forward_from(href)
  @text_at(onward) else panic("{href} is forwarded to {onward}, which isn't there")
}

// Returns the paths that the next links lead through, having checked the previous links.
pub fn Site.walk(self) -> List<Text> {
  var paths = List<Text>(), next: Text? = "index.html"
  while next is some(path) {
    expect paths.size < @pages.size
    expect @pages[path].previous == paths.last()
    paths.push(path)
    next = @pages[path].next
  }

  paths
}
