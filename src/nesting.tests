// Compares the check with the HTML standard's rules for a page's body, on some common elements.

import random { Rng }

const names: List<Text> = [
  "p", "li", "dt", "dd", "ul", "dl", "div", "span", "video", "datalist", "optgroup", "option",
  "ruby", "rt", "rp",
]

// A browser's stack of open elements. This is written from the standard, and shares nothing with
// the check.
type Parser { open: List<Text> = [] }

fn is_special(name: Str) -> Bool { name is "p" | "li" | "dt" | "dd" | "ul" | "dl" | "div" }

// Ends the nearest element that's a `target`, unless a `barrier` is nearer.
fn Parser.end_nearest(edit self, target: fn(Str) -> Bool, barrier: fn(Str) -> Bool) {
  at = @open.find_last_where(name => target(name) or barrier(name)) else return
  if target(@open[at]) { @open.truncate(at) }
}

fn Parser.start(edit self, name: Str) {
  match name {
    "li" => @end_nearest(open => open == "li", open => open is "dt" | "dd" | "ul" | "dl")
    "dt" | "dd" => @end_nearest(open => open is "dt" | "dd", open => open is "li" | "ul" | "dl")
    "option" | "optgroup" => @end_nearest(open => open == "option", _ => true)
    "rt" | "rp" if @open.has("ruby") => {
      while @open.last() is some("p" | "li" | "dt" | "dd" | "optgroup" | "option" | "rt" | "rp") {
        _ = @open.pop()
      }
    }
    else => {}
  }

  if is_special(name) { @end("p") }
  @open.push(name)
}

fn Parser.end(edit self, name: Str) {
  @end_nearest(
    open => open == name,
    open => {
      if is_special(name) { name == "li" and open == "ul" } else { is_special(open) }
    },
  )
}

// The tags nest properly, but some end tags are left out, and a few have no start.
fn random_markup(edit rng: Rng) -> Text {
  var source = "", open = List<Text>()
  for _ in 0..rng.below(12) {
    name = names[rng.below(names.size)]
    choice = rng.below(10)
    if choice < 6 {
      source.add("<{name}>")
      open.push(name)
    } else if choice == 6 {
      source.add("</{name}>")
    } else if open.pop() is some(last) {
      source.add("</{last}>")
    }
  }

  for name in reverse open {
    if rng.below(3) > 0 { source.add("</{name}>") }
  }

  source
}

// Whether the check accepts `source`, though a browser would put the next heading inside it.
fn swallows_what_follows(source: Str) -> Bool {
  var nesting = Nesting(), parser = Parser {}
  for token in html.tokens(source) {
    if token is :start(tag) {
      nesting.enter(tag)
      parser.start(tag.name)
    } else if token is :end(name) {
      nesting.leave(name)
      parser.end(name)
    }
  }

  parser.end("p")  // A heading does this.
  nesting.fault() is none and not parser.open.is_empty()
}

test "a block that's accepted leaves nothing open around the rest of its page" (seed: u64) {
  var rng = random.new(seed), sources = List<Text>()
  for _ in 0..200 { sources.push(random_markup(edit rng)) }
  expect sources.filter(source => swallows_what_follows(source)) == []
}
