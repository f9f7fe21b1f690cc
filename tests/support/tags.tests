// Puts one tag in a tree, and reads back how one of its attributes is written.

import html
import markup
import pagesets { Options, Section }
import ./publishing { publish, refusal_of }

pub fn escaped(text: Str) -> Text {
  var out = ""
  out.add_html_escaped(text)
  out
}

pub fn last_value_of(attribute: Str, page: Str) -> Text {
  :start(tag) = html.tokens(page).last_where(token => token is :start(_))
    else panic("the block has a start tag")

  tag.get(attribute) else panic("{attribute} is gone")
}

// Returns how the last start tag's `attribute` is written, or else what the block is refused for.
pub fn written_or_refused(source: Str, attribute: Str) -> Text {
  root = Section { id: "root", title: "Root", body: [markup.any_html(source)] }
  options = Options { assets: ["img/a b.png"] }
  refusal = refusal_of(root, options)
  if not refusal.is_empty() { return "refused: {refusal}" }
  last_value_of(attribute, publish(root, options).files[0].contents)
}

// Each is the markup before an attribute that names a file, its name, and the markup after it.
pub fn places_for_files() -> List<(Text, Text, Text)> {
  var places: List<(Text, Text, Text)> = [
    ("<video", "poster", "></video>"),
    ("<template><IMG id='a|b' style='mask:url(#a|b)'", "src", "></template>"),
  ]

  for name in "img audio video source track script iframe embed".words() {
    places.push(("<{name}", "src", if html.is_void(name) { ">" } else { "></{name}>" }))
  }

  for name in ["image", "use"] {
    for attribute in ["href", "xlink:href"] { places.push(("<svg><{name}", attribute, "/></svg>")) }
  }

  places
}
