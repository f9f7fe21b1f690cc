// The pieces of HTML that the rules depend on, as the claims expect to find them in a page. These
// are written apart from the code that renders them. Nothing here is built.

import ./naming

pub spec fn includes(text: [u8], part: [u8]) -> Bool {
  opaque

  any at in 0..=text.size { appears_at(text, part, at) }
}

pub spec fn next_link(path: [u8]) -> [u8] { `<a rel="next" href="` + path + `">` }

pub spec fn previous_link(path: [u8]) -> [u8] { `<a rel="prev" href="` + path + `">` }

// A heading, from the middle of its start tag to the middle of its end tag, so at any level.
pub spec fn heading(id: [u8], title: [u8]) -> [u8] {
  opaque

  ` id="` + naming.anchor_of(id).html_escaped() + `">` + title.html_escaped() + "</h"
}

pub proof fn includes_itself(text: [u8]) {
  claim includes(text, text)

  prove appears_at(text, text, 0)
}

pub proof fn joining_keeps_parts(first: [u8], second: [u8], part: [u8]) {
  about includes(first + second, part)
  claim if includes(first, part) or includes(second, part) { includes(first + second, part) }

  prove every at in 0..=first.size {
    if appears_at(first, part, at) { appears_at(first + second, part, at) }
  }

  prove every at in 0..=second.size {
    if appears_at(second, part, at) { appears_at(first + second, part, first.size + at) }
  }
}
