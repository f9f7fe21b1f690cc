// The pieces of HTML that the rules depend on, as the claims expect to find them in a page. These
// are written apart from the code that renders them. Nothing here is built.

import ./naming
import ./options { Words }

pub spec fn includes(text: [u8], part: [u8]) -> Bool {
  opaque

  any at in 0..=text.size { appears_at(text, part, at) }
}

pub spec fn next_link(path: [u8]) -> [u8] { `<a rel="next" href="` + path + `">` }

pub spec fn previous_link(path: [u8]) -> [u8] { `<a rel="prev" href="` + path + `">` }

// A heading, from the middle of its start tag to the middle of its end tag, so at any level.
pub spec fn heading(id: [u8], title: [u8]) -> [u8] {
  opaque

  ` id="` + naming.anchor_of(id).html_escaped() + `">` + title.html_escaped() + "</h"
}

pub spec fn script_tag() -> [u8] { `<script src="pagesets.js" defer></script>` }

// What stands at the old anchor of `id`, whose entry is now at `href` or else was removed.
pub spec fn notice(id: [u8], href: [u8]?, words: Words) -> [u8] {
  opaque

  `<p class="pagesets-forward" id="`
    + naming.anchor_of(id).html_escaped()
    + `">`
    + message(id, href, words)
}

// The same, for an address that has no anchor, on a page that's gone.
pub spec fn fallback(id: [u8], href: [u8]?, words: Words) -> [u8] {
  opaque

  `<p class="pagesets-forward pagesets-fallback">` + message(id, href, words)
}

pub spec fn message(id: [u8], href: [u8]?, words: Words) -> [u8] {
  address = href else return (words.removed.bytes + ": " + id).html_escaped()
  words.moved.bytes.html_escaped() + `: <a href="` + address.html_escaped() + `">`
}

pub proof fn includes_itself(text: [u8]) { claim includes(text, text) }

pub proof fn joining_keeps_parts(first: [u8], second: [u8], part: [u8]) {
  about includes(first + second, part)
  claim if includes(first, part) or includes(second, part) { includes(first + second, part) }

  prove every at in 0..=second.size {
    if appears_at(second, part, at) { appears_at(first + second, part, first.size + at) }
  }
}
