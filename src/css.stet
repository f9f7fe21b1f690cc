// Finds the url()s in an attribute's CSS.

// `address` has its escapes decoded. It's written at `start..end`, inside any quotes and spaces.
pub data Url { address: Text, start: Size, end: Size, is_quoted: Bool }

const spaces = ascii_set(" \t\n\r\u{c}")
const hex_digits = ascii_set("0123456789abcdefABCDEF")

// What only looks like a url(), in a comment, a string or another url(), isn't one.
pub fn urls_in(css: Str) -> List<Url> {
  var urls = List<Url>(), at = 0
  while at < css.size {
    rest = css.bytes[at..]
    if rest.starts_with("/*") {
      at += 4 + (rest[2..].find_bytes("*/") else rest.size)
    } else if is_quote(rest[0]) {
      at = find_unescaped(css, at + 1, rest[0]) + 1
    } else if rest.first_items(4).equals_no_case_ascii("url(") {
      url = url_at(css, css.bytes.skip(at + 4, spaces))
      at = url.end + 1
      urls.push(url)
    } else if rest[0] == '\\' {
      at += 2
    } else {
      at += max(1, rest.find_where(byte => not is_in_name(byte)) else rest.size)
    }
  }

  urls
}

// Returns `address` as it has to be written in this one's place. It can't have quotes, spaces or
// backslashes.
pub fn Url.spelling_of(self, address: Str) -> Text {
  if @is_quoted { address } else { address.replace("(", "\\(").replace(")", "\\)") }
}

fn url_at(css: Str, at: Size) -> Url {
  is_quoted = css.get(at) is some(byte) and is_quote(byte)
  start = if is_quoted { at + 1 } else { at }
  written = css[start..find_unescaped(css, start, if is_quoted { css[at] } else { ')' })]
  end = start + if is_quoted { written.size } else { written.trim_end().size }
  Url { address: unescaped(written), start, end, is_quoted }
}

// Returns the size of `css` if `stop` isn't there, since the end closes whatever is open.
fn find_unescaped(css: Str, start: Size, stop: u8) -> Size {
  var at = start
  while at < css.size and css[at] != stop {
    at += if css[at] == '\\' { 2 } else { 1 }
  }

  min(at, css.size)
}

// A backslash is followed by a character, or by its code in up to six hex digits and perhaps a
// space.
fn unescaped(written: Str) -> Text {
  var text = "", rest = written
  while rest.cut('\\') is (before, some(escape)) {
    text.add(before)
    digits = escape[..min(escape.bytes.skip(0, hex_digits), 6)]
    rest = escape[digits.size..]
    if digits.bytes.parse_digits(16) is some(code) {
      text.push_char(Char.of(u32(code)) else '\u{fffd}')
      if rest.get(0) is some(byte) and spaces.has(byte) { rest = rest[1..] }
    } else if rest.starts_with("\\") {
      text.push('\\')
      rest = rest[1..]
    }
  }

  text + rest
}

fn is_quote(byte: u8) -> Bool { byte is '"' | '\'' }

fn is_in_name(byte: u8) -> Bool {
  byte >= 128 or byte.is_letter() or byte.is_digit() or byte is '-' | '_'
}
