fn addresses_in(css: Str) -> List<Text> { urls_in(css).map(url => url.address) }

test "an address has its escapes decoded" {
  expect addresses_in(`url(\23 a\\b\)\00007c1) url("\"\110000")`) == [`#a\b)|1`, "\"\u{fffd}"]
}

test "the end of the CSS closes whatever is open" {
  expect addresses_in(each("url(#a", "url('#a", "url(#a\\")) == ["#a"]
  expect addresses_in(each("/* url(#a)", "'url(#a)", "url", "\\")) == []
}

test "any text has its urls in order, and between its characters" (choices: List<u8>) {
  pieces = ["url(", ")", "'", "\"", "\\", " ", "/*", "*/", "#", "é", "7c"]
  css = choices.map(choice => pieces[Int(choice) % pieces.size]).join("")
  var done = 0
  for url in urls_in(css) {
    expect done < url.start and css.slice(url.start, url.end) is not none
    done = url.end
  }
}
