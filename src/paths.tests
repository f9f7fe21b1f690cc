test normalized {
  "a.png"           => "a.png"
  "././a.png"       => "a.png"
  "img//x/../A.png" => "img/A.png"
  "img\\a.png"      => "img/a.png"
  "api/"            => "api/"
  "api/v1/.."       => "api/"
  "..a/b.."         => "..a/b.."
  ""                => none
  "./"              => none
  "a/.."            => none
  "/a.png"          => none
  "a/../../a.png"   => none
}

test name_taken_by {
  "./A.html"           => "a.html"
  "a.html/b.png"       => "a.html"
  "img/a.html"         => "img"
  "a.html. "           => "a.html"
  "page\u{17f}ets.css" => "pagesets.css"
  "../a.html"          => none
}

test "a normalized path stays as it is" (parts: List<u8>) {
  path = parts.map(part => ["a", "B", ".", "..", "/", "/", "\\"][part % 7]).join("")
  if normalized(path) is some(once) { expect normalized(once) == once }
}
