fn good_block(source: Str) -> Block {
  var problems = List<Problem>()
  block = read_block(source, "s", edit problems)
  expect problems == []
  block
}

fn rewritten(source: Str) -> Text {
  var out = ""
  good_block(source)
    .write(edit out, target => "page.html#{target.decoded}", (kind, _) => kind == :id)
  out
}

fn problems_in(source: Str) -> List<Problem> {
  var problems = List<Problem>()
  _ = read_block(source, "s", edit problems)
  problems
}

test "links to ids get addresses, and everything else is left as it was written" {
  expect rewritten(`<P class=x>See &lt;<A title='t' HREF='#push'>push</A><!-- <a href="#no"> -->`)
    == `<P class=x>See &lt;<a title="t" href="page.html#push">push</A><!-- <a href="#no"> -->`
}

test "a link's target is decoded as a browser would decode it" {
  block = good_block(`<a href=" #a%20b"></a><a href="#x&amp;y"></a><area href="#100%">`)
  expect block.links.targets.map(target => target.decoded) == ["a b", "x&y", "100%"]
}

test "a link that leaves the folder is neither a target nor a file" {
  href = each("https://example.test/#x", "mailto:a@example.test", "/about", "../v1/index.html")
  block = good_block("<a href='{href}'>x</a>")
  expect block.links.targets.is_empty() and block.links.files.is_empty()
}

test "any other link names a file" {
  block = good_block(`<a href="./a%20b.pdf#page=2"></a><a href="x/y:z?q"></a><a href="push"></a>`)
  expect block.links.files == ["./a b.pdf", "x/y:z", "push"]
}

test "an element's id becomes an anchor" {
  source = `<dt id=plain>a</dt><a id="a b" href="#plain">b</a><i id="<">c</i><b id="">d</b>`
  expect good_block(source).ids.defined == ["plain", "a b", "<"]
  expect rewritten(source)
    == `<dt id=plain>a</dt><a id="a~20b" href="page.html#plain">b</a><i id="~3c">c</i><b id="">d</b>`
}

test "a label still names its field when the field's id becomes an anchor" {
  expect rewritten(`<label for="user[name]">Name</label><input id="user[name]">`)
    == `<label for="user~5bname~5d">Name</label><input id="user~5bname~5d">`
}

test "a rewritten tag in an SVG still closes itself" {
  expect rewritten(`<svg><path id="a b"/><g></g></svg>`).replace(" /", "/")
    == `<svg><path id="a~20b"/><g></g></svg>`
}

test "a link in an SVG is resolved, whichever attribute it has" {
  expect rewritten(`<svg><a xlink:href="#a"></a><a href="#b"></a><use xlink:href="#c"/></svg>`)
    == `<svg><a xlink:href="page.html#a"></a><a href="page.html#b"></a><use xlink:href="#c"/></svg>`
}

test "an id that a browser leaves out of the page isn't a target" {
  name = each("template", "noscript", "script", "textarea")
  expect good_block("<{name}><b id='hidden'></b></{name}><b id='shown'></b>").ids.defined
    == ["shown"]
}

test "end tags that HTML doesn't need can be left out" {
  expect problems_in(`<ul><li>a<li><p>b<br></ul><img src="x"><svg><path/></svg><svg/>`) == []
}

test "a block that would affect the rest of its page is refused" {
  expect problems_in("<div>open") == [:unbalanced_tag("s", "div")]
  expect problems_in("<div/>") == [:unbalanced_tag("s", "div")]
  expect problems_in("<div><b></div>") == [:unbalanced_tag("s", "b")]
  expect problems_in("</main>") == [:unbalanced_tag("s", "main")]
  expect problems_in("<base href='/x/'>") == [:base_tag("s")]
}

test "an item that's outside its list needs its end tag, since nothing else would end it" {
  for (source, name) in [
    ("<dt id=x>Term<dd>Meaning", "dt"),
    ("<li>Item", "li"),
    ("<option>Choice", "option"),
    ("<rp>(", "rp"),
    ("<video><p><optgroup><dd></p></video>", "optgroup"),
  ] {
    expect problems_in(source) == [:unbalanced_tag("s", name)]
  }
}

test "a tag that a browser may drop is refused" {
  for (source, name) in [
    ("<td id=x>a</td>", "td"),
    ("<div><tr id=x></tr></div>", "tr"),
    ("<table></table><caption id=x>", "caption"),
    ("<col id=x>", "col"),
    ("<svg><foreignObject><th id=x></th></foreignObject></svg>", "th"),
    ("<table><table></table><tr id=x></table>", "table"),
    ("<table><tr><td></tbody><table></table><td id=x></table>", "table"),
    ("<form><div><form id=x></form></div></form>", "form"),
    ("<select><option><b id=x>a</b></select>", "b"),
    ("<html id=x></html>", "html"),
    ("<head id=x></head>", "head"),
    ("<body id=x></body>", "body"),
    ("<frame id=x>", "frame"),
    ("<frameset></frameset>", "frameset"),
    ("<template shadowrootmode=open></template>", "template"),
    ("<div><template shadowrootmode=open id=x></template></div>", "template"),
    ("<noscript><noscript></noscript></noscript>", "noscript"),
  ] {
    expect problems_in(source) == [:misplaced_tag("s", name)]
  }
}

test "an element that a browser wouldn't end at its end tag is refused" {
  for (source, name) in [
    ("<video><p>Sorry</video>", "p"),
    ("<canvas><li>a</canvas>", "li"),
    ("<svg><foreignObject><option></foreignObject></svg>", "option"),
    ("<video><h1><h2></h2><p></h1></video>", "h2"),
    ("<svg><td></svg>", "td"),
    ("<svg><g><div></div></g></svg>", "g"),
    ("<li><svg></li></svg>", "svg"),
    ("<table><td><select></td></select></table>", "select"),
    ("<dd><div><dt></div></dd>", "dd"),
    ("<ruby><dd><rp></rp><p></dd></ruby>", "dd"),
    ("<p><optgroup><dt></dt><option></optgroup></p>", "optgroup"),
    ("<dd><dl></dd><dt></dl></dd>", "dl"),
    ("<video><li><div><li></li><p></div></li></video>", "li"),
    ("<p><ruby><div></div><rp>(</ruby>", "ruby"),
    ("<noscript><i title='</NOSCRIPT><!--'></i></noscript>", "noscript"),
  ] {
    expect problems_in(source) == [:unbalanced_tag("s", name)]
  }
}

test "the same tags are accepted where a browser keeps them" {
  source = each(
    "<table><caption>a<colgroup><col><thead><tr><th>b<tbody><tr><td id=x><p>c<td>d</table>",
    "<table><tr><td><div><table><td id=x></table></div></td></tr></tbody></table>",
    "<template><tr><td></template><form></form><form id=x></form>",
    "<table id=x><tbody><template><tr><td>a</td></tr></template></tbody></table>",
    "<ruby id=x>a<rp>(<rt>b<rp>)</ruby>",
    "<select><optgroup><option id=x>a<option>b</select>",
    "<video><p id=x>a<p>b</p></video>",
    "<p><select id=x><optgroup><option>a<hr><option>b</select>",
    "<li id=x>a<ol><li>b<li>c</ol></li>",
    "<dl><div><dt>a<dd><dl><dt id=x>b<dd>c</dl></div></dl>",
    "<p><datalist id=x><option>a<option>b</datalist><template><li>c</template>",
    "<span><p>a<div id=x></div></span>",
    "<p><ul><li id=x><p>a<li>b</ul></p>",
    "<svg><foreignObject><p id=x>a</p></foreignObject></svg>",
    "<div id=x><template shadowrootmode=open></template></div>",
  )

  expect good_block(source).ids.defined == ["x"]
}

test "a block can't have next links or forwarding of its own" {
  for (source, marker) in [
    ("<a rel='next' href='#b'>b</a>", "rel=next"),
    ("<a REL='nofollow\tNext' href='https://example.test/'>b</a>", "rel=next"),
    ("<link rel=prev href=/a>", "rel=prev"),
    ("<area rel=previous href=#a>", "rel=previous"),
    ("<form rel=next></form>", "rel=next"),
    ("<meta http-equiv=Refresh content='0; url=gone.html'>", "http-equiv=refresh"),
    ("<p id=x class='note pagesets-forward'></p>", "class=pagesets-forward"),
    ("<p class=pagesets-fallback></p>", "class=pagesets-fallback"),
  ] {
    expect problems_in(source) == [:own_navigation("s", marker)]
  }

  expect problems_in("<a rel='nextdoor help' class='next my-pagesets-x' href='#b'>next</a>") == []
}

test "a block that ends inside a tag, a comment or a script is refused" {
  source = each("<a", "<br><a href='x", "<br ", "<!-- x", "<script>x", "<plaintext>")
  expect problems_in(source) == [:unfinished_markup("s")]
}

test "what a browser skips is kept, and so is a lone <" {
  source = each("a</>b", "</>", "a <", "\u{feff}a", "\u{feff}")
  expect rewritten(source) == source
}

test "text with no ids or links comes back unchanged, or is refused" (source: Text) {
  var problems = List<Problem>(), out = ""
  block = read_block(source, "s", edit problems)
  block.write(edit out, target => target.written, (_, _) => false)
  if block.ids.defined.is_empty() and block.links.targets.is_empty() {
    expect out == source or problems == [:unfinished_markup("s")]
  }
}
