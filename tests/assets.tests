// Checks which assets can be listed, and that each file that a block links to or loads is one.

import markup
import pagesets { Options, Refused, Section }
import ./support/publishing { one_each, publish }
import ./support/sections { flat, library, section }
import ./support/tags { places_for_files, written_or_refused }

test "an asset can't replace one of the set's own files" {
  expect publish(library(), Options {
    assets: ["logo.png", "Index.html", "pagesets.css"],
  }) fails Refused { problems: [:asset_clash("Index.html"), :asset_clash("pagesets.css")] }
}

// Each of these takes up `name` in the pages' folder, on some file system.
fn spellings_of(name: Str) -> List<Text> {
  [
    name,
    name.upper_ascii(),
    name.replace("s", "\u{17f}"),
    "./{name}",
    ".\\{name}",
    ".//{name}",
    "img/../{name}",
    "{name}.",
    "{name}/logo.png",
  ]
}

test "an asset can't replace one of the set's own files, however it's spelled" {
  previous = publish(flat(["search"]), one_each).record
  for asset in spellings_of(each("index.html", "pagesets.css", "pagesets.js", "search.html")) {
    expect publish(flat([]), Options { assets: [asset] }, previous) fails Refused {
      problems: [:asset_clash(asset)],
    }
  }
}

test "an asset can't take the path of a page that was published" {
  first = publish(flat(["search"]), one_each)
  expect publish(flat([]), Options { assets: ["Search.html"] }, first.record) fails Refused {
    problems: [:asset_clash("Search.html")],
  }
}

test "an asset has to be inside the pages' folder" {
  asset: Text = each("", ".", "/index.html", "../site/index.html")
  expect publish(flat([]), Options { assets: [asset] }) fails Refused {
    problems: [:asset_outside(asset)],
  }
}

test "a page avoids an asset's name, however it's spelled" {
  for asset in spellings_of("search.html") {
    set = publish(flat(["search"]), Options { page_size: 0, assets: [asset] })
    expect set.locations["search"].path == "search-2.html"
  }
}

test "an asset in a folder leaves its name free for a page" {
  set = publish(flat(["a"]), Options { page_size: 0, assets: ["v1/a.html", "v1/index.html"] })

  expect set.locations["a"].path == "a.html"
}

fn linking_to(href: Str) -> Section {
  Section { id: "a", title: "A", body: ["<a href='{href}'>a file</a>"] }
}

test "a link names an asset if a browser would reach it, however each is spelled" {
  options = Options { assets: [each("img/a.png", "./img/a.png", "img\\a.png")] }
  for href in ["img/a.png", "./img/./a.png", "x/../img/a.png?v=2"] {
    expect publish(linking_to(href), options) succeeds
  }

  for href in [
    "img/A.png", "img/a.png/", "img//a.png", "x//../img/a.png", "./../img/a.png", "img",
  ] {
    expect publish(linking_to(href), options) fails Refused { problems: [:unknown_file("a", href)] }
  }
}

test "a % that begins no escape doesn't stop a link's other escapes from being decoded" {
  root = Section { id: "a", title: "A", body: ["<a href='50%%20off.pdf'>Sale</a>"] }
  expect publish(root, Options { assets: ["50% off.pdf"] }) succeeds
  expect publish(root, Options { assets: ["50%%20off.pdf"] }) fails Refused { .. }
}

test "a link to an asset in a folder has plain slashes, though interpolation escaped them" {
  name = each("v1/a.pdf", "v1\\a.pdf")
  root = Section { id: "a", title: "A", body: ["<a href='files/{name}?from={name}'>A</a>"] }
  set = publish(root, Options { assets: ["files/{name}"] })
  expect set.contents("index.html").contains(`"files/v1/a.pdf?from=` + name.percent_encode())
}

// Returns the folders and the file that a host looks for, if it takes an escaped slash as part of a
// name.
fn names_asked_for(href: Str) -> List<Text> {
  var names = List<Text>()
  for segment in href.cut('#').0.cut('?').0.replace("\\", "/").split('/') {
    name = segment.percent_decode_lenient().utf8_lossy()
    if name == ".." { _ = names.pop() } else if name != "." { names.push(name) }
  }

  names
}

test "a link to an asset is accepted, and reaches it on a strict host, however it's spelled" {
  slash = each("/", "\\", "%2F", "%2f", "%5C", "%5c")
  start = each("", ".{slash}", "x{slash}..{slash}", "x/%2e%2E{slash}")
  href = "{start}im%67{slash}a%252Fb.png{each("", "?to=a/b", "#a%2Fb")}"

  root = Section { id: "root", title: "Root", body: [markup.any_html("<a href='{href}'>A</a>")] }
  site = publish(root, Options { assets: ["img/a%2Fb.png"] }).site()
  written = site.pages["index.html"].links[0].href
  expect names_asked_for(written) == ["img", "a%2Fb.png"]
  expect written.cut_text(".png").1 == href.cut_text(".png").1
}

test "a picture has to be an asset, unless its address leaves the set" {
  root = section("m", [`<img src="logo.png" alt="">`])
  expect publish(root, Options { assets: ["logo.png"] }) succeeds
  for options in [Options {}, Options { assets: ["Logo.png"] }] {
    expect publish(root, options) fails Refused { problems: [:unknown_file("m", "logo.png")] }
  }

  for address in ["/logo.png", "../logo.png", "data:image/gif;base64,AA=="] {
    image = "<img src=\"{address}\" alt=\"\">"
    expect publish(section("m", [image])).contents("index.html").contains(image)
  }
}

test "a video, its poster and an SVG's icons are checked and written as links to assets are" {
  root = section("m", [
    `<video src="v%2Fa.webm" poster="v%2Fa.png"></video>`,
    `<svg><use href="icons.svg#icon"></use></svg>`,
  ])

  set = publish(root, Options { assets: ["v/a.webm", "v/a.png", "icons.svg"] })
  expect set.contents("index.html").contains(`<video src="v/a.webm" poster="v/a.png">`)
  expect set.contents("index.html").contains(`<use href="icons.svg#icon">`)
  expect publish(root) fails Refused {
    problems: [
      :unknown_file("m", "v/a.webm"),
      :unknown_file("m", "v/a.png"),
      :unknown_file("m", "icons.svg"),
    ],
  }
}

test "each file that a page loads is checked and written exactly as a link to it is" {
  start = each("", " ", "./", "x%2F..%2F", "./../", "../", "/", "//example.test/", "https:")
  path = each("img/a b.png", "img%2fa%20b.png", "img%5Ca b.png", "img/A b.png", "img//a b.png", "")
  address = start + path + each("", "?to=a%2Fb#c%2Fd")
  expected = written_or_refused("<a href='{address}'></a>", "href")
  for (before, attribute, after) in places_for_files() {
    expect written_or_refused("{before} {attribute}='{address}'{after}", attribute) == expected
  }
}

test "only an SVG's address can name an id in place of a file" {
  (before, attribute, after) = each(places_for_files())
  outcome = written_or_refused("{before} {attribute}='#root'{after}", attribute)
  expect if before.starts_with("<svg>") {
    outcome == "#root"
  } else {
    outcome.starts_with("refused")
  }
}

test "other addresses are neither checked nor rewritten" {
  (before, attribute, after) = each(
    ("<img", "srcset", ">"),
    ("<img", "poster", ">"),
    ("<object", "data", "></object>"),
    ("<my-chart", "src", "></my-chart>"),
    ("<use", "href", "></use>"),
    ("<math><image", "href", "/></math>"),
    ("<svg><feImage", "href", "/></svg>"),
  )

  expect written_or_refused("{before} {attribute}='a%2Fgone'{after}", attribute) == "a%2Fgone"
}
