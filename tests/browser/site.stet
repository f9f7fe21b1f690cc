// Prints the files of a second run as JSON, for visit.js. Since the first run, entries have moved,
// been renamed and been removed, both on a page that remains and on pages that are gone.

import json
import markup
import pagesets { Options, Record, Section }

fn entry(id: Str, former_ids: List<Text> = []) -> Section {
  Section { id, title: "The {id}", former_ids }
}

// This is too large to share a page with the root, and holds an element that has a link in it, and
// a top-level heading of its own.
fn chapter(id: Str, children: List<Section> = []) -> Section {
  body: Html = "<p id='{id} note'>{".".repeat(200)}<a href='#root'>Top</a></p>"
  examples: Html = "<h1 id='{id}.examples'>Examples</h1><div><h1 id='{id}.more'>More</h1></div>"
  Section { ..entry(id), body: [body, examples], children, is_indivisible: true }
}

fn main() {
  entries = [entry("stays"), entry("größe <T>"), entry("old name"), entry("removed")]
  chapters = [
    chapter("guide", [entry("tip")]),
    chapter("merged", [entry("kept"), entry("lost")]),
    chapter("dropped", [entry("saved")]),
  ]

  options = Options { page_size: 200 }
  first =
    pagesets.build(Section { ..entry("root"), children: entries[..] + chapters }, Record(), options)

  guide = chapter("guide", [entry("größe <T>"), entry("merged"), entry("kept"), entry("saved")])
  children = [entry("stays"), entry("new name", ["old name"]), guide]
  second = pagesets.build(Section { ..entry("root"), children }, first.record, options)
  Console.print(json.encode(Map.of(second.files, file => (file.path, file.contents))))
}
