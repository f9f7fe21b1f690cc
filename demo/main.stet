// Writes a small reference manual to a folder, with its location record beside the pages.
//
//     demo FOLDER [PAGE_SIZE]
//
// Run it again with another page size, and the first run's addresses still work.

import io
import markup
import pagesets { Options, Record, Section }

fn entry(id: Str, signature: Str, summary: Html) -> Section {
  Section { id, title: id, body: ["<pre>{signature}</pre><p>{summary}</p>"] }
}

fn manual() -> Section {
  // The steps make no sense apart, so they share a page however small the pages are.
  tutorial = Section {
    id: "tutorial",
    title: "Your first list",
    is_indivisible: true,
    body: [
      "<p>Start with an empty <a href='#List'>list</a>.</p>",
      "<p>Add a few items with <a href='#List.push'>push</a>.</p>",
      "<p>Take them out again, last first, with <a href='#List.pop'>pop</a>.</p>",
    ],
  }

  list = Section {
    id: "List",
    title: "List<T>",
    body: ["<p>Items in order. To look things up by key, use a <a href='#Map'>map</a>.</p>"],
    children: [
      entry("List.get", "get(index: Int) -> T?", "Returns the item at an index, counting from 0."),
      entry("List.pop", "pop() -> T?", "Undoes a <a href='#List.push'>push</a>."),
      entry("List.push", "push(item: T)", "Adds an item at the end."),
      entry("List.reverse", "reverse()", "Puts the last item first."),
      entry(
        "List.sort",
        "sort()",
        "Sorts the items. <span id='stable'>Ties keep their order.</span>",
      ),
    ],
  }

  map = Section {
    id: "Map",
    title: "Map<K, V>",
    body: ["<p>Values that are found by their keys.</p>"],
    children: [
      entry("Map.get", "get(key: K) -> V?", "Is like <a href='#List.get'>List.get</a>, by key."),
      entry("Map.sort", "sort()", "Sorts the entries by value, <a href='#stable'>stably</a>."),
    ],
  }

  Section {
    id: "collections",
    title: "Collections",
    body: ["<p>If you're new here, read <a href='#tutorial'>the tutorial</a>.</p>"],
    children: [tutorial, list, map],
  }
}

fn publish(folder: Path, page_size: Size) {
  record_path: Path = "{folder}/locations.json"
  previous = if io.exists(record_path) { Record.decode(io.read(record_path)) } else { Record() }
  set = pagesets.build(manual(), previous, Options { page_size })

  // The record goes first, so that no page is ever published without being in it.
  io.make_folders(folder)
  io.save(record_path, set.record.encode())
  for file in set.files { io.save("{folder}/{file.path}", file.contents) }
  Console.print(
    "Wrote {set.files.size} files. List.sort is at {set.locations["List.sort"].href()}."
  )
}

fn main() -> u8 {
  match Env.args() {
    [folder] => publish("{folder}", 300)
    [folder, size] if size.to_int() is some(number) and Size.of(number) is some(page_size) =>
      publish("{folder}", page_size)
    else => return io.report(2, "usage: demo FOLDER [PAGE_SIZE]")
  }

  0
}
