// Checks that every address that was published still leads to its entry, or says that it was
// removed. renames.tests has more on entries whose ids change.

import pagesets { Options, Record }
import random { Rng }
import ./support/meanings { Meaning }
import ./support/publishing { one_each, publish }
import ./support/rules { expect_rules }
import ./support/sections { flat }
import ./support/trees { Entry, label_of }

test "an entry that gets its own page is forwarded from its old anchor" {
  first = publish(flat(["a"]))
  page = publish(flat(["a"]), one_each, first.record).contents("index.html")
  expect page.contains(`<p class="pagesets-forward" id="a">Moved: <a href="a.html#a">The a</a></p>`)
  expect page.contains(`<script src="pagesets.js" defer></script>`)
}

test "a page that's merged into another is replaced by one that forwards" {
  first = publish(flat(["a"]), one_each)
  page = publish(flat(["a"]), Options {}, first.record).contents("a.html")
  expect page.contains(`pagesets-fallback">Moved: <a href="index.html#a">The a</a></p>`)
  expect page.contains(`<script src="pagesets.js" defer></script>`)
}

test "a removed entry's address says so" {
  first = publish(flat(["<a>"]), one_each)
  page = publish(flat([]), Options {}, first.record).contents("a.html")
  expect page.contains(`id="~3ca~3e">Removed: &lt;a&gt;</p>`)
  expect page.contains(`pagesets-fallback">Removed: &lt;a&gt;</p>`)
}

fn own_classes_in(text: Str) -> Set<Text> {
  Set.of(
    text.split_in(ascii_set(" .\"[:"))
      .filter(word => word.starts_with("pagesets-"))
      .map(word => "{word}")
  )
}

// test/forwarding.sh runs them too, where node is installed.
test "the script and the style sheet name the classes that notices have" {
  set = publish(flat([]), Options {}, publish(flat(["a"]), one_each).record)
  classes = own_classes_in(set.contents("a.html"))
  expect classes == Set.of(["pagesets-forward", "pagesets-fallback"])
  expect own_classes_in(set.contents(each("pagesets.js", "pagesets.css"))) == classes
}

// Gives an entry an id that's free, and makes the addresses of its old id stand for the new one.
fn rename_one(edit entries: List<Entry>, edit published: Map<Text, Meaning>, edit rng: Rng) {
  for edit entry in entries { entry.former_ids.clear() }
  id = trees.ids[rng.below(trees.ids.size)]
  if entries.any(entry => entry.id == id) { return }

  edit chosen = entries[rng.below(entries.size)]
  chosen.former_ids = [chosen.id]
  for _, edit meaning in published { meaning.follow_rename(chosen.id, id) }
  chosen.id = id
}

test "every address that was ever published leads to its entry, or says it's removed" (seed: u64) {
  set_time_limit(120s)
  var rng = random.new(seed)
  var entries = trees.random_entries(edit rng), record = Record()
  var published = Map<Text, Meaning>()
  (may_keep_pages, has_marks) = (each(false, true), each(false, true))
  for _ in 0..6 {
    if has_marks { trees.revise_marks(edit entries, edit rng) }
    root = trees.tree_of(entries, edit rng)
    options = Options {
      page_size: [0, 300, 800, 900, 2_000, 1_000_000][rng.below(6)],
      keep_pages: may_keep_pages and rng.below(4) > 0,
    }

    set = publish(root, options, record)
    expect_rules(root, options.page_size, set)

    site = set.site()
    current = trees.all_ids(entries)
    for href, meaning in published {
      if options.keep_pages and site.pages.get(href) is some(page) and not page.is_retired {
        // With no anchor, a kept page has its section, but others may have come before it.
        expect page.content.has(label_of(meaning.id))
      } else {
        expect site.visit(href) == meaning.label(current)
      }
    }

    for id, location in set.locations {
      _ = published.get_or_insert(location.href(), Meaning { id })

      // A section's own page is also found with no anchor. The other pages aren't any one entry's.
      is_own_page = site.pages[location.path].title == "{label_of(id)} · {root.title}"

      // A kept page may be left with one section, and still have a name that was made for a part.
      may_be_kept = options.keep_pages and record.has_page(location.path)
      if is_own_page and not may_be_kept {
        _ = published.get_or_insert(location.path, Meaning { id })
      }
    }

    // Building the same tree again changes nothing.
    record = Record.decode(set.record.encode())
    again = publish(root, options, record)
    expect again.files == set.files and again.record.encode() == record.encode()

    trees.revise(edit entries, edit rng)
    rename_one(edit entries, edit published, edit rng)
  }
}
