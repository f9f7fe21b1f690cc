// Turns one tree of titled sections into a set of linked HTML pages.
//
// Write the content as if it were one long page, with links such as `<a href="#List.push">`.
// `build` splits it into pages and points each link at the right one. It reads and writes no files.

pub module

import ./src/forwarding
import ./src/history
import ./src/layout
import ./src/naming
import ./src/options
import ./src/outline
import ./src/paths
import ./src/problems
import ./src/rendering
import ./src/rules
import ./src/tree
import ./src/wording { includes }

pub type Section = outline.Section
pub type Options = options.Options
pub type Words = options.Words
pub type Location = layout.Location
pub type Record = history.Record
pub type Problem = problems.Problem
pub type Refused = problems.Refused

// All the files go in one folder, so a path is just a name.
pub data File { path: Text, contents: Text }

// - `files` has the pages in reading order, from index.html. Then come the pages that only forward
//   visitors, a style sheet and a script.
// - `locations` says where each id is, for a search index or another site's links.
// - `record` is to be saved, and passed to the next run.
pub data PageSet { files: List<File>, locations: Map<Text, Location>, record: Record }

// `previous` is the record that the last run returned, or `Record()` if there hasn't been one.
pub fn build(root: Section, previous: Record, options: Options = Options {}) -> PageSet
    fails Refused {
  claim if succeeds { have_distinct_paths(result.files) }

  // Each section, element and link in the tree has a location, which is in one of the files.
  claim if succeeds {
    every section in tree.sections_of(root) { rules.is_located(section, result.locations) }
  }

  claim if succeeds {
    every id, location in result.locations {
      location.anchor == naming.anchor_of(id)
        and any file in result.files { file.path == location.path }
    }
  }

  claim if succeeds {
    every section in tree.sections_of(root) { is_headed(section, result.files, result.locations) }
  }

  claim if succeeds {
    every section in tree.sections_of(root) {
      if section.is_indivisible { rules.is_on_one_page(section, result.locations) }
    }
  }

  // The first files are a chain of next links, and every location is in one of them.
  claim if succeeds {
    any count in 1..=result.files.size { are_the_pages(result.files[..count], result.locations) }
  }

  // The record has every address of this run and of those before it.
  claim if succeeds { result.record.keeps_addresses_of(previous) }
  claim if succeeds {
    every id, location in result.locations { result.record.has_address(location.path, id) }
  }

  reserved = names_taken_by(options.assets, previous)
  assets = Set.of(options.assets.filter_map(asset => paths.normalized(asset)))
  content = outline.outline_of(root, assets)
  laid_out = layout.lay_out(content, options.page_size, reserved, previous)

  published = laid_out.published()
  record = history.record_after(previous, published, laid_out.outline.renamed)
  locations = laid_out.locations()
  prove every id, location in locations { record.has_address(location.path, id) } by {
    spec number = laid_out.page_numbers[laid_out.outline.positions[id]]
    prove published[number].0 == location.path and published[number].1.ids.has(id)
  }

  proof rules.sections_are_located(root, laid_out, locations)
  proof rules.indivisible_sections_are_whole(root, laid_out, locations)
  files = files_of(laid_out, record, options)
  prove are_the_pages(files[..laid_out.pages.size], locations)
  prove every section in tree.sections_of(root) { is_headed(section, files, locations) } by {
    spec position = laid_out.outline.positions[section.id]
    prove identical(laid_out.outline.pieces[position].section, section)
      and laid_out.outline.pieces[position].number == 0
    spec file = files[laid_out.page_numbers[position]]
    prove locations.get(section.id)?.path == file.path
    prove includes(file.contents, wording.heading(section.id, section.title))
  }

  PageSet { files, locations, record }
}

fn files_of(laid_out: layout.Layout, record: Record, options: Options) -> List<File> {
  claim have_distinct_paths(result)
  claim result.size >= laid_out.pages.size + 2
  claim every number, page in laid_out.pages { result[number].path == page.name }
  claim every number, page in laid_out.pages {
    rendering.links_to_neighbors(result[number].contents, laid_out, number)
      and rendering.has_headings(result[number].contents, laid_out, page.run.start, page.run.end)
  }

  var files = List<File>()
  for number, page in laid_out.pages {
    invariant files.size == number
      and every i in 0..number { files[i].path == laid_out.pages[i].name }

    forwards = forwarding.forwards_from(page.name, laid_out, record)
    contents = rendering.page_html(laid_out, number, forwards, options.words)
    files.push(File { path: page.name, contents })
  }

  retired = forwarding.retired_pages(laid_out, record)
  for number, page in retired {
    invariant files.size == laid_out.pages.size + number
    invariant every i, current in laid_out.pages { files[i].path == current.name }
    invariant every i in laid_out.pages.size..files.size {
      files[i].path == retired[i - laid_out.pages.size].name
    }

    forwards = forwarding.forwards_from(page.name, laid_out, record)
    contents = rendering.retired_html(laid_out, forwards, page.fallback, options.words)
    files.push(File { path: page.name, contents })
  }

  prove every file in files { naming.is_page_name(file.path) }
  prove every file in files { file.path.lower_ascii() == file.path }
  prove have_distinct_paths(files)
  files.push(File { path: rendering.style_path, contents: rendering.style + options.style })
  files.push(File { path: rendering.script_path, contents: rendering.script })
  files
}

pub spec fn have_distinct_paths(files: [File]) -> Bool {
  every i in 0..files.size {
    every j in 0..i { files[i].path.lower_ascii() != files[j].path.lower_ascii() }
  }
}

// Whether the file that the section is located in has its heading, with its anchor.
pub spec fn is_headed(section: Section, files: [File], locations: Map<Text, Location>) -> Bool {
  any file in files {
    locations.get(section.id)?.path == file.path
      and includes(file.contents, wording.heading(section.id, section.title))
  }
}

// Whether these begin at index.html, each links to the next and back, and they hold every location.
pub spec fn are_the_pages(files: [File], locations: Map<Text, Location>) -> Bool {
  files.first()?.path == "index.html"
    and (every i in 1..files.size {
      includes(files[i - 1].contents, wording.next_link(files[i].path))
        and includes(files[i].contents, wording.previous_link(files[i - 1].path))
    })
    and every _, location in locations {
      any file in files { file.path == location.path }
    }
}

// Returns the names that the assets leave no room for a page to have.
fn names_taken_by(assets: [Text], previous: Record) -> Set<Text> fails Refused {
  var names = Set<Text>(), refusals = List<Problem>()
  for asset in assets {
    match paths.name_taken_by(asset) {
      none => refusals.push(:asset_outside(asset))
      some(name) if is_own_file(name, previous) => refusals.push(:asset_clash(asset))
      some(name) => names.add(name)
    }
  }

  if not refusals.is_empty() { fail Refused { problems: refusals } }
  names
}

// Whether the package has to write a file at `path`, whatever the tree is.
fn is_own_file(path: Str, previous: Record) -> Bool {
  path == layout.first_page
    or path == rendering.style_path
    or path == rendering.script_path
    or previous.has_page(path)
}
