// Turns one tree of titled sections into a set of linked HTML pages.
//
// Write the content as if it were one long page, with links such as `<a href="#List.push">`.
// `build` splits it into pages and points each link at the right one. It reads and writes no files.

pub module

import ./src/cores
import ./src/folder
import ./src/forwarding
import ./src/history
import ./src/layout
import ./src/naming
import ./src/options
import ./src/outline
import ./src/parting
import ./src/paths
import ./src/problems
import ./src/rendering
import ./src/rules
import ./src/tree

pub type Section = outline.Section
pub type Options = options.Options
pub type Words = options.Words
pub type File = folder.File
pub type Location = layout.Location
pub type Move = forwarding.Move
pub type Record = history.Record
pub type Problem = problems.Problem
pub type Refused = problems.Refused

// - `files` has the pages in reading order, from index.html. Then come the pages that only forward
//   visitors, a style sheet and a script.
// - `locations` says where each id is, for a search index or another site's links.
// - `record` is to be saved, and passed to the next run.
// - `moves` has each id of the last run that has moved or was removed, in that run's reading order.
pub data PageSet {
  files: List<File>,
  locations: Map<Text, Location>,
  record: Record,
  moves: List<Move>,
}

// `previous` is the record that the last run returned, or `Record()` if there hasn't been one.
pub fn build(root: Section, previous: Record, options: Options = Options {}) -> PageSet
    fails Refused {
  claim if succeeds { have_distinct_paths(result.files) }

  // No file takes the place of an asset.
  claim if succeeds {
    every asset in options.assets {
      paths.name_taken_by(asset) is some(name) and every file in result.files { file.path != name }
    }
  }

  // Each section, element and link in the tree has a location, which is in one of the files.
  claim if succeeds {
    every section in tree.sections_of(root) { rules.is_located(section, result.locations) }
  }

  claim if succeeds {
    every id, location in result.locations {
      location.anchor == naming.anchor_of(id)
        and any file in result.files { file.path == location.path }
    }
  }

  claim if succeeds {
    every section in tree.sections_of(root) {
      rules.is_headed(section, result.files, result.locations)
    }
  }

  claim if succeeds {
    every section in tree.sections_of(root) {
      if section.is_indivisible { rules.is_on_one_page(section, result.locations) }
    }
  }

  // Each file that a block links to or loads, within the pages' folder, is one of the assets.
  claim if succeeds {
    every section in tree.sections_of(root) { rules.names_only_assets(section, options.assets) }
  }

  // The first files are a chain of next links, and every location is in one of them. The rest only
  // forward, apart from the style sheet and the script.
  claim if succeeds {
    any count in 1..=result.files.size - 2 {
      rules.are_the_pages(result.files[..count], result.locations)
        and every i in count..result.files.size - 2 {
          rules.is_retired(result.files[i], result.locations, result.record, options.words)
        }
    }
  }

  // The record has every address of this run and of those before it.
  claim if succeeds { result.record.keeps_addresses_of(previous) }
  claim if succeeds {
    every id, location in result.locations { result.record.has_address(location.path, id) }
  }

  // Each of those addresses still leads to its entry, under its new id if it was renamed.
  claim if succeeds {
    rules.answer_every_address(result.files, result.locations, result.record, options.words)
  }

  claim if succeeds {
    every section in tree.sections_of(root) {
      every former in section.former_ids { result.record.new_id_of(former) == section.id.bytes }
    }
  }

  // The moves are exactly the ids of the last run that aren't where they were, and the record
  // gives the next run exactly this one's addresses to compare with.
  claim if succeeds {
    rules.are_the_moves(result.moves, previous, result.locations, result.record)
  }

  claim if succeeds { rules.has_as_last_run(result.record, result.locations) }

  reserved = names_taken_by(options.assets, previous)
  assets = Set.of(options.assets.filter_map(asset => paths.normalized(asset)))
  content = outline.outline_of(root, assets)
  kept = if options.keep_pages { cores.kept_from(content, previous) } else { cores.Kept {} }
  laid_out = layout.lay_out(content, options.page_size, reserved, previous, kept)
  parted = parting.parted_references(laid_out)
  if not parted.is_empty() { fail Refused { problems: parted } }

  published = laid_out.published()
  record = history.record_after(previous, published, laid_out.outline.renamed)
  prove every name: Text {
    if record.has_page(name) {
      previous.has_page(name) or any page in laid_out.pages { page.name == name }
    }
  }

  locations = laid_out.locations()
  prove every id, location in locations {
    record.has_address(location.path, id) and record.new_id_of(id) is none
  } by {
    spec number = laid_out.page_numbers[laid_out.outline.positions[id]]
    prove published[number].0 == location.path and published[number].1.ids.has(id)
  }

  proof rules.last_run_is_recorded(laid_out, published, locations, record)
  files = folder.files_of(laid_out, record, options)
  proof rules.sections_are_located(root, laid_out, locations)
  proof rules.sections_are_headed(root, laid_out, locations, files)
  proof rules.indivisible_sections_are_whole(root, laid_out, locations)
  proof rules.files_are_assets(root, laid_out, options.assets)
  proof rules.addresses_are_answered(laid_out, locations, files, record, options.words)
  prove rules.are_the_pages(files[..laid_out.pages.size], locations)
  prove every section in tree.sections_of(root) {
    every former in section.former_ids { laid_out.outline.renamed.get(former) == section.id }
  }

  prove every i, file in files {
    is_own_file(file.path, previous) or not reserved.has(file.path)
  } by {
    cases i < laid_out.pages.size
    prove if laid_out.pages.size <= i < files.size - 2 { record.has_page(file.path) }
  }

  moves = forwarding.moves_since(previous, laid_out, record)
  proof rules.moves_are_listed(moves, previous, laid_out, locations, record)
  PageSet { files, locations, record, moves }
}

pub spec fn have_distinct_paths(files: [File]) -> Bool { folder.have_distinct_paths(files) }

// Returns the names that the assets leave no room for a page to have.
fn names_taken_by(assets: [Text], previous: Record) -> Set<Text> fails Refused {
  claim if succeeds {
    every asset in assets {
      paths.name_taken_by(asset) is some(name)
        and result.has(name)
        and not is_own_file(name, previous)
    }
  }

  var names = Set<Text>(), refusals = List<Problem>()
  for at, asset in assets {
    invariant if refusals.is_empty() {
      every earlier in assets[..at] {
        paths.name_taken_by(earlier) is some(name)
          and names.has(name)
          and not is_own_file(name, previous)
      }
    }

    match paths.name_taken_by(asset) {
      none => refusals.push(:asset_outside(asset))
      some(name) if is_own_file(name, previous) => refusals.push(:asset_clash(asset))
      some(name) => names.add(name)
    }
  }

  if not refusals.is_empty() { fail Refused { problems: refusals } }
  names
}

// Whether the package has to write a file at `path`, whatever the tree is.
fn is_own_file(path: Str, previous: Record) -> Bool {
  path == naming.index_name
    or path == rendering.style_path
    or path == rendering.script_path
    or previous.has_page(path)
}
