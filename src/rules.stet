// The terms that `build`'s claims are stated in. They speak only of the tree that was given and of
// what's returned. Nothing here is built.

part proofs/rules

import ./folder { File }
import ./layout { Layout, Location }
import ./naming
import ./outline { Section }
import ./splitting
import ./tree { Row }
import ./wording { includes }

// Whether the section has a location, and so does each id that its blocks have or link to.
pub spec fn is_located(section: Section, locations: Map<Text, Location>) -> Bool {
  locations.has(section.id) and every number in 0..section.body.size {
    if outline.read_block_of(section, number) returns found {
      (every id in found.0.ids { locations.has(id) })
        and every target in found.0.targets { locations.has(target) }
    }
  }
}

// Whether every section and element in `whole`, at any depth, is on the page that it begins on.
pub spec fn is_on_one_page(whole: Section, locations: Map<Text, Location>) -> Bool {
  locations.get(whole.id) is some(first)
    and every section in tree.sections_of(whole) { is_on_page(section, first.path, locations) }
}

pub spec fn is_on_page(section: Section, path: Str, locations: Map<Text, Location>) -> Bool {
  locations.get(section.id)?.path == path and every number in 0..section.body.size {
    if outline.read_block_of(section, number) returns found {
      every id in found.0.ids { locations.get(id)?.path == path }
    }
  }
}

// Whether the file that the section is located in has its heading, with its anchor.
pub spec fn is_headed(section: Section, files: [File], locations: Map<Text, Location>) -> Bool {
  any file in files {
    locations.get(section.id)?.path == file.path
      and includes(file.contents, wording.heading(section.id, section.title))
  }
}

// Whether these begin at index.html, each links to the next and back, and they hold every location.
pub spec fn are_the_pages(files: [File], locations: Map<Text, Location>) -> Bool {
  files.first()?.path == "index.html"
    and (every i in 1..files.size {
      includes(files[i - 1].contents, wording.next_link(files[i].path))
        and includes(files[i].contents, wording.previous_link(files[i - 1].path))
    })
    and every _, location in locations {
      any file in files { file.path == location.path }
    }
}
