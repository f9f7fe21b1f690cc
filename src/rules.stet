// The terms that `build`'s claims are stated in. They speak only of the tree that was given and of
// what's returned. Nothing here is built.

part proofs/rules

import ./folder { File }
import ./forwarding { Move }
import ./history { Address, Published, Record }
import ./layout { Layout, Location }
import ./naming { PageName }
import ./options { Words }
import ./outline { Section }
import ./paths
import ./renames
import ./splitting
import ./tree { Row }
import ./wording { includes }

// Whether the section has a location, and so does each id that its blocks have or link to.
pub spec fn is_located(section: Section, locations: Map<Text, Location>) -> Bool {
  locations.has(section.id) and every number in 0..section.body.size {
    if outline.read_block_of(section, number) returns found {
      (every id in found.0.ids.defined { locations.has(id) })
        and every target in found.0.links.targets {
          locations.has(target.decoded) or locations.has(target.written)
        }
    }
  }
}

pub spec fn names_only_assets(section: Section, assets: [Text]) -> Bool {
  every number in 0..section.body.size {
    if outline.read_block_of(section, number) returns found {
      every path in found.0.links.files { is_one_of_the_assets(path, assets) }
    }
  }
}

pub spec fn is_one_of_the_assets(path: Str, assets: [Text]) -> Bool {
  paths.normalized(path) returns _
    and paths.normalized(path) is some(normal)
    and any asset in assets {
      paths.normalized(asset) returns _ and paths.normalized(asset) == normal
    }
}

// Whether every section and element in `whole`, at any depth, is on the page that it begins on.
pub spec fn is_on_one_page(whole: Section, locations: Map<Text, Location>) -> Bool {
  locations.get(whole.id) is some(first)
    and every section in tree.sections_of(whole) { is_on_page(section, first.path, locations) }
}

pub spec fn is_on_page(section: Section, path: Str, locations: Map<Text, Location>) -> Bool {
  locations.get(section.id)?.path == path and every number in 0..section.body.size {
    if outline.read_block_of(section, number) returns found {
      every id in found.0.ids.defined { locations.get(id)?.path == path }
    }
  }
}

// Whether the file that the section is located in has its heading, with its anchor.
pub spec fn is_headed(section: Section, files: [File], locations: Map<Text, Location>) -> Bool {
  any file in files {
    locations.get(section.id)?.path == file.path
      and includes(file.contents, wording.heading(section.id, section.title))
  }
}

// Whether these begin at index.html, each links to the next and back, and they hold every location.
pub spec fn are_the_pages(files: [File], locations: Map<Text, Location>) -> Bool {
  files.first()?.path == "index.html"
    and (every i in 1..files.size {
      includes(files[i - 1].contents, wording.next_link(files[i].path))
        and includes(files[i].contents, wording.previous_link(files[i - 1].path))
    })
    and every _, location in locations {
      any file in files { file.path == location.path }
    }
}

// Whether each page in the record has a file, where each id that has been on it is still located,
// or else has a notice that links to where it is now or says that it was removed.
pub spec fn answer_every_address(
  files: [File],
  locations: Map<Text, Location>,
  record: Record,
  words: Words,
) -> Bool {
  every name, page in record.pages {
    any file in files {
      file.path == name and answers(file, page.ids, locations, record, words)
    }
  }
}

pub spec fn answers(
  file: File,
  ids: [Text],
  locations: Map<Text, Location>,
  record: Record,
  words: Words,
) -> Bool {
  every id in ids {
    locations.get(id)?.path == file.path
      or (includes(
        file.contents,
        wording.notice(id, href_now(id, :anchor_on(file.path), locations, record), words),
      ) and includes(file.contents, wording.script_tag()))
  }
}

// Whether this was once a page, and sends a visitor who has no anchor to the section that it was
// for.
pub spec fn is_retired(
  file: File,
  locations: Map<Text, Location>,
  record: Record,
  words: Words,
) -> Bool {
  naming.is_page_name(file.path)
    and record.pages.get(file.path) is some(page)
    and includes(
      file.contents,
      wording.fallback(
        page.owner,
        href_now(page.owner, :page(file.path), locations, record),
        words,
      ),
    )
    and includes(file.contents, wording.script_tag())
}

// Whether `moves` has each id of the last run that isn't on its page any more, and no other, with
// the address that it had and the one that it's forwarded to.
pub spec fn are_the_moves(
  moves: [Move],
  previous: Record,
  locations: Map<Text, Location>,
  record: Record,
) -> Bool {
  (every page in previous.last_run {
    every id in page.ids {
      locations.get(id)?.path == page.name
        or any move in moves { move.id == id and move.from.path == page.name }
    }
  })
    and every move in moves {
      previous.last_had(move.from.path, move.id)
        and move.from.anchor == naming.anchor_of(move.id)
        and locations.get(move.id)?.path != move.from.path
        and move.href() == href_now(move.id, :anchor_on(move.from.path), locations, record)
    }
}

// Whether the record's last run has each id on the page that it's located on, and nothing else.
pub spec fn has_as_last_run(record: Record, locations: Map<Text, Location>) -> Bool {
  (every id, location in locations { record.last_had(location.path, id) })
    and every page in record.last_run {
      every id in page.ids { locations.get(id)?.path == page.name }
    }
}

// An id that's in use means the entry that has it now. Any other may have been renamed. If that
// leads nowhere, the address may be one that a renamed section lost when its former id was reused.
pub spec fn href_now(
  id: Str,
  address: Address,
  locations: Map<Text, Location>,
  record: Record,
) -> [u8]? {
  displaced = (record.displaced.get(id) else []).last_where(
    own => own.addresses.has(address) and locations.has(own.new_id)
  )
  location = try (locations.get(id)
    else locations.get(record.renamed.get(id) else id)
    else locations.get((try displaced).new_id))
  location.path.bytes + "#" + location.anchor.bytes
}

// No address of a renamed section says "Removed" while that section exists.
pub proof fn renames_lead_on(
  former: Text,
  address: Address,
  id: Text,
  locations: Map<Text, Location>,
  record: Record,
) {
  require renames.has_rename(record, former, address, id), locations.has(id)
  claim href_now(former, address, locations, record) is not none
}
