// Carries what's proved of the flattened tree back to the tree itself.

part of rules

pub proof fn sections_are_located(root: Section, laid_out: Layout, locations: Map<Text, Location>) {
  spec rows = tree.rows_of(root, 0)

  require outline.match_rows(laid_out.outline.pieces, laid_out.outline.shapes, rows)
  require laid_out.has_locations(locations)

  claim every section in tree.sections_of(root) { is_located(section, locations) }
  claim every section in tree.sections_of(root) {
    laid_out.outline.positions.get(section.id) is some(at)
      and identical(laid_out.outline.pieces[at].section, section)
      and laid_out.outline.pieces[at].number == 0
  }

  tree.every_block_has_a_row(rows, 0, rows.size, root)
  prove every section in tree.sections_of(root) { tree.has_row(rows, 0, rows.size, section, 0) }
  prove every section in tree.sections_of(root) { is_located(section, locations) } by {
    section_is_located(section, rows, laid_out, locations)
  }
}

// Without this lemma, the claim about all the sections takes a long search.
proof fn section_is_located(
  section: Section,
  rows: [Row],
  laid_out: Layout,
  locations: Map<Text, Location>,
) {
  require outline.match_rows(laid_out.outline.pieces, laid_out.outline.shapes, rows)
  require laid_out.has_locations(locations)
  require every number in 0..max(1, section.body.size) {
    tree.has_row(rows, 0, rows.size, section, number)
  }

  claim is_located(section, locations)

  prove tree.has_row(rows, 0, rows.size, section, 0)
  prove every number in 0..section.body.size {
    if outline.read_block_of(section, number) returns found {
      any piece in laid_out.outline.pieces { identical(piece.block, found.0) }
    }
  } by {
    prove tree.has_row(rows, 0, rows.size, section, number)
  }
}

pub proof fn files_are_assets(root: Section, laid_out: Layout, assets: [Text]) {
  spec rows = tree.rows_of(root, 0)

  require outline.match_rows(laid_out.outline.pieces, laid_out.outline.shapes, rows)
  require every piece in laid_out.outline.pieces {
    every path in piece.block.links.files { is_one_of_the_assets(path, assets) }
  }

  claim every section in tree.sections_of(root) { names_only_assets(section, assets) }

  tree.every_block_has_a_row(rows, 0, rows.size, root)
}

pub proof fn sections_are_headed(
  root: Section,
  laid_out: Layout,
  locations: Map<Text, Location>,
  files: [File],
) {
  require outline.match_rows(
    laid_out.outline.pieces,
    laid_out.outline.shapes,
    tree.rows_of(root, 0),
  )
  require laid_out.has_locations(locations), folder.begin_with_pages(files, laid_out)
  claim every section in tree.sections_of(root) { is_headed(section, files, locations) }

  sections_are_located(root, laid_out, locations)
  prove every section in tree.sections_of(root) { is_headed(section, files, locations) } by {
    spec file = files[laid_out.page_numbers[laid_out.outline.positions[section.id]]]
    prove locations.get(section.id)?.path == file.path
  }
}

pub proof fn indivisible_sections_are_whole(
  root: Section,
  laid_out: Layout,
  locations: Map<Text, Location>,
) {
  spec rows = tree.rows_of(root, 0)

  require outline.match_rows(laid_out.outline.pieces, laid_out.outline.shapes, rows)
  require laid_out.has_locations(locations)

  claim every section in tree.sections_of(root) {
    if section.is_indivisible { is_on_one_page(section, locations) }
  }

  tree.every_section_has_a_span(rows, 0, rows.size, root)
  prove every section in tree.sections_of(root) {
    every start in 0..rows.size {
      every end in start + 1..=rows.size {
        if section.is_indivisible and tree.is_span_of(rows, start, end, section) {
          is_on_one_page(section, locations)
        }
      }
    }
  } by {
    span_is_whole(rows, start, end, section, laid_out, locations)
  }
}

proof fn span_is_whole(
  rows: [Row],
  start: Int,
  end: Int,
  whole: Section,
  laid_out: Layout,
  locations: Map<Text, Location>,
) {
  require outline.match_rows(laid_out.outline.pieces, laid_out.outline.shapes, rows)
  require laid_out.has_locations(locations)
  require whole.is_indivisible, tree.is_span_of(rows, start, end, whole)
  claim is_on_one_page(whole, locations)

  spec shapes = laid_out.outline.shapes
  spec page = laid_out.pages[laid_out.page_numbers[start]]
  tree.begins_with_heading(whole, rows[start].depth)
  prove every at in start..end {
    identical(rows[at], tree.rows_of(whole, rows[start].depth)[at - start])
  }

  prove identical(rows[start].section, whole) and rows[start].number == 0
  prove shapes[start].is_indivisible
  prove every at in start + 1..end { shapes[at].depth > shapes[start].depth }
  prove not splitting.is_cut(shapes, start, page.run)
  prove end <= page.run.end
  prove every at in start..end { laid_out.page_numbers[at] == laid_out.page_numbers[start] }
  prove locations.get(whole.id)?.path == page.name

  tree.every_block_has_a_row(rows, start, end, whole)
  prove every section in tree.sections_of(whole) { is_on_page(section, page.name, locations) } by {
    prove tree.has_row(rows, start, end, section, 0)
    prove every number in 0..section.body.size {
      if outline.read_block_of(section, number) returns found {
        every id in found.0.ids.defined { locations.get(id)?.path == page.name }
      }
    } by {
      prove tree.has_row(rows, start, end, section, number)
      prove every at in start..end {
        if identical(rows[at].section, section) and rows[at].number == number {
          every id in outline.read_block_of(section, number).0.ids.defined {
            locations.get(id)?.path == page.name
          }
        }
      } by {
        prove outline.is_piece_of(laid_out.outline.pieces[at], rows[at])
        prove every id in laid_out.outline.pieces[at].block.ids.defined {
          laid_out.outline.positions.get(id) == at and locations.get(id)?.path == page.name
        }
      }
    }
  }
}

pub proof fn addresses_are_answered(
  laid_out: Layout,
  locations: Map<Text, Location>,
  files: [File],
  record: Record,
  words: Words,
) {
  require laid_out.has_locations(locations), files.size >= laid_out.pages.size + 2
  require every id, _ in locations { record.new_id_of(id) is none }
  require folder.forward_old_addresses(files, laid_out, record, words)
  claim answer_every_address(files, locations, record, words)
  claim every i in laid_out.pages.size..files.size - 2 {
    is_retired(files[i], locations, record, words)
  }

  prove every id: Text {
    every address: Address {
      href_now(id, address, locations, record) == forwarding.href_now(id, address, laid_out, record)
    }
  }
}

// Without this lemma, `build`'s claim about the moves takes a long search.
pub proof fn moves_are_listed(
  moves: [Move],
  previous: Record,
  laid_out: Layout,
  locations: Map<Text, Location>,
  record: Record,
) {
  require laid_out.has_locations(locations)
  require every id, _ in locations { record.new_id_of(id) is none }
  require forwarding.are_moves_since(moves, previous, laid_out, record)
  claim are_the_moves(moves, previous, locations, record)
}

// Without this lemma, `build`'s claim about the record's last run takes a long search.
pub proof fn last_run_is_recorded(
  laid_out: Layout,
  published: [(PageName, Published)],
  locations: Map<Text, Location>,
  record: Record,
) {
  require laid_out.has_locations(locations), identical(published, laid_out.published())
  require record.last_run.size == published.size
  require every at, (name, page) in published {
    record.last_run[at].name == name and record.last_run[at].ids == page.ids
  }

  claim has_as_last_run(record, locations)

  prove every id, location in locations { record.last_had(location.path, id) }
}
