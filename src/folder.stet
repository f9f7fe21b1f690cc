// Gathers the files that go in the pages' folder.

import ./forwarding { RetiredPage }
import ./history { Record }
import ./layout { Layout }
import ./naming
import ./options { Options, Words }
import ./parting
import ./rendering
import ./wording { includes }

// All the files go in one folder, so a path is just a name.
pub data File { path: Text, contents: Text }

pub fn files_of(laid_out: Layout, record: Record, options: Options) -> List<File> {
  proved require parting.keeps_together(laid_out, :id) and parting.keeps_together(laid_out, :map)
  claim have_distinct_paths(result)
  claim begin_with_pages(result, laid_out)
  claim result.size >= laid_out.pages.size + 2
  claim forward_old_addresses(result, laid_out, record, options.words)
  claim result[result.size - 2].path == "pagesets.css"
    and result[result.size - 1].path == "pagesets.js"

  var files = List<File>()
  for number in 0..laid_out.pages.size {
    invariant files.size == number
    invariant every i, file in files {
      is_page(file, laid_out, i) and has_old_addresses(file, laid_out, record, options.words)
    }

    files.push(page_file(laid_out, number, record, options.words))
  }

  retired = forwarding.retired_pages(laid_out, record)
  for number, page in retired {
    invariant files.size == laid_out.pages.size + number
    invariant begin_with_pages(files, laid_out)
    invariant every file in files { has_old_addresses(file, laid_out, record, options.words) }
    invariant every i in laid_out.pages.size..files.size {
      files[i].path == retired[i - laid_out.pages.size].name
        and has_fallback(files[i], laid_out, record, options.words)
    }

    files.push(retired_file(page, laid_out, record, options.words))
  }

  prove every i, page in retired { files[laid_out.pages.size + i].path == page.name }
  prove every name, _ in record.pages {
    any file in files { file.path == name }
  }

  prove every file in files { naming.is_page_name(file.path) }
  prove every file in files { file.path.lower_ascii() == file.path }
  prove have_distinct_paths(files)
  files.push(File { path: rendering.style_path, contents: rendering.style + options.style })
  files.push(File { path: rendering.script_path, contents: rendering.script })
  files
}

fn page_file(laid_out: Layout, number: Size, record: Record, words: Words) -> File {
  claim is_page(result, laid_out, number) and has_old_addresses(result, laid_out, record, words)

  path = laid_out.pages[number].name
  forwards = forwarding.forwards_from(path, laid_out, record)
  File { path, contents: rendering.page_html(laid_out, number, forwards, words) }
}

fn retired_file(page: RetiredPage, laid_out: Layout, record: Record, words: Words) -> File {
  claim result.path == page.name and has_old_addresses(result, laid_out, record, words)
  claim includes(result.contents, wording.script_tag())
  claim includes(result.contents, wording.fallback(page.fallback.id, page.fallback.href(), words))

  forwards = forwarding.forwards_from(page.name, laid_out, record)
  File {
    path: page.name,
    contents: rendering.retired_html(laid_out, forwards, page.fallback, words),
  }
}

pub spec fn have_distinct_paths(files: [File]) -> Bool {
  every i in 0..files.size {
    every j in 0..i { files[i].path.lower_ascii() != files[j].path.lower_ascii() }
  }
}

pub spec fn begin_with_pages(files: [File], laid_out: Layout) -> Bool {
  files.size >= laid_out.pages.size
    and every number in 0..laid_out.pages.size { is_page(files[number], laid_out, number) }
}

pub spec fn is_page(file: File, laid_out: Layout, number: Int) -> Bool {
  laid_out.pages.get(number) is some(page)
    and file.path == page.name
    and rendering.links_to_neighbors(file.contents, laid_out, number)
    and rendering.has_headings(file.contents, laid_out, page.run.start, page.run.end)
}

// The last two files aren't pages.
pub spec fn forward_old_addresses(
  files: [File],
  laid_out: Layout,
  record: Record,
  words: Words,
) -> Bool {
  (every name, _ in record.pages {
    any i in 0..files.size - 2 { files[i].path == name }
  })
    and (every i in 0..files.size - 2 { has_old_addresses(files[i], laid_out, record, words) })
    and every i in laid_out.pages.size..files.size - 2 {
      has_fallback(files[i], laid_out, record, words)
    }
}

// Whether each id that has been at this path is still there, or has a notice there.
pub spec fn has_old_addresses(file: File, laid_out: Layout, record: Record, words: Words) -> Bool {
  opaque

  naming.is_page_name(file.path) and every id in record.pages.get(file.path)?.ids else [] {
    forwarding.is_on(file.path, id, laid_out)
      or (includes(
        file.contents,
        wording.notice(id, forwarding.href_now(id, :anchor_on(file.path), laid_out, record), words),
      ) and includes(file.contents, wording.script_tag()))
  }
}

pub spec fn has_fallback(file: File, laid_out: Layout, record: Record, words: Words) -> Bool {
  naming.is_page_name(file.path)
    and record.pages.get(file.path) is some(page)
    and includes(
      file.contents,
      wording.fallback(
        page.owner,
        forwarding.href_now(page.owner, :page(file.path), laid_out, record),
        words,
      ),
    )
    and includes(file.contents, wording.script_tag())
}
