// Gathers the files that go in the pages' folder.

import ./forwarding
import ./history { Record }
import ./layout { Layout }
import ./naming
import ./options { Options }
import ./rendering

// All the files go in one folder, so a path is just a name.
pub data File { path: Text, contents: Text }

pub fn files_of(laid_out: Layout, record: Record, options: Options) -> List<File> {
  claim have_distinct_paths(result)
  claim begin_with_pages(result, laid_out)

  var files = List<File>()
  for number, page in laid_out.pages {
    invariant files.size == number
      and every i in 0..number { files[i].path == laid_out.pages[i].name }

    forwards = forwarding.forwards_from(page.name, laid_out, record)
    contents = rendering.page_html(laid_out, number, forwards, options.words)
    files.push(File { path: page.name, contents })
  }

  retired = forwarding.retired_pages(laid_out, record)
  for number, page in retired {
    invariant files.size == laid_out.pages.size + number
    invariant every i, current in laid_out.pages { files[i].path == current.name }
    invariant every i in laid_out.pages.size..files.size {
      files[i].path == retired[i - laid_out.pages.size].name
    }

    forwards = forwarding.forwards_from(page.name, laid_out, record)
    contents = rendering.retired_html(laid_out, forwards, page.fallback, options.words)
    files.push(File { path: page.name, contents })
  }

  prove every file in files { naming.is_page_name(file.path) }
  prove every file in files { file.path.lower_ascii() == file.path }
  prove have_distinct_paths(files)
  files.push(File { path: rendering.style_path, contents: rendering.style + options.style })
  files.push(File { path: rendering.script_path, contents: rendering.script })
  files
}

pub spec fn have_distinct_paths(files: [File]) -> Bool {
  every i in 0..files.size {
    every j in 0..i { files[i].path.lower_ascii() != files[j].path.lower_ascii() }
  }
}

pub spec fn begin_with_pages(files: [File], laid_out: Layout) -> Bool {
  files.size >= laid_out.pages.size and every number, page in laid_out.pages {
    files[number].path == page.name
      and rendering.links_to_neighbors(files[number].contents, laid_out, number)
      and rendering.has_headings(files[number].contents, laid_out, page.run.start, page.run.end)
  }
}
