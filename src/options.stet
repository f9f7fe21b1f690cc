// What the caller can choose.

// - `page_size` is the preferred size of a page, in bytes of titles and blocks.
// - `assets` are the paths of files that you put in the pages' folder yourself. Links and
//   pictures can name them, and pages don't take their names.
// - `style` is CSS to add to the package's own.
// - `keep_pages` keeps entries on the pages that they had in the last run, where that's possible,
//   and doesn't pack the pages afresh.
pub data Options {
  page_size: Size = 32_000,
  assets: List<Text> = [],
  style: Text = "",
  words: Words = Words {},
  keep_pages: Bool = false,
}

// The words that the package adds to your pages, and the language that the pages are in.
pub data Words {
  language: Text = "en",
  breadcrumbs: Text = "Breadcrumbs",
  contents: Text = "Contents",
  previous: Text = "Previous",
  next: Text = "Next",
  moved: Text = "Moved",
  removed: Text = "Removed",
}
