// What the caller can choose.

// - `page_size` is the preferred size of a page, in bytes of titles and blocks.
// - `assets` are the paths of files that you put in the pages' folder yourself. Links and
//   pictures can name them, and pages don't take their names.
// - `style` is CSS to add to the package's own.
pub data Options {
  page_size: Size = 32_000,
  assets: List<Text> = [],
  style: Text = "",
  words: Words = Words {},
}

// The words that the package adds to your pages, and the language that the pages are in.
pub data Words {
  language: Text = "en",
  breadcrumbs: Text = "Breadcrumbs",
  contents: Text = "Contents",
  previous: Text = "Previous",
  next: Text = "Next",
  moved: Text = "Moved",
  removed: Text = "Removed",
}
