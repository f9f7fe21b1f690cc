// Why a tree can't be turned into pages.

// `section` is the id of the section whose body has the problem.
pub type Problem =
  | empty_id(title: Text)
  | duplicate_id(id: Text)
  | broken_link(section: Text, target: Text)
  | dead_address(section: Text, address: Text)
  | parted_reference(section: Text, id: Text)
  | unknown_file(section: Text, path: Text)
  | unbalanced_tag(section: Text, name: Text)
  | misplaced_tag(section: Text, name: Text)
  | unfinished_markup(section: Text)
  | base_tag(section: Text)
  | own_navigation(section: Text, marker: Text)
  | asset_clash(path: Text)
  | asset_outside(path: Text)

pub Problem is Shown {
  fn text(self) -> Text {
    match self {
      :empty_id(title) => "the section titled `{title}` has an empty id"
      :duplicate_id(id) => "the id `{id}` is used more than once"
      :broken_link(section, target) => "`{section}` links to `#{target}`, but nothing has that id"
      :dead_address(section, address) => "`{section}` links to `{address}`, "
        + "which escaping puts in place of an address that it rejects"
      :parted_reference(section, id) =>
        "`{section}` refers to the id `{id}`, which is on another page, "
          + "but one block or one indivisible section would keep them together"
      :unknown_file(section, path) => "`{section}` links to `{path}`, which isn't a #id or an asset"
      :unbalanced_tag(section, name) => "`{section}` has a block with an unbalanced <{name}>"
      :misplaced_tag(section, name) => "`{section}` has a <{name}> where a browser may drop it"
      :unfinished_markup(section) => "`{section}` has a block that ends inside a tag or comment"
      :base_tag(section) => "`{section}` has a <base>, which would break its page's links"
      :own_navigation(section, marker) =>
        "`{section}` has a tag with `{marker}`, which would compete with its page's navigation"
      :asset_clash(path) => "the asset `{path}` has the name of one of the page set's own files"
      :asset_outside(path) => "the asset `{path}` isn't a path inside the pages' folder"
    }
  }
}

// Every problem that was found, so that they can be mended together. Parted references are looked
// for only once there's no other problem.
pub data Refused { problems: List<Problem> }

pub Refused is Shown {
  fn text(self) -> Text { @problems.map(problem => "{problem}").join("; ") }
}
