// Compares the paths of assets, which can be spelled in many ways.

import unicode

// Returns the one spelling of a path inside the pages' folder, or none if it's the folder itself or
// leads out of it. A final slash is kept, since a link to `a/` doesn't reach a file called `a`.
pub fn normalized(path: Str) -> Text? {
  slashed = path.replace("\\", "/")
  if slashed.starts_with("/") { return none }

  var names = List<Str>(), is_folder = false
  for name in slashed.split('/') {
    is_folder = name is "" | "." | ".."
    if name == ".." { _ = try names.pop() }
    if not is_folder { names.push(name) }
  }

  if names.is_empty() { return none }
  names.join("/") + if is_folder { "/" } else { "" }
}

// Returns the name that an asset takes up among the pages, which is its own or its top folder's.
// Some file systems ignore case beyond ASCII too, and Windows drops dots and spaces from the end.
pub fn name_taken_by(asset: Str) -> Text? {
  path = try normalized(asset)
  var name = unicode.fold_full(path.cut('/').0)
  while name.ends_with(".") or name.ends_with(" ") { _ = name.pop() }
  name
}
