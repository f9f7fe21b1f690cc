// Works out which entry an old address should lead to, from the renames since it was published.

import ./trees { label_of }

// The id that an address was published for, and today's id of each section that has been renamed
// from that since.
pub data Meaning { id: Text, heirs: List<Text> = [] }

pub fn Meaning.follow_rename(edit self, former: Str, id: Str) {
  for edit heir in @heirs {
    if heir == former { heir = id }
  }

  if @id == former { @heirs.push(id) }
}

// Returns the text that the address should lead to, when the tree has the ids in `current`.
pub fn Meaning.label(self, current: [Text]) -> Text? {
  candidates = @heirs + [@id]
  label_of(try candidates.last_where(id => current.has(id)))
}
