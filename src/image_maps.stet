// Finds the `<map>` that a picture's `usemap` names. Unlike other references, that can be by a name
// as well as by an id, and several maps can have the same name.

import html { Tag }
import html/editing
import ./namespace { Collector }
import ./naming

pub fn is_map(tag: Tag) -> Bool { tag.name == "map" and not tag.foreign }

// Adds the map that `tag` needs if it's a picture, or what a picture can call it if it's a map.
pub fn collect(tag: Tag, is_inert: Bool, edit maps: Collector) {
  if name_used_by(tag) is some(name) { maps.need(name, is_inert) }
  if not is_map(tag) { return }
  for attribute in ["name", "id"] {
    if tag.get(attribute) is some(name) { maps.define(name, is_inert) }
  }
}

// Whether `tag` is a map or names one, and so may have a name to respell.
pub fn has_name(tag: Tag) -> Bool { is_map(tag) or name_used_by(tag) is not none }

// A browser takes all that follows the first #, and neither trims nor decodes it.
fn name_used_by(tag: Tag) -> Str? {
  if tag.foreign or tag.name is not "img" | "input" | "object" { return none }
  name = try (try tag.get("usemap")).cut('#').1
  if name.is_empty() { none } else { name }
}

// Returns which of the maps' `names` have to be written as anchors. Their `ids` always are. So is a
// name that one of these would turn into, or a picture could then find the wrong map.
pub fn names_to_respell(ids: [Text], names: Set<Text>) -> Set<Text> {
  var respelled = Set<Text>()
  for id in ids {
    var name = id
    while names.has(name) and not respelled.has(name) and naming.anchor_for(name) != name {
      respelled.add(name)
      name = naming.anchor_for(name)
    }
  }

  respelled
}

// Rewrites a map's name or a picture's `usemap`, if `is_respelled` is true of it.
pub fn with_anchored_name(take tag: Tag, is_respelled: fn(Str) -> Bool) -> Tag {
  if is_map(tag) and tag.get("name") is some(name) and is_respelled(name) {
    return editing.with_attribute(tag, "name", naming.anchor_for(name))
  }

  if name_used_by(tag) is some(name) and is_respelled(name) {
    return editing.with_attribute(tag, "usemap", "#" + naming.anchor_for(name))
  }

  tag
}
