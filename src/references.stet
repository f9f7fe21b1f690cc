// Rewrites an element's id as its anchor, and so too the attributes that name other elements by
// their ids. Links aren't among those, since they need a page as well.

import html { Tag }
import ./naming

pub fn with_anchors(tag: Tag) -> Tag {
  attributes = tag.attributes.map(((name, value)) => (name, anchored_value(tag, name, value)))
  Tag { ..tag, attributes }
}

fn anchored_value(tag: Tag, attribute: Str, value: Str) -> Text {
  if names_one_id(tag.name, attribute) { return naming.anchor_for(value) }
  if lists_ids(tag.name, attribute) {
    if value.words().all(id => naming.anchor_for(id) == id) { return value }
    return value.words().map(id => naming.anchor_for(id)).join(" ")
  }

  is_shape = tag.foreign and tag.name != "a" and attribute is "href" | "xlink:href"
  if is_shape and value.strip_prefix("#") is some(fragment) {
    return "#" + naming.anchor_for(fragment.percent_decode_lenient().utf8_lossy())
  }

  value
}

// On any other element, such as a custom one, an attribute like `list` could hold anything.
fn names_one_id(element: Str, attribute: Str) -> Bool {
  match attribute {
    "id" | "aria-activedescendant" => true
    "for" => element == "label"
    "list" => element == "input"
    "popovertarget" | "commandfor" => element is "button" | "input"
    "form" =>
      element is "button" | "fieldset" | "input" | "object" | "output" | "select" | "textarea"
    else => false
  }
}

fn lists_ids(element: Str, attribute: Str) -> Bool {
  match attribute {
    "for" => element == "output"
    "headers" => element is "td" | "th"
    else => attribute is "itemref" | "aria-controls" | "aria-describedby" | "aria-details"
      | "aria-errormessage" | "aria-flowto" | "aria-labelledby" | "aria-owns"
  }
}
