// Finds the attributes that name other elements by their ids, and rewrites those ids, and an
// element's own, as anchors. Links aren't among those, since they need a page as well.

import html { Tag }
import ./css
import ./namespace { Collector }
import ./naming

// Adds the id that `tag` has, and those that it needs to have on its own page. The `aria-*`
// attributes are left out, since footnotes use them across long documents. In MathML, an `href` is
// a link.
pub fn collect(tag: Tag, is_inert: Bool, is_svg: Bool, edit ids: Collector) {
  if tag.get("id") is some(id) and not id.is_empty() { ids.define(id, is_inert) }
  for (attribute, value) in tag.attributes {
    if attribute is "for" | "list" | "form" | "popovertarget" | "commandfor" {
      if names_one_id(tag.name, attribute) { ids.need(value, is_inert) }
      if lists_ids(tag.name, attribute) {
        for id in value.words() { ids.need(id, is_inert) }
      }
    } else if takes_urls(tag, attribute) {
      for url in css.urls_in(value) {
        if id_at(url.address) is some(id) { ids.need(id, is_inert) }
      }
    } else if is_svg and names_a_shape(tag, attribute) and id_at(value) is some(id) {
      ids.need(id, is_inert)
    }
  }
}

pub fn with_anchors(tag: Tag) -> Tag {
  attributes = tag.attributes.map(((name, value)) => (name, anchored_value(tag, name, value)))
  Tag { ..tag, attributes }
}

fn anchored_value(tag: Tag, attribute: Str, value: Str) -> Text {
  if names_one_id(tag.name, attribute) { return naming.anchor_for(value) }
  if lists_ids(tag.name, attribute) {
    if value.words().all(id => naming.anchor_for(id) == id) { return value }
    return value.words().map(id => naming.anchor_for(id)).join(" ")
  }

  if names_a_shape(tag, attribute) and id_at(value) is some(id) {
    return "#" + naming.anchor_for(id)
  }

  value
}

// Rewrites each `url(#id)` whose id `is_respelled`.
pub fn with_anchored_urls(take tag: Tag, is_respelled: fn(Str) -> Bool) -> Tag {
  for at in 0..tag.attributes.size {
    (name, value) = tag.attributes[at]
    if takes_urls(tag, name) { tag.attributes[at].1 = anchored_urls(value, is_respelled) }
  }

  tag
}

pub fn has_urls(tag: Tag) -> Bool {
  tag.attributes.any(((name, value)) => takes_urls(tag, name) and not css.urls_in(value).is_empty())
}

fn anchored_urls(value: Str, is_respelled: fn(Str) -> Bool) -> Text {
  var out = "", done = 0
  for url in css.urls_in(value) {
    if id_at(url.address) is some(id) and is_respelled(id) {
      out.add(value[done..url.start] + url.spelling_of("#" + naming.anchor_for(id)))
      done = url.end
    }
  }

  out + value[done..]
}

// Returns the id that an address names on its own page, if it begins with #.
fn id_at(address: Str) -> Text? {
  (try address.trim().strip_prefix("#")).percent_decode_lenient().utf8_lossy()
}

fn names_a_shape(tag: Tag, attribute: Str) -> Bool {
  is_foreign(tag) and tag.name != "a" and attribute is "href" | "xlink:href"
}

// A tag's own `foreign` leaves out the outermost <svg>.
fn is_foreign(tag: Tag) -> Bool { tag.foreign or tag.name == "svg" }

fn takes_urls(tag: Tag, attribute: Str) -> Bool {
  match attribute {
    "style" => true
    "fill" | "stroke" | "clip-path" | "mask" | "filter" | "cursor" | "marker" | "marker-start"
      | "marker-mid" | "marker-end" => is_foreign(tag)
    "from" | "to" | "values" => tag.foreign and tag.name is "animate" | "set"
    else => false
  }
}

// On any other element, such as a custom one, an attribute like `list` could hold anything.
fn names_one_id(element: Str, attribute: Str) -> Bool {
  match attribute {
    "id" | "aria-activedescendant" => true
    "for" => element == "label"
    "list" => element == "input"
    "popovertarget" | "commandfor" => element is "button" | "input"
    "form" =>
      element is "button" | "fieldset" | "input" | "object" | "output" | "select" | "textarea"
    else => false
  }
}

fn lists_ids(element: Str, attribute: Str) -> Bool {
  match attribute {
    "for" => element == "output"
    "headers" => element is "td" | "th"
    else => attribute is "itemref" | "aria-controls" | "aria-describedby" | "aria-details"
      | "aria-errormessage" | "aria-flowto" | "aria-labelledby" | "aria-owns"
  }
}
