// Keeps track of the names that a block defines, and of those that it refers to.
//
// An element is *inert* if it's in a `<template>` or a `<noscript>`, and so may not be in the page.

// A reference names either an element's id or a picture's map. One never stands in for the other,
// so a block has a namespace for each.
pub type Kind = id | map

// - `defined` has the names of the block's elements, apart from the `inert` ones.
// - `needed` has the names that it refers to, which have to be defined on the same page.
pub data Namespace { defined: List<Text> = [], inert: List<Text> = [], needed: List<Text> = [] }

// Fills a namespace as a block is read.
pub type Collector { found: Namespace, inert_needs: List<Text> }

pub fn Collector.new() -> Collector { Collector { found: Namespace {}, inert_needs: [] } }

pub fn Collector.define(edit self, take name: Text, is_inert: Bool) {
  if is_inert { @found.inert.push(name) } else { @found.defined.push(name) }
}

pub fn Collector.need(edit self, take name: Text, is_inert: Bool) {
  if is_inert { @inert_needs.push(name) } else { @found.needed.push(name) }
}

// A template that defines a name itself means that one, though the tree may use the name elsewhere.
pub fn Collector.finish(take self) -> Namespace {
  var found = take @found
  if not @inert_needs.is_empty() {
    own = Set.of(found.inert)
    found.needed.append(@inert_needs.filter(name => not own.has(name)))
  }

  found
}
