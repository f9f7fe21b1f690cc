// Checks where random trees are split, and that the links, next links and breadcrumbs are right
// wherever that is.

import pagesets { Options, Section }
import random
import ./support/publishing { publish }
import ./support/rules { expect_rules }
import ./support/trees { label_of }

test "the rules hold for any tree and any page size" (seed: u64) {
  var rng = random.new(seed)
  var entries = trees.random_entries(edit rng)
  if each(false, true) { trees.revise_marks(edit entries, edit rng) }
  root = trees.tree_of(entries, edit rng)
  page_size = each(0, 300, 800, 2_000, 1_000_000)
  expect_rules(root, page_size, publish(root, Options { page_size }))
}

test "the rules hold for a section with nothing in it" {
  root = Section { id: "only", title: label_of("only") }
  expect_rules(root, 0, publish(root, Options { page_size: 0 }))
}
