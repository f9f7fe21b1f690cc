// Checks that a block that would break a page is refused. src/blocks.tests has the many forms that
// such a block can take.

import markup
import pagesets { Options, Section }
import random
import ./support/publishing { publish }
import ./support/rules { expect_rules }
import ./support/trees { block_id, label_of }

// Each of these would break a rule if it were written out as it is.
fn hazards(id: Str, target: Str) -> List<Html> {
  label = label_of(id)
  block: Html = "<b class='block' id='{id}'>{label}</b>"
  [
    "<td class='block' id='{id}'>{label}</td>",
    "<form><form class='block' id='{id}'>{label}</form></form>",
    "<select><option>{block}</select>",
    "<body class='block' id='{id}'>{label}</body>",
    "<template>{block}</template>",
    "{block}<a rel='next' href='#{target}'>{label_of(target)}</a>",
    "{block}<a rel='help PREV' href='#{target}'>{label_of(target)}</a>",
    "{block}<a href='gone.html'>Gone</a>",
    "{block}<a href='#gone'>Gone</a>",
    "<p class='pagesets-forward' id='{id}'>{label}</p>",
  ]
}

test "a tree with a block that would break a rule is refused" (seed: u64) {
  var rng = random.new(seed)
  root = trees.tree_of(trees.random_entries(edit rng), edit rng)
  id = block_id("extra", 1)
  harmless = with_linked_block(root, "<b class='block' id='{id}'>{label_of(id)}</b>")
  expect_rules(harmless, 0, publish(harmless, Options { page_size: 0 }))
  for hazard in hazards(id, root.id) { expect publish(with_linked_block(root, hazard)) fails }
}

// Adds a section whose first block links to its second, which is `block`.
fn with_linked_block(root: Section, block: Html) -> Section {
  (first, second) = (block_id("extra", 0), block_id("extra", 1))
  link: Html =
    "<p class='block' id='{first}'>{label_of(first)}<a href='#{second}'>{label_of(second)}</a>"
  extra = Section { id: "extra", title: label_of("extra"), body: [link, block] }
  Section { ..root, children: root.children + [extra] }
}
