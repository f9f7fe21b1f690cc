// Adds references and maps to a tree, and says what it should be refused for if they're parted.

import markup
import pagesets { Problem, Section }

// The message for one parted reference.
pub fn cut_off(section: Str, id: Str) -> Text {
  "`{section}` refers to the id `{id}`, which is on another page, "
    + "but one block or one indivisible section would keep them together"
}

// A block that's added to a section. It has the id `own`, so that its page can be looked up.
pub data Addition { section: Text, own: Text, target: Text, source: Text, is_reference: Bool }

pub fn with_additions(section: Section, additions: [Addition]) -> Section {
  added = additions
    .filter(addition => addition.section == section.id)
    .map(addition => markup.any_html("<i id='{addition.own}'></i>{addition.source}"))

  children = section.children.map(child => with_additions(child, additions))
  Section { ..section, body: section.body + added, children }
}

// Text of the same size is split in the same places.
pub fn blanks_for(additions: [Addition]) -> List<Addition> {
  additions.map(addition => Addition { ..addition, source: ".".repeat(addition.source.size) })
}

pub fn messages_of(problems: [Problem]) -> List<Text> {
  problems.map(problem => "{problem}".cut_text(", which is on another page").0 + "").sorted()
}

pub fn messages_for(parted: [Addition]) -> List<Text> {
  parted.map(addition => "`{addition.section}` refers to the id `{addition.target}`").sorted()
}
