// Keeps track of renamed sections, and says which id an old address stands for now.
//
// The record has each rename in one of two places:
// - `renamed` takes a former id to its section's latest id. That holds for all of the former id's
//   addresses, so long as nothing else takes the id.
// - When a newcomer does take it, as its id or a former one, the rename is *displaced*. It moves to
//   the end of that id's list in `displaced`, with the addresses that the id has had so far.
//
// An address leads to the last thing that had its id, under any new id that `renamed` gives it. If
// that's gone, it leads to the last displaced section that had the address and still exists. If
// there's none, the entry was removed.
//
// Say that `a` becomes `b`, and a later run has a new `a` on another page. All of `a`'s addresses
// then lead to the newcomer. Once that's removed, those from before it came lead to `b` again, and
// those that only it had say "Removed".
//
// Each `new_ids` here has just the current run's renames, from each former id to its section's id.

import ./history { Address, Displaced, Published, Record }

// Returns the id that one of `id`'s addresses leads to, or none if its entry was removed. `record`
// includes the current run, whose ids are the keys of `positions`.
pub fn id_now(id: Str, address: Address, positions: Map<Text, Size>, record: Record) -> Str? {
  latest = followed(id, record.renamed)
  if positions.has(latest) { return latest }

  earlier = try record.displaced.get(id)
  (try earlier.last_where(own => own.addresses.has(address) and positions.has(own.new_id))).new_id
}

fn followed(id: Str, renames: Map<Text, Text>) -> Str { renames.get(id) else id }

// Returns the record's next `renamed`, which leaves out each former id that's `in_use` again.
pub fn renamed_after(
  previous: Record,
  new_ids: Map<Text, Text>,
  in_use: Set<Text>,
) -> Map<Text, Text> {
  claim every former, id in new_ids { result.get(former) == id }
  claim every former, _ in previous.renamed { result.has(former) or in_use.has(former) }
  claim every former, _ in result { new_ids.has(former) or not in_use.has(former) }

  var renamed = Map<Text, Text>()
  for former, id in previous.renamed {
    if not in_use.has(former) { renamed[former] = followed(id, new_ids) }
  }

  for former, id in new_ids { renamed[former] = id }
  renamed
}

// Returns the record's next `displaced`, given its next `renamed`.
pub fn displaced_after(
  previous: Record,
  new_ids: Map<Text, Text>,
  renamed: Map<Text, Text>,
) -> Map<Text, List<Displaced>> {
  claim carries_on(result, previous.displaced, new_ids)
  claim every former, id in previous.renamed {
    every address: Address {
      if is_address_of(previous, former, address)
          and is_displaced(former, id_after(id, new_ids), renamed) {
        has_displaced(result, former, address, id_after(id, new_ids))
      }
    }
  }

  var displaced = Map<Text, List<Displaced>>()
  for former, earlier in previous.displaced {
    displaced[former] =
      earlier.map(own => Displaced { ..own, new_id: followed(own.new_id, new_ids) })
  }

  additions = newly_displaced(previous, new_ids, renamed)
  addresses = addresses_of(previous, additions.keys())
  for former, new_id in additions {
    invariant every done, id in additions {
      _rest.has(done)
        or (displaced.get(done)?.last() is some(own)
          and own.new_id == id
          and identical(own.addresses, addresses[done]))
    }

    displaced.get_or_insert(former, []).push(Displaced { new_id, addresses: addresses[former] })
  }

  displaced
}

// Returns the previous record's renames that `renamed` no longer has, with their sections' latest
// ids. A section that has gone back to its former id is left out, since it needs no rename.
fn newly_displaced(
  previous: Record,
  new_ids: Map<Text, Text>,
  renamed: Map<Text, Text>,
) -> Map<Text, Text> {
  claim every former, id in previous.renamed {
    if is_displaced(former, id_after(id, new_ids), renamed) {
      result.get(former) == id_after(id, new_ids)
    }
  }

  var found = Map<Text, Text>()
  for former, id in previous.renamed {
    new_id = followed(id, new_ids)
    if renamed.get(former) != new_id and new_id != former { found[former] = new_id }
  }

  found
}

// Returns every address that each of `ids` has had.
fn addresses_of(record: Record, ids: [Text]) -> Map<Text, Set<Address>> {
  claim every id in ids { result.has(id) }
  claim every path, page in record.pages { has_addresses(result, path, page.owner, page.ids) }

  var found = Map.of(ids, id => (id, Set<Address>()))
  for path, page in record.pages {
    invariant every id in ids { found.has(id) }
    invariant every name, own in record.pages {
      _rest.has(name) or has_addresses(found, name, own.owner, own.ids)
    }

    add_addresses(edit found, path, page)
  }

  found
}

// Adds one page's addresses, for just the ids that are in `found`.
fn add_addresses(edit found: Map<Text, Set<Address>>, path: Text, page: Published) {
  claim has_addresses(found, path, page.owner, page.ids)
  claim has_grown(found, old found)

  if edit found.get(page.owner) is some(own) { own.add(:page(path)) }
  for at, id in page.ids {
    invariant has_addresses(found, path, page.owner, page.ids[..at])
    invariant has_grown(found, old found)

    if edit found.get(id) is some(own) { own.add(:anchor_on(path)) }
  }
}

spec fn has_addresses(
  found: Map<Text, Set<Address>>,
  path: Text,
  owner: Text,
  ids: [Text],
) -> Bool {
  (if found.get(owner) is some(own) { own.has(:page(path)) }) and every id in ids {
    if found.get(id) is some(own) { own.has(:anchor_on(path)) }
  }
}

spec fn has_grown(found: Map<Text, Set<Address>>, before: Map<Text, Set<Address>>) -> Bool {
  (every id, _ in found { before.has(id) }) and every id, earlier in before {
    found.get(id) is some(own) and every address in earlier { own.has(address) }
  }
}

// Whether `record` has every rename that `earlier` has, under any new id that its section has been
// given. A section that has gone back to its former id needs none.
pub spec fn are_kept(earlier: Record, record: Record, new_ids: Map<Text, Text>) -> Bool {
  every former: Text {
    every address: Address {
      every id: Text {
        if is_address_of(earlier, former, address) and has_rename(earlier, former, address, id) {
          id_after(id, new_ids) == former
            or has_rename(record, former, address, id_after(id, new_ids))
        }
      }
    }
  }
}

// Whether the section that's now `id` was renamed from `former`, and so has a right to `address`.
pub spec fn has_rename(record: Record, former: Text, address: Address, id: Text) -> Bool {
  record.renamed.get(former) == id or has_displaced(record.displaced, former, address, id)
}

spec fn has_displaced(
  displaced: Map<Text, List<Displaced>>,
  former: Text,
  address: Address,
  id: Text,
) -> Bool {
  displaced.get(former) is some(earlier)
    and any own in earlier { own.new_id == id and own.addresses.has(address) }
}

spec fn is_address_of(record: Record, id: Text, address: Address) -> Bool {
  match address {
    :anchor_on(path) => any name, page in record.pages { name == path and page.ids.has(id) }
    :page(path) => any name, page in record.pages { name == path and page.owner == id }
  }
}

// The id that a section has after this run. The claims don't use `followed`, so that they check it.
spec fn id_after(id: Text, new_ids: Map<Text, Text>) -> Text { new_ids.get(id) else id }

// Whether neither `renamed` nor the id itself leads from `former` to the section that's now `id`.
spec fn is_displaced(former: Text, id: Text, renamed: Map<Text, Text>) -> Bool {
  renamed.get(former) != id and former != id
}

// Whether each list in `displaced` begins with the one in `before`, with `new_ids` applied.
spec fn carries_on(
  displaced: Map<Text, List<Displaced>>,
  before: Map<Text, List<Displaced>>,
  new_ids: Map<Text, Text>,
) -> Bool {
  every former, earlier in before {
    displaced.get(former) is some(later)
      and later.size >= earlier.size
      and every at, own in earlier {
        later[at].new_id == id_after(own.new_id, new_ids)
          and identical(later[at].addresses, own.addresses)
      }
  }
}
