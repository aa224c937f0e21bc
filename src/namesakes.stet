// Which ids may be one person. Two branches may each give their own id to a child who passed from
// one to the other, and the adoptive branch may well list him as simply its own.
import unicode
import ./clan { BranchId, Clan }
import ./docket { Docket }
import ./readings { Readings }
import ./tree { Entry, Id }

// The sets of ids that have the same name and a parent in common, by birth or by adoption, and that
// no one source lists in full. A set that shares several parents or names is there once. The
// ruled entries count as part of the old edition, and the overruled ones still count too.
pub fn find(docket: Docket) -> List<List<Id>> {
  claim every id: Id, name: Text, parent: Text {
    if is_in_doubt(docket.clan, docket.readings, id, name, parent) {
      any ids in result { ids.has(id) }
    }
  }

  var doubted = Set<List<Id>>()
  by_name = group(docket, docket.everyone(), :name)
  for _, namesakes in by_name {
    invariant every id: Id, name: Text, parent: Text {
      if is_in_doubt(docket.clan, docket.readings, id, name, parent) and not _rest.has(name) {
        any ids in doubted { ids.has(id) }
      }
    }

    doubted.extend(find_among(docket, namesakes))
  }

  doubted.keys().sorted()
}

fn find_among(docket: Docket, namesakes: [Id]) -> List<List<Id>> {
  claim every id: Id, name: Text, parent: Text {
    if is_in_doubt(docket.clan, docket.readings, id, name, parent)
        and has_all_called(docket, namesakes, name) {
      any ids in result { ids.has(id) }
    }
  }

  if are_listed_together(docket, namesakes) { return [] }  // As when a name is unique.
  by_parent = group(docket, namesakes, :parent)
  prove every name: Text, parent: Text {
    if has_all_called(docket, namesakes, name)
        and by_parent.get(parent) is some(ids)
        and have_one_source(docket, ids) {
      are_told_apart(docket.clan, docket.readings, name, parent)
    }
  } by {
    one_source_tells_apart(docket, by_parent[parent], name, parent)
  }

  by_parent.values().filter(ids => not are_listed_together(docket, ids))
}

fn are_listed_together(docket: Docket, ids: [Id]) -> Bool {
  claim if result { have_one_source(docket, ids) }

  ids.all(id => docket.clan.baseline.has(id))
    or docket.readings.listers(ids[0])
      .any(branch => ids.all(id => docket.readings.listers(id).has(branch)))
}

// Whether someone is the birth parent of each of these people, by some account.
pub fn share_a_birth_parent(docket: Docket, ids: [Id]) -> Bool {
  group(docket, ids, :birth_parent).any((_, children) => children.size == ids.size)
}

// What two people may have in common.
type Likeness = name | parent | birth_parent

// Puts each person under every name, or every parent, that some account gives them.
fn group(docket: Docket, ids: [Id], likeness: Likeness) -> Map<Text, List<Id>> {
  claim every id in ids {
    every key: Text {
      if is_given(docket.clan, docket.readings, id, likeness, key) { is_under(result, key, id) }
    }
  }

  var groups = Map<Text, List<Id>>()
  for at, id in ids {
    invariant every done in ids[..at] {
      every key: Text {
        if is_given(docket.clan, docket.readings, done, likeness, key) {
          is_under(groups, key, done)
        }
      }
    }

    spec earlier = groups
    all_keys = keys(docket, id, likeness)
    for next, key in all_keys {
      invariant every other: Text, done: Id {
        if is_under(earlier, other, done) { is_under(groups, other, done) }
      }

      invariant every done in all_keys[..next] { is_under(groups, done, id) }

      edit members = groups.get_or_insert(key, [])
      if members.last() != id { members.push(id) }
    }
  }

  groups
}

fn keys(docket: Docket, id: Id, likeness: Likeness) -> List<Text> {
  claim every key: Text {
    if is_given(docket.clan, docket.readings, id, likeness, key) { result.has(key) }
  }

  if docket.clan.is_ruled_out(id) { return [] }
  var accounts = docket.all_accounts(id)
  if docket.clan.ruled_entry(id) is some(ruled) { accounts.push(ruled) }
  accounts.flat_map(entry => keys_in(entry, likeness))
}

fn keys_in(entry: Entry, likeness: Likeness) -> List<Text> {
  claim every key: Text { result.has(key) == gives(entry, likeness, key) }

  match likeness {
    :name => [unicode.name_key(entry.name)]
    :parent => entry.parents().map(id => Text(id))
    :birth_parent => if entry.parent is some(id) { [id] } else { [] }
  }
}

// ## What's proved of them

// Whether this is one of a parent's children of one name, and neither the baseline nor any one
// return lists all of those.
pub spec fn is_in_doubt(clan: Clan, said: Readings, id: Id, name: Text, parent: Text) -> Bool {
  is_child_called(clan, said, id, name, parent) and not are_told_apart(clan, said, name, parent)
}

spec fn are_told_apart(clan: Clan, said: Readings, name: Text, parent: Text) -> Bool {
  (every id: Id {
    if is_child_called(clan, said, id, name, parent) { clan.baseline.has(id) }
  })
    or any branch: BranchId {
      every id: Id {
        if is_child_called(clan, said, id, name, parent) {
          any reading in said.of(id) { reading.branch == branch }
        }
      }
    }
}

spec fn is_child_called(clan: Clan, said: Readings, id: Id, name: Text, parent: Text) -> Bool {
  is_given(clan, said, id, :name, name) and is_given(clan, said, id, :parent, parent)
}

// Whether the old edition, a ruling or some return gives a person this name or parent. Nothing
// counts for an id that's struck out.
spec fn is_given(clan: Clan, said: Readings, id: Id, likeness: Likeness, key: Text) -> Bool {
  if clan.rulings.get(id) is some(ruling) {
    :print(ruled) = ruling.verdict else return false
    if gives(ruled, likeness, key) { return true }
  }

  (clan.old_edition.get(id) is some(entry) and gives(entry, likeness, key))
    or any reading in said.of(id) { gives(reading.entry, likeness, key) }
}

spec fn gives(entry: Entry, likeness: Likeness, key: Text) -> Bool {
  match likeness {
    :name => unicode.name_key(entry.name) == key
    :parent => entry.parent == key or entry.adopted_by == key
    :birth_parent => entry.parent == key
  }
}

spec fn has_all_called(docket: Docket, ids: [Id], name: Text) -> Bool {
  every id: Id {
    if is_given(docket.clan, docket.readings, id, :name, name) { ids.has(id) }
  }
}

spec fn have_one_source(docket: Docket, ids: [Id]) -> Bool {
  (every id in ids { docket.clan.baseline.has(id) }) or any branch: BranchId {
    every id in ids {
      any reading in docket.readings.of(id) { reading.branch == branch }
    }
  }
}

spec fn is_under(groups: Map<Text, List<Id>>, key: Text, id: Id) -> Bool {
  groups.get(key) is some(members) and members.has(id)
}

proof fn one_source_tells_apart(docket: Docket, ids: [Id], name: Text, parent: Text) {
  require have_one_source(docket, ids)
  require every id: Id {
    if is_child_called(docket.clan, docket.readings, id, name, parent) { ids.has(id) }
  }

  claim are_told_apart(docket.clan, docket.readings, name, parent)
}
