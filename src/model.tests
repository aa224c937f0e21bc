// The rules in NOTES.md about who speaks for whom, written the slow way. It shares nothing with
// Keepers or Edition, so that a slip in those can't hide here too.
import unicode
import ./clan { Clan, ClanFile }
import ./docket { Question }
import ./readings { Returns }
import ./rulings { Rulings }
import ./tree { Entry, Id, Tree }

// The clan that the editors would have if they wrote these rulings into the old edition's file.
pub fn as_if_printed(clan: Clan, rulings: Rulings) -> Clan? {
  var people = copy clan.old_edition.entries
  for id, ruling in rulings {
    if rulings.any((_, other) => other.merged_into() == id) and ruling.entry() is none {
      return none
    }

    if people.find_where(entry => entry.id == id) is some(at) {
      people[at] = try ruling.entry()
    } else if ruling.verdict is :print(entry) {
      people.push(entry)
    }
  }

  Clan.of(ClanFile { title: clan.title, branches: clan.branches, people }) catch _ { return none }
}

// The returns as they'd be if each branch had retyped its merged parents.
pub fn retyped(clan: Clan, sent: Returns) -> Returns {
  var returns = copy sent
  for first, ruling in clan.rulings {
    :merge(second) = ruling.verdict else continue
    for branch in sent.keys() {
      for edit entry in returns[branch] {
        if entry.parent == first { entry.parent = second }
        if entry.adopted_by == first { entry.adopted_by = second }
      }
    }
  }

  returns
}

// The returns, without what they say of anyone who's ruled on.
pub fn not_ruled_on(clan: Clan, returns: Returns) -> Returns {
  Map.of(
    returns.keys(),
    branch => (branch, returns[branch].filter(entry => not clan.rulings.has(entry.id))),
  )
}

// Whether an entry has each parent that an adopted person was returned with, in the same role.
pub fn keeps_adoption(entry: Entry, said: Entry) -> Bool {
  entry.adopted_by == said.adopted_by and [none, entry.parent].has(said.parent)
}

// The merges to be questioned, as a first and a second id. The second's entry is the returned one,
// or else the old one. If the returns differ on it, it may yet be any of them.
pub fn losing_an_adoption(clan: Clan, returns: Returns) -> List<(Id, Id)> {
  returned = returns.values().flat_map(listed => listed)
  clan.rulings.filter_map((first, ruling) => {
    second = try ruling.merged_into()
    adoptions = returned.filter(said => said.id == first and said.adopted_by is not none)
    var entries = Set.of(returned.filter(said => said.id == second))
    if entries.size != 1 {
      entries.extend(clan.old_edition.entries.filter(e => e.id == second))
    }

    is_kept = entries.any(entry => adoptions.all(said => keeps_adoption(entry, said)))
    if adoptions.is_empty() or is_kept or clan.rulings.has(second) { none } else { (first, second) }
  })
}

// The person, the parent that they're listed under, and so on up to the founder.
pub fn line_of(tree: Tree, id: Id) -> List<Id> {
  entry = tree.entry(id)
  above = entry.adopted_by else entry.parent else return [id]
  [id] + line_of(tree, above)
}

pub fn branch_of(clan: Clan, tree: Tree, id: Id) -> Text? {
  for ancestor in line_of(tree, id) {
    if clan.branches.first_where(branch => branch.head == ancestor) is some(own) { return own.id }
  }

  none
}

// A person's own branch, or if they have none, the branches that descend from them.
pub fn speakers(clan: Clan, tree: Tree, id: Id) -> List<Text> {
  if branch_of(clan, tree, id) is some(own) { return [own] }
  clan.branches
    .filter(branch => line_of(clan.baseline, branch.head).has(id))
    .map(branch => Text(branch.id))
}

fn both_parents(entry: Entry) -> List<Id> { [entry.parent, entry.adopted_by].filter_map(id => id) }

// The branches that a new or changed entry concerns, given a tree that has it.
pub fn concerned(clan: Clan, tree: Tree, entry: Entry) -> Set<Text> {
  var branches = Set.of(speakers(clan, tree, entry.id))
  if clan.baseline.get(entry.id) is some(before) {
    if Entry { ..entry, name: before.name, generation: before.generation } == before {
      return branches
    }

    for id in both_parents(before) { branches.extend(speakers(clan, clan.baseline, id)) }
  }

  for id in both_parents(entry) { branches.extend(speakers(clan, tree, id)) }
  branches
}

// The branches whose returns have an entry for this person.
pub fn listing(returns: Returns, id: Id) -> List<Text> {
  returns.keys()
    .filter(branch => returns[branch].any(entry => entry.id == id))
    .map(branch => Text(branch))
}

// Whether a branch can help to settle a question: it's waited for, it lists someone in question, or
// it has one of them, or one of their parents by any account. Overruled entries count only as
// listings of namesakes, or if a merge would lose their adoption. For a question that was hidden,
// where a held-out parent belongs is taken on trust here, and checked against endings.tests.
pub fn can_settle(clan: Clan, sent: Returns, tree: Tree, branch: Text, asked: Question) -> Bool {
  if asked.problem is :unconfirmed(silent) and silent.any(id => id == branch) { return true }
  if asked.stand_ins is :future_homes(homes) and homes.any(id => id == branch) { return true }
  returns = not_ruled_on(clan, sent)
  listings = if asked.problem is :perhaps_one_person { sent } else { returns }
  if asked.about.any(id => listing(listings, id).has(branch)) { return true }

  var accounts = (clan.baseline.entries + returns.values().flat_map(listed => listed)).filter(
    entry => asked.about.has(entry.id)
  )
  if asked.problem is :lost_adoption(first) {
    if listing(sent, first).has(branch) { return true }
    accounts.extend(sent.values().flat_map(listed => listed).filter(entry => entry.id == first))
  }

  (asked.about + accounts.flat_map(entry => both_parents(entry))).any(id => {
    if tree.has(id) {
      branch_of(clan, tree, id) == branch
    } else {
      asked.stand_ins is :whoever_lists_them and listing(returns, id).has(branch)
    }
  })
}

// Whether any return has a different entry for this person.
pub fn is_contradicted(returns: Returns, entry: Entry) -> Bool {
  returns.any((_, listed) => listed.any(other => other.id == entry.id and other != entry))
}

// The sets of ids to be questioned as one person. Each has everyone whom some account gives a
// certain name, and some account a certain parent, unless one source lists them all. Ruled entries
// are added to the old edition's, and struck ids are ignored.
pub fn perhaps_one_person(clan: Clan, returns: Returns) -> Set<List<Id>> {
  ruled = clan.rulings.values().filter_map(ruling => copy ruling.entry())
  struck = clan.rulings.keys().filter(id => clan.rulings[id].entry() is none)
  sources = [clan.old_edition.entries + ruled] + returns.values()
  accounts = sources.flat_map(listed => listed).filter(entry => not struck.has(entry.id))
  var sets = Set<List<Id>>()
  for name in Set.of(accounts.map(entry => unicode.lower(entry.name))) {
    called = accounts.filter(entry => unicode.lower(entry.name) == name).map(entry => entry.id)
    for parent in Set.of(accounts.flat_map(entry => both_parents(entry))) {
      children = accounts.filter(entry => both_parents(entry).has(parent)).map(entry => entry.id)
      ids = Set.of(called.filter(id => children.has(id))).keys().sorted()
      if not sources.any(listed => ids.all(id => listed.any(entry => entry.id == id))) {
        sets.add(ids)
      }
    }
  }

  sets
}
