// What the editors start from: the old edition, the branches to ask, and their own rulings.
import graph
import json { Json }
import ./labels { Label }
import ./rulings { Rulings }
import ./tree { Entry, Id, Misfit, Tree }

// It names the branch's folder, so it's kept to what every file system spells the same way.
pub type BranchId = Text
  where is_branch_id(it), "has to be made of small letters, digits and hyphens"

fn is_branch_id(text: Str) -> Bool {
  not text.is_empty() and text.bytes.all(byte => byte is 'a'..='z' | '0'..='9' | '-')
}

// A branch is its head and everyone listed below, down to the head of any other branch.
pub data Branch { id: BranchId, name: Label, head: Id }

// The form of the editors' file. A new edition is written in it too, to be the next one's start.
pub data ClanFile { title: Label, branches: List<Branch>, people: List<Entry> }

pub ClanFile is Json

pub type Clan {
  pub readonly title: Label,
  pub readonly branches: List<Branch>,
  pub readonly old_edition: Tree,
  pub readonly rulings: Rulings,
  // The old edition with the ruled entries put in, which is what the returns are joined to.
  pub readonly baseline: Tree,
}
  claim @old_edition.has_clear_birth_order() and @baseline.has_clear_birth_order()
  // A ruling decides its own id in the baseline and no other, and strikes nobody from the old
  // edition.
  claim every id: Id {
    if @rulings.get(id) is some(ruling) {
      @baseline.get(id) == ruling.entry()
    } else {
      @baseline.get(id) == @old_edition.get(id)
    }
  }
  claim every id, ruling in @rulings { ruling.verdict is :print(_) or not @old_edition.has(id) }
  // Nobody is merged into an id that's left out of the book by a ruling, which includes their own.
  claim every _, ruling in @rulings {
    if ruling.verdict is :merge(into) and @rulings.get(into) is some(other) {
      other.verdict is :print(_)
    }
  }
  claim every branch in @branches { @old_edition.has(branch.head) }
  claim every later in 0..@branches.size {
    every earlier in 0..later {
      @branches[earlier].id != @branches[later].id
        and @branches[earlier].head != @branches[later].head
    }
  }

// The old edition is what's printed wherever the returns fail, so it has to be free of faults.
pub fn Clan.of(file: ClanFile) -> Clan {
  old_edition = plant(file.people)
  var ids = Set<Text>(), heads = Set<Text>()
  for branch in file.branches {
    if not ids.add(branch.id) { refuse("two branches are called {branch.id}") }
    if not heads.add(branch.head) { refuse("{branch.head} is the head of two branches") }
    if not old_edition.has(branch.head) { refuse(describe_unlisted_head(branch)) }
  }

  Clan {
    title: file.title,
    branches: file.branches,
    old_edition,
    rulings: Rulings(),
    baseline: old_edition,
  }
}

// A head that has a blemish is never listed, since no id in the old edition has one.
fn describe_unlisted_head(branch: Branch) -> Text {
  if labels.blemish(branch.head) is some(blemish) and blemish is :invisible(_, _) {
    "{branch.id} has {blemish}"
  } else {
    "{branch.head} is a head, but isn't listed"
  }
}

// Puts these rulings in place of any earlier ones. They're held to the old edition's rules, since
// they too are printed whatever the returns say.
pub fn Clan.set_rulings(edit self, rulings: Rulings) {
  require every id, ruling in rulings { ruling.verdict is not :print(entry) or entry.id == id }

  claim if fails { identical(self, old self) }
  claim if succeeds { identical(@rulings, rulings) }
  claim identical(@old_edition, old @old_edition)

  for id, ruling in rulings {
    match ruling.verdict {
      :print(_) => {}
      :strike => if @old_edition.has(id) {
        refuse("{id} is in the old edition, and can't be struck out")
      }
      :merge(into) => @check_merge(rulings, id, into)
    }
  }

  people = @old_edition.entries.filter(entry => not rulings.has(entry.id))
    + rulings.filter_map((_, ruling) => ruling.entry())
  @baseline = plant(people) catch e {
    ruled = e.about.filter(id => rulings.has(id)).join(" and ")
    refuse("with the ruling on {ruled} put in, {e.message}")
  }

  @rulings = rulings
}

fn Clan.check_merge(self, rulings: Rulings, id: Id, into: Id) {
  if into == id { refuse("{id} can't be merged into itself") }
  if rulings.get(into) is some(other) {
    match other.verdict {
      :print(_) => {}
      :strike => refuse("{id} can't be merged into {into}, which is struck out")
      :merge(third) => refuse("{id} can't be merged into {into}, which is merged into {third}")
    }
  }

  if @old_edition.has(id) {
    refuse("{id} is in the old edition, and can't be merged into {into}")
  }
}

pub fn Clan.founder(self) -> read Entry { @baseline.entries[0] }

pub fn Clan.ruled_entry(self, id: Str) -> Entry? { try @rulings.get(id)?.entry() }

// Whether a ruling keeps this id out of the book.
pub fn Clan.is_ruled_out(self, id: Id) -> Bool {
  @rulings.get(id) is some(ruling) and ruling.verdict is :strike | :merge(_)
}

// The id that this one is merged into, if any.
pub fn Clan.merged_into(self, id: Id) -> Id? { try @rulings.get(id)?.merged_into() }

// `about` has the people whose entries bear on a fault in the tree.
pub data Invalid { message: Text, about: List<Text> = [] }

Invalid is Shown {
  fn text(self) -> Text { @message }
}

pub fn refuse(message: Str, about: [Text] = []) -> never { fail Invalid { message, about } }

fn plant(people: [Entry]) -> Tree {
  claim if succeeds { result.has_clear_birth_order() }
  claim if succeeds {
    every entry in people { result.get(entry.id) == entry }
  }

  claim if succeeds {
    every entry in result.entries { people.has(entry) }
  }

  if people.is_empty() { refuse("the old edition has nobody in it") }
  var by_id = Map<Text, Entry>(), links = List<(Text, Text)>()
  for entry in people {
    if by_id.has(entry.id) { refuse(describe(entry.id, :already_listed)) }
    if entry.blemish() is some(blemish) { refuse("{entry.id} has {blemish}", [entry.id]) }

    by_id[entry.id] = entry
    for parent in entry.parents() { links.push((entry.id, parent)) }
  }

  parents_first = match graph.dependency_order(by_id.keys(), links) {
    :sorted(ids) => ids
    :cycle(ids) => refuse("{ids[0]} is their own ancestor", ids)
  }

  var family = Tree.new(), births = Set<(Text, Int)>()
  for id in parents_first {
    invariant family.has_clear_birth_order()
    invariant every done in family.entries { people.has(done) }
    invariant every done in family.entries {
      if done.parent is some(parent) { births.has((parent, done.order)) }
    }

    entry = by_id.get(id) else continue  // An unlisted parent is reported at their child.
    if family.add(entry) is some(misfit) {
      // Someone with no parent clashes with the founder.
      above = entry.listed_under() else family.entries.first()?.id else id
      refuse(describe(id, misfit), [id, above])
    }

    if entry.parent is some(parent) and not births.add((parent, entry.order)) {
      rivals = people.filter(other => other.parent == parent and other.order == entry.order)
      refuse("two people are child {entry.order} of {parent}", rivals.map(rival => rival.id))
    }
  }

  if not people.all(entry => family.get(entry.id) == entry) {
    panic("the order has everyone in it")
  }

  family
}

fn describe(id: Str, misfit: Misfit) -> Text {
  match misfit {
    :already_listed => "{id} is listed twice"
    :no_birth_parent => "{id} has no birth parent, and isn't the only founder"
    :adopted_by_birth_parent => "{id} is adopted by their own birth parent"
    :parent_missing(parent) => "{id} is a child of {parent}, who isn't listed"
    :wrong_generation(under) => "{id} isn't one generation after {under}"
  }
}
