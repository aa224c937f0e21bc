// Which branches a change concerns, as README.md and NOTES.md have it. These are only for claims.
// Keepers works the same thing out quickly, and is proved against them.
import ./clan { Branch, BranchId, Clan }
import ./tree { Entry, Id, Tree }

pub spec fn branch_headed_by(clan: Clan, id: Id) -> BranchId? {
  if clan.branches.first_where(branch => branch.head == id) is some(own) { own.id } else { none }
}

// The branch of the nearest head in a person's line, starting with themselves.
pub spec fn branch_of(clan: Clan, tree: Tree, id: Id) -> BranchId? {
  decreases (tree.positions.get(id) else -1) + 1

  at = tree.positions.get(id) else return none
  if branch_headed_by(clan, id) is some(own) { return own }
  above = tree.entries[at].listed_under() else return none
  branch_of(clan, tree, above)
}

pub spec fn is_listed_below(tree: Tree, id: Id, ancestor: Id) -> Bool {
  decreases (tree.positions.get(id) else -1) + 1

  at = tree.positions.get(id) else return false
  above = tree.entries[at].listed_under() else return false
  above == ancestor or is_listed_below(tree, above, ancestor)
}

// A branch speaks for its own people, and for its head's ancestors who are in no branch.
pub spec fn speaks_for(clan: Clan, tree: Tree, branch: Branch, id: Id) -> Bool {
  if branch_of(clan, tree, id) is some(own) { return own == branch.id }
  is_listed_below(clan.baseline, branch.head, id)
}

pub spec fn speaks_for_a_parent(clan: Clan, tree: Tree, branch: Branch, entry: Entry) -> Bool {
  (entry.parent is some(parent) and speaks_for(clan, tree, branch, parent))
    or (entry.adopted_by is some(adopter) and speaks_for(clan, tree, branch, adopter))
}

// Whether a new or changed entry in `tree` concerns this branch.
pub spec fn concerns(clan: Clan, tree: Tree, branch: Branch, entry: Entry) -> Bool {
  if speaks_for(clan, tree, branch, entry.id) { return true }
  before = clan.baseline.get(entry.id) else return speaks_for_a_parent(clan, tree, branch, entry)
  is_relinked = before.parent != entry.parent
    or before.order != entry.order
    or before.adopted_by != entry.adopted_by
  is_relinked
    and (speaks_for_a_parent(clan, tree, branch, entry)
      or speaks_for_a_parent(clan, clan.baseline, branch, before))
}
