// Joins the returns to each other and to the baseline, which is the old edition with the editors'
// rulings put in. A child of a merged id is read as a child of the id that it's merged into.
//
// It goes in three steps. The returns are compared, for disputes, lost adoptions and namesakes. The
// tree is grown, and a change that breaks a rule in faults.stet is held back with a question. Then
// the outlook applies the same rules to whatever those questions hide.
import ./clan { BranchId, Clan }
import ./concern { branch_of, concerns }
import ./docket { Docket }
import ./edition { Edition }
import ./faults { Places }
import ./keepers { Keepers, all_concerned_are_needed, home_is_right }
import ./lineage { Visit }
import ./merges { guards_adoptions, keeps_its_adoption }
import ./namesakes { is_in_doubt }
import ./outlook
import ./readings { Returns, has_returned, lists }
import ./rulings { as_read }
import ./tree { Entry, Id, Tree }

pub fn join(clan: Clan, replies: Returns) -> Edition {
  // Nobody in the old edition is lost.
  claim every before in clan.old_edition.entries { result.tree.has(before.id) }

  // Whatever is returned, a ruled entry is printed as given and marked, and a struck or merged id
  // is left out.
  claim every id, ruling in clan.rulings {
    result.tree.get(id) == ruling.entry() and result.standing(id) is :ruled
  }

  // Nothing but a ruling is changed or added against the word of any branch.
  claim every _, listed in replies {
    every said in listed {
      if result.tree.get(said.id) is some(printed) {
        printed == as_read(clan.rulings, said)
          or clan.old_edition.get(said.id) == printed
          or clan.rulings.has(said.id)
      }
    }
  }

  // Whatever a branch says is printed, or else that person is held for a question, or ruled on.
  claim every _, listed in replies {
    every said in listed {
      result.tree.get(said.id) == as_read(clan.rulings, said)
        or result.docket.held.has(said.id)
        or clan.rulings.has(said.id)
    }
  }

  // Every child that a return gives to a merged id is printed as a child of the id that it's merged
  // into, unless they're held for a question or ruled on.
  claim every _, listed in replies {
    every said in listed {
      result.docket.held.has(said.id)
        or clan.rulings.has(said.id)
        or (result.tree.get(said.id) is some(printed) and follows_merges(clan, said, printed))
    }
  } by {
    // What's printed is the entry as it's read.
    prove follows_merges(clan, said, as_read(clan.rulings, said))
  }

  // No merge drops a returned adoption without an open question or a ruling on the second id.
  claim every _, listed in replies {
    every said in listed {
      keeps_its_adoption(result.docket, result.tree, as_read(clan.rulings, said))
    }
  }

  claim every printed in result.tree.entries { is_backed(clan, replies, result.tree, printed) }
  claim every printed in result.tree.entries { is_truly_marked(clan, replies, result, printed) }
  claim result.tree.has_clear_birth_order()

  // Ids that may be one person are all held, and none is printed unless the old edition has it.
  // That leaves out any of them that's ruled.
  claim every id: Id, name: Text, parent: Text {
    if is_in_doubt(clan, result.docket.readings, id, name, parent) and not clan.rulings.has(id) {
      result.docket.held.has(id) and result.tree.has(id) == clan.old_edition.has(id)
    }
  }

  // That claim, and those about who is asked, rest on these.
  claim result.docket.readings.come_from(replies, clan.rulings)
  claim identical(result.docket.clan, clan)
  claim every branch, listed in replies {
    every said in listed {
      result.docket.readings.has(branch, as_read(clan.rulings, said))
    }
  }

  claim every id: Id { result.keepers.home(id) == branch_of(clan, result.tree, id) } by {
    home_is_right(result.keepers, clan, result.tree, id)
  }

  var docket = Docket(clan, replies)
  merges.ask_about_adoptions(edit docket)
  everyone = docket.everyone()
  doubted = namesakes.find(docket)
  for at, ids in doubted {
    invariant every done in doubted[..at] {
      every id in done { docket.held.has(id) or clan.rulings.has(id) }
    }

    invariant guards_adoptions(docket)

    docket.ask(:perhaps_one_person, ids)
  }

  var (tree, keepers) = settle(edit docket, clan, everyone)

  // One look ahead is enough, because the outlook takes parents first, and counts each question
  // that it finds as open for everyone after. Settling again only takes those people's changes out
  // of the tree. A cycle has no such order, so a fault below one may, rarely, wait until it's
  // mended.
  hidden = outlook.hidden_questions(docket, tree, keepers, everyone)
  if not hidden.is_empty() {
    docket.ask_hidden(hidden)
    _ = (take tree, take keepers)  // So that two trees aren't in memory at once.
    (tree, keepers) = settle(edit docket, clan, everyone)
  }

  prove every id: Id { docket.entry(id) == tree.get(id) }
  prove every branch, listed in replies {
    every said in listed {
      keeps_its_adoption(docket, tree, as_read(clan.rulings, said))
    }
  } by {
    merges.no_adoption_is_dropped(docket, tree, branch, as_read(clan.rulings, said))
  }

  edition = Edition { tree, keepers, docket }
  prove every printed in edition.tree.entries {
    is_backed(clan, replies, edition.tree, printed)
      and is_truly_marked(clan, replies, edition, printed)
  } by {
    each_entry_is_accounted_for(clan, replies, edition, printed)
  }

  edition
}

spec fn follows_merges(clan: Clan, said: Entry, printed: Entry) -> Bool {
  every first, ruling in clan.rulings {
    if ruling.verdict is :merge(second) {
      (said.parent != first or printed.parent == second)
        and (said.adopted_by != first or printed.adopted_by == second)
    }
  }
}

// Nothing is made up, and silence settles nothing. An entry that isn't ruled or the old edition's
// is in a return, and in that of every branch that it concerns.
spec fn is_backed(clan: Clan, replies: Returns, tree: Tree, printed: Entry) -> Bool {
  if clan.rulings.get(printed.id) is some(ruling) { return ruling.entry() == printed }
  if clan.old_edition.get(printed.id) == printed { return true }
  (any _, listed in replies { lists(listed, clan.rulings, printed) })
    and every branch in clan.branches {
      if concerns(clan, tree, branch, printed) {
        has_returned(replies, clan.rulings, branch.id, printed)
      }
    }
}

// Whoever is marked as carried over is printed as in the old edition, and whoever is marked as
// ruled is printed as ruled. Anyone else's entry is in a return, and if they belong to a branch, in
// that branch's.
spec fn is_truly_marked(clan: Clan, replies: Returns, edition: Edition, printed: Entry) -> Bool {
  if edition.standing(printed.id) is :carried_over | :held(_) {
    return clan.old_edition.get(printed.id) == printed
  }

  if edition.standing(printed.id) is :ruled {
    return clan.rulings.get(printed.id) is some(ruling) and ruling.entry() == printed
  }

  if branch_of(clan, edition.tree, printed.id) is some(own) {
    return has_returned(replies, clan.rulings, own, printed)
  }

  any _, listed in replies { lists(listed, clan.rulings, printed) }
}

// Grows the tree until it has no fault left. Holding back a change can undo someone who's already
// in it, and then it's grown again. Each such round holds back at least one more change, and the
// baseline alone has no faults, so the rounds come to an end.
fn settle(edit docket: Docket, clan: Clan, everyone: [Id]) -> (Tree, Keepers) {
  claim every id in everyone { docket.entry(id) == result.0.get(id) }
  claim result.0.has_clear_birth_order()
  claim is_sound(docket, result.0, result.1, clan)
  claim docket.still_holds(old docket)

  loop {
    (tree, keepers) = grow(edit docket, clan, everyone)
    report_cycles(edit docket, tree, everyone.filter(id => not tree.has(id)))
    if is_up_to_date(tree, docket, everyone) and check_birth_order(edit docket, tree) {
      return (tree, keepers)
    }
  }
}

fn is_up_to_date(tree: Tree, docket: Docket, everyone: [Id]) -> Bool {
  everyone.all(id => docket.entry(id) == tree.get(id))
}

// Adds each person once their parents are there. That leaves out anyone on or below a cycle.
fn grow(edit docket: Docket, clan: Clan, everyone: [Id]) -> (Tree, Keepers) {
  claim is_sound(docket, result.0, result.1, clan)
  claim docket.still_holds(old docket)

  var tree = Tree.new(), keepers = Keepers(clan)
  _ = lineage.walk(everyone, id => {
    invariant docket.still_holds(old docket)

    try_to_add(edit docket, edit tree, edit keepers, clan, id)
  })

  (tree, keepers)
}

fn try_to_add(
  edit docket: Docket,
  edit tree: Tree,
  edit keepers: Keepers,
  clan: Clan,
  id: Id,
) -> Visit {
  proved require is_sound(docket, tree, keepers, clan)

  claim is_sound(docket, tree, keepers, clan)
  claim docket.still_holds(old docket)

  entry = copy docket.entry(id) else return :done
  if parent_to_come(entry, tree, docket) is some(parent) { return :waits_for(parent) }

  was_changed = docket.clan.baseline.get(id) != entry
  is_admitted = check_fit(edit docket, clan, tree, entry)
    and (not was_changed or check_confirmed(edit docket, keepers, entry))

  // A change that's refused is held by now, so the old edition's entry gets a try.
  if not is_admitted {
    return if was_changed { :again } else { :left_out }
  }

  if tree.add(entry) is not none { panic("an entry that's admitted fits") }
  prove every other in tree.entries { other.parent != entry.id and other.adopted_by != entry.id }
  prove every other in tree.entries { is_confirmed(docket, keepers, other) }
  keepers.add(entry)
  :done
}

// Whether each entry in the tree is on record and confirmed, and the keepers know just those.
spec fn is_sound(docket: Docket, tree: Tree, keepers: Keepers, clan: Clan) -> Bool {
  (every entry in tree.entries { docket.is_on_record(entry) })
    and (every entry in tree.entries { is_confirmed(docket, keepers, entry) })
    and keepers.are_for(clan)
    and keepers.have_placed(tree, tree.entries.size)
}

// Whether the entry is unchanged, or has been returned by every branch that the keepers need.
spec fn is_confirmed(docket: Docket, keepers: Keepers, entry: Entry) -> Bool {
  before = docket.clan.baseline.get(entry.id)
  before == entry or every branch: BranchId {
    if keepers.need(branch, entry, before) { docket.readings.has(branch, entry) }
  }
}

fn parent_to_come(entry: Entry, tree: Tree, docket: Docket) -> Id? {
  try entry.parents().first_where(id => not tree.has(id) and docket.entry(id) is not none)
}

// Returns true if the entry fits into the tree, and otherwise reports why it doesn't.
fn check_fit(edit docket: Docket, clan: Clan, tree: Tree, entry: Entry) -> Bool {
  misfit = faults.misfit(clan, tree, entry) else return true
  cause: Id? = match misfit {
    :unknown_parent(parent) => docket.find_cause([parent], _ => true)
    :wrong_generation(child, parent) => cause_of_miscount(docket, child, parent)
    else => none
  }

  docket.report(misfit, faults.people_in(clan, entry.id, misfit), cause)
  false
}

fn cause_of_miscount(docket: Docket, child: Entry, parent: Entry) -> Id? {
  docket.find_cause([parent.id, child.id], account => {
    if account.id == parent.id { return child.generation - 1 == account.generation }
    account.listed_under() != parent.id or account.generation - 1 == parent.generation
  })
}

// Returns true if every branch that a change concerns has returned it, and otherwise asks them to.
fn check_confirmed(edit docket: Docket, keepers: Keepers, entry: Entry) -> Bool {
  claim if result and (old docket).is_on_record(entry) { is_confirmed(docket, keepers, entry) }

  before = docket.clan.baseline.get(entry.id)
  silent = faults.silent_among(keepers.needed_for(entry, before), docket.readings, entry.id)
  if silent.is_empty() { return true }

  // Their word may be needed only because a parent's move to another branch is held.
  cause = docket.find_cause(entry.parents(), moved => {
    needed = keepers.needed_after(moved, entry, before) else return false
    faults.silent_among(needed, docket.readings, entry.id).is_empty()
  })

  docket.report(:unconfirmed(silent), [entry.id], cause)
  false
}

fn report_cycles(edit docket: Docket, tree: Tree, left_out: [Id]) {
  claim docket.still_holds(old docket)

  for about in lineage.cycles(left_out, id => docket.entry(id)?.parents() else []) {
    cause = docket.find_cause(about, account => parent_to_come(account, tree, docket) is none)
    docket.report(:own_ancestor, about, cause)
  }
}

// Returns true if no two children share a place, and otherwise reports those who do.
fn check_birth_order(edit docket: Docket, tree: Tree) -> Bool {
  claim docket.still_holds(old docket)
  claim if result {
    tree.has_clear_birth_order() and identical(docket, old docket)
  }

  var places = Places()
  for at, entry in tree.entries {
    invariant every done in tree.entries[..at] { places.has(done) }

    places.add(entry)
  }

  shared = places.shared()
  if shared.is_empty() { return true }
  for place in shared {
    // If three share a place, it isn't cleared by one who leaves.
    cause = docket.find_cause(place.children, account => {
      place.children.size == 2 and (account.parent != place.parent or account.order != place.order)
    })

    docket.report(:same_birth_order, place.children.sorted(), cause)
  }

  false
}

proof fn each_entry_is_accounted_for(
  clan: Clan,
  replies: Returns,
  edition: Edition,
  printed: Entry,
) {
  require edition.tree.entries.has(printed), edition.docket.entry(printed.id) == printed
  require identical(edition.docket.clan, clan)
  require edition.docket.readings.come_from(replies, clan.rulings)
  require is_confirmed(edition.docket, edition.keepers, printed), edition.keepers.are_for(clan)
  require edition.keepers.have_placed(edition.tree, edition.tree.entries.size)

  claim is_backed(clan, replies, edition.tree, printed)
  claim is_truly_marked(clan, replies, edition, printed)

  all_concerned_are_needed(edition.keepers, clan, edition.tree, printed)
  home_is_right(edition.keepers, clan, edition.tree, printed.id)
  readings.what_is_agreed_was_returned(edition.docket.readings, replies, clan.rulings, printed)
}
