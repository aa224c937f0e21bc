// Orders people by links that may be faulty, so that they needn't make a tree.
import graph
import ./tree { Id }

// The groups among these people who are their own ancestors, each sorted.
pub fn cycles(ids: [Id], parents_of: fn(Id) -> List<Id>) -> List<List<Id>> {
  groups(ids, parents_of)
    .filter(group => group.size > 1 or parents_of(group[0]).has(group[0]))
    .map(group => group.sorted())
}

// What came of a visit to one person.
pub type Visit =
  | done                   // Those who were waiting for them get their turn.
  | waits_for(parent: Id)  // They get another visit once that parent is done.
  | again                  // They get another visit at once.
  | left_out               // Whoever waits for them is left out too.

// Visits these people in order, but for those who have to wait for a parent. Returns those who were
// done, in turn, which leaves out anyone on or below a cycle.
pub fn walk(ids: [Id], visit: fn(Id) -> Visit) -> List<Id> {
  var ready = ids.reversed(), waiting_for = Map<Id, List<Id>>(), done = List<Id>()
  while ready.pop() is some(id) {
    match visit(id) {
      :done => {
        if waiting_for.swap_remove(id) is some(children) { ready.append(children) }
        done.push(id)
      }
      :waits_for(parent) => waiting_for.get_or_insert(parent, []).push(id)
      :again => ready.push(id)
      :left_out => {}
    }
  }

  done
}

// Everyone after their parents, in the order in which the join would come to them. The second list
// has those on or below a cycle, who are in order as far as they can be.
pub fn parents_first(ids: [Id], parents_of: fn(Id) -> List<Id>) -> (List<Id>, List<Id>) {
  var to_come = Set.of(ids)
  order = walk(ids, id => {
    if parents_of(id).first_where(parent => to_come.has(parent)) is some(parent) {
      return :waits_for(parent)
    }

    to_come.swap_remove(id)
    :done
  })

  tangled = groups(to_come.keys().sorted(), parents_of).flat_map(group => group)
  (order, tangled.filter(id => to_come.has(id)))
}

fn groups(ids: [Id], parents_of: fn(Id) -> List<Id>) -> List<List<Id>> {
  links = ids.flat_map(id => parents_of(id).map(parent => (id, parent)))
  graph.strongly_connected_components(ids, links)
}
