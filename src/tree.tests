fn two_brothers() -> Tree {
  var family = Tree.new()
  expect family.add(Entry { id: "root", name: "陳源", generation: 1 }) is none
  expect family.add(Entry { id: "a", name: "陳仁", generation: 2, parent: "root" }) is none
  expect family.add(Entry { id: "b", name: "陳義", generation: 2, parent: "root", order: 2 })
    is none
  family
}

fn misfit_of(id: Id, generation: Ordinal, parent: Id?, adopted_by: Id?) -> Misfit? {
  var family = two_brothers()
  family.add(Entry { id, name: "陳安", generation, parent, adopted_by })
}

test misfit_of {
  "c", 3, "a", none   => none
  "c", 3, "a", "b"    => none
  "c", 2, "a", "root" => none
  "b", 3, "a", none   => :already_listed
  "c", 1, none, none  => :no_birth_parent
  "c", 3, none, "b"   => :no_birth_parent
  "c", 3, "a", "a"    => :adopted_by_birth_parent
  "c", 3, "c", none   => :parent_missing("c")
  "c", 3, "x", "b"    => :parent_missing("x")
  "c", 3, "a", "x"    => :parent_missing("x")
  "c", 4, "a", none   => :wrong_generation("a")
  "c", 3, "a", "root" => :wrong_generation("root")
}
