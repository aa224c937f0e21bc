// Lays a tree out as the old books do: a section for each branch, in charts of five generations.
import ./clan { Branch, Clan }
import ./tree { Entry, Id, Tree }

const generations_in_chart = 5

pub type Role =
  | listed(is_continued: Bool)  // The one row on which a person is listed in full.
  | continuation                // The top of a chart that continues an earlier one.
  | adopted_away                // A pointer from the birth parent.
  | head(Branch)                // A pointer to another section.
  | withheld                    // They're left out, with everyone below them.

// `lines` is the drawing that joins the row to its parent's.
pub data Row { lines: Text, id: Id, role: Role }

// Whether every row for one of these people, and no other, is left out.
pub spec fn withholds(rows: [Row], withheld: Set<Id>) -> Bool {
  every row in rows { (row.role is :withheld) == withheld.has(row.id) }
}

data Child { id: Id, is_adopted_away: Bool }

pub type Charts { children: Map<Id, List<Child>>, headed_by: Map<Id, Branch> }

// A person's own children come first, in birth order, and then those that they adopted.
pub fn Charts.new(clan: Clan, tree: Tree) -> Charts {
  var children = Map<Id, List<Child>>()
  by_birth = tree.entries.sorted_by(entry => (entry.order, entry.id[..]))
  for entry in by_birth {
    child = Child { id: entry.id, is_adopted_away: entry.adopted_by is not none }
    children.get_or_insert(entry.parent else continue, []).push(child)
  }

  for entry in by_birth {
    child = Child { id: entry.id, is_adopted_away: false }
    children.get_or_insert(entry.adopted_by else continue, []).push(child)
  }

  Charts { children, headed_by: Map.of(clan.branches, branch => (branch.head, branch)) }
}

pub fn Charts.is_head(self, id: Str) -> Bool { @headed_by.has(id) }

// The rows of the section that begins with `top`, which is the founder or a branch's head.
pub fn Charts.section(self, top: Id, withheld: Set<Id>) -> List<Row> {
  claim withholds(result, withheld)

  if withheld.has(top) { return [Row { lines: "", id: top, role: :withheld }] }
  var rows: List<Row> = [Row { lines: "", id: top, role: :listed(false) }]
  @add_children(edit rows, top, "", 2, withheld)

  // A continuation's rows go on the end, where this loop comes to them in turn.
  var at = 0
  while at < rows.size {
    if rows[at].role == :listed(true) {
      id = rows[at].id
      rows.push(Row { lines: "", id, role: :continuation })
      @add_children(edit rows, id, "", 2, withheld)
    }

    at += 1
  }

  rows
}

fn Charts.add_children(
  self,
  edit rows: List<Row>,
  parent: Id,
  indent: Str,
  depth: Int,
  withheld: Set<Id>,
) {
  claim if withholds(old rows, withheld) { withholds(rows, withheld) }

  children = @children.get(parent) else return
  for at, child in children {
    is_last = at == children.size - 1
    role = @role(child, depth, withheld)
    rows.push(Row { lines: "{indent}{if is_last { "└─ " } else { "├─ " }}", id: child.id, role })
    if role == :listed(false) {
      deeper = "{indent}{if is_last { "   " } else { "│  " }}"
      @add_children(edit rows, child.id, deeper, depth + 1, withheld)
    }
  }
}

fn Charts.role(self, child: Child, depth: Int, withheld: Set<Id>) -> Role {
  if withheld.has(child.id) { return :withheld }
  if child.is_adopted_away { return :adopted_away }
  if @headed_by.get(child.id) is some(branch) { return :head(branch) }
  :listed(depth == generations_in_chart and @children.has(child.id))
}
