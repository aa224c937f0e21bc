// The numbered tree that's produced at the cutoff, and the proofs that go round before it.
import ./charts { Charts, Row }
import ./clan { BranchId, Clan }
import ./edition { Edition }
import ./tree { Entry, Id }
import ./wording

data Section { title: Text, rows: List<Row> }

// A proof has no numbers, since they would change with every other branch's return.
type Book { edition: read Edition, numbers: Map<Id, Int>? }

pub fn render(clan: Clan, edition: Edition) -> Text {
  charts = Charts(clan, edition.tree)
  var sections = List<Section>(), numbers = Map<Id, Int>()
  if shared_section(clan, charts, Set()) is some(section) { sections.push(section) }
  for branch in clan.branches {
    invariant every section in sections {
      every row in section.rows { row.role is not :withheld }
    }

    sections.push(Section { title: branch.name, rows: charts.section(branch.head, Set()) })
  }

  for section in sections {
    for id in section.listed() { numbers[id] = numbers.size + 1 }
  }

  book = Book { edition, numbers }
  var text = "# {clan.title}\n\n{edition.tree.entries.size.with_noun("person", "people")}. "
  text.add("Those marked (carried over) are printed from the old edition, unconfirmed.\n")
  for section in sections { text.add(book.section(section)) }
  text + appendix(edition)
}

// Each branch's proof, which has the shared ancestors and its own section. Whoever is held for a
// question is left out, with everyone below them in that section.
pub fn proofs(clan: Clan, edition: Edition) -> Map<BranchId, Text> {
  charts = Charts(clan, edition.tree)
  book = Book { edition, numbers: none }
  held = Set.of(edition.docket.held.keys())
  ancestors = shared_section(clan, charts, held).map(section => book.section(section)) else ""
  Map.of(clan.branches, branch => {
    own = Section { title: branch.name, rows: charts.section(branch.head, held) }
    (branch.id, ancestors + book.section(own))
  })
}

fn shared_section(clan: Clan, charts: Charts, withheld: Set<Id>) -> Section? {
  founder = clan.founder().id
  if charts.is_head(founder) { return none }
  Section { title: "Shared ancestors", rows: charts.section(founder, withheld) }
}

fn Section.listed(self) -> List<Id> {
  @rows.filter(row => row.role is :listed(_)).map(row => row.id)
}

fn Book.section(self, section: Section) -> Text {
  proved require every row in section.rows { @may_show(row) }

  is_carried_over = @numbers is not none
    and section.listed().all(id => @edition.standing(id) is :carried_over | :held(_))
  mark = if is_carried_over { " (carried over from the old edition)" } else { "" }
  var text = "\n## {section.title}{mark}\n\n"
  for row in section.rows { text.add("{row.lines}{@row(row)}\n") }
  text
}

// A proof withholds every row about someone who's held, and no other. The book withholds none.
spec fn Book.may_show(self, row: Row) -> Bool {
  (row.role is :withheld) == (@numbers is none and @edition.docket.held.has(row.id))
}

fn Book.row(self, row: Row) -> Text {
  proved require @may_show(row)

  entry = @edition.tree.entry(row.id)
  match row.role {
    :listed(is_continued) => {
      var text = if @numbers is some(numbers) { "{numbers[row.id]}. " } else { "" }
      text.add("{entry.name} [{row.id}], generation {entry.generation}")
      if entry.parent is some(parent) {
        text.add(", child {entry.order}")
        if row.lines.is_empty() or entry.adopted_by is not none { text.add(" of {@cite(parent)}") }
      }

      if entry.adopted_by is some(adopter) { text.add(", adopted by {@cite(adopter)}") }
      text + @mark(row.id) + if is_continued { ", continued below" } else { "" }
    }
    :continuation => "\n{@cite(row.id)}, continued"
    :adopted_away => {
      adopter = entry.adopted_by else panic("someone who's adopted away has an adopter")
      "{@cite(row.id)}, child {entry.order}, adopted away by {@cite(adopter)}"
    }
    :head(branch) => "{@cite(row.id)}, head of {branch.name}"
    :withheld => "[{row.id}] isn't settled, so this line is left out for now"
  }
}

fn Book.cite(self, id: Str) -> Text {
  // A proof doesn't give the name of a parent who's held.
  claim if @numbers is none and @edition.docket.held.has(id) { result == "[{id}]" }

  name = @edition.tree.entry(id).name
  if @numbers is some(numbers) { return "{name} (no. {numbers[id]})" }
  if @edition.docket.held.has(id) { "[{id}]" } else { "{name} [{id}]" }
}

fn Book.mark(self, id: Str) -> Text {
  match @edition.standing(id) {
    :ruled => " (ruled)"
    :new => " (new)"
    :corrected => " (corrected)"
    :confirmed => ""
    // Every branch would get a new proof each time that another confirmed a shared ancestor.
    :carried_over if @numbers is none and @edition.keepers.home(id) is none => ""
    :carried_over => " (carried over)"
    :held(question) => " (carried over, see question {question + 1})"
  }
}

// Records what was still open and what was overruled, so that no branch's account is lost.
pub fn appendix(edition: Edition) -> Text { list_questions(edition) + list_rulings(edition) }

fn list_questions(edition: Edition) -> Text {
  docket = edition.docket
  if docket.questions.is_empty() { return "" }

  waiting = docket.waiting()
  var text = "\n## Questions left open\n"
  for at, question in docket.questions {
    text.add("\n{at + 1}. {wording.question(edition, question)}")
    for id in waiting.get(at) else continue {
      for reading in docket.readings.of(id) {
        text.add("   Held back with it, from {reading.branch}: ")
        text.add("{wording.describe(edition, reading.entry)}\n")
      }
    }
  }

  text
}

fn list_rulings(edition: Edition) -> Text {
  docket = edition.docket
  if docket.clan.rulings.is_empty() { return "" }

  var text = "\n## Rulings\n"
  for at, id in docket.clan.rulings.keys() {
    text.add("\n{at + 1}. {wording.ruling(edition, id)}")
    for entry in docket.overruled_accounts(id, docket.clan.rulings[id]) {
      text.add(wording.account(edition, entry))
    }
  }

  text
}
