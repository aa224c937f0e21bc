// Puts a question or a ruling into words, for the letters and for the book's appendix.
import json
import ./docket { Question }
import ./edition { Delay, Edition }
import ./namesakes { share_a_birth_parent }
import ./tree { Entry, Id }

// Says what's wrong, what each source has, what would settle it and who is asked.
pub fn question(edition: Edition, asked: Question) -> Text {
  var text = "{problem(edition, asked)}\n"
  for entry in edition.docket.accounts_shown_in(asked) { text.add(account(edition, entry)) }
  text + "   {remedy(edition, asked)}\n   Asked of {edition.addressees(asked).join(", ")}.\n"
}

// A question without who has taken which side, so that it isn't asked again each time that one more
// of dozens of branches replies.
pub fn gist(edition: Edition, asked: Question) -> Text {
  accounts = edition.docket.accounts_shown_in(asked).map(entry => json.encode(entry))
  what = if asked.problem is :unconfirmed(_) {
    remedy(edition, asked)
  } else {
    problem(edition, asked)
  }

  what + accounts.sorted().join("")
}

// Says what the question is, who has it, and whom it holds back.
pub fn delay(edition: Edition, delayed: Delay) -> Text {
  asked = edition.addressees(delayed.question).join(", ")
  people = delayed.people.map(id => "   - {person(edition, id)}\n").join("")
  "{problem(edition, delayed.question)}\n   It's been put to {asked}, and holds back:\n{people}"
}

pub fn delay_gist(edition: Edition, delayed: Delay) -> Text {
  gist(edition, delayed.question) + json.encode(delayed.people)
}

// Says what the editors ruled, and why.
pub fn ruling(edition: Edition, id: Str) -> Text {
  ruled = edition.docket.clan.rulings[id]
  verdict = match ruled.verdict {
    :print(entry) => describe(edition, entry)
    :strike => "[{id}] is struck out."
    :merge(into) => "[{id}] is merged into {person(edition, into)}."
  }

  // Further lines go under the first, where they can't be taken for anything else.
  "{verdict}\n   Reason: {ruled.reason.lines().join("\n           ")}\n"
}

// Digests of these forms are saved, so a new form would have each branch told again.
pub fn ruling_gist(edition: Edition, id: Str) -> Text {
  ruled = edition.docket.clan.rulings[id]
  (quoted_id, reason) = (json.encode(Text(id)), json.encode(ruled.reason))
  match ruled.verdict {
    :print(entry) => "[{quoted_id},{json.encode(entry)},{reason}]"
    :strike => "[{quoted_id},null,{reason}]"
    :merge(into) => "[{quoted_id},null,{reason}]{into}"
  }
}

// An entry, and who gives it.
pub fn account(edition: Edition, entry: Entry) -> Text {
  "   - {describe(edition, entry)}\n     (from {sources(edition, entry)})\n"
}

fn problem(edition: Edition, asked: Question) -> Text {
  who = asked.about.map(id => person(edition, id)).join(" and ")
  match asked.problem {
    :disagreement => "The returns differ on the {differences(edition, asked.about[0])} of {who}."
    :unconfirmed(silent) => "The entry for {who} needs the word of {silent.join(", ")}."
    :no_birth_parent => "{who} has no birth parent."
    :adopted_by_birth_parent => "{who} is adopted by their own birth parent."
    :unknown_parent(parent) => "{who} is a child of [{parent}], whom nobody lists."
    :struck_parent(parent) => "{who} is a child of [{parent}], whom the editors struck out."
    :wrong_generation(child, parent) =>
      "{person(edition, child.id)} is in generation {child.generation}, but is listed under "
        + "{person(edition, parent.id)}, who is in generation {parent.generation}."
    :own_ancestor => "These links would make someone their own ancestor: {who}."
    :same_birth_order => "{who} have the same place in the birth order."
    :perhaps_one_person if share_a_birth_parent(edition.docket, asked.about) =>
      "{who} have the same name and birth parent. Are they one person?"
    :perhaps_one_person => "{who} have the same name and a parent in common. Are they one person?"
    :lost_adoption(merged) => "Merging [{merged}] into {who} would lose an adoption."
  }
}

fn remedy(edition: Edition, asked: Question) -> Text {
  match asked.problem {
    :disagreement => "Please confer, and return the same entry."
    :unconfirmed(_) => "If it's right, return it too. If it's wrong, correct it or withdraw it."
    :no_birth_parent | :adopted_by_birth_parent | :struck_parent(_) =>
      "Please give the right parents."
    :unknown_parent(_) => "Please list the parent, or correct the id."
    :wrong_generation(_, _) => "Please correct the generation or the parent."
    :own_ancestor => "Please correct the link that's wrong."
    :same_birth_order => "Please number the children again, counting any who were adopted away."
    :perhaps_one_person if share_a_birth_parent(edition.docket, asked.about) =>
      "If so, please use one id. If not, list them all in one return."
    :perhaps_one_person => `If so, please use one id, with the birth parent as "parent" and the adoptive parent as "adopted_by". If not, list them all in one return.`
    :lost_adoption(_) => "Please return the adoption under [{asked.about[0]}], or withdraw it."
  }
}

fn differences(edition: Edition, id: Str) -> Text {
  entries = edition.docket.readings.of(id).map(reading => reading.entry)
  first = entries[0]
  var fields = List<Text>()
  if entries.any(entry => entry.name != first.name) { fields.push("name") }
  if entries.any(entry => entry.generation != first.generation) { fields.push("generation") }
  if entries.any(entry => entry.parent != first.parent) { fields.push("birth parent") }
  if entries.any(entry => entry.order != first.order) { fields.push("birth order") }
  if entries.any(entry => entry.adopted_by != first.adopted_by) { fields.push("adoption") }
  fields.join(" and ")
}

pub fn describe(edition: Edition, entry: Entry) -> Text {
  var text = "{entry.name} [{entry.id}], generation {entry.generation}"
  if entry.parent is some(id) { text.add(", child {entry.order} of {person(edition, id)}") }
  if entry.adopted_by is some(id) { text.add(", adopted by {person(edition, id)}") }
  text
}

fn person(edition: Edition, id: Id) -> Text {
  if edition.tree.get(id) is some(entry) { return "{entry.name} [{id}]" }
  if not edition.docket.clan.is_ruled_out(id)
      and edition.docket.readings.of(id).first() is some(said) {
    "{said.entry.name} [{id}]"
  } else {
    "[{id}]"
  }
}

fn sources(edition: Edition, entry: Entry) -> Text {
  if edition.docket.clan.ruled_entry(entry.id) == entry { return "the editors" }
  var names = List<Text>()
  for reading in edition.docket.readings.of(entry.id) {
    if reading.entry == entry { names.push_unique(reading.branch) }
  }

  if edition.docket.clan.old_edition.get(entry.id) == entry { names.push("the old edition") }
  names.join(", ")
}
