// What the editors write to the branches.
import json
import ./charts { Charts }
import ./clan { Branch, Clan }
import ./correspondence { Draft, Mail }
import ./inbox { Received }
import ./share { ReturnFile }
import ./tree { Entry }

pub fn prepare(clan: Clan, branch: Branch, received: Received, cutoff: Moment) -> Mail {
  heading = "{clan.title}: to {branch.name} ({branch.id})\nReturns close at {cutoff}.\n\n"
  entries = old_entries(clan, Charts(clan, clan.old_edition), branch)
  var mail = Mail {
    drafts: [
      Draft(:request, heading + request(branch)),
      Draft(:old_entries, json.pretty(json.encode(ReturnFile { people: entries })) + "\n"),
    ],
    reminder: none,
  }

  if received.people is none { mail.reminder = heading + no_return_yet }
  mail
}

const no_return_yet = """
  We're still waiting for your return.json. Without it, your section will be carried over from the
  old edition.

  """

fn request(branch: Branch) -> Text {
  """
    Please send us your branch's family tree for the new edition, as return.json in this folder.
    Start from the file of old entries that comes with this letter. Correct them, and add whoever is
    missing. You may replace your return as often as you like, and that's how to answer a question.

    - Keep each id from the old edition. Give each new person an id such as "{branch.id}-1".
    - "parent" is the birth parent's id, and "order" is the place among that parent's children.
    - For an adoption, add "adopted_by" with the adoptive parent's id, and count the generation from
      that parent. Both branches have to return the same entry, with the same id.
    - Anyone that you leave out is carried over from the old edition, and marked so.

    """
}

// The branch's section of the old edition, after the line of ancestors that joins it to the others.
fn old_entries(clan: Clan, old_charts: Charts, branch: Branch) -> List<Entry> {
  var ancestors = List<Entry>(), id = branch.head
  while clan.old_edition.entry(id).listed_under() is some(ancestor) {
    ancestors.push(clan.old_edition.entry(ancestor))
    id = ancestor
  }

  section = Set.of(old_charts.section(branch.head, Set()).map(row => row.id))
  ancestors.reversed() + section.map(member => clan.old_edition.entry(member))
}
