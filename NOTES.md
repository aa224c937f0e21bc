# Notes

## Rules that must always hold
1. A person adopted between branches is one person, with both relationships kept. Two ids that are
   questioned as one person are never both printed, unless each is ruled or was in the old edition.
2. Nobody becomes their own ancestor, by birth, by adoption or by any mix of the two.
3. Each child's generation is exactly one after that of the parent they're listed under.
4. A disputed link is never settled by which reply came first.
5. Nobody in the old edition is lost, and whatever is carried over from it is marked.
6. Each contradiction goes to the branches able to settle it, and a proof shows only what's settled.
7. A slow branch, a failure or a restart never holds up the others, loses a return or sends a letter
   twice.
8. A letter that the share refuses never keeps a question or a reminder from its branch, and no letter
   arrives under two numbers.
9. A run never exits with 0 while a letter that it tried is still undelivered, unless it was replaced
   or dropped.
10. A ruling in force is printed as given, and marked, whatever any branch returns. The book keeps
    every account that it overrules.
11. No ruling loses anyone from the old edition, makes anyone their own ancestor, or breaks the
    generations or the birth order.
12. Asking for the status changes nothing.
13. Every child that a return gives to a merged id is printed as a child of the id that it's merged
    into, unless they're held for a question or ruled on.
14. A merge alters no saved return, so removing it brings back just what was there before.
15. No merge drops a returned adoption without an open question or a ruling on the second id.
16. A request never suggests an old id.
17. A question that would stand however a dispute ends is asked at once.

## Other rules
- Each branch has a folder on one web file share, where the command puts letters and looks for a
  return. It sends no mail.
- The branches concerned settle a dispute by coming to agree, or the editors do by a ruling. A majority
  settles nothing, and nor does silence.
- An adopted person is listed under the adoptive parent, who fixes their generation. The birth parent
  may be of any generation, and keeps a pointer to them.
- An entry has one birth parent in the clan and at most one adoptive parent. A second adoption, an heir
  to two lines, a child adopted from outside the clan, spouses and dates aren't recorded.
- A change concerns the person's own branch. A change of parent, birth order or adoption also
  concerns the branches of the parents before and after it. For a shared ancestor that's every branch
  that descends from them.
- A shared ancestor is one who's in no branch. So a branch inside another has no say about its
  ancestors in the outer one, which alone can correct the inner head's father. The inner branch can
  still stop that, by returning the old entry.
- On a line with no branch, any one branch's uncontested word can rename its people, or move them into
  that branch. That goes for the birth father of an adopted head too, since a branch descends from
  those whom its head is listed under in the old edition.
- An entry is held back whole, even if only the name is in dispute. So is everyone that a question is
  about, unless they're ruled. A change whose fault would be mended by some account of a held entry
  waits with that entry, and raises no question of its own, except that a branch may be asked
  needlessly to confirm the new son or grandson of a man whose move is held. Any other fault is asked
  about at once.
- The old entry counts as an account of a disputed man, even if no branch returns it. So if two houses
  move a man down a generation, differ on his name and forget his son, the son is asked about only
  once they agree. Of several forgotten sons, one is asked about at a time.
- That includes a fault in every account of the held person himself, though his entry is asked about
  for one fault at a time, and a faulty one isn't sent round to be confirmed. A branch is asked for its
  word only if it's needed under every account.
- The old entry doesn't mend a fault in a change that nobody disputes. If the change is only waiting,
  the old entry mends a fault in those below it only if some account of those above would put the
  change in question too.
- Someone whose generation is questioned may also have the one that's due.
- A question that a held entry would have hidden comes after the others. It goes to the branches that
  its people's parents would be in, and not to all who list a held parent.
- A branch that has or lists someone who waits like that, and isn't asked the question, is told so in
  its list of questions. It isn't reminded of it.
- Both sides hear of a change that needs confirming, but only the silent side is reminded.
- A person's name or id can't begin or end with a space of any kind, such as a full-width one.
- A return that was saved with an invisible character is still joined and printed, until the branch
  replaces it. An edition.json that has one is refused as the next old edition.
- The title, a branch's name and a ruling's reason aren't checked for invisible characters.
- Names have to match exactly, so a simplified and a traditional spelling are a dispute.
- Ids with the same name, ignoring case, and a parent in common, by birth or by adoption, are
  questioned as one person, unless one return, or the old edition, lists them all. Every name and
  every parent that a return or the old edition gives an id counts, even from different entries.
- That question is asked once for each set of ids, in place of a request to confirm or of a question
  about a place that only they share. It speaks of a birth parent if they all share one, and otherwise
  says how to return an adoption.
- An unchanged entry is marked as carried over if it's held, or if its own branch doesn't list it. For
  a shared ancestor, any one branch that descends from them will do. A proof doesn't mark people who
  are in no branch as carried over.
- A birth order may have gaps, and is 1 if it's left out. A child who's adopted away keeps their place
  in it. Under the adoptive parent they come after that parent's own children.
- A return can't remove anyone from the old edition, or add an ancestor above its founder.
- An old edition that has a fault is refused at the start. Each branch's head has to be in it.
- A return with an unknown field or a bad value is refused whole, and the branch is told why. It's
  reminded until it sends a good one, even if it deletes the bad one.
- A new cutoff brings each branch the request again, without the old entries. Every request says that a
  return already sent stands and is the one to change. A reply brings no new request.
- A request suggests the number after the highest that the old edition has in that branch's form, such
  as east-7 or east-007, anywhere in the clan. Rulings and returns make no difference to it.
- A branch gets proofs once it has sent a return, and a new one whenever its proof changes.
- A request, a list of questions or a reminder starts the wait for the next reminder when it arrives.
  So does the first letter of any kind to arrive, or a refused request would stop all reminders.
- A branch whose folder can't be read gets no letters meanwhile.
- A letter is refused if the share's last answer to it in a round is anything but a 2xx. It's tried
  again each round, with the same number and text, until it arrives or a newer one of its kind
  replaces it under a new number. The newer one is sent even if it only goes back to what the branch
  had before. Each reason for a letter's failing is logged once in a run.
- A letter that has had no answer yet isn't replaced, and holds back that branch's later ones.
- No reminder is written while one is undelivered, and that one is dropped once the branch owes no
  reply, even if that's only found at the last look. A refused one is also dropped when a newer list
  of questions is written.
- A letter counts as undelivered from when it's saved until its arrival is, so one that had no answer,
  or whose run was killed as it went, is reported even though it may have arrived.
- Each folder has a last look at the cutoff. If the command isn't running then, or the look fails, the
  next run takes it, so a late return can count, with no warning. After that, only a new cutoff lets a
  return in.
- Each edition has to start clean. A return that's left on the share, or saved in the editors' folder,
  counts as a reply: its branch isn't reminded, and its section isn't marked as carried over.
- A return may be of any size. It's read whole, so one of 600 MB takes that much memory.
- Each call to the share has 30 seconds, and up to three tries in a round.

### Rulings
- Wherever a rule above judges a change against the old edition, that's the old edition with the ruled
  entries put in. The old entries that are sent to the branches have no rulings in them.
- A proof leaves out everyone below a held person in the same section, even if they're ruled. It does
  print a branch's section below a held shared ancestor, ruled people included.
- What a return says of a ruled or struck id counts only for spotting namesakes. So listing a ruled
  person gets a branch asked about their namesakes, and about nothing else.
- For namesakes, a ruled id has the names and parents of its ruled entry, its old one and every
  returned one. A struck id is nobody's namesake, but can be the parent that two have in common.
- A child of a struck id, by birth or by adoption, is questioned.
- A branch is told of a ruling only while its return has an entry that the ruling overrules.
- The editors may strike an id that nobody lists. A reason may have several lines.
- A rulings.json that's empty or can't be read is refused. A missing one means no rulings, and so does
  a link to a lost file.
- A refusal during a run is logged once, and again only if the fault changes, or is mended and comes
  back. The last good rulings aren't saved, so a restart with refused ones exits with 2.

### Merges
- The first id counts as struck, except that its children are read as the second id's. Wherever a rule
  above speaks of a returned entry, that's the entry as it's read, even one that a ruling overrules.
- Listing the first id isn't a branch's word for the second id's entry, and gives that id no name or
  parent for spotting namesakes.
- The two ids' children have a parent in common, so they can be namesakes or share a place in the birth
  order. A child who's born to one of the ids and adopted by the other is questioned.
- Only returns are read that way. A ruled entry that has the first id as a parent is refused.
- Several ids may be merged into one, and nobody need list either id.
- The second id's entry is the one that's returned, or else the old one. It keeps an adoption only if
  it has both parents in the same roles. If the returns differ on him, the merge is questioned only if
  no account of him keeps it.
- That question is asked in place of a request to confirm the second id's entry. His children are
  judged by that entry, and not by the first id's.
- A branch that gives the first id only as a parent isn't told of the merge.
- A branch is told again if a strike becomes a merge, or the second id changes, but not if only his
  name does.

### Status
- A branch whose latest return couldn't be read is shown as that, with no count. Its last good return
  still counts toward the people and the questions.
- `--cutoff`, `--poll` and `--remind` make no difference to it.
