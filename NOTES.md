# Notes

README.md explains the words that are used here, and lists the limits.

## Rules that must always hold
1. A person adopted between branches is one person, with both relationships kept. Two ids that are
   questioned as one person are never both printed, unless each is ruled or was in the old edition.
2. Whatever is returned or ruled, nobody becomes their own ancestor by any mix of birth and adoption,
   each child's generation is exactly one after that of the parent they're listed under, and no two
   children of one birth parent share a place.
3. A disputed link is never settled by which reply came first.
4. No return or ruling removes an id from the old edition, and a request never suggests an old id.
   Whatever is carried over is marked.
5. Each contradiction goes to the branches able to settle it, and a proof shows nobody who's held.
6. A question that would stand however a dispute ends is asked at once, but for the cases under
   "Questions" below and README.md's limit about a man who is his own ancestor.
7. A slow branch, a failure or a restart never holds up the others, or loses a return that has been
   read. No letter arrives under two numbers.
8. A letter that the share refuses never keeps a question or a reminder from its branch. A run never
   exits with 0 while a letter that it tried is undelivered, unless it was replaced or dropped.
9. A ruling in force is printed as given, and marked, whatever any branch returns. The book keeps
   every account that it overrules.
10. A merge drops no child and no adoption that's returned for the first id, without an open question
    or another ruling. It alters no saved return, so removing it brings back just what was there.
11. Asking for the status changes nothing.

## Other rules

### The tree
- An adopted person is listed under the adoptive parent, who fixes their generation, after that parent's
  own children. The birth parent may be of any generation, and keeps a pointer to them in their place.
- A birth order may have gaps, and is 1 if it's left out.
- A return can't add an ancestor above the founder.
- An old edition that has a fault is refused at the start. Each branch's head has to be in it.
- An unchanged entry is carried over if it's held, or if its own branch doesn't list it. For a shared
  ancestor, any one branch that descends from them will do.

### Whose word is needed
- A dispute ends when the returns agree, or by a ruling. A majority settles nothing.
- A change of parent, birth order or adoption concerns the branches of the parents before and after it.
- A shared ancestor is one who's in no branch, and every branch that descends from them speaks for them.
  So a branch inside another has no say about its ancestors in the outer one, though it can still stop
  a change by returning the old entry.
- On a line with no branch, any one branch's uncontested word can rename its people, or move them into
  that branch. That goes for the birth father of an adopted head too, since a branch descends from
  those whom its head is listed under in the old edition.
- Both sides hear of a change that needs confirming, but only the silent side is reminded.

### Questions
- Names have to match exactly, so a simplified and a traditional spelling are a dispute.
- Everyone that a question is about is held, unless they're ruled. An entry is held whole, even if only
  the name is in dispute.
- A change whose fault some account of a held entry would mend waits with that entry. It raises no
  question of its own, except that the new son or grandson of a man whose move is held may be sent to
  be confirmed needlessly. A branch that has or lists someone who waits, and isn't asked the question,
  is told so but isn't reminded.
- The old entry counts as an account of a disputed man, even if no branch returns it. So if two houses
  move a man down a generation, differ on his name and forget his son, the son is asked about only
  once they agree. Of several forgotten sons, one is asked about at a time.
- The old entry doesn't mend a fault in a change that nobody disputes. If the change is only waiting,
  the old entry mends a fault in those below it only if some account of those above would put the
  change in question too. Someone whose generation is questioned may also have the one that's due.
- A fault in every account of a held person is asked about too, but only one fault at a time, and a
  faulty entry isn't sent round to be confirmed. A branch is asked for its word on such a person only
  if it's needed under every account.
- A question that a held entry would have hidden comes after the others. It goes to the branches that
  its people's parents would be in, and not to all who list a held parent. If there's already a
  question about the same place in the birth order, its people are added to that one instead.
- For namesakes, case is ignored, and every name and parent that any account gives an id counts, even
  from different entries. Each set of ids is asked about once, in place of a request to confirm or of a
  question about a place that only they share. The question speaks of a birth parent if they all share
  one, and otherwise says how to return an adoption.

### Returns
- A branch whose return is refused is told why. It's reminded until it sends a good one, even if it
  deletes the bad one. Meanwhile the status gives it no count, though its last good return is joined.
- A return that's already saved with an invisible character is joined and printed until the branch
  replaces it. An edition.json that has one is refused as the next old edition.
- A return may be of any size. It's read whole, so one of 600 MB takes that much memory.
- Each folder has one last look for each cutoff. If the command isn't running then, or the look fails,
  the next run takes it, so a late return can count, with no warning.

### Letters
- A new cutoff brings each branch the request again, without the old entries. Every request says that a
  return already sent stands and is the one to change.
- The id that a request suggests follows the highest of that branch's form, such as east-7 or east-007,
  anywhere in the old edition. Neither it nor the old entries take account of rulings or returns.
- A branch gets proofs once it has sent a return, and a new one whenever its proof changes.
- A proof leaves out everyone below a held person in the same section, even if they're ruled. It does
  print a branch's section below a held shared ancestor, ruled people included. It doesn't mark people
  who are in no branch as carried over.
- A request, a list of questions or a reminder starts the wait for the next reminder when it arrives.
  So does the first letter of any kind to arrive.
- Each call to the share has 30 seconds, and up to three tries in a round. A branch whose folder can't
  be read gets no letters meanwhile.
- A letter is refused if the share's last answer to it in a round is anything but a 2xx. It's tried
  again with the same number and text. One that replaces it has a new number, and is sent even if it
  only goes back to what the branch had before. Each reason for a letter's failing is logged once in a run.
- A letter that has had no answer holds back that branch's later ones. It counts as undelivered from
  when it's saved until its arrival is, so it's reported even though it may have arrived.
- An undelivered reminder is dropped even if it's only the last look that finds no reply to be owed.

### Rulings
- What a return says of a ruled or struck id gets its branch asked about a ruled person's namesakes, or
  about an adoption that a merge would lose, and about nothing else.
- For namesakes, a ruled id has the names and parents of all its accounts. A struck or merged id is
  nobody's namesake, but a struck one can be the parent that two have in common.
- A branch is told of a ruling only while its return has an entry that the ruling overrules, so not if
  it gives a merged id only as a parent. It's told again if the ruling or its reason changes, but not if
  only the name of a merge's second id does.
- The editors may strike or merge ids that nobody lists, and merge several into one. A reason may have
  several lines.
- A rulings.json that's empty or can't be read is refused. During a run that's logged once, and again
  only if the fault changes, or is mended and comes back. The last good rulings aren't saved for a restart.

### Merges
- Every rule here takes a returned entry as it's read with the merges, even one that's overruled. So the
  two ids' children can be namesakes, and a child who's born to one and adopted by the other is questioned.
- Listing the first id isn't a branch's word for the second id's entry, and gives that id no name or
  parent for spotting namesakes.
- The second id's entry is the one that's returned, or else the old one. It keeps an adoption only if
  it has both parents in the same roles. If the returns differ on it, the merge is questioned only if
  no account keeps the adoption.
- That question is asked in place of a request to confirm the second id's entry. The children are
  judged by that entry, and not by the first id's.
