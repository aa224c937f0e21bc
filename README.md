# clanbook

Collects the returns of a clan's branches for a new edition of its genealogy book. It asks every
branch for its tree at once, joins the returns at their shared ancestors, and checks generations,
birth order and adoptions. Until the cutoff it sends each contradiction to the branches concerned,
reminds the slow ones, and sends proofs of what's settled. Then it writes a numbered tree, which
marks what's carried over from the old edition and lists the questions left open. The editors can
see what's open at any time, and settle it by a ruling.

## Try it

    stet build
    python3 demo/play.py tmp/main

That plays four invented branches for ten seconds, and prints [this book](demo/edition.txt).

## Run it

    SHARE_URL=https://files.example/chen tmp/main demo/clan.json work --cutoff 2027-04-05T00:00:00+08:00

- `SHARE_URL` is your own web file share, which takes GET and PUT, as WebDAV does. Make a folder
  there for each branch's id, which only the editors and that branch can write. If it needs a bearer
  token, set `SHARE_TOKEN`.
- The first file has the title, the branches and the old edition: see [demo/clan.json](demo/clan.json).
  A branch is its head and everyone listed below, down to the head of any other branch.
- `work` gets `edition.txt`, and `edition.json`, which can be the first file next time. It also
  keeps the returns and the state of the letters, so you can stop the command and start it again.
- For the next edition, use a new `work` and empty the folders on the share. Otherwise the last
  edition's returns count as replies.
- `--poll` is how often the folders are read (5m), and `--remind` the wait before a reminder (72h).

A representative finds numbered letters in their folder: a request, their old entries to start from,
questions, reminders and proofs. They reply by saving `return.json` there, and answer a question by
replacing it. `parent` is the birth parent, and `order` the place among that parent's children.

    {"people": [
      {"id": "east-2", "name": "陳永寧", "generation": 4, "parent": "P6", "order": 2, "adopted_by": "P8"}
    ]}

The request gives the id to count up from for new people, such as `east-8` if the old edition has
`east-7`. An old id that's given to a new person anyway counts as a correction, and replaces its owner.

A letter that the share refuses holds back no others. It's tried again each round, until it arrives
or a newer one of its kind replaces it. A refused reminder is dropped for a newer list of questions.

A new or changed entry is printed once every branch that it concerns has returned it, and no return
differs. Until then the old entry stands, and a new person is left out. Those who depend on that entry
wait with it, but a fault of theirs that no account of it would mend is asked about at once.

Ids with the same name and a parent in common, by birth or by adoption, are questioned as one person,
unless one return or the old edition lists them all. A boy who's returned under two different names
isn't spotted.

A return, the old edition or the rulings are refused if a person's name or id has an invisible
character: U+00AD, U+200B to U+200F, U+202A to U+202E, U+2060 to U+2069 or U+FEFF. The refusal names
the entry and the character. Variation selectors are allowed. Other lookalikes aren't spotted, so two
names or ids that only look the same count as different.

It exits with 0 when the edition is written, even with questions open. 1 means that it's written,
but with a gap, which standard error names:
- A folder couldn't be read at the cutoff. Run it again.
- A letter is still undelivered, as in `clanbook: east: 005-proof.txt couldn't be delivered`. Running
  it again with the same cutoff sends nothing and reports the same. With a later one, delivery goes on.
- `rulings.json` was refused at the cutoff, so the book has the last good rulings. Mend it, and run
  it again.

2 means that it couldn't start, and 3 that a file in `work` is damaged or couldn't be saved.

## See what's open

    tmp/main demo/clan.json work --status

That reads the saved returns and the rulings, and changes nothing. It needs no share or cutoff, and
works during a run. The questions and rulings follow these lines, as the book would list them.

    east: 2 entries
    west: 1 entry, owes an answer
    south: the last return couldn't be read
    north: no return yet
    11 people, 1 question open

It exits with 0, or 2 if the folder is missing or the clan's file or the rulings are refused, or 3 for
a damaged saved return.

## Rule on it

The editors may keep `work/rulings.json`. Each ruling gives an entry, strikes out an id, or merges one
into another.

    {"rulings": [
      {"entry": {"id": "P1", "name": "陳淵", "generation": 1}, "reason": "The tombstone reads 淵."},
      {"strike": "south-7", "reason": "He is of another clan."},
      {"merge": "west-1", "into": "east-2", "reason": "He is one boy."}
    ]}

- A ruled entry needs no branch's word, is never held, and is marked (ruled). A struck id is left out.
- Everyone else is joined as if the ruled entries were the old edition's. So a change that clashes with
  one is questioned, and so is a child of a struck id.
- A merge says that two ids are one person. The first is left out, as if struck, but wherever a return
  has it as `parent` or `adopted_by`, that's read as the second. Birth orders stay as returned, so two
  first children are questioned. The saved returns aren't altered.
- He's printed with the second id's entry alone. That entry is joined as usual: it may still need a
  branch's word, or a ruling of its own.
- If a return gives the first id an adoption that the second id's entry lacks, he's held. The branches
  that list either id, or have him or his parents, are asked to return it under the second id or
  withdraw it. A ruling on the second id settles that too.
- To settle two namesakes, merge them, strike one, or rule on both to say that they're two people.
- **Look in the old edition before you rule in a new person.** One ruling is enough to tell him from a
  namesake there, so a man who's already in it under another id is printed twice, with no question.
  Merge the new id into the old one instead.
- The book ends with the rulings, their reasons and every entry that they overrule. A branch that's
  overruled is told why in its list of questions, and owes no reply for that.
- The rulings are refused whole if the old edition would be, with them put in. So a ruled person's new
  parent needs a ruling too, and can't be a merged id. They're also refused for two rulings on one id,
  striking or merging away someone in the old edition, merging an id into itself or into one that's
  struck or merged, a blank reason or a wrong form.
- The file is read at the start, each round and at the cutoff. If it's refused at the start, the exit
  code is 2. Later, that's logged once and the last good rulings stay in force.
- Removing a ruling, or the file, reopens what it settled. Running again with the same cutoff reprints
  the book with the current rulings, and sends nothing.

## What's proved

The proofs are about the joined tree and the choice of letters. Reading and saving the files, the
printed text, edition.json, the share and the tasks are only tested.

**The tree.** No id is in it twice, and nobody is their own ancestor by any mix of birth and adoption.
Each child is one generation after the parent they're listed under. An adopted person's birth parent
and adoptive parent are both in the tree.

**The join,** for any old edition, any returns and any rulings that were accepted. Someone is *held*
if they're waiting on a question. A return's entry means the entry as it's read with the merges, and a
merged id counts as struck.
- A ruled entry is in the tree as given, counts as ruled and is never held. A struck id isn't there.
- Every child that a return gives to a merged id, by birth or by adoption, is in the tree as that child
  of the second id, unless they're held or ruled on. Nothing else in an entry is read differently.
- An adoption that a return gives to a merged id is in the tree under the second id, with the same
  parents, unless the second id is held or ruled on.
- Nothing is made up. Each entry is the old edition's, is ruled, or is in a return.
- Silence settles nothing. Unless it's ruled, a new or changed entry has been returned, exactly, by
  every branch that it concerns, as [src/concern.stet](src/concern.stet) defines that.
- No reply wins over one that differs, whichever came first. Each returned entry is in the tree, unless
  that person is held or ruled on. If they're held, the old entry stands, or a new person is left out.
- Every id in the old edition is still in the tree. That doesn't prove that nobody is lost: if a branch
  gives an old id to a new person, that's taken as a correction, and can replace the old one.
- Ids with the same name and a parent in common, by any account, are all held, unless one return or
  the old edition lists them all. Those that are new stay out of the tree. Here a ruled id counts as
  the old edition's and isn't held, and a struck one is ignored.
- No two children of one birth parent share a place in the tree's birth order.
- Whoever counts as carried over has the old edition's entry, and whoever counts as ruled has the
  ruling's. Anyone else's entry is in a return, and if they belong to a branch, in that branch's.

These rest on three checks that run on every call. The join repeats until its tree is up to date with
the questions, and until its birth order is clear. And the program stops if sorting the old edition
or the rulings has lost anyone.

It's only tested that the join ends, that it accepts a good change, that each fault raises a question,
that no question hides another, and that a held person waits on the right one.

**The rulings and the status.**
- Rulings that are refused leave the last good ones in force, and no rulings alter the old edition
  that's kept beside them. No merge in force is into an id that's struck or merged. Beyond that, which
  ones are refused, and when a change to the file takes effect, is only tested.
- The entries that are picked out to be listed under a ruling include every one that differs from it,
  in a return or the old edition.
- The compiler checks that the code for the status only reads files, and uses no network.

**The letters.**
- The id that's picked for a request to suggest isn't in the old edition. That the ones after it aren't
  either is only tested.
- Once a question is raised, it's addressed to each branch whose word it asks for, and each that lists
  someone in it. It's also addressed to the branches of those people, and of every parent that any
  account gives them. For a ruled person only the ruled entry counts, except that a question about
  namesakes also goes to each branch that lists them. One about a merge also goes to each branch that
  lists the first id, or has a parent that a return gives it. Finding the branch of someone who's held
  out of the tree is only tested. So is putting the question in those branches' letters.
- A branch's proof withholds every row about someone who's held, and no other row. Leaving out the
  people below them, and their names from other rows, is only tested.
- Once a return is found to be damaged or deleted, the branch's last good one is still the one that's
  joined.
- A branch owes a reply for as long as it has no return, or its latest can't be read. That it also owes
  one for an open question is only tested.
- The next letter never reuses a number, or replaces a letter that has had no answer.
- Whatever has been refused, there's a letter to send if there's anything new to say. Telling what's
  new is only tested.
- A reminder is written only if the branch owes a reply, the wait is over and no reminder is
  undelivered. Once the wait is over, such a branch always has a letter to be sent or a reminder to be
  tried again.
- The wait has started once any letter has arrived, and a refusal doesn't start it. Which letters start
  it again is only tested.
- A letter stays on record as undelivered until it's marked as sent, or a newer one of its kind replaces
  it. A reminder is also dropped if the branch owes no reply, or a newer list of questions is written.
  Trying a letter again is only tested.
- The closing report gives an exit code of 0 only if it's handed no undelivered letter and no refusal
  of the rulings. Handing it those is only tested.

## What's only tested

On generated clans, with adoptions, nested branches and lines with no branch, against the slow rules
in [src/model.tests](src/model.tests):
- A sound change needs no branch that it doesn't concern, and a question goes to no other branches.
- Just the right sets of ids are questioned as one person, and each set once.
- A fault that's there however the open questions end is asked about at once, whether they're over old
  people or new. [src/endings.tests](src/endings.tests) tries every ending, where there are at most 64.
- Each branch's letters have just its questions and its proof, and it's reminded if it owes an answer.
  It also hears when its people are held back by a question for others.
- The book's text marks just the people and sections that are carried over, new, corrected or ruled.
- A proof's text has all of its sections that's settled, and nothing else.
- Reordering the returns changes nothing at all, and the next edition accepts the joined tree.
- Rulings are refused just when the old edition would be with them put in, and everyone else is joined
  as if they had been.
- The book lists just the accounts that each ruling overrules, and just those branches are told.
- A merge gives the book that a strike would if the branches had retyped their returns, but for the
  ruling's own line, unless it would lose an adoption. Just those merges are questioned, each once.

In other ways:
- The book's numbers, on generated trees.
- That each invisible character is refused and named, in each field of each file.
- That a request suits a branch that has replied, and that a reply brings no new one.
- Which question a fault raises, the wording, the form of rulings.json and the status, on examples.
- The whole command, on a simulated share and disk, with hung folders, refusals, lost calls and power
  cuts. The thorough run tries about half of its single faults.
- The whole command, on a share that refuses drawn kinds of letter, with drawn statuses. What
  it reports as undelivered is compared with what the share saw.
- That a merge alters no saved return, and that removing it brings the same book back, on a whole run.
- The built program, on the demo and on 60 branches with 120,000 people, with 60,000 rulings, with
  59,000 merges and with 59,940 disputes.
