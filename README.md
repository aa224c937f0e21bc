# clanbook

clanbook is for the editors of a clan's genealogy book. Before they print a new edition, they need
every branch of the family to bring its part of the tree up to date. The program asks all the branches
at once, joins their replies, and checks generations, birth order and adoptions. It sends each
contradiction to the branches that can settle it, and reminds the slow ones. At the cutoff it writes a
numbered tree, and lists the questions that are still open.

## Try it

These commands play four invented branches for ten seconds, and then print
[this book](demo/edition.txt). They need Stet and Python 3.

    stet build
    python3 demo/play.py tmp/main

## The words that it uses

- The **old edition** is the tree as it was last printed.
- A **branch** is its head and everyone listed below, down to the head of any other branch.
- An **entry** gives one person's id, name, generation and parents.
- A **return** is the file of entries that a branch sends in.
- An **account** of a person is any entry that a return, the old edition or the editors give for them.
- A change **concerns** the person's own branch. A change of parent, birth order or adoption also
  concerns the parents' branches. A branch gives its **word** for a change by returning the same entry.
- A person is **held** while they wait on a question. Their old entry stands meanwhile, and if they're
  new, they're left out.
- **Namesakes** are ids that have the same name and a parent in common, by birth or by adoption.
- A person is **carried over** if they're printed from the old edition, unconfirmed.
- A **proof** is the draft of its section that a branch is sent to check.
- A **ruling** is a decision of the editors, which overrules the returns.

## Make an edition

You need a web file share that takes GET and PUT, as WebDAV does. Make a folder there for each branch's
id, which only the editors and that branch can write. Then run this, with your own address, file and
date, and leave it running until the cutoff.

    SHARE_URL=https://files.example/chen tmp/main clan.json work --cutoff 2027-04-05T00:00:00+08:00

- If the share needs a bearer token, set `SHARE_TOKEN` too.
- `clan.json` has the title, the branches and the old edition, as [demo/clan.json](demo/clan.json) does.
- The folder `work` gets the book as `edition.txt`, and as `edition.json`, which can be the clan's file
  next time. It also keeps the returns and what was sent, so you can stop the command and start it again.
- The share is read every five minutes, and a reminder waits 72 hours. `--poll` and `--remind` change that.
- For the next edition, use a new `work` and empty the folders on the share. Otherwise the last
  edition's returns count as replies.

Each branch finds numbered letters in its folder: a request, its old entries to start from, questions,
reminders and proofs. It replies by saving `return.json` there, and answers a question by replacing it.

    {"people": [
      {"id": "east-2", "name": "陳永寧", "generation": 4, "parent": "P6", "order": 2, "adopted_by": "P8"}
    ]}

Here `parent` is the birth parent, and `order` is the place among that parent's children. The request
gives the id to count up from for new people, such as `east-8` if the old edition has `east-7`.

A new or changed entry is printed once every branch that it concerns has given its word, and no return
differs. Until then that person is held. Those who depend on the entry are held with it, but a fault of
theirs that no account of it would mend is asked about at once. Namesakes are questioned as one person,
unless one return or the old edition lists them all.

A return, the clan's file or the rulings are refused whole for an unknown field or a bad value. They're
also refused if a person's name or id has a space of any kind at one end, or has an invisible character:
U+00AD, U+200B to U+200F, U+202A to U+202E, U+2060 to U+2069 or U+FEFF. The refusal names the entry and
the invisible character. Variation selectors are allowed.

A letter that the share refuses holds back no others. It's tried again each time that the share is read,
until it arrives or a newer one of its kind replaces it. A refused reminder is dropped for a newer list
of questions.

The command exits with 0 when the edition is written, even with questions open. It exits with 2 if it
couldn't start, and with 3 if a file in `work` is damaged or couldn't be saved. It exits with 1 if the
edition is written, but with one of these gaps, which standard error names:
- A folder couldn't be read at the cutoff. Run it again.
- A letter is still undelivered. Running it again with the same cutoff sends nothing and reports the
  same. With a later cutoff, delivery goes on.
- The rulings were refused at the cutoff, so the book has the last good ones. Mend them, and run it again.

## See what's open

With `--status`, the command reads the saved returns and the rulings, and changes nothing. It needs no
share or cutoff, and works during a run. This example stands in for a run by saving a return by hand, in
which East gives a new boy to a man in West.

    mkdir -p tmp/work/returns
    echo '{"people": [{"id": "east-1", "name": "陳永寧", "generation": 4, "parent": "P6", "adopted_by": "P8"}]}' > tmp/work/returns/east.json
    tmp/main demo/clan.json tmp/work --status

It prints this:

    east: 1 entry
    west: no return yet
    south: no return yet
    north: no return yet
    10 people, 1 question open

    ## Questions left open

    1. The entry for 陳永寧 [east-1] needs the word of west.
       - 陳永寧 [east-1], generation 4, child 1 of 陳文山 [P6], adopted by 陳文海 [P8]
         (from east)
       If it's right, return it too. If it's wrong, correct it or withdraw it.
       Asked of east, west.

A branch's line may also say that it owes an answer, or that its last return couldn't be read. The exit
code is 2 if the folder is missing or the clan's file or the rulings are refused, and 3 if a saved return
is damaged.

## Settle a question by a ruling

The editors may keep their rulings in `work/rulings.json`. Each one gives an entry, strikes out an id,
or merges one id into another.

    {"rulings": [
      {"entry": {"id": "P1", "name": "陳淵", "generation": 1}, "reason": "The tombstone reads 淵."},
      {"strike": "south-7", "reason": "He is of another clan."},
      {"merge": "west-1", "into": "east-2", "reason": "He is one boy."}
    ]}

- A ruled entry needs no branch's word, is never held, and is marked (ruled). A struck id is left out.
- Everyone else is joined as if the ruled entries were the old edition's. So a change that clashes with
  one is questioned, and so is a child of a struck id.
- A merge says that two ids are one person. The first is left out, as if struck, but wherever a return
  has it as `parent` or `adopted_by`, that's read as the second. Birth orders stay as returned, so two
  first children are questioned. The saved returns aren't altered.
- A merged person is printed with the second id's entry alone. That entry is joined as usual, so it may
  still need a branch's word, or a ruling of its own.
- If a return gives the first id an adoption that the second id's entry lacks, that person is held. The
  branches that list either id, or have the person or their parents, are asked to return the adoption
  under the second id or withdraw it. A ruling on the second id settles that too.
- To settle two namesakes, merge them, strike one, or rule on both to say that they're two people.
- The book ends with the rulings, their reasons and every account that they overrule. A branch that's
  overruled is told why in its list of questions, and owes no reply for that.
- The rulings are refused whole if the old edition would be, with them put in. So a ruled person's new
  parent needs a ruling too, and can't be a merged id. They're also refused for two rulings on one id,
  striking or merging away someone in the old edition, merging an id into itself or into one that's
  struck or merged, or a blank reason.
- The file is read at the start, whenever the share is read, and at the cutoff. If it's refused at the
  start, the exit code is 2. A later refusal is logged, and the last good rulings stay in force.
- Removing a ruling, or the file, reopens what it settled. Running again with the same cutoff reprints
  the book with the current rulings, and sends nothing.

## Limits

- It doesn't record spouses, dates, a second adoption, an heir to two lines or a child from outside the clan.
- A boy who's returned under two ids and two names isn't spotted. Names or ids that only look the same
  count as different.
- An old id that's given to a new person counts as a correction, and can replace its owner.
- Two branches that give one new id to different people are told to return the same entry.
- While a father's move is held, a branch may be asked needlessly to confirm his new son or grandson.
- A line that's listed under another branch's man raises a question for each person in it.
- If some links make a man his own ancestor, a fault below him may, rarely, wait until they're mended.
- A section whose only change is a boy adopted away is still headed as carried over.
- A man who's ruled in under a new id is printed twice, with no question, if the old edition already has
  him. So look there first, and merge the new id into the old one instead.
- A misspelled `into` removes a childless, unadopted man with no question. A rulings.json that links to
  a lost file counts as no rulings.
- A share that answers 404 or a sign-in page at the cutoff loses a return that was saved since it was
  last read. A hung letter, or a different cutoff on a reprint, lets a late one in.
- "No return came" and "Asked of" are printed even if the letter was never sent.
- Disputes that dozens of branches share are slow. With 60 branches sharing 1,000 ids, the owner
  measured 20 seconds of CPU and 1.8 GB.

## What's proved

The compiler proves the statements below for every input, when you run `stet prove`. They're about the
joined tree and the choice of letters. Reading and saving the files, the printed text, edition.json and
the calls to the share are only tested.

**The tree.** No id is in it twice, and nobody is their own ancestor by any mix of birth and adoption.
Each child is one generation after the parent they're listed under. An adopted person's birth parent
and adoptive parent are both in the tree.

**The join.** These hold for any old edition, any returns and any rulings that were accepted. A return's
entry means the entry as it's read with the merges, and a merged id counts as struck.
- A ruled entry is in the tree as given, counts as ruled and is never held. A struck id isn't there.
- Every child that a return gives to a merged id, by birth or by adoption, is in the tree as that child
  of the second id, unless they're held or ruled on. Nothing else in an entry is read differently.
- An adoption that a return gives to a merged id is in the tree under the second id, with the same
  parents, unless the second id is held or ruled on.
- Nothing is made up. Each entry is the old edition's, is ruled, or is in a return.
- Silence settles nothing. Unless it's ruled, a new or changed entry has been returned, exactly, by
  every branch that it concerns, as [src/concern.stet](src/concern.stet) defines that.
- No reply wins over one that differs, whichever came first. Each returned entry is in the tree, unless
  that person is held or ruled on. If they're held, the old entry stands, or a new person is left out.
- Every id in the old edition is still in the tree, though a correction may have replaced its entry.
- Namesakes, by any account, are all held, unless one return or the old edition lists them all. Those
  that are new stay out of the tree. Here a ruled id counts as the old edition's and isn't held, and a
  struck one is ignored.
- No two children of one birth parent share a place in the tree's birth order.
- Whoever counts as carried over has the old edition's entry, and whoever counts as ruled has the
  ruling's. Anyone else's entry is in a return, and if they belong to a branch, in that branch's.

These rest on three checks that run on every call. The join repeats until its tree is up to date with
the questions, and until its birth order is clear. And the program stops if sorting the old edition
or the rulings has lost anyone.

It's only tested that the join ends, that it accepts a good change, that each fault raises a question,
that one question doesn't hide another, and that a held person waits on the right one.

**The rulings and the status.**
- Rulings that are refused leave the last good ones in force, and no rulings alter the old edition
  that's kept beside them. No merge in force is into an id that's struck or merged. Beyond that, which
  ones are refused, and when a change to the file takes effect, is only tested.
- The accounts that are picked out to be listed under a ruling include every one that differs from it,
  in a return or the old edition.
- The compiler checks that the code for the status only reads files, and uses no network.

**The letters.**
- The id that's picked for a request to suggest isn't in the old edition. That the ones after it aren't
  either is only tested.
- Once a question is raised, it's addressed to each branch whose word it asks for, and each that lists
  someone in it. It's also addressed to the branches of those people, and of every parent that any
  account gives them. For a ruled person only the ruled entry counts, except that a question about
  namesakes also goes to each branch that lists them. One about a merge also goes to each branch that
  lists the first id, or has a parent that a return gives it. Finding the branch of someone who's held
  out of the tree is only tested. So is putting the question in those branches' letters.
- A branch's proof withholds every row about someone who's held, and no other row. Leaving out the
  people below them, and their names from other rows, is only tested.
- Once a return is found to be damaged or deleted, the branch's last good one is still the one that's
  joined.
- A branch owes a reply for as long as it has no return, or its latest can't be read. That it also owes
  one for an open question is only tested.
- The next letter never reuses a number, or replaces a letter that has had no answer.
- Whatever has been refused, there's a letter to send if there's anything new to say. Telling what's
  new is only tested.
- A reminder is written only if the branch owes a reply, the wait is over and no reminder is
  undelivered. Once the wait is over, such a branch always has a letter to be sent or a reminder to be
  tried again.
- The wait has started once any letter has arrived, and a refusal doesn't start it. Which letters start
  it again is only tested.
- A letter stays on record as undelivered until it's marked as sent, or a newer one of its kind replaces
  it. A reminder is also dropped if the branch owes no reply, or a newer list of questions is written.
  Trying a letter again is only tested.
- The closing report gives an exit code of 0 only if it's handed no undelivered letter and no refusal
  of the rulings. Handing it those is only tested.

## What's only tested

`stet test --scripts` runs the tests. Some generate clans with adoptions, nested branches and lines with
no branch, and compare the program with the slow rules in [src/model.tests](src/model.tests). They
check these things:
- A sound change, on its own, needs no branch that it doesn't concern. A question goes to no branch
  that can't settle it.
- Just the right sets of ids are questioned as one person, and each set once.
- A fault that's there however the open questions end is asked about at once.
  [src/endings.tests](src/endings.tests) tries every ending, where there are at most 64.
- Each branch's letters have just its questions and its proof, and it's reminded if it owes an answer.
  It also hears when its people are held by a question for others.
- The book marks just the people who are carried over, new, corrected or ruled. It marks a section just
  when everyone who's listed in it is carried over.
- A proof has everyone in its sections who isn't held, or below someone there who is, and nobody else.
- Reordering the returns changes nothing, and the next edition accepts the joined tree.
- Rulings are refused just when the old edition would be with them put in, and everyone else is joined
  as if they had been.
- The book lists just the accounts that each ruling overrules, and just those branches are told.
- A merge gives the book that a strike would if the branches had retyped their returns, but for the
  ruling's own line, unless it would lose an adoption. Just those merges are questioned, each once.
- The book's numbers have no gaps, a request suits a branch that has replied, and a reply brings no new one.

The rest is tested in other ways:
- Each invisible character is tried in each name and id of each file.
- Examples check which question a fault raises, the wording, the form of rulings.json and the status.
  They also pin what is saved about a list of questions, so that an upgrade doesn't send it again.
- The whole command runs on a simulated share and disk, with hung folders, refusals, lost calls and power
  cuts. The thorough run tries about half of its single faults.
- It also runs on a share that refuses letters at random. What it reports as undelivered is compared
  with what the share saw.
- One whole run checks that a merge alters no saved return, and that removing it brings the same book back.
- The built program runs on the demo, and on 60 branches with 120,000 people. That clan is also tried
  with 60,000 rulings, with 59,000 merges and with 59,940 disputes.
