# clanbook

Collects the returns of a clan's branches for a new edition of its genealogy book. It asks every
branch for its tree at once, joins the returns at their shared ancestors, and checks generations,
birth order and adoptions. Until the cutoff it sends each contradiction to the branches concerned,
reminds the slow ones, and sends proofs of what's settled. Then it writes a numbered tree, which
marks what's carried over from the old edition and lists the questions left open.

## Try it

    stet build
    python3 demo/play.py tmp/main

That plays four invented branches for ten seconds, and prints [this book](demo/edition.txt).

## Run it

    SHARE_URL=https://files.example/chen tmp/main demo/clan.json work --cutoff 2027-04-05T00:00:00+08:00

- `SHARE_URL` is your own web file share, which takes GET and PUT, as WebDAV does. Make a folder
  there for each branch's id, which only the editors and that branch can write. If it needs a bearer
  token, set `SHARE_TOKEN`.
- The first file has the title, the branches and the old edition: see [demo/clan.json](demo/clan.json).
  A branch is its head and everyone listed below, down to the head of any other branch.
- `work` gets `edition.txt`, and `edition.json`, which can be the first file next time. It also
  keeps the returns and the state of the letters, so you can stop the command and start it again.
- For the next edition, use a new `work` and empty the folders on the share. Otherwise the last
  edition's returns count as replies.
- `--poll` is how often the folders are read (5m), and `--remind` the wait before a reminder (72h).

A representative finds numbered letters in their folder: a request, their old entries to start from,
questions, reminders and proofs. They reply by saving `return.json` there, and answer a question by
replacing it. `parent` is the birth parent, and `order` the place among that parent's children.

    {"people": [
      {"id": "east-2", "name": "陳永寧", "generation": 4, "parent": "P6", "order": 2, "adopted_by": "P8"}
    ]}

A letter that the share refuses holds back no others. It's tried again each round, until it arrives
or a newer one of its kind replaces it.

A new or changed entry is printed once every branch that it concerns has returned it, and no return
differs. Until then the old entry stands, and a new person is left out.

Ids with the same name and a parent in common, by birth or by adoption, are questioned as one person,
unless one return or the old edition lists them all. A boy who's returned under two different names
isn't spotted.

It exits with 0 when the edition is written, even with questions open. 1 means that it's written,
but with a gap, which standard error names:
- A folder couldn't be read at the cutoff. Run it again.
- A letter is still undelivered, as in `clanbook: east: 005-proof.txt couldn't be delivered`. Running
  it again with the same cutoff sends nothing and reports the same. With a later one, delivery goes on.

2 means that it couldn't start, and 3 that a file in `work` is damaged or couldn't be saved.

## What's proved

**The tree.** Each id is one person, and nobody is their own ancestor by any mix of birth and
adoption. Each child is one generation after the parent they're listed under. An adopted person's
birth parent and adoptive parent are both in the tree.

**The join,** for any old edition and any returns:
- Nothing is made up. Each entry is the old edition's, or is in a return.
- Silence settles nothing. A new or changed entry has been returned, exactly, by every branch that
  it concerns, as [src/concern.stet](src/concern.stet) defines that.
- No reply wins over one that differs, whichever came first. For anyone whom a return lists, the tree
  has that very entry. Or else they're held for a question, and the tree has the old edition's entry
  or leaves a new person out.
- Nobody in the old edition is lost.
- Ids with the same name and a parent in common, by any account, are all held unless one source lists
  them all, and none of them is in the tree unless the old edition has it.
- No two children of one birth parent share a place in the birth order.
- Whoever counts as carried over has the old edition's entry. Anyone else's entry is in a return,
  and if they belong to a branch, in that branch's.

The join repeats until its tree passes two checks, which run on every call: that the tree is up to
date with the questions, and that its birth order is clear. These proofs rest on those checks. That
the join ends, that it accepts a good change, and that a held person waits for the right question,
is only tested.

**The letters.**
- A question is addressed to each branch whose word it waits for, each that lists someone in it, and
  the branches that those people and both their parents belong to, by any account. Finding the
  branch of someone who's held out of the tree is only tested. So is putting the question in those
  branches' letters.
- In a proof, every row about someone who's held is one that's withheld, and no other row is. Leaving
  out the people below them, and their names from other rows, is only tested.
- Once a return is found to be damaged or deleted, the branch's last good one stays in force, and
  is the one that's picked out for the join. Reading and saving the returns is only tested.
- A branch's mail has a reminder for as long as it has no return, or its latest can't be read.
- The choice of the next letter never reuses a number, or replaces a letter that has had no answer.
  Whatever has been refused, it has a letter to send if there's anything new to say.
- Given that a branch owes a reply, it picks a reminder only when the wait is over and none is
  undelivered. Once the wait is over it always has a letter to send, or a reminder to try again. A
  refusal doesn't start the wait, and it has started once any letter has arrived. Which letters start
  it again is only tested.
- A letter stays on record as undelivered until it's marked as sent, a newer one of its kind replaces
  it, or it's a reminder to a branch that owes no reply. Trying it again is only tested.
- The closing report gives an exit code of 0 only if it's handed no undelivered letter. Handing it
  every branch's is only tested.

The proofs stop short of the printed text and of edition.json, and say nothing about the share, the
disk or the tasks.

## What's only tested

On generated clans, with adoptions, nested branches and lines with no branch, against the slow rules
in [src/model.tests](src/model.tests):
- A sound change needs no branch that it doesn't concern, and a question goes to no other branches.
- Just the right sets of ids are questioned as one person, and each set once.
- A question that would stand however a dispute ends is asked while that dispute is open.
- Each branch's letters have just its questions and its proof, and it's reminded if it owes an answer.
  It also hears when its people are held back by a question for others.
- The book's text marks just the people and sections that are carried over, new or corrected.
- A proof's text has all of its sections that's settled, and nothing else.
- Reordering the returns changes nothing at all, and the next edition accepts the joined tree.

In other ways:
- The book's numbers, on generated trees.
- Which question a fault raises, and the wording, on examples.
- The whole command, on a simulated share and disk, with hung folders, refusals, lost calls and power
  cuts. The thorough run tries about half of its single faults.
- The whole command, on a share that refuses drawn kinds of letter, with drawn statuses. What
  it reports as undelivered is compared with what the share saw.
- The built program, on the demo and on 60 branches with 120,000 people.
