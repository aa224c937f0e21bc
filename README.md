# clanbook

Collects the returns of a clan's branches for a new edition of its genealogy book. It asks every
branch for its tree at once, joins the returns at their shared ancestors, and checks generations,
birth order and adoptions. Until the cutoff it sends each contradiction to the branches concerned,
reminds the slow ones, and sends proofs of what's settled. Then it writes a numbered tree, which
marks what's carried over from the old edition and lists the questions left open.

## Try it

    stet build
    python3 demo/play.py tmp/main

That plays four invented branches for ten seconds, and prints [this book](demo/edition.txt).

## Run it

    SHARE_URL=https://files.example/chen tmp/main demo/clan.json work --cutoff 2027-04-05T00:00:00+08:00

- `SHARE_URL` is your own web file share, which takes GET and PUT, as WebDAV does. Make a folder
  there for each branch's id, which only the editors and that branch can write. If it needs a bearer
  token, set `SHARE_TOKEN`.
- The first file has the title, the branches and the old edition: see [demo/clan.json](demo/clan.json).
  A branch is its head and everyone listed below, down to the head of any other branch.
- `work` gets `edition.txt`, and `edition.json`, which can be the first file next time. It also
  keeps the returns and the state of the letters, so you can stop the command and start it again.
- `--poll` is how often the folders are read (5m), and `--remind` the wait before a reminder (72h).

A representative finds numbered letters in their folder: a request, their old entries to start from,
questions, reminders and proofs. They reply by saving `return.json` there, and answer a question by
replacing it. `parent` is the birth parent, and `order` the place among that parent's children.

    {"people": [
      {"id": "east-2", "name": "陳永寧", "generation": 4, "parent": "P6", "order": 2, "adopted_by": "P8"}
    ]}

A new or changed entry is printed once every branch that it concerns has returned it, and no return
differs. Until then the old entry stands, and a new person is left out.

It exits with 0 when the edition is written, even with questions open, and with 1 if it's written
but a folder couldn't be read at the cutoff (run it again). 2 means that it couldn't start, and 3
that a file in `work` is damaged or couldn't be saved.

## What's proved

- In the joined tree, each id is one person, and nobody is their own ancestor by any mix of birth
  and adoption. Each child is one generation after the parent they're listed under. An adopted
  person's birth parent and adoptive parent are both in the tree.
- The join loses nobody in the old edition. For anyone whom a return lists, the tree has that very
  entry, or the old edition's, or leaves a new person out. So no reply wins over one that differs,
  whichever came first. The join repeats until a check of its tree passes, and these two rest on
  that check. That it ends, and that it accepts good returns, is only tested.
- A damaged or deleted return leaves the branch's last good one in force.
- The choice of the next letter never replaces an unsent one or reuses a number. Given that a branch
  owes a reply, it picks a reminder only when the wait is over, and then always has a letter to send.

## What's only tested

- Which branches must confirm a change, get a question or owe a reply; birth order; spotting one
  person under two ids; and that reordering the returns changes nothing at all. The join is also
  tried on generated returns.
- The text of the book, with its numbers and marks, and of the letters and proofs.
- The whole command, on a simulated share and disk, with hung folders, lost calls and power cuts.
- The built program, on the demo and on 60 branches with 120,000 people.
