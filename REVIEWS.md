# Reviews

## 2027-01-09, of f6f05fc

It found four bugs, each seen in the built program. All the inputs use demo/clan.json, and a branch
that isn't named sends nothing.

### Bugs, worst first

**1. While a new person is held, the questions about his family aren't asked.**
- Input: East and West differ only on a new man's name, and East has his son adopted by South's P9.

      east:  {"id": "east-1", "name": "陳永安", "generation": 4, "parent": "P6"}
             {"id": "east-2", "name": "陳世昌", "generation": 4, "parent": "east-1", "adopted_by": "P9"}
      west:  {"id": "east-1", "name": "陳永平", "generation": 4, "parent": "P6"}
      south: P4 and P9, as in the old edition

- Right: South is asked at once to confirm east-2, as it is when both return either name. NOTES.md
  says of a fault that no side of a dispute would mend that it's "asked about at once".
- Seen: only the name is asked about. South gets no question and no reminder, and the status says that
  it owes nothing. When West gave way after the last round, the book left east-2 out, with "needs the
  word of south … Asked of east, south". South had never been asked. The exit code was 0.
- The same dispute hides each of these from East, though each is asked about under either name:
  - a son of east-1 in generation 9
  - two sons of east-1 who are both child 1
  - another child 1 of P6, who is also sent round in a proof as settled
- The son in generation 9 is hidden too if east-1 is only waiting for a branch's word.

**2. In the next edition, the request suggests an id that's taken, and using it erases a man.**
- Input: make an edition in which East adds 陳永安 [east-1], child 1 of P6. Start the next from its
  edition.json, with a new folder and an empty share. East returns only its new boy, under the id that
  its letter suggests: `{"id": "east-1", "name": "陳永新", "generation": 4, "parent": "P7"}`.
- Right: the letter doesn't offer an old man's id for a new person. NOTES.md's rule 5 is that nobody
  in the old edition is lost, and the letter promises that "anyone that you leave out is carried over".
- Seen: the letter says `Give each new person an id such as "east-1"`. 陳永安 is then nowhere in
  edition.txt or edition.json, and the boy is marked (corrected). There's no question, and the exit
  code is 0. If East returns its old entries too, as the letter also asks, the clash is questioned.

**3. A zero-width space at the end of a name gets through, and hides a namesake.**
- Input, where the `\u200b` is invisible, as in a name that's pasted from a web page:

      east: {"id": "east-2", "name": "陳永寧", "generation": 4, "parent": "P6", "order": 2, "adopted_by": "P8"}
      west: {"id": "west-1", "name": "陳永寧\u200b", "generation": 4, "parent": "P8"}

- Right: West's return is sent back, since NOTES.md says that a name can't end with "a space of any
  kind". Or else the two ids are questioned as one person, as they are without it.
- Seen: the boy is printed as P8's son by birth, and West is only asked to confirm east-2.
- Likewise South's P9 as `陳文林\ufeff` is marked (corrected) with no change to be seen, and a name that's
  just `\u200b` is printed as a blank.

**4. A sound new son is left out, for the word of a branch that his father's held move would bring in.**
- Input: both branches return P6's adoption with a slip in his birth order, and East adds his son.

      east, west: {"id": "P6", "name": "陳文山", "generation": 3, "parent": "P2", "order": 2, "adopted_by": "P3"}
      east:       {"id": "east-1", "name": "陳永安", "generation": 4, "parent": "P6"}

- Right: there's one question, on the birth order of P6 and P7. P6 stays in East, so east-1 is printed,
  or at worst waits with P6. NOTES.md says that a change whose fault would be mended by some account
  of a held entry "raises no question of its own".
- Seen: east-1 is left out, with a second question: "The entry for 陳永安 [east-1] needs the word of
  west." If West's return is empty instead, P6 is held just the same, and east-1 is printed.

### For the owner to decide

Each of these was tried, and may be deliberate. The gaps that the owner has already decided aren't here.
- **A merge can drop an adoption** (an open question in NOTES.md). East returns east-2 as P6's son, West
  returns west-1 as P6's son adopted by P8, and west-1 is merged into east-2. edition.json then has no
  adoption, with no question. SPEC.md asks for "both relationships kept".
- **A branch that gives a merged id only as a parent isn't told** (the other open question). South's
  letter showed its entry as a child of [east-2], which it never wrote, with nothing about the merge.
- **A misspelled `into` removes a man.** With west-1 merged into `eats-2`, whom nobody lists, he's in the
  tree under neither id. Unless he has children there's no question, and the exit code is 0.
- **A rulings.json that's a link to a lost file counts as no rulings.** The book is written without
  them, and the exit code is 0.
- **A letter that hangs at the cutoff puts off that folder's last look,** by up to 90 s. A return that
  was saved 17 s late counted, with no warning, though the command was running at the cutoff.

### What else was tried, and held up

- 12,000 drawn clans with faulty returns, rulings and merges, of which 10,051 had rulings that were
  accepted. None hung or panicked. The numbered tree matched edition.json, and each returned entry was
  in the tree or the appendix.
- Merges into a man's own father or son, and of two ids that each have a son. 18 odd rulings files.
- 299 odd or damaged returns at once, with other encodings, rare characters and the largest numbers.
  A second run wrote the same book.
- A share that hangs, cuts a return short, omits lengths, asks for an hour's wait, or refuses a large
  proof before reading it.
- 80 kills while busy, two runs at once, a damaged saved file, linked files and folders, the edition
  as its own input, and cutoffs from the year 1027 to 9999.
- 120,000 people who are all disputed, all of one name, or all child 1. The status took under 3 s, or
  9 s when every generation was shifted but for one man's.

There was no real WebDAV server to try.

## 2027-01-09, a second review, of a55fac6

The code is as it was for the review above, so those four bugs are still there. This one found three
more, each seen in the built program. None loses a saved return. The inputs use demo/clan.json, and a
branch that isn't named sends nothing. For bugs 1 and 2, the old edition also has two sons of P6:

    {"id": "P11", "name": "陳永康", "generation": 4, "parent": "P6", "order": 1}
    {"id": "P12", "name": "陳永泰", "generation": 4, "parent": "P6", "order": 2}

### Bugs, worst first

**1. A dispute over one son's name hides the question about his brother's generation.** Unlike bug 1
above, everyone here is in the old edition.
- Input: both branches return P6's adoption, which moves him down a generation. Both move P12 down too,
  but differ on his name. Both forget P11.

      east, west: {"id": "P6", "name": "陳文山", "generation": 4, "parent": "P2", "adopted_by": "P8"}
      east:       {"id": "P12", "name": "陳永泰", "generation": 5, "parent": "P6", "order": 2}
      west:       {"id": "P12", "name": "陳永平", "generation": 5, "parent": "P6", "order": 2}

- Right: they're also asked at once about P11's generation, as they are when both return either name.
  README.md says that "a question that would stand however a dispute ends is asked while that dispute
  is open", and that this is tested for disputes over people in the old edition.
- Seen: only the name is asked about, and no question or reminder mentions P11. When West gave way
  after the last round, the agreed adoption was still left out of the book, for a question on P11 that
  says "Asked of east, west". Neither had been asked. The exit code was 0.
- With the brothers' parts swapped, so that P11 is disputed and P12 forgotten, both questions are asked.

**2. While a man's adoption is disputed, the branch that he's leaving is asked to confirm his new
grandson.** Unlike bug 4 above, a son in the grandson's place is handled rightly.
- Input: both branches return P6's adoption into West, and differ only on his name.

      east: {"id": "P6", "name": "陳文三", "generation": 3, "parent": "P2", "adopted_by": "P3"}
      west: {"id": "P6", "name": "陳文山", "generation": 3, "parent": "P2", "adopted_by": "P3"}
            {"id": "west-1", "name": "陳世昌", "generation": 5, "parent": "P11"}

- Right: there's one question, and west-1 waits with P6. Under either name he's printed without East's
  word. NOTES.md says that a change whose fault would be mended by some account of a held entry "raises
  no question of its own".
- Seen: East is sent a second question, "The entry for 陳世昌 [west-1] needs the word of east", and is
  reminded of it. It's the same if East is silent, and P6 only waits for its word.
- A son gets that question too if the adoptive father is new, depending on how the ids are spelled.
  Both return P11 as adopted by West's new child 2 of P3, and differ on P11's name. West adds a son of
  P11. With the new father as west-1 and the son as west-2 there's one question, and with those two ids
  swapped there are two.

**3. A section is headed as carried over from the old edition, though it has a new boy in it.**
- Input: East and West each return just this.

      {"id": "east-2", "name": "陳永寧", "generation": 4, "parent": "P6", "adopted_by": "P8"}

- Right: East's heading has no mark, since East replied and its section isn't the old edition's.
  README.md says that the book marks "just the people and sections that are carried over".
- Seen: `## 東房 East House (carried over from the old edition)`, and under it, with no mark of its own,
  `陳永寧 (no. 7), child 1, adopted away by 陳文海 (no. 6)`. It's the same when an old son is newly
  adopted away.

### For the owner to decide

Each of these was tried, and may be deliberate.
- **A share that answers wrongly at the cutoff loses a return that came in time.** East saved a new son
  after the last round. The share then answered 404 to everything, and the book left him out with no
  warning. With a sign-in page and a 200, it said that every branch's return couldn't be read. Both
  exited with 0, and running again once the share was mended didn't take another look.
- **Moving the cutoff tells a branch that has replied to start again.** It gets the whole request, with
  "Start from the file of old entries that comes with this letter", and no such file. When East started
  from the earlier file, its new son dropped out of the book, with no question.
- **A slip in the cutoff, when reprinting, lets late returns in for good.** One run with the year before
  took a late return. The next, with the right cutoff, printed it too, with no warning.
- **A branch that was never asked can be reported as "no return came".** North's folder gave 403 until
  after the cutoff, so it got no letter. That run exits with 1 and says to run it again. The second
  exits with 0, and nothing says that North had no request.
- **The book says "Asked of" for a question that nobody was sent,** if the last look raised it.
- **A proof prints a branch's section below a held shared ancestor.** It says of P1 "this line is left
  out for now", and then gives the section as settled, even if P1's generation is in dispute. That
  includes ruled people, whom NOTES.md says a proof leaves out below someone held.
- **A branch isn't told who waits on a question that it's asked.** West returned an adopted boy and his
  son. Its letter said that the boy needs East's word, and nothing of the son, who's left out too.
- **Widely shared disputes make the letters slow, and every branch waits for them.** When 60 branches
  each called their 1,000 new people new-1000 to new-1999, the questions took 28 s and 2.4 GB. When 40
  each returned a whole book of 20,000, and one spelled 陳 as 陈, they took 42 s and 3.1 GB. The status
  took about 1 s for each.

### What else was tried, and held up

- 15,000 drawn clans with sound changes, each returned by just the branches concerned. All were printed
  as returned.
- Those clans with one slip, and 60,000 more with up to three, each joined again with its ids shuffled.
  The tree never depended on the ids. The number of questions did 8 times, which led to bug 1 and the
  last part of bug 2.
- Whole runs on 120,000 people: with no birth orders, with each branch's own ids, and with one branch
  respelling everyone. A shift of generations below 150 shared ancestors, with one man missed, took
  26 s to join.
- What a branch is told for 15 kinds of bad return, such as a repeated field or a full-width comma.
- Redirects and a 401 for letters, a share's address with a path or a query, and a token.
- Cutoffs with nanoseconds or a leap second, run twice. The longest and shortest `--poll` and `--remind`.
  SIGINT, SIGTERM and SIGHUP, none of which writes a book.
- 55,000 calls to the share while a return kept changing, which stayed at 5 MB and leaked no files.

There was still no real WebDAV server to try.
