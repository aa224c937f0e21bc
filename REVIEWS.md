# Reviews

## 2027-01-09, of f6f05fc

It found four bugs, each seen in the built program. All the inputs use demo/clan.json, and a branch
that isn't named sends nothing.

### Bugs, worst first

**1. While a new person is held, the questions about his family aren't asked.**
- Input: East and West differ only on a new man's name, and East has his son adopted by South's P9.

      east:  {"id": "east-1", "name": "陳永安", "generation": 4, "parent": "P6"}
             {"id": "east-2", "name": "陳世昌", "generation": 4, "parent": "east-1", "adopted_by": "P9"}
      west:  {"id": "east-1", "name": "陳永平", "generation": 4, "parent": "P6"}
      south: P4 and P9, as in the old edition

- Right: South is asked at once to confirm east-2, as it is when both return either name. NOTES.md
  says of a fault that no side of a dispute would mend that it's "asked about at once".
- Seen: only the name is asked about. South gets no question and no reminder, and the status says that
  it owes nothing. When West gave way after the last round, the book left east-2 out, with "needs the
  word of south … Asked of east, south". South had never been asked. The exit code was 0.
- The same dispute hides each of these from East, though each is asked about under either name:
  - a son of east-1 in generation 9
  - two sons of east-1 who are both child 1
  - another child 1 of P6, who is also sent round in a proof as settled
- The son in generation 9 is hidden too if east-1 is only waiting for a branch's word.

**2. In the next edition, the request suggests an id that's taken, and using it erases a man.**
- Input: make an edition in which East adds 陳永安 [east-1], child 1 of P6. Start the next from its
  edition.json, with a new folder and an empty share. East returns only its new boy, under the id that
  its letter suggests: `{"id": "east-1", "name": "陳永新", "generation": 4, "parent": "P7"}`.
- Right: the letter doesn't offer an old man's id for a new person. NOTES.md's rule 5 is that nobody
  in the old edition is lost, and the letter promises that "anyone that you leave out is carried over".
- Seen: the letter says `Give each new person an id such as "east-1"`. 陳永安 is then nowhere in
  edition.txt or edition.json, and the boy is marked (corrected). There's no question, and the exit
  code is 0. If East returns its old entries too, as the letter also asks, the clash is questioned.

**3. A zero-width space at the end of a name gets through, and hides a namesake.**
- Input, where the `\u200b` is invisible, as in a name that's pasted from a web page:

      east: {"id": "east-2", "name": "陳永寧", "generation": 4, "parent": "P6", "order": 2, "adopted_by": "P8"}
      west: {"id": "west-1", "name": "陳永寧\u200b", "generation": 4, "parent": "P8"}

- Right: West's return is sent back, since NOTES.md says that a name can't end with "a space of any
  kind". Or else the two ids are questioned as one person, as they are without it.
- Seen: the boy is printed as P8's son by birth, and West is only asked to confirm east-2.
- Likewise South's P9 as `陳文林\ufeff` is marked (corrected) with no change to be seen, and a name that's
  just `\u200b` is printed as a blank.

**4. A sound new son is left out, for the word of a branch that his father's held move would bring in.**
- Input: both branches return P6's adoption with a slip in his birth order, and East adds his son.

      east, west: {"id": "P6", "name": "陳文山", "generation": 3, "parent": "P2", "order": 2, "adopted_by": "P3"}
      east:       {"id": "east-1", "name": "陳永安", "generation": 4, "parent": "P6"}

- Right: there's one question, on the birth order of P6 and P7. P6 stays in East, so east-1 is printed,
  or at worst waits with P6. NOTES.md says that a change whose fault would be mended by some account
  of a held entry "raises no question of its own".
- Seen: east-1 is left out, with a second question: "The entry for 陳永安 [east-1] needs the word of
  west." If West's return is empty instead, P6 is held just the same, and east-1 is printed.

### For the owner to decide

Each of these was tried, and may be deliberate. The gaps that the owner has already decided aren't here.
- **A merge can drop an adoption** (an open question in NOTES.md). East returns east-2 as P6's son, West
  returns west-1 as P6's son adopted by P8, and west-1 is merged into east-2. edition.json then has no
  adoption, with no question. SPEC.md asks for "both relationships kept".
- **A branch that gives a merged id only as a parent isn't told** (the other open question). South's
  letter showed its entry as a child of [east-2], which it never wrote, with nothing about the merge.
- **A misspelled `into` removes a man.** With west-1 merged into `eats-2`, whom nobody lists, he's in the
  tree under neither id. Unless he has children there's no question, and the exit code is 0.
- **A rulings.json that's a link to a lost file counts as no rulings.** The book is written without
  them, and the exit code is 0.
- **A letter that hangs at the cutoff puts off that folder's last look,** by up to 90 s. A return that
  was saved 17 s late counted, with no warning, though the command was running at the cutoff.

### What else was tried, and held up

- 12,000 drawn clans with faulty returns, rulings and merges, of which 10,051 had rulings that were
  accepted. None hung or panicked. The numbered tree matched edition.json, and each returned entry was
  in the tree or the appendix.
- Merges into a man's own father or son, and of two ids that each have a son. 18 odd rulings files.
- 299 odd or damaged returns at once, with other encodings, rare characters and the largest numbers.
  A second run wrote the same book.
- A share that hangs, cuts a return short, omits lengths, asks for an hour's wait, or refuses a large
  proof before reading it.
- 80 kills while busy, two runs at once, a damaged saved file, linked files and folders, the edition
  as its own input, and cutoffs from the year 1027 to 9999.
- 120,000 people who are all disputed, all of one name, or all child 1. The status took under 3 s, or
  9 s when every generation was shifted but for one man's.

There was no real WebDAV server to try.
