#!/usr/bin/env python3
# Runs the built program on 60 branches and 120,000 people, half of them new. The first scenario
# makes an edition, and each of the other three starts from its own copy of that folder.
import json
import os
import pathlib
import random
import shutil
import subprocess
import sys

sys.dont_write_bytecode = True
sys.path.insert(0, str(pathlib.Path(__file__).parent.parent / "demo"))
from share import Share

PROGRAM = os.environ["PROGRAM"]
BRANCHES, SIZE = 60, 2000
OLD = SIZE // 2  # How many of each branch's people are in the old edition.
FOUNDER = {"id": "root", "name": "源", "generation": 1}


def child(id, parent, order):
    return {"id": id, "name": f"陳{id}", "generation": parent["generation"] + 1, "parent": parent["id"], "order": order}


def renamed(entry):
    return {**entry, "name": entry["name"] + "公"}


class Clan:
    """`trees` has each branch's true people, and `returns` what it sends."""

    def __init__(self):
        self.child_counts = {}
        pick = random.Random(1)
        self.trees = [self.draw_tree(branch, pick) for branch in range(BRANCHES)]

        # Branch 1 counts every generation wrongly, 2 is silent, and from 3 on each adopts from the next.
        self.returns = {n: [FOUNDER] + people for n, people in enumerate(self.trees) if n != 2}
        self.returns[1] = [{**entry, "generation": entry["generation"] + 1} for entry in self.trees[1]]
        for n in range(3, BRANCHES - 1):
            self.trees[n + 1][-1].update(adopted_by=f"b{n}-0", generation=3)
            self.returns[n].append(self.trees[n + 1][-1])

    def next_child(self, id, parent):
        self.child_counts[parent["id"]] = self.child_counts.get(parent["id"], 0) + 1
        return child(id, parent, self.child_counts[parent["id"]])

    def draw_tree(self, branch, pick):
        people = [self.next_child(f"b{branch}-0", FOUNDER)]
        for number in range(1, SIZE):
            # The first branch is a single line, 2,000 generations deep.
            parent = people[-1] if branch == 0 else pick.choice(people[number // 2:])
            people.append(self.next_child(f"b{branch}-{number}", parent))
        return people

    def file(self):
        return {
            "title": "Large",
            "branches": [{"id": f"b{n}", "name": f"House {n}", "head": f"b{n}-0"} for n in range(BRANCHES)],
            "people": [FOUNDER] + [entry for people in self.trees for entry in people[:OLD]],
        }

    def printed(self):
        """The people whom the returns should put in the book."""
        return [FOUNDER] + [entry for n, tree in enumerate(self.trees) for entry in tree[:OLD if n in (1, 2) else SIZE]]


def read(path):
    return path.read_text("utf-8")


def write(path, value):
    path.write_text(json.dumps(value))


def run(work, returns, seconds, *options):
    """The returns are on the share from the start, so the book doesn't depend on this machine's speed."""
    with Share(lambda *_: None) as share:
        share.returns = {f"b{n}": json.dumps({"people": people}).encode() for n, people in returns.items()}
        share.run(PROGRAM, "clan.json", work, seconds, *options)


def status_of(work):
    return subprocess.check_output([PROGRAM, "clan.json", work, "--status"]).decode()


def files_in(work):
    return {path: (path.stat().st_mtime_ns, path.stat().st_size) for path in work.rglob("*")}


def check_edition(clan, work):
    """All but the miscounted branch and the silent one are printed as returned."""
    run(work, clan.returns, 10, "--poll", "2s")

    people, expected = json.loads(read(work / "edition.json"))["people"], clan.printed()
    assert {entry["id"]: entry for entry in people} == {entry["id"]: {"order": 1, **entry} for entry in expected}

    book = read(work / "edition.txt")
    assert f"{len(expected)}. " in book and f"{len(expected) + 1}. " not in book
    assert book.count("adopted away by") == BRANCHES - 4
    assert book.count("(carried over from the old edition)") == 2
    assert book.count("Asked of") == 1 and "Asked of b1." in book


def check_rulings(clan, work):
    """The last person of branch 0 is struck out, and the other 59,999 new ones are ruled, under other names."""
    ruled = [renamed(entry) for tree in clan.trees for entry in tree[OLD:]]
    struck = ruled.pop(SIZE - OLD - 1)["id"]
    rulings = [{"entry": entry, "reason": "Seen."} for entry in ruled] + [{"strike": struck, "reason": "Twice."}]
    write(work / "rulings.json", {"rulings": rulings})

    before = files_in(work)
    status = status_of(work)
    assert files_in(work) == before
    assert "\nb1: 2,000 entries, owes an answer\nb2: no return yet\n" in status
    assert f"\n{BRANCHES * SIZE:,} people, 1 question open\n" in status

    run(work, clan.returns, 0)
    book = read(work / "edition.txt")
    assert book.count("(ruled)") == len(ruled) and book.count("Reason: ") == len(rulings)
    assert book.endswith(status[status.index("\n## Questions left open"):])


def check_merges(clan, work):
    """Each return has its new people twice, and gives their children to the second copy. The editors
    merge all 59,000, and the first tree comes back."""
    first_edition = read(work / "edition.json")
    merges, returns = [], {}
    for n, people in clan.returns.items():
        twins = {entry["id"]: "twin-" + entry["id"] for entry in clan.trees[n][OLD:]}
        merges += [{"merge": twin, "into": id, "reason": "One man."} for id, twin in twins.items()]
        misnamed = [{**entry, "parent": twins[entry["parent"]]} if entry.get("parent") in twins else entry for entry in people]
        returns[n] = misnamed + [{**entry, "id": twins[entry["id"]]} for entry in people if entry["id"] in twins]
        write(work / f"returns/b{n}.json", {"people": returns[n]})
    write(work / "rulings.json", {"rulings": merges})

    status = status_of(work)
    assert f"\n{len(clan.printed()):,} people, 1 question open\n" in status
    assert status.count(" is merged into 陳") == len(merges)

    (work / "edition.json").unlink()
    run(work, returns, 0)
    assert read(work / "edition.json") == first_edition


def check_disputes(clan, work):
    """Each branch gives two names for 999 new people, and the miscounted son of the last is asked about too."""
    for n, tree in enumerate(clan.trees):
        new = tree[OLD:-1]
        slip = {**clan.next_child(f"slip-{n}", new[-1]), "generation": 9999}
        write(work / f"returns/b{n}.json", {"people": new + [renamed(entry) for entry in new] + [slip]})

    status = status_of(work)
    assert f" people, {BRANCHES * (SIZE - OLD):,} questions open\n" in status
    assert status.count(" is in generation 9999, but ") == BRANCHES


def main():
    clan, work = Clan(), pathlib.Path("work")
    write(pathlib.Path("clan.json"), clan.file())
    check_edition(clan, work)
    for check in check_rulings, check_merges, check_disputes:
        check(clan, shutil.copytree(work, pathlib.Path(check.__name__)))


main()
