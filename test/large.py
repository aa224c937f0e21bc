#!/usr/bin/env python3
# Runs the built program on 60 branches and 120,000 people, half of them new. The returns are there
# from the start, so the book doesn't depend on this machine's speed. Then the editors rule on
# 60,000 of them, ask for the status and print the book again. Then they merge 59,000 duplicate ids.
# Last, every new man is disputed, and a slip at the end of each return has to be asked about too.
import json
import os
import pathlib
import random
import subprocess
import sys

sys.dont_write_bytecode = True
sys.path.insert(0, str(pathlib.Path(__file__).parent.parent / "demo"))
from share import Share

BRANCHES, SIZE = 60, 2000
pick = random.Random(1)
founder = {"id": "root", "name": "源", "generation": 1}
child_counts = {}


def child(id, parent):
    order = child_counts[parent["id"]] = child_counts.get(parent["id"], 0) + 1
    generation = parent["generation"] + 1
    return {"id": id, "name": f"陳{id}", "generation": generation, "parent": parent["id"], "order": order}


trees = []
for branch in range(BRANCHES):
    people = [child(f"b{branch}-0", founder)]
    for number in range(1, SIZE):
        # The first branch is a single line, 2,000 generations deep.
        parent = people[-1] if branch == 0 else pick.choice(people[number // 2:])
        people.append(child(f"b{branch}-{number}", parent))
    trees.append(people)

pathlib.Path("clan.json").write_text(json.dumps({
    "title": "Large",
    "branches": [{"id": f"b{n}", "name": f"House {n}", "head": f"b{n}-0"} for n in range(BRANCHES)],
    "people": [founder] + [entry for people in trees for entry in people[:SIZE // 2]],
}))

# Branch 1 counts every generation wrongly, 2 is silent, and from 3 on each adopts from the next.
returns = {n: [founder] + people for n, people in enumerate(trees) if n != 2}
returns[1] = [{**entry, "generation": entry["generation"] + 1} for entry in trees[1]]
for n in range(3, BRANCHES - 1):
    trees[n + 1][-1].update(adopted_by=f"b{n}-0", generation=3)
    returns[n].append(trees[n + 1][-1])

share = Share(lambda *_: None)
share.returns = {f"b{n}": json.dumps({"people": people}).encode() for n, people in returns.items()}
share.run(os.environ["PROGRAM"], "clan.json", "work", 10, "--poll", "2s")

first_edition = pathlib.Path("work/edition.json").read_text("utf-8")
people = json.loads(first_edition)["people"]
expected = [founder] + [entry for n, tree in enumerate(trees) for entry in tree[:SIZE // 2 if n in (1, 2) else SIZE]]
assert {entry["id"]: entry for entry in people} == {entry["id"]: {"order": 1, **entry} for entry in expected}

book = pathlib.Path("work/edition.txt").read_text("utf-8")
assert f"{len(expected)}. " in book and f"{len(expected) + 1}. " not in book
assert book.count("adopted away by") == BRANCHES - 4
assert book.count("(carried over from the old edition)") == 2
assert book.count("Asked of") == 1 and "Asked of b1." in book

# The last person of branch 0 is struck out, and everyone else who's new is ruled, under another name.
ruled = [{**entry, "name": entry["name"] + "公"} for tree in trees for entry in tree[SIZE // 2:]]
struck = ruled.pop(SIZE // 2 - 1)["id"]
rulings = [{"entry": entry, "reason": "Seen."} for entry in ruled] + [{"strike": struck, "reason": "Twice."}]
pathlib.Path("work/rulings.json").write_text(json.dumps({"rulings": rulings}))


def files():
    return {path: (path.stat().st_mtime_ns, path.stat().st_size) for path in pathlib.Path("work").rglob("*")}


before = files()
status = subprocess.check_output([os.environ["PROGRAM"], "clan.json", "work", "--status"]).decode()
assert files() == before
assert "\nb1: 2,000 entries, owes an answer\nb2: no return yet\n" in status
assert f"\n{BRANCHES * SIZE:,} people, 1 question open\n" in status

share.run(os.environ["PROGRAM"], "clan.json", "work", 0)
book = pathlib.Path("work/edition.txt").read_text("utf-8")
assert book.count("(ruled)") == len(ruled) and book.count("Reason: ") == len(rulings)
assert book.endswith(status[status.index("\n## Questions left open"):])

# Each return now has its new people twice, and gives their children to the second copy. The editors
# merge them all, and the first tree comes back.
merges = []
for n, people in returns.items():
    twins = {entry["id"]: "twin-" + entry["id"] for entry in trees[n][SIZE // 2:]}
    merges += [{"merge": twin, "into": id, "reason": "One man."} for id, twin in twins.items()]
    misnamed = [{**entry, "parent": twins[entry["parent"]]} if entry.get("parent") in twins else entry for entry in people]
    doubles = [{**entry, "id": twins[entry["id"]]} for entry in people if entry["id"] in twins]
    saved = pathlib.Path(f"work/returns/b{n}.json")
    saved.write_text(json.dumps({**json.loads(saved.read_text("utf-8")), "people": misnamed + doubles}))
pathlib.Path("work/rulings.json").write_text(json.dumps({"rulings": merges}))

status = subprocess.check_output([os.environ["PROGRAM"], "clan.json", "work", "--status"]).decode()
assert f"\n{len(expected):,} people, 1 question open\n" in status and status.count(" is merged into 陳") == len(merges)

share.run(os.environ["PROGRAM"], "clan.json", "work", 0)
assert pathlib.Path("work/edition.json").read_text("utf-8") == first_edition

# Each branch gives two names for each of its new people, and miscounts a son of the last.
pathlib.Path("work/rulings.json").unlink()
for n, tree in enumerate(trees):
    new = tree[SIZE // 2:-1]
    slip = {**child(f"slip-{n}", new[-1]), "generation": 9999}
    people = new + [{**entry, "name": entry["name"] + "公"} for entry in new] + [slip]
    pathlib.Path(f"work/returns/b{n}.json").write_text(json.dumps({"people": people}))

status = subprocess.check_output([os.environ["PROGRAM"], "clan.json", "work", "--status"]).decode()
assert f" people, {BRANCHES * SIZE // 2:,} questions open\n" in status
assert status.count(" is in generation 9999, but ") == BRANCHES
