"""python3 demo/play.py PROGRAM

Plays four invented representatives for ten seconds, and prints a letter and the book.
East and West differ over an adoption until East gives way. South needs a reminder, and then gives
two sons the same place. North never replies.
"""
import json
import pathlib
import sys
import tempfile

from share import Share


def person(id, name, generation, parent, order, **more):
    return {"id": id, "name": name, "generation": generation, "parent": parent, "order": order, **more}


elder = person("east-1", "陳永安", 4, "P6", 1)
younger = person("east-2", "陳永寧", 4, "P6", 2)
adopted = {**younger, "adopted_by": "P8"}
old_entries = {}


def on_letter(branch, name, text):
    topic = name.split("-", 1)[1]
    if topic == "old-entries.json":
        old_entries[branch] = json.loads(text)["people"]

    if (branch, topic) == ("east", "old-entries.json"):
        additions = [elder, younger]
    elif (branch, topic) == ("west", "old-entries.json"):
        additions = [adopted, person("west-1", "陳世昌", 5, "east-2", 1)]
    elif (branch, topic) == ("east", "questions.txt") and "differ on the adoption" in text:
        additions = [elder, adopted]
    elif (branch, topic) == ("south", "reminder.txt"):
        additions = [person("south-1", "陳永福", 4, "P9", 1), person("south-2", "陳永祿", 4, "P9", 1)]
    else:
        return None
    return old_entries[branch] + additions


share = Share(on_letter)
with tempfile.TemporaryDirectory() as folder:
    clan_file = str(pathlib.Path(__file__).with_name("clan.json"))
    share.run(sys.argv[1], clan_file, folder, 10, "--poll", "250ms", "--remind", "3s")
    for (branch, name), text in share.letters.items():
        if branch == "east" and name.endswith("questions.txt") and "differ on" in text:
            print(f"\n----- {branch}/{name} -----\n{text}", end="")
    print("\n----- edition.txt -----\n" + pathlib.Path(folder, "edition.txt").read_text("utf-8"), end="")
