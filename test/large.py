#!/usr/bin/env python3
"""Prints the cards of very large plans with the built program, and checks what's printed."""
import collections
import json
import os
import re
import subprocess
from decimal import Decimal

SIZES = [25000, 20000, 15000, 10000, 5000, 2500, 2000, 1500, 1250, 1000, 500, 250]


def grams(cell):
    return [] if cell == "-" else [int(Decimal(kg) * 1000) for kg in cell.split(", ")]


def check(bests, bars, plates_of_each, sets, permille):
    members = [
        [at, {"name": f"M{at}", "group": "G", "bests": {"Squat": {"weight": best}}}]
        for at, best in enumerate(bests)
    ]
    blocks = [{"sets": sets, "reps": 5, "share_of_best": permille}]
    session = {"group": "G", "week": 1, "day": 1, "lift": "Squat", "blocks": blocks, "bars": bars}
    book = {
        "gym": {"bars": [20000] * bars, "plates": [[size, plates_of_each] for size in SIZES]},
        "members": members,
        "sessions": [[len(bests), session]],
        "last_id": len(bests),
    }
    os.makedirs("large", exist_ok=True)
    with open("large/book.json", "w") as file:
        json.dump(book, file)

    command = [os.environ["PROGRAM"], "large", "--cards", "1"]
    printed = subprocess.run(command, capture_output=True, text=True, check=True).stdout
    needed, turns = collections.Counter(), collections.Counter()
    for card in printed.split("Set aside")[1:]:
        end, most = [], collections.Counter()
        for line in re.findall(r"^\[ \].*", card, re.M):
            _, _, _, _, load, remove, add, _, name = re.split(r"  +", line)
            for plate in grams(remove):
                assert end.pop() == plate, line
            end += grams(add)
            assert [20000 + 2 * sum(end)] == grams(load), line
            assert grams(load)[0] * 1000 <= bests[int(name[1:])] * permille, line
            most |= collections.Counter(end + end)
            turns[name] += 1
        needed += most

    assert max(needed.values()) <= plates_of_each, needed
    assert list(turns.values()) == [sets] * len(bests), turns


club = [40000 + at * 7919 % 100000 for at in range(200)]
check(club, bars=30, plates_of_each=15, sets=6, permille=750)
check(club[:12], bars=2, plates_of_each=8, sets=999, permille=750)
check(club[:12], bars=3, plates_of_each=999, sets=6, permille=750)
check([1000000] * 12, bars=3, plates_of_each=21, sets=3, permille=2000)
