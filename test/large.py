#!/usr/bin/env python3
"""Prints the cards of very large plans with the built program, and checks what's printed."""
import collections
import json
import os
import pty
import re
import select
import subprocess
from decimal import Decimal

SIZES = [25000, 20000, 15000, 10000, 5000, 2500, 2000, 1500, 1250, 1000, 500, 250]


def grams(cell):
    return [] if cell == "-" else [int(Decimal(kg) * 1000) for kg in cell.split(", ")]


# The keys to type, and what the screen shows then. Each goes on to the next lifter at bar 1.
MOVE = [(b"2sb\r", b"Moved")]
MISS_AND_LEAVE = [(b"2m", b"Down"), (b"a", b"remaining"), (b"b\r", b"Moved")]


def work_the_floor(steps):
    ours, theirs = pty.openpty()
    program = subprocess.Popen([os.environ["PROGRAM"], "large"], stdin=theirs, stdout=theirs)
    try:
        for keys, expected in [(b"", b"Plates"), *steps, (b"q", b"\x1b[?1049l")]:
            os.write(ours, keys)
            shown = b""
            while expected not in shown:
                assert select.select([ours], [], [], 50)[0], (expected, shown)
                shown += os.read(ours, 65536)
        assert program.wait(10) == 0
    finally:
        program.kill()


def check(bests, bars, plates_of_each, sets, permille, rises=0, steps=()):
    """Each member has had `rises` rises of 20%, one a week, whose ceiling is 1000 kg."""
    week = rises + 1
    adjustments = [
        {
            "place": {"week": earlier, "day": 1, "session": -1, "set": 0},
            "effect": {"rise": [200, 1000000]},
        }
        for earlier in range(1, week)
    ]
    past = {"stet_version": 2, "adjustments": adjustments} if rises else {}
    members = [
        [at, {"name": f"M{at}", "group": "G", "bests": {"Squat": {**past, "weight": best}}}]
        for at, best in enumerate(bests)
    ]
    blocks = [{"sets": sets, "reps": 5, "is_open": rises > 0, "share_of_best": permille}]
    session = {"group": "G", "week": week, "day": 1, "lift": "Squat", "blocks": blocks, "bars": bars}
    book = {
        "gym": {"bars": [20000] * bars, "plates": [[size, plates_of_each] for size in SIZES]},
        "members": members,
        "sessions": [[len(bests), session]],
        "last_id": len(bests),
    }
    os.makedirs("large", exist_ok=True)
    with open("large/book.json", "w") as file:
        json.dump(book, file)

    if steps:
        work_the_floor(steps)

    command = [os.environ["PROGRAM"], "large", "--cards", str(week)]
    printed = subprocess.run(command, capture_output=True, text=True, check=True).stdout
    bests = list(bests)
    for _ in range(rises):
        bests = [min(best * 1200 // 1000, 1000000) for best in bests]
    needed, turns = collections.Counter(), collections.Counter()
    turns.update(re.findall(r"^skipped .* (M\d+)$", printed, re.M))
    skips = sets if steps == MISS_AND_LEAVE else len(steps)
    assert sum(turns.values()) == skips, turns
    for card in printed.split("Set aside")[1:]:
        end, most = [], collections.Counter()
        for line in re.findall(r"^(?:\[ \]|missed|Strip).*", card, re.M):
            if line.startswith("Strip"):
                end, most = [], collections.Counter()
                continue
            mark, _, _, target, load, remove, add, _, name = re.split(r"  +", line)
            for plate in grams(remove):
                assert end.pop() == plate, line
            end += grams(add)
            assert [20000 + 2 * sum(end)] == grams(load), line
            assert grams(load)[0] * 1000 <= bests[int(name[1:])] * permille, line
            assert grams(target) == [bests[int(name[1:])] * permille // 1000], line
            most |= collections.Counter(end + end)
            turns[name] += 1
            if mark == "missed":
                bests[int(name[1:])] = bests[int(name[1:])] * 950 // 1000
        needed += most

    assert max(needed.values()) <= plates_of_each, needed
    assert list(turns.values()) == [sets] * len(bests), turns


club = [40000 + at * 7919 % 100000 for at in range(200)]
check(club, bars=30, plates_of_each=15, sets=6, permille=750)
check(club[:12], bars=2, plates_of_each=8, sets=999, permille=750)
check(club[:12], bars=3, plates_of_each=999, sets=6, permille=750)
check([1000000] * 12, bars=3, plates_of_each=21, sets=3, permille=2000)
check(club[:12], bars=3, plates_of_each=21, sets=999, permille=750, rises=998)
check(club, bars=30, plates_of_each=15, sets=6, permille=750, steps=MOVE)
check(club[:12], bars=2, plates_of_each=8, sets=999, permille=750, steps=MOVE)
check(club, bars=30, plates_of_each=7, sets=6, permille=750, steps=MISS_AND_LEAVE)
check(club[:12], bars=2, plates_of_each=2, sets=999, permille=750, steps=MISS_AND_LEAVE)
check([1000000] * 12, bars=3, plates_of_each=21, sets=3, permille=2000, steps=MISS_AND_LEAVE)
