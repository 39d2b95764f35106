#!/usr/bin/env python3
"""Uses a map far larger than a village needs, and prints how long each key takes.

It has 300 by 200 squares, 26 landmarks and 30 groups, and 8 proposals of 12 closures each.
"""
import json
import random
import string
import time
from pathlib import Path

from terminal import Terminal, print_sheet

COLUMNS, ROWS = 300, 200
GEAR = ["nets", "lines", "traps", "spears"]
MONTHS = (
    "january february march april may june july august september october november december"
).split()
chance = random.Random(1)


def drawing(rows):
    return "".join(f"  {''.join(row)}\n" for row in rows)


def map_text():
    chart = [['.*"'[(x // 20 + y // 20) % 3] for x in range(COLUMNS)] for y in range(ROWS)]
    text = f"title: Ocean\ngear: {', '.join(GEAR)}\n"
    for letter, at in zip(string.ascii_uppercase, chance.sample(range(COLUMNS * ROWS), 26)):
        chart[at // COLUMNS][at % COLUMNS] = letter
        text += f"landmark: {letter} rock {letter}\n"
    places = [[chr(97 + y // 50 * 6 + x // 50) for x in range(COLUMNS)] for y in range(ROWS)]
    text += f"chart:\n{drawing(chart)}places:\n{drawing(places)}"
    for number in range(30):
        text += f"group: Crew{number}\n"
        for season in ["all year", "Nov-Mar", "Apr-Oct"]:
            letters = " ".join(chance.sample(string.ascii_lowercase[:24], 2))
            text += f"fishes: {letters}; {chance.choice(GEAR)}; {season}; 1000000000\n"
    return text


def closure():
    pairs = [chance.sample(string.ascii_uppercase, 2) for _ in range(4)]
    edges = [{"from": f"rock {a}", "to": f"rock {b}"} for a, b in pairs]
    return {"edges": edges, "months": chance.sample(MONTHS, 9), "gear": chance.sample(GEAR, 3)}


Path("ocean.map").write_text(map_text())
proposals = [{"name": f"Plan{n}", "closures": [closure() for _ in range(12)]} for n in range(8)]
Path("ocean.json").write_text(json.dumps({"proposals": proposals}))


def hold_meeting(steps):
    table = Terminal("ocean.map", "ocean.json")
    for keys, expected in steps:
        start = time.monotonic()
        table.press(keys, expected)
        print(f"{keys!r}: {time.monotonic() - start:.2f} s")
    table.quit()


# Some of the random closures have no room for a boat, so this opens on the notice.
hold_meeting([
    ("", "room"),
    ("\r", "Reef"),
    ("g", "Crew0"),
    ("n", "Closing"),
    ("a", "which"),
    ("b", "Closing"),
    ("\r", "Closure"),
    ("l1\r", "limit:"),
    ("c", "Plan1"),
    ("h", "marked"),
    ("w", "closures."),
])

assert len(json.loads(Path("ocean.json").read_text())["proposals"][0]["closures"]) == 13
assert json.loads(Path("ocean.json").read_text())["limit"] == 1

# This map has a new kind of gear, its landmarks are drawn afresh, and its last group is cut off.
GEAR.append("lamps")
Path("ocean.map").write_text(map_text().split("group: Crew29")[0])
hold_meeting([("", "Crew29."), ("\x0c", "moved:"), ("\x1b[6~", "lamps."), ("\r", "Reef")])

start = time.monotonic()
printed = print_sheet("ocean.map", "ocean.json")
print(f"--print: {time.monotonic() - start:.2f} s, {len(printed.stdout)} bytes")
assert printed.returncode == 0 and b"moved:" in printed.stderr
assert printed.stderr.startswith(b"reserve: A group is no longer on the map: Crew29.\n")
lines = printed.stdout.decode().splitlines()
assert [line for line in lines if line.startswith("Plan")] == [
    f"Plan{n} has {13 if n == 0 else 12} closures." for n in range(8)
]
assert sum(line.startswith("Closure ") for line in lines) == 8 * 12 + 1
