#!/usr/bin/env python3
"""Runs the built program on trees far larger than an article's. The argument is their size."""
import itertools
import os
import random
import subprocess
import sys
import time

SIZE = int(sys.argv[1]) if len(sys.argv) > 1 else 1000


def ladder(names):
    """The deepest tree there is: each fork has one species and all the rest."""
    rows = ["-+-" + names[0]]
    for depth, name in enumerate(names[1:-1]):
        rows.append(" " * (2 * depth + 1) + "`-+-" + name)
    return rows + [" " * (2 * len(names) - 3) + "`-" + names[-1]]


def balanced(names):
    if len(names) == 1:
        return ["─" + names[0]]
    upper, lower = balanced(names[: len(names) // 2]), balanced(names[len(names) // 2 :])
    margin = ["─┬"] + [" │"] * (len(upper) - 1) + [" └"] + ["  "] * (len(lower) - 1)
    return [left + row for left, row in zip(margin, upper + lower)]


def check(title, before, after, exit_code, expected, options=()):
    for name, rows in ("old", before), ("new", after):
        with open(name, "w", encoding="utf-8") as file:
            file.write("\n".join(rows))
    start = time.monotonic()
    command = [os.environ["PROGRAM"], *options, "old", "new"]
    run = subprocess.run(command, capture_output=True, encoding="utf-8")
    print(f"{title}: {time.monotonic() - start:.2f} s")
    assert (run.returncode, run.stderr) == (exit_code, ""), (title, run.returncode, run.stderr)
    assert expected in run.stdout, (title, run.stdout[:500])


names = [f"Species {number}" for number in range(SIZE)]
third = SIZE // 3
moved = names[:third] + names[third + 1 :] + [names[third]]
shuffled = random.Random(1).sample(names, SIZE)
traded = [names[min(number ^ 1, SIZE - 1)] for number in range(SIZE)]

check("same", balanced(names), balanced(names), 0, "Unchanged")
check("rerooted", ladder(names), ladder(names[::-1]), 0, "Rerooted")
check("one move", ladder(names), ladder(moved), 1, f"moved species (1):\n  {names[third]}\n")
check("neighbors traded", ladder(names), ladder(traded), 1, "Changed")
check("shuffled", balanced(names), balanced(shuffled), 1, "Changed")
check("shuffled ladder", ladder(names), ladder(shuffled), 1, "Changed")

noted = [f"<i>{name}</i>[1] -- note on {name}:0.5" for name in moved]
check("inner names", ladder(names), ladder(noted), 1, f"moved species (1):\n  {names[third]}\n")

# Each species takes the next one's name.
handed_on = names[1:] + names[:1]
same = [f"--same={was}={name}" for was, name in zip(names, handed_on)]
check("all renamed", balanced(names), balanced(handed_on), 0, f"Renamed species ({SIZE:,})", same)


def check_ends_soon(title, rows):
    """Tracing takes time in step with the text, so even a huge drawing takes only a moment."""
    with open("huge", "w", encoding="utf-8") as file:
        file.write("\n".join(rows))
    print(title)
    run = subprocess.run([os.environ["PROGRAM"], "huge", os.devnull], capture_output=True, timeout=30)
    assert run.returncode == 2, (title, run.returncode, run.stderr[-500:])


REPEATS = 100 * SIZE
check_ends_soon("long caption", ["xx" * REPEATS, "-+" * REPEATS + "-a"])
for text, line in itertools.product(["x,-", "x !", "x   ", "[[|"], ["-+", "_|", "--x"]):
    note, branch = text * REPEATS, line * REPEATS + "--a"
    check_ends_soon(f"wide {text} {line}", [note, branch, note])

for text in ["[1]", "<i>", ":0.1", "-:1", "1", "1]", "[1"]:
    check_ends_soon(f"annotated {text}", ["--a" + text * REPEATS])

for row in ["|", "|x", "|-a", "+-+-a", "+-a +-b"]:
    check_ends_soon(f"tall {row}", [row] * REPEATS + ["`-z"])
