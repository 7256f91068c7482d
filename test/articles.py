#!/usr/bin/env python3
"""Runs the built program with --wiki on huge articles. The argument scales them."""
import os
import subprocess
import sys
import time

SIZE = int(sys.argv[1]) if len(sys.argv) > 1 else 1000


def clade(*branches):
    return "{{clade\n" + "".join(f"|{at + 1}={branch}\n" for at, branch in enumerate(branches)) + "}}"


def ladder(names):
    return "".join("{{clade|" + name + "|" for name in names[:-1]) + names[-1] + "}}" * (len(names) - 1)


def balanced(names):
    half = len(names) // 2
    return clade(balanced(names[:half]), balanced(names[half:])) if half else names[0]


def check(title, before, after, exit_code, phrase, count, options=()):
    for name, text in ("old", before), ("new", after):
        with open(name, "w", encoding="utf-8") as file:
            file.write(text)
    start = time.monotonic()
    command = [os.environ["PROGRAM"], "--wiki", *options, "old", "new"]
    run = subprocess.run(command, capture_output=True, encoding="utf-8", timeout=60)
    print(f"{title}: {time.monotonic() - start:.2f} s")
    assert run.returncode == exit_code, (title, run.returncode, run.stderr[-500:])
    assert (run.stdout + run.stderr).count(phrase) == count, (title, run.stdout[:500], run.stderr[:500])


names = [f"''[[Species {number}]]''<ref>{{{{cite|{number}}}}}</ref>" for number in range(10 * SIZE)]
few = names[:SIZE]
drawn = " --+\n" + "".join(f"   |--{name}\n" for name in names)
check("balanced", balanced(names), balanced(names), 0, "Unchanged", 1)
check("ladder", ladder(few), ladder(few[::-1]), 0, "Rerooted", 1)
check("drawing and template", drawn, clade(*names), 0, "Unchanged", 1)

# Every tree has three tips in common with every other.
before = [ladder(["a", "b", "c", name]) for name in few]
after = [ladder(["a", "c", "b", name]) for name in few]
check("many trees reordered", "\n".join(before), "\n".join(before[::-1]), 0, "Unchanged", SIZE)
check("many trees changed", "\n".join(before), "\n".join(after[::-1]), 1, "Changed", SIZE)

same = [f"--same=Species {number}=Kind {number}" for number in range(SIZE)]
for title, trees, exit_code in ("reordered", before, 0), ("changed", after, 1):
    renamed = "\n".join(trees[::-1]).replace("Species", "Kind")
    phrase = "Compared on 4 shared species.\n\nRenamed species (1)"
    check(f"many trees renamed and {title}", "\n".join(before), renamed, exit_code, phrase, SIZE, same)

# Prose takes time in step with its size, whatever it leaves open.
REPEATS = 100 * SIZE
tree = clade("a", "b", "c") + "\n"
for text in ["{{x", "{{x|}}", "[[", "[[File:", "]]", "}}", "<a ", '<a b="', "<pre>", "<math>{", "&#1", "&#1;", "<ref/>", "<!---->\n", " x\n"]:
    check(f"prose {text!r}", tree + text * REPEATS, tree, 0, "Unchanged", 1)

for title, text in ("one", "-+-a\n +-b\n +-c\n"), ("many", "-+-a\n +-b\n `-c\nx\n"):
    article = tree + text * (REPEATS // 10)
    check(f"{title} partly indented", article, tree, 2, "only some rows", 1)

check("nested prose", "{{x|" * REPEATS + tree + "}}" * REPEATS, tree, 0, "Unchanged", 1)
check("deep tree", "{{clade|" * 10_000 + "a|b|c|x=" + "x" * 10 * REPEATS + "}}" * 10_000, tree, 0, "Unchanged", 1)
check("unclosed trees", tree + "{{clade|" * REPEATS, tree, 2, "never closed", 1)
check("markup in a row", " -+-a\n  +-b\n  `-" + "<b> " * REPEATS + "c" + "{{x}}" * REPEATS, tree, 0, "Unchanged", 1)
