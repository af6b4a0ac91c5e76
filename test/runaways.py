#!/usr/bin/env python3
"""Runs scripts that would take hours or fill memory, and sees the potter refuse them at once."""
import os
import pathlib
import subprocess


def check_refused(shape, script, line, advice):
    print(shape, flush=True)
    pathlib.Path("tea.mugs").write_text(script)
    command = [os.environ["PROGRAM"], "tea.mugs", "-o", "tea.svg"]
    ran = subprocess.run(command, capture_output=True, text=True, timeout=10)
    assert (ran.returncode, ran.stdout) == (1, ""), ran.returncode
    assert ran.stderr.startswith(f"tea.mugs:{line}:"), ran.stderr[:100]
    assert advice in ran.stderr.splitlines()[-1], ran.stderr[-200:]
    assert not os.path.exists("tea.svg")


STEPS = "100,000 steps"
OTTO = "shelve Otto\n"

check_refused(
    "an empty repeat, in a trap",
    OTTO + "when Otto cracks {\n  repeat 1000000000000 { }\n}\nopen the window\n",
    5,
    STEPS,
)
check_refused("a long story", OTTO + "repeat 1000000000 { tap; rub indigo }\n", 2, STEPS)

# Each of these multiplies a short script's work in its own way.
SHELF = "".join(f"shelve eggcup M{n}; " for n in range(100)) + "\n"
CROWD = " all" * 2_000_000


def nested_mishaps(depth, body):
    """A line of mishaps, each causing the one before as `body` says, and a line to start them."""
    outer = (f"; mishap m{n + 1}x {{ {body.format(f'm{n}x')} }}" for n in range(depth))
    return f"mishap m0x {{ }}{''.join(outer)}\nm{depth}x"


for shape, script in {
    "the largest repeat": f"\nrepeat {2**63 - 1} {{ repeat 0 {{ }} }}",
    "repeats in repeats": "\n" + "repeat 2 { " * 64 + "}" * 64,
    "traps that never spring": "\nrepeat 1000000000 { when all cracks { } }",
    "mishaps that double": nested_mishaps(64, "{0}; {0}"),
    "mishaps nested deep, at every mug": nested_mishaps(200_000, "{0} at all"),
    "mishaps nested deep, at a crowd": nested_mishaps(2_000, "{0} at" + " all" * 1_000),
    "a tap for a crowd": "\ntap" + CROWD,
    "a rub for a crowd": "\nrub indigo into" + CROWD,
    "a trap for a crowd": f"\nwhen {CROWD} cracks {{ }}",
    "a mishap for a crowd": "mishap oops { }\noops at" + CROWD,
}.items():
    check_refused(shape, SHELF + script, 3, STEPS)

check_refused("paint for a crowd", SHELF + "paint with spots" + CROWD, 2, "50 coats")
check_refused("a roll for a crowd", SHELF + "roll" + CROWD, 2, "200 bands")
check_refused("a long shelf", "".join(f"shelve M{n}\n" for n in range(400_000)), 101, "100 mugs")

# A word is compared with every name that it might have been, and these are as long as can be.
NAMES = [f"n{n:039}" for n in range(20_000)]
KNOWN = "".join(
    f"shelve {name}; " if n < 100 else f"mishap {name} {{ }}; " for n, name in enumerate(NAMES)
)
for size in (20_000, 2_000_000):
    word = "n" * size
    for sentence, advice in {
        "{}": "nobody has asked me to",
        "tap {}": "is no mug that you've shelved",
        "paint it with {}": "is no mug that you've shelved",
        "shelve {} Bess": "is no mug that you've shelved",
        "mishap {0} {{ }}; {0}s": "40 characters",
        "repeat 9{} {{ }}": "I need a whole number",
    }.items():
        script = f"{KNOWN}\n{sentence.format(word)}"
        check_refused(f"{size} letters in: {sentence}", script, 2, advice)
