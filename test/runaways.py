#!/usr/bin/env python3
"""Runs scripts that would take hours or fill memory, and sees the potter refuse them at once."""
import os
import pathlib
import subprocess


def check_refused(shape, script, line, advice):
    print(shape, flush=True)
    pathlib.Path("tea.mugs").write_text(script)
    command = [os.environ["PROGRAM"], "tea.mugs", "-o", "tea.svg"]
    ran = subprocess.run(command, capture_output=True, text=True, timeout=10)
    assert (ran.returncode, ran.stdout) == (1, ""), ran.returncode
    assert ran.stderr.startswith(f"tea.mugs:{line}:"), ran.stderr[:100]
    assert advice in ran.stderr.splitlines()[-1], ran.stderr[-200:]
    assert not os.path.exists("tea.svg")


STEPS = "100,000 steps"
OTTO = "shelve Otto\n"

check_refused(
    "an empty repeat, in a trap",
    OTTO + "when Otto cracks {\n  repeat 1000000000000 { }\n}\nopen the window\n",
    5,
    STEPS,
)
check_refused("a long story", OTTO + "repeat 1000000000 { tap; rub indigo }\n", 2, STEPS)
