#!/usr/bin/env python3
"""Runs scripts that take about a second each, or minutes if the time grows with their square."""
import os
import subprocess


def scripts(count):
    """Each shape of script, and the line on which a count of 400,000 runs out of steps."""
    return {
        "nested repeats": ("repeat 1 { tap\n" * count + "}" * count, 2),
        "nested traps": ("when it cracks { tap\n" * count + "}" * count + "tap", None),
        "nested mishaps": (
            "mishap m0 { tap }\n"
            + "".join(f"mishap m{n + 1} {{ m{n} }}\n" for n in range(count))
            + f"m{count}",
            400_003,
        ),
        "blocks in a row": ("repeat 1 { tap }\n" * count, 50_002),
        "traps in a row": ("when it cracks { tap }\n" * count + "tap", 100_002),
        "one long line": ("tap; " * count, 2),
        "one long sentence": ("tap" + " Otto and" * count, 2),
    }


for count in (49_999, 400_000):
    for shape, (script, line) in scripts(count).items():
        print(count, shape, flush=True)
        source = f"shelve eggcup Otto\n{script}"
        command = [os.environ["PROGRAM"], "-"]
        ran = subprocess.run(command, input=source, capture_output=True, text=True, timeout=30)
        if count == 400_000 and line:
            assert (ran.returncode, ran.stdout) == (1, "")
            assert ran.stderr.startswith(f"-:{line}:") and "100,000 steps" in ran.stderr
        else:
            assert ran.returncode == 0
            assert "Somebody tapped Otto" in ran.stdout and ran.stdout.endswith("</svg>\n")
