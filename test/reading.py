#!/usr/bin/env python3
"""Has Chromium lay out the selvages, and checks where it puts their letters."""
import collections
import html
import json
import os
import pathlib
import re
import shutil
import subprocess
import sys
import unicodedata

from viewer import Cloth

if not shutil.which("chromium"):
    pathlib.Path(os.environ["SKIP_FILE"]).write_text("Chromium isn't installed")
    sys.exit()

Letter = collections.namedtuple("Letter", "char left right")

MEASURE = """<pre></pre><script>
const letters = line => [...line.textContent.matchAll(/./gu)].map(found => {
  const box = line.getExtentOfChar(found.index);
  return [found[0], box.x, box.x + box.width];
});
const strips = svg => [...svg.querySelectorAll("[font-size]")].map(g => [...g.children].map(letters));
document.querySelector("pre").textContent =
  JSON.stringify([...document.querySelectorAll("body > svg")].map(strips));
</script>"""


def lay_out(cloths):
    """The top and bottom selvage of each cloth, as lines of the letters that can be seen."""
    page = pathlib.Path("page.html").resolve()
    page.write_bytes(b'<meta charset="utf-8"><body>' + b"".join(c.svg for c in cloths) + MEASURE.encode())
    command = ["chromium", "--headless", "--no-sandbox", "--disable-gpu", "--dump-dom"]
    command += [f"--user-data-dir={page.parent}/profile", page.as_uri()]
    dom = subprocess.run(command, capture_output=True, check=True, timeout=120).stdout.decode()

    def seen(line):
        return [Letter(*each) for each in line if unicodedata.category(each[0]) != "Cf"]

    found = json.loads(html.unescape(re.search("<pre>(.*?)</pre>", dom)[1]))
    return [[list(map(seen, strip)) for strip in strips] for strips in found]


def from_the_left(line):
    return "".join(letter.char for letter in sorted(line, key=lambda each: each.left + each.right))


def check_fright(first, second):
    script = f"""
    shelve a cup called {first}; shelve a cup called {second}
    mishap fright {{ tap it }}
    muffle all; tap {first}; fright at {second}
    """
    [(_, [line])] = lay_out([Cloth(script, 4)])
    told = f"[1] Somebody tapped {first[::-1]}. [2] {second[::-1]} was in for “fright”."
    assert from_the_left(line).startswith(told), from_the_left(line)


check_fright("שרה", "דוד")
check_fright("ليلى", "عمر")
