#!/usr/bin/env python3
"""Checks the picture's text as a real browser lays it out."""
import html
import json
import os
import re
import shutil
import subprocess
import sys
import unicodedata
from collections import namedtuple
from pathlib import Path

from wheels import HAIR, segments, write

# A tooltip can't be measured, so its first line is laid out as one more text.
MEASURE = """
function measure(text) {
  const letters = [], range = new Range(), nodes = document.createTreeWalker(text, NodeFilter.SHOW_TEXT)
  for (let node; node = nodes.nextNode();) {
    let at = 0
    for (const char of node.data) {
      range.setStart(node, at)
      range.setEnd(node, at += char.length)
      const box = range.getBoundingClientRect()
      letters.push([char, box.left, box.right])
    }
  }
  return letters
}

const svg = new DOMParser().parseFromString(source, "image/svg+xml").documentElement
document.body.append(svg)
for (const tip of svg.querySelectorAll("path title")) {
  const text = svg.appendChild(document.createElementNS(svg.namespaceURI, "text"))
  text.textContent = tip.textContent.split("\\n")[0]
}
document.body.textContent = JSON.stringify([...svg.querySelectorAll("text")].map(measure))
"""

Letter = namedtuple("Letter", "char left right")


def lay_out(partners, flows, *options):
    """Returns the letters of each text and each tooltip, in the order in which they're written."""
    files = [write("partners.csv", "partner category", partners),
             write("flows.csv", "from to points", flows)]
    svg = subprocess.run([os.environ["PROGRAM"], *files, *options],
                         capture_output=True, check=True, encoding="utf-8").stdout
    page = Path("page.html").resolve()
    page.write_text(f"<body><script>const source = {json.dumps(svg)}\n{MEASURE}</script>")
    dump = subprocess.run(
        ["chromium", "--headless", "--no-sandbox", "--user-data-dir=profile", "--dump-dom",
         page.as_uri()], capture_output=True, check=True, encoding="utf-8", timeout=120).stdout
    texts = json.loads(html.unescape(re.search("<body>(.*)</body>", dump, re.DOTALL)[1]))
    return [[Letter(*letter) for letter in text if is_visible(letter[0])] for text in texts]


def is_visible(char):
    return unicodedata.category(char) not in ["Cf", "Zs"]


def check_reading_order(partners, flows):
    """Whichever way a name runs, it stays in one piece, and all else reads from left to right."""
    names = {"".join(filter(is_visible, name)) for partner in partners for name in partner}
    name_or_letter = "|".join([*map(re.escape, sorted(names, key=len, reverse=True)), "."])
    for letters in lay_out(partners, flows, "--keep-order", "--fold-below", "0.01"):
        text = "".join(letter.char for letter in letters)
        pieces = [letters[piece.start():piece.end()] for piece in re.finditer(name_or_letter, text)]
        for a, b in segments(pieces):
            assert max(x.left for x in a) < min(x.left for x in b) + HAIR, f"{text} is jumbled"


if not shutil.which("chromium"):
    Path(os.environ["SKIP_FILE"]).write_text("Chromium isn't installed")
    sys.exit()

check_reading_order([("אל על", "Airlines"), ("طيران", "Airlines")], [("אל על", "طيران", 600)])

# Letters from all over the right-to-left scripts, and names with the invisible marks that set a
# direction, closed or not. Each sends points to the next, and a last pair is folded.
backward = [char for char in map(chr, range(sys.maxunicode))
            if unicodedata.bidirectional(char) in ["R", "AL"] and unicodedata.category(char) == "Lo"]
names = [char * 2 for char in backward[::25]] + ["7 مطار", "שוק 24", "Spa (ספא)", "٢٤", "٧٧"]
for mark in "\u061c\u200f\u202a\u202b\u202c\u202d\u202e\u2066\u2067\u2068\u2069":
    names += [f"Q{ord(mark)}{mark}", f"{mark}ש{ord(mark)}ש"]
for side in [names, names[::-1]]:
    partners = [("Hut", "מלונות"), ("Pod", "מלונות")] + [(name, "Rest") for name in side]
    check_reading_order(partners, [("Hut", side[0], 1)] + [(*ends, 600) for ends in segments(side)])
