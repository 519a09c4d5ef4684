#!/usr/bin/env python3
"""Checks the picture's text as a real browser lays it out."""
import html
import itertools
import json
import os
import re
import shutil
import subprocess
import sys
import unicodedata
from collections import namedtuple
from pathlib import Path

from wheels import HAIR, segments, write

# A tooltip can't be measured, so each of its lines is laid out as one more text.
MEASURE_LETTERS = """svg => {
  for (const tip of svg.querySelectorAll("path title")) {
    for (const line of tip.textContent.split("\\n")) {
      svg.appendChild(document.createElementNS(svg.namespaceURI, "text")).textContent = line
    }
  }
  return [...svg.querySelectorAll("text")].map(text => {
    const letters = [], range = new Range()
    const nodes = document.createTreeWalker(text, NodeFilter.SHOW_TEXT)
    for (let node; node = nodes.nextNode();) {
      let at = 0
      for (const char of node.data) {
        range.setStart(node, at)
        range.setEnd(node, at += char.length)
        letters.push([char, range.getBoundingClientRect().left])
      }
    }
    return letters
  })
}"""

# The page comes first, and then all that's written on it.
MEASURE_BOXES = """svg => [svg, ...svg.querySelectorAll("text, #key rect")].map(element => {
  const box = element.getBoundingClientRect()
  return [element.textContent, box.left, box.right, box.top, box.bottom]
})"""

Letter = namedtuple("Letter", "char left")
Box = namedtuple("Box", "text left right top bottom")


def lay_out(measure, partners, flows, *options):
    """Draws the wheel, and returns what the JavaScript function `measure` makes of it."""
    files = [write("partners.csv", "partner category", partners),
             write("flows.csv", "from to points", flows)]
    svg = subprocess.run([os.environ["PROGRAM"], *files, "--keep-order", *options],
                         capture_output=True, check=True, encoding="utf-8").stdout
    page = Path("page.html").resolve()
    page.write_text(f"""<body><script>
      const file = new DOMParser().parseFromString({json.dumps(svg)}, "image/svg+xml")
      const svg = document.body.appendChild(file.documentElement)
      document.body.textContent = JSON.stringify(({measure})(svg))
    </script>""")
    dump = subprocess.run(
        ["chromium", "--headless", "--no-sandbox", "--user-data-dir=profile", "--dump-dom",
         page.as_uri()], capture_output=True, check=True, encoding="utf-8", timeout=120).stdout
    return json.loads(html.unescape(re.search("<body>(.*)</body>", dump, re.DOTALL)[1]))


def is_visible(char):
    return unicodedata.category(char) != "Cf" and not char.isspace()


def check_reading_order(partners, flows, *options):
    """Whichever way a name runs, it stays in one piece, and all else reads from left to right."""
    names = {"".join(filter(is_visible, name)) for partner in partners for name in partner}
    name_or_letter = "|".join([*map(re.escape, sorted(names, key=len, reverse=True)), "."])
    for measured in lay_out(MEASURE_LETTERS, partners, flows, "--fold-below", "0.01", *options):
        letters = [Letter(char, left) for char, left in measured if is_visible(char)]
        text = "".join(letter.char for letter in letters)
        pieces = [letters[piece.start():piece.end()] for piece in re.finditer(name_or_letter, text)]
        for a, b in segments(pieces):
            assert max(x.left for x in a) < min(x.left for x in b) + HAIR, f"{text} is jumbled"


def check_room(partners, flows, *options):
    """Everything that's written is on the page, and clear of the rest."""
    page, *boxes = (Box(*box) for box in lay_out(MEASURE_BOXES, partners, flows, *options))
    for box in boxes:
        assert page.left < box.left and box.right < page.right, f"{box.text} is off the page"
    for a, b in itertools.combinations(boxes, 2):
        assert not (a.left < b.right and b.left < a.right and a.top < b.bottom and b.top < a.bottom
                    ), f"{a.text} is over {b.text or 'a color in the key'}"


if not shutil.which("chromium"):
    Path(os.environ["SKIP_FILE"]).write_text("Chromium isn't installed")
    sys.exit()

check_reading_order([("אל על", "Airlines"), ("طيران", "Airlines")], [("אל על", "طيران", 600)])
for line_break in ["\n", "\x85", "\u2029"]:
    check_reading_order([(f"אל{line_break}על", "Airlines"), ("ישרוטל", "Hotels")],
                        [("אל על", "ישרוטל", 1200)])

# Letters from all over the right-to-left scripts, and names with the invisible marks that set a
# direction, closed or not. Each sends points to the next, and a last pair is folded.
backward = [char for char in map(chr, range(sys.maxunicode))
            if unicodedata.bidirectional(char) in ["R", "AL"] and unicodedata.category(char) == "Lo"]
names = [char * 2 for char in backward[::25]] + ["7 مطار", "שוק 24", "Spa (ספא)", "٢٤", "٧٧"]
for mark in "\u061c\u200f\u202a\u202b\u202c\u202d\u202e\u2066\u2067\u2068\u2069":
    names += [f"Q{ord(mark)}{mark}", f"{mark}ש{ord(mark)}ש"]
for side in [names, names[::-1]]:
    partners = [("Hut", "מלונות"), ("Pod", "מלונות")] + [(name, "Rest") for name in side]
    check_reading_order(partners, [("Hut", side[0], 1)] + [(*ends, 600) for ends in segments(side)])

# A run of each Latin, Greek and Cyrillic letter and common sign, as a partner and as a category.
# Capitals get a longer run, since names match whatever their case.
codes = [*range(0x21, 0x180), *range(0x386, 0x3cf), *range(0x400, 0x460), *range(0x490, 0x500)]
runs = {}
for char in [*map(chr, codes), *"–—…№™€"]:
    if unicodedata.category(char)[0] in "LNPS":
        run = char * (40 + char.isupper())
        runs.setdefault(unicodedata.normalize("NFC", run.casefold()), run)
names = list(runs.values())
check_room(zip(names, names), [(name, name, 1) for name in names])
check_room([("A", "X")], [("A", "A", 1)], "--title", "ЖЮЩŒ" * 20)

# In a comparison, a change follows a right-to-left name's totals, and wide names and headings face
# each other.
earlier = write("earlier.csv", "from to points", [("אל על", "طيران", 700)])
check_reading_order([("אל על", "Airlines"), ("طيران", "Airlines")], [("אל על", "طيران", 600)],
                    "--compare", earlier)
names = [letter * 40 for letter in "WЖЮ@"]
for file in ["earlier.csv", "Ю" * 120]:
    earlier = write(file, "from to points", [(name, name, 1) for name in names])
    check_room(zip(names, names), [(name, name, 10**18 // 4) for name in names],
               "--compare", earlier)
