#!/usr/bin/env python3
"""Runs the built program, measures the shapes in its SVG, and compares them with the input."""
import csv
import itertools
import math
import os
import random
import re
import subprocess
from collections import Counter
from pathlib import Path
from xml.etree import ElementTree

EXAMPLE = Path(__file__).resolve().parent.parent / "example"
SLACK = 2e-4  # In radians. Coordinates are rounded to a hundredth of a pixel.


def draw(partners, flows, *options):
    run = subprocess.run([os.environ["PROGRAM"], partners, flows, *options],
                         capture_output=True, check=True, encoding="utf-8")
    supplied, drawn = re.search(r"(\d+) as supplied, (\d+) as drawn", run.stderr).groups()
    return ElementTree.fromstring(run.stdout), int(supplied), int(drawn)


def shapes(svg, group):
    """Yields each path's tooltip, and its commands as (letter, points)."""
    for path in svg.find(f".//*[@id='{group}']"):
        commands = [(letter, [complex(float(x), float(y)) for x, y in re.findall(r"(\S+),(\S+)", rest)])
                    for letter, rest in re.findall(r"([A-Z])([^A-Z]*)", path.get("d"))]
        yield path[0].text, commands


def angle(point):
    return math.atan2(point.real, -point.imag) % math.tau


def edges(commands):
    """Returns the control points of a ribbon's two curves across the wheel."""
    return [before[-1:] + points
            for (_, before), (letter, points) in zip(commands, commands[1:]) if letter == "C"]


def curves_cross(first, second):
    def segments(curve):
        a, b, c, d = curve
        points = [(1 - t)**3 * a + 3 * (1 - t)**2 * t * b + 3 * (1 - t) * t**2 * c + t**3 * d
                  for t in (step / 12 for step in range(13))]
        return list(zip(points, points[1:]))

    def separates(a, b, c, d):
        return ((b - a).conjugate() * (c - a)).imag * ((b - a).conjugate() * (d - a)).imag < 0

    return any(separates(*p, *q) and separates(*q, *p)
               for p, q in itertools.product(segments(first), segments(second)))


def check(partners, flows, *options, count_crossings=False):
    svg, supplied_score, drawn_score = draw(partners, flows, *options)
    assert drawn_score <= supplied_score
    category_of = {row["partner"]: row["category"] for row in csv.DictReader(open(partners))}

    arc_of, spans, categories = {}, {}, []
    for tip, commands in shapes(svg, "arcs"):
        heading, *folded = tip.split("\n")
        name = heading.split(": ")[0]
        members = folded or [name]
        assert not arc_of.keys() & members
        arc_of.update(dict.fromkeys(members, name))
        [category] = {category_of[member] for member in members}
        categories.append(category)
        corner = next(points[0] for letter, points in commands if letter == "L")
        spans[name] = (angle(commands[0][1][0]), angle(corner))

    assert arc_of.keys() == category_of.keys()
    assert list(spans.values()) == sorted(spans.values())
    assert len(list(itertools.groupby(categories))) == len(set(categories))

    expected = Counter()
    for row in csv.DictReader(open(flows)):
        expected[arc_of[row["from"]], arc_of[row["to"]]] += int(row["points"])

    per_point = sum(end - start for start, end in spans.values()) / (2 * sum(expected.values()))
    ends, ribbons = {name: [] for name in spans}, []
    for tip, commands in shapes(svg, "ribbons"):
        source, target, digits = re.fullmatch(r"(.*) → (.*): (.*)", tip).groups()
        points = int(digits.replace(",", ""))
        assert expected.pop((source, target)) == points
        out, back = edges(commands)
        for arc, start, end in [(source, back[3], out[0]), (target, out[3], back[0])]:
            assert abs(angle(end) - angle(start) - points * per_point) < SLACK, tip
            ends[arc].append((angle(start), angle(end)))
        # Neighbors may share an edge, so crossings are counted between center lines.
        ribbons.append((points, [(a + b) / 2 for a, b in zip(out, reversed(back))]))

    assert not expected
    for name, (reached, arc_end) in spans.items():
        for start, end in sorted(ends[name]):
            assert abs(start - reached) < SLACK, name
            reached = end
        assert abs(arc_end - reached) < SLACK, name

    if count_crossings:
        assert drawn_score == sum(a[0] * b[0] for a, b in itertools.combinations(ribbons, 2)
                                  if curves_cross(a[1], b[1]))
    return supplied_score, drawn_score


def write(name, header, rows):
    with open(name, "w", newline="") as file:
        csv.writer(file).writerows([header.split(), *rows])
    return name


example = (EXAMPLE / "partners.csv", EXAMPLE / "flows.csv")
supplied, drawn = check(*example, count_crossings=True)
assert drawn < 0.6 * supplied
assert check(*example, "--keep-order", count_crossings=True) == (supplied, supplied)

# The most points that are allowed, first on one loop and then on two ribbons that cross.
four = write("four.csv", "partner category", [(name, name) for name in "ABCD"])
check(four, write("loop.csv", "from to points", [("A", "A", 10**18)]))
halves = write("halves.csv", "from to points", [("A", "C", 10**18 // 2), ("B", "D", 10**18 // 2)])
assert check(four, halves) == (10**36 // 4, 0)

# A wheel that's large enough to use up the search's effort, with its categories mixed.
rng = random.Random(1)
many = write("many.csv", "partner category", [(f"P{i}", f"C{i % 15}") for i in range(2000)])
rows = [(f"P{rng.randrange(2000)}", f"P{rng.randrange(2000)}", rng.randrange(1, 10**9))
        for _ in range(50_000)]
flows = write("flows.csv", "from to points", rows)
check(many, flows)
supplied, drawn = check(many, flows, "--fold-below", "0")
assert drawn < supplied
