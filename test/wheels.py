"""For the scripts: runs the built program, reads its SVG, and makes wheels that are hard to draw.

A point is a complex number, with the wheel's center at 0.
"""
import cmath
import csv
import math
import os
import random
import re
import subprocess
from collections import namedtuple
from pathlib import Path
from xml.etree import ElementTree

EXAMPLE = tuple(Path(__file__).resolve().parent.parent / "example" / name
                for name in ["partners.csv", "flows.csv"])
EXAMPLE_EARLIER = EXAMPLE[0].with_name("earlier.csv")
SLACK = 2e-4  # In radians. Coordinates are rounded to a hundredth of a pixel.
STEPS = 48  # A curve is followed in this many lines.
HAIR = 0.1  # In pixels. It allows for both of those.


# `flows` is its file, and `center` is how far to the right it stands on the page.
Wheel = namedtuple("Wheel", "svg flows center supplied_score drawn_score")


def draw(partners, flows, *options):
    """Returns each period's wheel, the earlier first.

    Each has the whole picture, moved so that this wheel is at 0, and with its groups named as a
    single wheel's are.
    """
    run = subprocess.run([os.environ["PROGRAM"], partners, flows, *options],
                         capture_output=True, check=True, encoding="utf-8")
    scores = [map(int, pair)
              for pair in re.findall(r"(\d+) as supplied, (\d+) as drawn", run.stderr)]
    if "--compare" not in options:
        return [Wheel(ElementTree.fromstring(run.stdout), flows, 0, *scores[0])]

    wheels, files = [], [options[options.index("--compare") + 1], flows]
    for period, file, pair in zip(["earlier", "later"], files, scores, strict=True):
        svg = ElementTree.fromstring(run.stdout.replace(f' id="{period}-', ' id="'))
        [move] = {svg.find(f".//*[@id='{name}']/..").get("transform")
                  for name in ["ribbons", "arcs", "categories", "heading", "names"]}
        center = float(re.fullmatch(r"translate\((\S+) 0\)", move)[1])
        x, rest = svg.get("viewBox").split(" ", 1)
        svg.set("viewBox", f"{float(x) - center} {rest}")
        svg.set("transform", f"translate({-center} 0)")
        wheels.append(Wheel(svg, file, center, *pair))
    return wheels


def group(svg, name):
    return svg.find(f".//*[@id='{name}']")


def points_in(text):
    return [complex(float(x), float(y)) for x, y in re.findall(r"(\S+),(\S+)", text)]


def shapes(svg, name):
    """Yields each path's tooltip, and its commands as (letter, points)."""
    for path in group(svg, name):
        yield path[0].text, [(letter, points_in(rest))
                             for letter, rest in re.findall(r"([A-Z])([^A-Z]*)", path.get("d"))]


def angle(point):
    return math.atan2(point.real, -point.imag) % math.tau


def polar(radius, turn):
    return cmath.rect(radius, turn - math.pi / 2)


def outline(path):
    """Returns points along the path. Its circular parts have to be centered on the wheel."""
    points = []
    for letter, rest in re.findall(r"([A-Z])([^A-Z]*)", path.get("d")):
        given = points_in(rest)
        if letter == "C":
            points += bezier(points[-1:] + given, STEPS)
        elif letter == "A":
            # If the flags don't say to go the short way around our center, SVG picks another one.
            start, (radii, end) = points[-1], given
            turn, (_, is_large, sweep) = cmath.phase(end / start), rest.split()[1:4]
            assert abs(radii - abs(start) * (1 + 1j)) < HAIR and abs(abs(end) - abs(start)) < HAIR
            assert is_large == "0" and (turn if sweep == "1" else -turn) > -SLACK
            points += [start * cmath.rect(1, turn * step / 8) for step in range(1, 9)]
        else:
            points += given
    return points


class Band:
    """An arc or a category's ring."""

    def __init__(self, path, tip, commands):
        self.name, _, self.totals = tip.split("\n")[0].partition(": ")
        self.members = tip.split("\n")[1:] or [self.name]
        self.color = path.get("fill")
        first = commands[0][1][0]
        corner = next(points[0] for letter, points in commands if letter == "L")
        self.start, self.end = angle(first), angle(corner)
        self.inner, self.outer = abs(corner), abs(first)
        self.crosses_top = self.start > self.end + SLACK
        for point in outline(path):
            bounds = [self.start - SLACK < angle(point), angle(point) < self.end + SLACK]
            assert any(bounds) if self.crosses_top else all(bounds)
        assert abs(outline(path)[-1] - polar(self.inner, self.start)) < HAIR


def bands(svg, name):
    found = [Band(path, *shape) for path, shape in zip(group(svg, name), shapes(svg, name))]
    assert name == "categories" or not any(band.crosses_top for band in found)
    return found


def named_first(arguments):
    return arguments[arguments.index("--first") + 1] if "--first" in arguments else None


def unturned(arcs, category_of, arguments):
    """With --first, starts where the first category does, which may be before the top."""
    categories = [category_of[arc.members[0]] for arc in arcs]
    others = [at for at, category in enumerate(categories) if category != categories[0]]
    start = others[-1] + 1 if others and named_first(arguments) else 0
    return arcs[start:] + arcs[:start]


def ribbon_of(tip):
    """Returns the names of the arcs that it leaves and reaches, and its points."""
    source, target, digits = re.fullmatch(r"(.*) → (.*): (.*)", tip).groups()
    return source, target, int(digits.replace(",", ""))


def edges(commands):
    """Returns the control points of a ribbon's two curves across the wheel."""
    return [before[-1:] + points
            for (_, before), (letter, points) in zip(commands, commands[1:]) if letter == "C"]


def bezier(curve, steps):
    a, b, c, d = curve
    return [(1 - t)**3 * a + 3 * (1 - t)**2 * t * b + 3 * (1 - t) * t**2 * c + t**3 * d
            for t in (step / steps for step in range(steps + 1))]


def segments(points):
    return list(zip(points, points[1:]))


def lines_cross(first, second):
    def separates(a, b, c, d):
        return ((b - a).conjugate() * (c - a)).imag * ((b - a).conjugate() * (d - a)).imag < 0

    others = segments(second)
    return any(separates(*p, *q) and separates(*q, *p) for p in segments(first) for q in others)


def write(name, header, rows):
    with open(name, "w", newline="", encoding="utf-8") as file:
        csv.writer(file).writerows([header.split(), *rows])
    return name


def read(name):
    with open(name, newline="", encoding="utf-8") as file:
        return list(csv.DictReader(file))


# What the hard wheels and the hard comparisons are both made from.
SIX = list(zip("ABCDEF", "XXYYZZ"))  # Six partners, in three categories.
THIN = [(a, b, 1) for a, b in "AB BA AC DA BC BE CF EF FD ED FA CC AA DD".split()]  # Their flows.
CROWD = [(f"Tiny {i}", "Crowd") for i in range(70)]
AS_LISTED = ["--keep-order", "--fold-below", "0"]


def hard_wheels():
    """Yields the arguments for each wheel, after printing its name to place any failure."""
    def wheel(name, partners, flows, *options):
        print(name, *options, flush=True)
        return (write("partners.csv", "partner category", partners),
                write("flows.csv", "from to points", flows), *options)

    for options in [[], AS_LISTED, ["--first", "Tiny Pod"], ["--first", "Voltique", *AS_LISTED]]:
        print("the example", *options, flush=True)
        yield *EXAMPLE, *options

    yield wheel("one partner", [("A", "X")], [("A", "A", 5)])

    # Thin ribbons run beside the wide one, across it, from its own arcs and back along it.
    for points in [10, 100, 10**4, 10**17]:
        for ends in ["AD", "AB", "FA", "AA", "CC"]:
            flows = [(*ends, points), *THIN]
            yield wheel(f"{points} points on {ends}", SIX, flows, *AS_LISTED)

    yield wheel("a list that ends in its first category", zip("ABCDEF", "XYYZXX"), THIN, *AS_LISTED)

    # A crowd of tiny arcs, some with no points, at each side of the wheel in turn.
    for share in [0, 25, 50, 75, 100]:
        before = share * 1000 + 1
        flows = [("Before", "Before", before), ("After", "After", 100_002 - before)]
        flows += [(f"Tiny {i}", f"Tiny {i * 7 % 70}", 1) for i in range(0, 70, 6)]
        partners = [("Before", "First"), *CROWD, ("After", "Last")]
        yield wheel(f"a crowd at {share}%", partners, flows, *AS_LISTED)

    # The named partner's category stretches across the top, by a hair or nearly all the way round.
    yield wheel("one partner", [("A", "X")], [("A", "A", 5)], "--first", "A")
    yield wheel("one category", zip("ABCDEF", "XXXXXX"), THIN, "--first", "D")
    for ends in ["AA", "BB", "AB", "CE"]:
        yield wheel(f"most points on {ends}", SIX, [(*ends, 10**17), *THIN],
                    "--first", "B", *AS_LISTED)
    for first in ["Tiny 1", "Tiny 35", "Tiny 69"]:
        yield wheel("a crowd across the top", [*CROWD, ("Big", "Last")], [("Big", "Big", 1000)],
                    "--first", first, *AS_LISTED)

    # There are enough names for the wheel to grow.
    partners = [(f"P{i}", f"C{i % 7}") for i in range(300)]
    flows = [(f"P{i}", f"P{i * 11 % 300}", 1 + i) for i in range(0, 300, 9)]
    yield wheel("300 partners", partners, flows, "--fold-below", "0")
    yield wheel("300 partners", partners, flows, "--first", "P151", *AS_LISTED)

    # The key takes several rows, and the page has to grow.
    names = ["W" * 40, "Mmm & Www <Worldwide>", "ÅNGSTRÖM ÉCLAIR", "全日本空輸マイレージクラブ"]
    names += [f"Grand Old Overseas Company {i}" for i in range(20)]
    flows = [(name, names[i * 5 % 24], 1000 + i) for i, name in enumerate(names)]
    yield wheel("long names", zip(names, names), flows)
    yield wheel("wide letters", [("A", "Ю" * 20), ("B", "Hotels")], [("A", "B", 1)])
    yield wheel("a long title", SIX, THIN, "--title", "Who Moved My Miles? " * 6 + "Q3")

    for seed in range(20):
        rng = random.Random(seed)
        names = [f"P{i}" for i in range(rng.randrange(2, 25))]
        partners = [(name, f"C{rng.randrange(5)}") for name in names]
        flows = [(rng.choice(names), rng.choice(names), int(10 ** rng.uniform(0, 1 + seed % 6)))
                 for _ in range(rng.randrange(1, 25))]
        yield wheel(f"seed {seed}", partners, flows, *(AS_LISTED if seed % 2 else []))
        if seed < 10:
            yield wheel(f"seed {seed}", partners, flows, "--first", rng.choice(names),
                        *(["--keep-order"] if seed % 2 else []))

    yield from hard_comparisons()


def hard_comparisons():
    def comparison(name, partners, earlier, later, *options, file="earlier.csv"):
        print("a comparison:", name, *options, flush=True)
        return (write("partners.csv", "partner category", partners),
                write("flows.csv", "from to points", later),
                "--compare", write(file, "from to points", earlier), *options)

    for options in [[], AS_LISTED, ["--first", "Tiny Pod"], ["--first", "Zipline Rentals"]]:
        print("a comparison: the example", *options, flush=True)
        yield *EXAMPLE, "--compare", EXAMPLE_EARLIER, *options

    yield comparison("one partner", [("A", "X")], [("A", "A", 1)], [("A", "A", 5)])

    # One period dwarfs the other, or they need their room on different arcs.
    for points in [100, 10**17]:
        for first, second in [("AD", "AD"), ("AD", "BE"), ("AA", "CC"), ("FA", "AB")]:
            yield comparison(f"{points} points on {first} and then {second}", SIX,
                             [(*first, points), *THIN], [(*second, points // 2), *THIN], *AS_LISTED)
        yield comparison(f"a rise to {points}", SIX, THIN, [("A", "D", points)], *AS_LISTED)
        yield comparison(f"a fall from {points}", SIX, [("A", "D", points)], THIN, *AS_LISTED)

    # Long names face each other between the wheels, with the longest changes there are.
    names = [letter * 40 for letter in "WMЮ@"]
    few, many = ([(name, name, points) for name in names] for points in [1, 10**18 // 4])
    yield comparison("long names", zip(names, names), few, many)
    yield comparison("a long file name", SIX, THIN, THIN, file="W&M <" * 45 + ".csv")
    yield comparison("a long title", SIX, THIN, THIN, "--title", "Who Moved My Miles? " * 20 + "Q3")

    # The names pile up above the wheel, under its heading.
    yield comparison("a crowd", [*CROWD, ("Big", "Last")], [("Big", "Big", 1000)],
                     [("Big", "Big", 500), ("Tiny 3", "Tiny 60", 1)], *AS_LISTED)

    for seed in range(20):
        rng = random.Random(seed)
        names = [f"P{i}" for i in range(rng.randrange(2, 25))]
        partners = [(name, f"C{rng.randrange(5)}") for name in names]
        periods = [[(rng.choice(names), rng.choice(names), int(10 ** rng.uniform(0, 1 + seed % 6)))
                    for _ in range(rng.randrange(1, 25))] for _ in range(2)]
        yield comparison(f"seed {seed}", partners, *periods, *(AS_LISTED if seed % 2 else []))
        if seed < 10:
            yield comparison(f"seed {seed}", partners, *periods, "--first", rng.choice(names),
                             *(["--keep-order"] if seed % 2 else []))
