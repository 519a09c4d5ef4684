#!/usr/bin/env python3
"""Measures the arcs and the ribbons' ends in the built program's SVG, against the input."""
import itertools
import random
from collections import Counter

from wheels import (EXAMPLE, SLACK, angle, bands, bezier, draw, edges, hard_wheels, lines_cross,
                    named_first, read, ribbon_of, shapes, unturned, write)


def supplied_order(category_of):
    """Takes the arcs as listed, each with its category's number, and turns or else gathers them."""
    arcs = list(category_of)
    for start in range(len(arcs)):
        turned = arcs[start:] + arcs[:start]
        if turned == sorted(turned, key=category_of.get):
            return turned
    return sorted(arcs, key=category_of.get)


def check_wheel(wheel, partners, options, count_crossings):
    svg, flows, _, supplied_score, drawn_score = wheel
    assert drawn_score <= supplied_score
    category_of = {row["partner"]: row["category"] for row in read(partners)}

    arcs, arc_of, spans, categories = bands(svg, "arcs"), {}, {}, []
    for arc in unturned(arcs, category_of, options):
        assert not arc_of.keys() & arc.members
        arc_of.update(dict.fromkeys(arc.members, arc.name))
        [category] = {category_of[member] for member in arc.members}
        categories.append(category)
        spans[arc.name] = (arc.start, arc.end)

    assert arc_of.keys() == category_of.keys()
    assert [spans[arc.name] for arc in arcs] == sorted(spans.values())
    assert len(list(itertools.groupby(categories))) == len(set(categories))

    listed = list(dict.fromkeys(category_of.values()))
    first = named_first(options)
    if first:
        assert arcs[0].name == first and arcs[0].members == [first]
    else:
        assert categories[0] == listed[0]
    if "--keep-order" in options:
        order = supplied_order({arc_of[partner]: listed.index(category)
                                for partner, category in category_of.items()})
        start = order.index(first) if first else 0
        assert [arc.name for arc in arcs] == order[start:] + order[:start]

    expected = Counter()
    for row in read(flows):
        expected[arc_of[row["from"]], arc_of[row["to"]]] += int(row["points"])

    per_point = sum(end - start for start, end in spans.values()) / (2 * sum(expected.values()))
    ends, ribbons = {name: [] for name in spans}, []
    for tip, commands in shapes(svg, "ribbons"):
        source, target, points = ribbon_of(tip)
        assert expected.pop((source, target)) == points
        out, back = edges(commands)
        for arc, start, end in [(source, back[3], out[0]), (target, out[3], back[0])]:
            assert abs(angle(end) - angle(start) - points * per_point) < SLACK, tip
            ends[arc].append((angle(start), angle(end)))
        # Neighbors may share an edge, so crossings are counted between center lines.
        ribbons.append((points, [(a + b) / 2 for a, b in zip(out, reversed(back))]))

    assert not expected
    for name, (reached, arc_end) in spans.items():
        for start, end in sorted(ends[name]):
            assert abs(start - reached) < SLACK, name
            reached = end
        assert abs(arc_end - reached) < SLACK, name

    if count_crossings:
        lines = [(points, bezier(curve, 12)) for points, curve in ribbons]
        assert drawn_score == sum(a[0] * b[0] for a, b in itertools.combinations(lines, 2)
                                  if lines_cross(a[1], b[1]))


def check(partners, flows, *options, count_crossings=False):
    """Returns the scores of the wheel for `flows`."""
    for wheel in draw(partners, flows, *options):
        check_wheel(wheel, partners, options, count_crossings)
    return wheel.supplied_score, wheel.drawn_score


supplied, drawn = check(*EXAMPLE, count_crossings=True)
assert drawn < 0.6 * supplied
assert check(*EXAMPLE, "--keep-order", count_crossings=True) == (supplied, supplied)

for arguments in hard_wheels():
    check(*arguments)

# The most points that are allowed, first on one loop and then on two ribbons that cross.
four = write("four.csv", "partner category", [(name, name) for name in "ABCD"])
check(four, write("loop.csv", "from to points", [("A", "A", 10**18)]))
halves = write("halves.csv", "from to points", [("A", "C", 10**18 // 2), ("B", "D", 10**18 // 2)])
assert check(four, halves) == (10**36 // 4, 0)

# A wheel that's large enough to use up the search's effort, with its categories mixed.
rng = random.Random(1)
many = write("many.csv", "partner category", [(f"P{i}", f"C{i % 15}") for i in range(2000)])
rows = [(f"P{rng.randrange(2000)}", f"P{rng.randrange(2000)}", rng.randrange(1, 10**9))
        for _ in range(50_000)]
flows = write("flows.csv", "from to points", rows)
check(many, flows)
check(many, flows, "--first", "P1999")
supplied, drawn = check(many, flows, "--fold-below", "0")
assert drawn < supplied
earlier = write("earlier.csv", "from to points",
                [(a, b, rng.randrange(1, 10**9)) for a, b, _ in rows])
supplied, drawn = check(many, flows, "--compare", earlier, "--fold-below", "0")
assert drawn < supplied
