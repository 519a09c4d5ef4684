#!/usr/bin/env python3
"""Checks that the picture's colors and rings tell the truth about partners and categories."""
import colorsys
import itertools

from wheels import SLACK, bands, draw, group, hard_wheels, read, ribbon_of, unturned


def hue_distance(a, b):
    """In turns of the color wheel."""
    first, second = (colorsys.rgb_to_hsv(*bytes.fromhex(color[1:]))[0] for color in [a, b])
    return min((first - second) % 1, (second - first) % 1)


def check(arguments, svg):
    category_of = {row["partner"]: row["category"] for row in read(arguments[0])}
    arcs, rings = bands(svg, "arcs"), bands(svg, "categories")

    # A ribbon has the color of the arc that it leaves, and a leader that of its own.
    color_of = {arc.name: arc.color for arc in arcs}
    for path in group(svg, "ribbons"):
        source, _, _ = ribbon_of(path[0].text)
        assert path.get("fill") == path.get("stroke") == color_of[source], path[0].text
    assert [leader.get("stroke") for leader in group(svg, "names")[::2]] == list(color_of.values())
    assert all(a.color != b.color for a, b in zip(arcs, arcs[1:]))

    # A category's ring runs outside all of its arcs and no others, and they're shades of its hue.
    grouped = unturned(arcs, category_of, arguments)
    assert all(a.color != b.color for a, b in zip(grouped, grouped[1:]))
    stretches = [(category, list(members)) for category, members
                 in itertools.groupby(grouped, lambda arc: category_of[arc.members[0]])]
    for ring, (category, members) in zip(rings, stretches, strict=True):
        assert ring.name == category
        assert abs(ring.start - members[0].start) < SLACK, category
        assert abs(ring.end - members[-1].end) < SLACK, category
        for arc in members:
            assert arc.inner < arc.outer < ring.inner < ring.outer
            assert hue_distance(arc.color, ring.color) < 0.04, arc.name

    # The key has each category once, as listed, in its ring's color, which no other ring has.
    ring_color = {ring.name: ring.color for ring in rings}
    assert len(set(ring_color.values())) == len(rings)
    key = [(text.text, swatch.get("fill")) for swatch, text in group(svg, "key")]
    assert key == [(name, ring_color[name]) for name in dict.fromkeys(category_of.values())]


for arguments in hard_wheels():
    for wheel in draw(*arguments):
        check(arguments, wheel.svg)
