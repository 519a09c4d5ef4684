#!/usr/bin/env python3
"""Checks that the drawn ribbons touch each other just where the score counts a crossing.

A ribbon cuts the wheel into two sides. Another ribbon crosses it if it's on both, and otherwise has
to keep its whole outline to one.
"""
import itertools
import math
from collections import defaultdict

from wheels import (HAIR, STEPS, angle, bands, bezier, draw, edges, group, hard_wheels, outline,
                    polar, ribbon_of, segments, shapes)


class Side:
    """All that lies beyond one edge of a ribbon, clockwise from the edge's start to its end."""

    def __init__(self, edge, turn_if_closed):
        start = angle(edge[0])
        turn = (angle(edge[3]) - start) % math.tau or turn_if_closed
        far = [polar(3 * abs(edge[0]), start + turn * step / 8) for step in range(8, -1, -1)]
        self.rows = defaultdict(list)
        for a, b in segments(bezier(edge, STEPS) + far + edge[:1]):
            low, high = sorted([a.imag, b.imag])
            for row in range(math.floor(low - HAIR), math.floor(high + HAIR) + 1):
                self.rows[row].append((a, b))

    def holds(self, point):
        near = self.rows.get(math.floor(point.imag), [])
        to_the_right = sum(point.real < (a + (b - a) * (point.imag - a.imag) / (b - a).imag).real
                           for a, b in near if (a.imag > point.imag) != (b.imag > point.imag))
        return to_the_right % 2 == 1 or any(distance(point, a, b) < HAIR for a, b in near)


def distance(point, a, b):
    part = 0 if a == b else min(max(((point - a) / (b - a)).real, 0), 1)
    return abs(a + (b - a) * part - point)


class Ribbon:
    def __init__(self, path, tip, commands):
        self.tip = tip
        self.source, self.target, self.points = ribbon_of(tip)
        self.outline = outline(path)
        self.edges = edges(commands)
        first, last = (at for at, (letter, _) in enumerate(commands) if letter == "C")
        self.head = [points[-1] for _, points in commands[first:last]]
        # A loop has nothing inside it, and if it's thin enough, the whole wheel is outside it.
        self.sides = [Side(self.edges[0], 0), Side(self.edges[1], math.tau)]

    def is_clear_of(self, other):
        return any(all(map(side.holds, self.outline)) for side in other.sides)

    def goes_over(self, other):
        return all(any(map(side.holds, self.outline)) for side in other.sides)


def check_point(ribbon, inner):
    """It stays inside the arcs, and its head bends with the wheel, to a point at its middle."""
    rim = abs(ribbon.outline[0])
    assert inner - 3 < rim < inner and all(abs(point) < rim + HAIR for point in ribbon.outline)
    out, back = ribbon.edges
    assert abs(out[3]) < rim - 20 and abs(back[0]) < rim - 20, ribbon.tip
    middle = polar(rim, (angle(out[3]) + angle(back[0])) / 2)
    assert any(abs(point - middle) < HAIR for point in ribbon.head), ribbon.tip
    assert all(abs(a + b) / 2 > abs(out[3]) - HAIR for a, b in segments(ribbon.head)), ribbon.tip


def check(svg, score):
    arcs = bands(svg, "arcs")
    place_of = {arc.name: place for place, arc in enumerate(arcs)}
    ribbons = [Ribbon(path, *shape)
               for path, shape in zip(group(svg, "ribbons"), shapes(svg, "ribbons"))]
    for ribbon in ribbons:
        check_point(ribbon, arcs[0].inner)

    total = 0
    for a, b in itertools.combinations(ribbons, 2):
        first, second = sorted(sorted([place_of[r.source], place_of[r.target]]) for r in [a, b])
        if first[0] < second[0] < first[1] < second[1]:
            assert a.goes_over(b) and b.goes_over(a), (a.tip, b.tip)
            total += a.points * b.points
        else:
            assert a.is_clear_of(b) and b.is_clear_of(a), (a.tip, b.tip)

    assert total == score


for arguments in hard_wheels():
    for wheel in draw(*arguments):
        check(wheel.svg, wheel.drawn_score)
