#!/usr/bin/env python3
"""Checks that compared wheels match each other, their files and the table."""
import csv
import io
import math
import os
import subprocess
from collections import Counter
from fractions import Fraction

from wheels import HAIR, SLACK, bands, draw, group, hard_comparisons, read


def change(before, after):
    if before == 0:
        return "new" if after else "0%"
    percent = math.floor(Fraction(100 * abs(after - before), before) + Fraction(1, 2))
    return f"{'+' if after > before else '-'}{percent}%" if percent else "0%"


class Period:
    """What one flows file says about each partner."""

    def __init__(self, flows):
        self.sent, self.received = Counter(), Counter()
        for row in read(flows):
            self.sent[row["from"]] += int(row["points"])
            self.received[row["to"]] += int(row["points"])
        self.total = sum(self.sent.values())

    def totals(self, partners):
        return [sum(side[partner] for partner in partners) for side in [self.sent, self.received]]

    def traffic(self, partners):
        return sum(self.totals(partners))


def check_table(arguments, arcs, periods):
    printed = subprocess.run([os.environ["PROGRAM"], *arguments, "--table"],
                             capture_output=True, check=True, encoding="utf-8").stdout
    arc_of = {member: arc.name for arc in arcs for member in arc.members}
    expected = ["partner category arc out_before in_before out in change".split()]
    for row in read(arguments[0]):
        name = row["partner"]
        figures = [str(points) for period in periods for points in period.totals([name])]
        expected.append([name, row["category"], arc_of[name], *figures,
                         change(*(period.traffic([name]) for period in periods))])
    assert list(csv.reader(io.StringIO(printed))) == expected


def check(*arguments):
    wheels = draw(*arguments)
    periods = [Period(wheel.flows) for wheel in wheels]
    earlier, later = (bands(wheel.svg, "arcs") for wheel in wheels)
    assert wheels[0].center + earlier[0].outer < wheels[1].center - later[0].outer
    for wheel, period in zip(wheels, periods):
        assert [text.text for text in group(wheel.svg, "heading")] == [
            str(wheel.flows), f"{period.total:,} point{'s' * (period.total != 1)}"]

    # Both wheels are measured by one scale.
    per_point = (sum(arc.end - arc.start for arc in earlier + later)
                 / sum(2 * period.total for period in periods))
    for old, new in zip(earlier, later, strict=True):
        assert (old.name, old.members, old.color) == (new.name, new.members, new.color)
        assert abs(old.inner - new.inner) < HAIR and abs(old.outer - new.outer) < HAIR
        assert abs(old.start + old.end - new.start - new.end) / 2 < SLACK, old.name
        note = f" ({change(*(period.traffic(old.members) for period in periods))})"
        for arc, period, ending in zip([old, new], periods, ["", note]):
            assert abs(arc.end - arc.start - period.traffic(arc.members) * per_point) < SLACK
            assert arc.totals == "{:,} out, {:,} in".format(*period.totals(arc.members)) + ending

    # No arc takes room that its neighbor needs in either period.
    for at in range(1, len(earlier)):
        assert max(earlier[at - 1].end, later[at - 1].end) < min(earlier[at].start, later[at].start)

    check_table(arguments, later, periods)


for arguments in hard_comparisons():
    check(*arguments)
