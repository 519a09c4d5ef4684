#!/usr/bin/env python3
"""Checks the names and leaders in the finished picture, at the sizes that the SVG gives them."""
import itertools
import re
import string
import unicodedata

from wheels import HAIR, bands, draw, group, hard_wheels, lines_cross, points_in, polar, segments

# Helvetica's widths, in thousandths of the font size. Arial's are the same.
WIDTHS = {
    **dict.fromkeys(string.digits, 556),
    **dict(zip(string.ascii_letters, [
        556, 556, 500, 556, 556, 278, 556, 556, 222, 222, 500, 222, 833,
        556, 556, 556, 556, 333, 500, 278, 556, 500, 722, 500, 500, 500,
        667, 667, 722, 722, 667, 611, 778, 722, 278, 500, 667, 556, 833,
        722, 778, 667, 778, 722, 667, 611, 722, 667, 944, 667, 667, 611], strict=True)),
    **dict.fromkeys(" .,", 278), **dict.fromkeys("()·", 333), **dict.fromkeys("<>?", 584),
    "&": 667, "%": 889, "@": 1015, "\u2002": 500,
}
ASCENT, DESCENT = 0.93, 0.23  # With room for an accent on a capital.


def width(text, size):
    """An accented letter is as wide as its base, and any other character is taken to be square."""
    bases = [unicodedata.normalize("NFD", char)[0] for char in text]
    return sum(WIDTHS.get(base, 1000) for base in bases) * size / 1000


class Box:
    """The room that a <text> takes up."""

    def __init__(self, element, size, offset):
        runs = [(element.text or "", size)]
        for span in element:
            runs += [(span.text, float(span.get("font-size", size))), (span.tail or "", size)]
        self.text = "".join(text for text, _ in runs)
        length, tallest = sum(width(*run) for run in runs), max(size for _, size in runs)
        at = offset + complex(float(element.get("x", 0)), float(element.get("y")))
        share = {"start": 0, "middle": 0.5, "end": 1}[element.get("text-anchor", "start")]
        self.left, self.right = at.real - share * length, at.real + (1 - share) * length
        self.top, self.bottom = at.imag - ASCENT * tallest, at.imag + DESCENT * tallest
        self.smallest = min(size for _, size in runs)

    def distance(self, point):
        return abs(point - complex(min(max(point.real, self.left), self.right),
                                   min(max(point.imag, self.top), self.bottom)))

    def outline(self):
        return [complex(self.left, self.top), complex(self.right, self.top),
                complex(self.right, self.bottom), complex(self.left, self.bottom),
                complex(self.left, self.top)]


class Leader:
    def __init__(self, element):
        self.points = points_in(element.get("points"))
        xs, ys = [point.real for point in self.points], [point.imag for point in self.points]
        self.left, self.right, self.top, self.bottom = min(xs), max(xs), min(ys), max(ys)


def overlap(a, b):
    return a.left < b.right and b.left < a.right and a.top < b.bottom and b.top < a.bottom


def boxes_in(element, size=16.0, offset=0):
    """Yields each <text> and its box, following the sizes and moves that it inherits."""
    size = float(element.get("font-size", size))
    if element.get("transform"):
        x, y = re.fullmatch(r"translate\((\S+) (\S+)\)", element.get("transform")).groups()
        offset += complex(float(x), float(y))
    if element.tag.endswith("}text"):
        yield element, Box(element, size, offset)
    else:
        for child in element:
            yield from boxes_in(child, size, offset)


def check_words(arc, text, is_right):
    """The name is nearest the wheel, and its totals are the arc's, to three digits, with any change."""
    name, totals = text.split("\u2002")[::1 if is_right else -1]
    assert name == arc.name
    *shown, change = re.fullmatch(r"([\d.]+)(\w?) out · ([\d.]+)(\w?) in(.*)", totals).groups()
    exact = re.fullmatch(r"(\d+) out (\d+) in" + re.escape(change), arc.totals.replace(",", ""))
    for digits, suffix, points in zip(shown[::2], shown[1::2], map(int, exact.groups())):
        amount = float(digits) * 1000 ** ["", "k", "M", "B", "T"].index(suffix)
        assert abs(amount - points) <= 0.005 * points, text


def check(svg):
    arcs = bands(svg, "arcs")
    radius = max(band.outer for band in arcs + bands(svg, "categories"))
    x, y, page_width, page_height = map(float, svg.get("viewBox").split())

    def is_on_page(thing):
        return x < thing.left and thing.right < x + page_width and (
            y < thing.top and thing.bottom < y + page_height)

    # These include the title, the key, and any other wheel's names.
    boxes = dict(boxes_in(svg))
    for box in boxes.values():
        assert box.smallest >= 10, f"{box.text} is too small to read"
        assert box.distance(0) > radius, f"{box.text} is over the wheel"
        assert is_on_page(box), f"{box.text} is off the page"
    for a, b in itertools.combinations(boxes.values(), 2):
        assert not overlap(a, b), f"{a.text} is over {b.text}"

    labels = list(group(svg, "names"))
    leaders = [Leader(element) for element in labels[::2]]
    for arc, leader, text in zip(arcs, leaders, labels[1::2], strict=True):
        start, end, box = leader.points[0], leader.points[-1], boxes[text]
        assert abs(start - polar(radius, (arc.start + arc.end) / 2)) < HAIR, arc.name
        assert all(min(abs(a + b) / 2, abs(b)) > radius for a, b in segments(leader.points))
        assert is_on_page(leader), arc.name

        # It stops just short of its own name, which runs away from the wheel.
        gap = box.left - end.real if end.real > 0 else end.real - box.right
        assert 0 < gap < 8 and abs((box.top + box.bottom) / 2 - end.imag) < 2, arc.name
        check_words(arc, box.text, end.real > 0)
        for other in boxes.values():
            assert not (overlap(other, leader) and lines_cross(leader.points, other.outline())), (
                f"{arc.name}'s leader runs through {other.text}")

    for a, b in itertools.combinations(leaders, 2):
        assert not (overlap(a, b) and lines_cross(a.points, b.points))


for arguments in hard_wheels():
    for wheel in draw(*arguments):
        check(wheel.svg)
