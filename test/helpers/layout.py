"""Finds where the parts of a page lie, and checks that they keep out of each other's way."""
from itertools import combinations

from .ink import shapes, transformed
from .plane import Box, encloses, gap
from .svg import SVG, classed, numbers

MARGIN, END_MARGIN = 20, 8


def placed(node, tag):
    """Returns the words and the box of each such element, in the units of the node's parent."""
    if node.tag == SVG + tag:
        return [(node.text, box) for box in shapes(node)]
    return [(name, transformed(node, box)) for child in node for name, box in placed(child, tag)]


def boxes(node, *tags):
    return [box for tag in tags for _, box in placed(node, tag)]


def within_margins(page):
    width, height = numbers(page, "width", "height")
    return Box(MARGIN, END_MARGIN, width - MARGIN, height - END_MARGIN)


def foot_of(page):
    key_bottom = max(box.bottom for box in boxes(classed(page, "key")[0], "rect"))
    return within_margins(page)._replace(top=key_bottom + 20)


def check_apart(named_boxes, place, obstacles=()):
    for name, box in named_boxes:
        assert encloses(place, box), f"{name!r} runs out of its place, at {box}"
        assert all(gap(box, other) > 0 for other in obstacles), f"{name!r} is on something, at {box}"
    for (name, box), (other_name, other) in combinations(named_boxes, 2):
        assert gap(box, other) > 0, f"{name!r} runs into {other_name!r}, at {box}"
