"""Measures boxes, points and lines. A point is a pair of numbers."""
import math
from collections import namedtuple

Box = namedtuple("Box", "left top right bottom")


def spot(point):
    return Box(*point, *point)


def gap(a, b):
    return math.hypot(max(a.left - b.right, 0, b.left - a.right),
                      max(a.top - b.bottom, 0, b.top - a.bottom))


def encloses(outer, inner):
    return around([outer, inner]) == outer


def around(boxes):
    lefts, tops, rights, bottoms = zip(*boxes)
    return Box(min(lefts), min(tops), max(rights), max(bottoms))


def grown(box, margin):
    return Box(box.left - margin, box.top - margin, box.right + margin, box.bottom + margin)


def along(path):
    """Yields points along a line of straight pieces, at most 3 units apart."""
    for (a, b), (c, d) in zip(path, path[1:]):
        pieces = int(math.dist((a, b), (c, d)) / 3) + 1
        for piece in range(pieces + 1):
            yield (a + (c - a) * piece / pieces, b + (d - b) * piece / pieces)


def distance_to_piece(point, start, end):
    point, start, end = complex(*point), complex(*start), complex(*end)
    way = min(max(((point - start) / (end - start)).real, 0), 1) if start != end else 0
    return abs(start + way * (end - start) - point)


def surrounds(ring, point):
    x, y = point
    sides = zip(ring, ring[1:] + ring[:1])
    return sum((b > y) != (d > y) and a + (c - a) * (y - b) / (d - b) > x
               for (a, b), (c, d) in sides) % 2 == 1
