"""Works out where the ink of an SVG element falls, from its paths, strokes and lettering. It knows
none of the boxes that the program plans with."""
import math
import re

from .plane import Box, around, grown
from .svg import SVG

NUMBER = r"-?(?:\d+\.?\d*|\.\d+)"
ARGUMENT_COUNTS = {"m": 2, "l": 2, "h": 1, "v": 1, "q": 4, "t": 2, "c": 6, "s": 4, "a": 7}


def curve(controls):
    """Yields points along a Bézier curve, a few units apart. Points are complex numbers."""
    pieces = int(sum(abs(b - a) for a, b in zip(controls, controls[1:])) / 2) + 1
    for piece in range(pieces + 1):
        row = controls
        while len(row) > 1:
            row = [a + (b - a) * piece / pieces for a, b in zip(row, row[1:])]
        yield row[0]


def half_ellipse(start, end, across, down, is_clockwise):
    assert abs((end - start).real) == 2 * across and start.imag == end.imag, "an unknown arc"
    bulge = -down if is_clockwise == (start.real < end.real) else down
    for angle in (math.pi * piece / 60 for piece in range(61)):
        yield (start + end) / 2 + complex(across * math.cos(angle), bulge * math.sin(angle))


def along_path(text):
    at = start = control = 0j
    for letter, rest in re.findall(r"([A-Za-z])([^A-Za-z]*)", text):
        command = letter.lower()
        if command == "z":
            yield from curve([at, start])
            at = start
            continue
        values = [float(value) for value in re.findall(NUMBER, rest)]
        for first in range(0, len(values), ARGUMENT_COUNTS[command]):
            given = values[first:first + ARGUMENT_COUNTS[command]]
            origin = at if letter.islower() else 0j
            if command == "h":
                ahead = [complex(origin.real + given[0], at.imag)]
            elif command == "v":
                ahead = [complex(at.real, origin.imag + given[0])]
            elif command == "a":
                ahead = [origin + complex(*given[5:])]
            else:
                ahead = [origin + complex(x, y) for x, y in zip(given[::2], given[1::2])]
            if command in "ts":
                ahead.insert(0, 2 * at - control)
            if command == "m" and first == 0:
                start = ahead[0]
            elif command == "a":
                yield from half_ellipse(at, ahead[0], given[0], given[1], given[4] == 1)
            else:
                yield from curve([at, *ahead])
            control, at = ahead[-2:][0], ahead[-1]


def lettering(text):
    is_held = "textLength" in text.attrib and text.get("lengthAdjust") == "spacingAndGlyphs"
    assert is_held, f"the width of {text.text!r} depends on the reader's fonts"
    x, y, size, width = (float(text.get(name)) for name in ["x", "y", "font-size", "textLength"])
    left = x - width * {"start": 0, "middle": 0.5, "end": 1}[text.get("text-anchor")]
    descent = 0.22 if re.search(r"[fgjpqyQ,;()]", text.text) else 0.02
    return Box(left, y - 0.73 * size, left + width, y + descent * size)


def shapes(node):
    """Returns boxes that cover the outline of one shape, before it's stroked."""
    def value(name):
        return float(node.get(name, 0))

    tag = node.tag.removeprefix(SVG)
    if tag == "text":
        return [lettering(node)]
    if tag == "rect":
        return [Box(value("x"), value("y"), value("x") + value("width"), value("y") + value("height"))]
    if tag == "path":
        outline = along_path(node.get("d"))
    elif tag == "polyline":
        outline = along_path("M" + node.get("points"))
    else:
        assert tag in ["circle", "ellipse"], f"an unknown shape, {tag}"
        middle = complex(value("cx"), value("cy"))
        across, down = value("r") or value("rx"), value("r") or value("ry")
        outline = [point for is_top in [True, False]
                   for point in half_ellipse(middle - across, middle + across, across, down, is_top)]
    return [Box(point.real, point.imag, point.real, point.imag) for point in outline]


def transformed(node, box):
    """Takes a box from inside an element to the units of its parent."""
    if "transform" not in node.attrib:
        return box
    corners = [complex(x, y) for x in [box.left, box.right] for y in [box.top, box.bottom]]
    for name, text in reversed(re.findall(r"(\w+)\((.*?)\)", node.get("transform"))):
        given = [float(value) for value in text.split()]
        if name == "translate":
            corners = [at + complex(*given) for at in corners]
        elif name == "scale":
            corners = [complex(at.real * given[0], at.imag * given[-1]) for at in corners]
        else:
            assert name == "rotate", f"an unknown transform, {name}"
            corners = [at * 1j ** (given[0] / 90) for at in corners]
    return around(Box(at.real, at.imag, at.real, at.imag) for at in corners)


class Ink:
    """Measures the elements of one page, each in the units of its parent."""

    def __init__(self, page):
        self.art = {f"#{node.get('id')}": node for node in page.find(SVG + "defs")}
        self.measured = {}

    def marks(self, node, is_stroked=False, pen=1.0):
        """Returns small boxes that follow the element's lines and cover its lettering."""
        is_stroked = is_stroked or "stroke" in node.attrib
        pen = float(node.get("stroke-width", pen))
        if node.tag == SVG + "g":
            marks = [mark for child in node for mark in self.marks(child, is_stroked, pen)]
        elif node.tag == SVG + "use":
            drawing = (self.art[node.get("href")], is_stroked, pen)
            if drawing not in self.measured:
                self.measured[drawing] = self.marks(*drawing)
            x, y = float(node.get("x", 0)), float(node.get("y", 0))
            marks = [Box(left + x, top + y, right + x, bottom + y)
                     for left, top, right, bottom in self.measured[drawing]]
        elif node.get("fill") == "none" and pen == 0:
            marks = []
        else:
            marks = [grown(box, pen / 2 if is_stroked else 0) for box in shapes(node)]
        return [transformed(node, mark) for mark in marks]

    def box(self, node):
        return around(self.marks(node))
