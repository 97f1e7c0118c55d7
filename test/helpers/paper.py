"""Works out from the SVG how large a page's type will be on a sheet of Letter."""
from .ink import transformed
from .plane import Box
from .svg import SVG, numbers

# What Chromium's default margins leave of a sheet of Letter, in points.
PRINTABLE_WIDTH, PRINTABLE_HEIGHT = 555.75, 735.75


def points_per_unit(page):
    width, height = numbers(page, "width", "height")
    return min(PRINTABLE_WIDTH / width, PRINTABLE_HEIGHT / height)


def type_sizes(node):
    """Returns the size and the words of each line of type, in the units of the node's parent."""
    if node.tag == SVG + "text":
        return [(float(node.get("font-size")), node.text)]
    unit = transformed(node, Box(0, 0, 0, 1))
    return [(size * (unit.bottom - unit.top), text) for child in node for size, text in type_sizes(child)]


def smallest_above_foot(page):
    """Returns the size in points on Letter, and the words."""
    size, text = min(line for node in page if node.get("class") != "answers" for line in type_sizes(node))
    return size * points_per_unit(page), text
