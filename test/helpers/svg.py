"""Finds things in a page's SVG."""
import re

SVG = "{http://www.w3.org/2000/svg}"


def classed(node, name):
    return [child for child in node.iter() if child.get("class") == name]


def tagged(node, tag):
    return list(node.iter(SVG + tag))


def words(node):
    return " ".join(text.text for text in tagged(node, "text"))


def numbers(node, *names):
    return tuple(float(node.get(name)) for name in names)


def place_of(drawing):
    return numbers(tagged(drawing, "use")[0], "x", "y")


def points(text):
    values = [float(value) for value in re.findall(r"-?[\d.]+", text)]
    return list(zip(values[::2], values[1::2]))


def numbered_items(column):
    """Returns the paragraph after each heavy number."""
    items = []
    for text in tagged(column, "text"):
        if text.get("font-weight") == "bold" and text.text == f"{len(items) + 1}.":
            items.append([])
        elif items:
            items[-1].append(text.text)
    return [" ".join(lines) for lines in items]
