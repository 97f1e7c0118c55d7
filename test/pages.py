"""Prints pages with the built program, and finds things in their SVG."""
import math
import os
import re
import subprocess
import sys
from concurrent.futures import ProcessPoolExecutor
from functools import partial
from xml.etree import ElementTree

SVG = "{http://www.w3.org/2000/svg}"
USUAL_PAGE_COUNTS = {4: 150, 5: 60, 6: 60}

# Cases and grades that readers have written in about, besides those that the counts take in.
REPORTED_CASES = [(2406, 5), (10041, 4), (4000000123, 6)]


def classed(node, name):
    return [child for child in node.iter() if child.get("class") == name]


def tagged(node, tag):
    return list(node.iter(SVG + tag))


def words(node):
    return " ".join(text.text for text in tagged(node, "text"))


def numbers(node, *names):
    return tuple(float(node.get(name)) for name in names)


def place_of(drawing):
    return numbers(tagged(drawing, "use")[0], "x", "y")


def points(text):
    values = [float(value) for value in re.findall(r"-?[\d.]+", text)]
    return list(zip(values[::2], values[1::2]))


def along(path):
    """Yields points along a line of straight pieces, at most 3 units apart."""
    for (a, b), (c, d) in zip(path, path[1:]):
        pieces = int(math.dist((a, b), (c, d)) / 3) + 1
        for piece in range(pieces + 1):
            yield (a + (c - a) * piece / pieces, b + (d - b) * piece / pieces)


def printed(*options):
    command = [os.environ["PROGRAM"], *map(str, options)]
    return ElementTree.fromstring(subprocess.check_output(command, timeout=60))


def grade_of(page):
    return int(re.search(r"\(Case \d+, grade (\d)\.\)", words(page))[1])


def check_case(check, case):
    seed, grade = case
    try:
        page = printed("--seed", seed, "--grade", grade)
        assert grade_of(page) == grade
        return check(page)
    except Exception as error:
        raise AssertionError(f"case {seed}, grade {grade}: {error!r}") from error


def check_each(check):
    """Returns what `check` says of each page. The script's argument can ask for more at each grade."""
    cases = [(seed, grade) for grade, usual in USUAL_PAGE_COUNTS.items()
             for seed in [*range(max([usual, *map(int, sys.argv[1:])])), 2**32 - 1]] + REPORTED_CASES
    with ProcessPoolExecutor(4) as pool:
        return list(pool.map(partial(check_case, check), cases))
