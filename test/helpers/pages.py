"""Prints pages with the built program, and runs a check on many of them."""
import os
import re
import subprocess
import sys
from concurrent.futures import ProcessPoolExecutor
from functools import partial
from xml.etree import ElementTree

from .svg import words

USUAL_PAGE_COUNTS = {4: 150, 5: 60, 6: 60}

# The counts take in only small case numbers, so some larger ones are read too, up to the highest.
LARGE_SEEDS = [2406, 10041, 4000000123, 2**32 - 1]


def svg_of(*options):
    return subprocess.check_output([os.environ["PROGRAM"], *map(str, options)], timeout=60)


def printed(*options):
    return ElementTree.fromstring(svg_of(*options))


def grade_of(page):
    return int(re.search(r"\(Case \d+, grade (\d)\.\)", words(page))[1])


def check_case(check, case):
    seed, grade = case
    try:
        page = printed("--seed", seed, "--grade", grade)
        assert grade_of(page) == grade
        return check(page)
    except Exception as error:
        raise AssertionError(f"case {seed}, grade {grade}: {error!r}") from error


def check_each(check):
    """Returns what `check` says of each page. The script's argument can ask for more at each grade."""
    cases = [(seed, grade) for grade, usual in USUAL_PAGE_COUNTS.items()
             for seed in [*range(max([usual, *map(int, sys.argv[1:])])), *LARGE_SEEDS]]
    with ProcessPoolExecutor(4) as pool:
        return list(pool.map(partial(check_case, check), cases))
