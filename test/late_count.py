#!/usr/bin/env python3
"""Tallies the age of the latest spill in cases 1 to 300, so that a pupil can't do well by guessing."""
import re
from collections import Counter
from concurrent.futures import ProcessPoolExecutor
from functools import partial

from homework import numbered_items
from pages import check_case, classed
from pupil import read_chart


def read_ages(page):
    """Returns each spill's age, by the rates in answer 1. The pupil checks those against the map."""
    chart = read_chart(classed(page, "key")[0])
    blanks, _ = numbered_items(classed(page, "answers")[0])[0].split(" At ", 1)
    return [chart[int(rate)] for rate in re.findall(r"\d+", blanks)]


if __name__ == "__main__":
    for grade in [4, 5, 6]:
        with ProcessPoolExecutor(4) as pool:
            trips = list(pool.map(partial(check_case, read_ages), [(seed, grade) for seed in range(1, 301)]))
        latest = Counter(ages[-1] for ages in trips)
        assert latest.keys() == {1, 2, 3} and min(latest.values()) >= 70, f"grade {grade}: {latest}"

        # The longest trip and the latest count only just fit on the chart together.
        firsts = {ages[0] for ages in trips if len(ages) == 8 and ages[-1] == 3}
        assert firsts and firsts <= {17, 18}, f"grade {grade}: {firsts}"
