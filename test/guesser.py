#!/usr/bin/env python3
"""Tallies the answers in cases 1 to 300, so that a pupil can't do well by guessing or by copying."""
import re
from collections import Counter, namedtuple
from concurrent.futures import ProcessPoolExecutor
from functools import partial
from itertools import combinations

from helpers.key import read_chart
from helpers.pages import check_case
from helpers.svg import classed, numbered_items

# The ages are the spills', oldest first. `asks` is the first two words of the yes-or-no question.
Answers = namedtuple("Answers", "ages asks verdict excuse discussion")


def read_answers(page):
    """The ages go by the rates in answer 1. The pupil checks those against the map."""
    chart = read_chart(classed(page, "key")[0])
    questions, answers = (numbered_items(classed(page, name)[0]) for name in ["exercises", "answers"])
    blanks, _ = answers[0].split(" At ", 1)
    [(asks, reply)] = [(match[0], answer) for question, answer in zip(questions, answers)
                       if (match := re.match(r"Father (blames|states)", question))]
    return Answers(ages=[chart[int(rate)] for rate in re.findall(r"\d+", blanks)],
                   asks=asks,
                   verdict=re.match(r"Yes|No", reply)[0],
                   excuse=answers[1].split("The second time")[0],
                   discussion=answers[-1])


def check_latest_ages(grade, trips):
    latest = Counter(ages[-1] for ages in trips)
    assert latest.keys() == {1, 2, 3} and min(latest.values()) >= 70, f"grade {grade}: {latest}"

    # The longest trip and the latest count only just fit on the chart together.
    firsts = {ages[0] for ages in trips if len(ages) == 8 and ages[-1] == 3}
    assert firsts and firsts <= {17, 18}, f"grade {grade}: {firsts}"


def check_older_ages(grade, trips):
    """No first age or opening run is a good bet, and long gaps favor neither end of the trip."""
    [(first, pages)] = Counter(ages[0] for ages in trips).most_common(1)
    assert pages <= 120, f"grade {grade}: {pages} trips begin with {first}"
    [(opening, pages)] = Counter(tuple(ages[:5]) for ages in trips).most_common(1)
    assert pages <= 40, f"grade {grade}: {pages} trips begin with {opening}"

    is_long = [[older - newer > 2 for older, newer in zip(ages, ages[1:])] for ages in trips]
    early = sum(sum(gaps[:len(gaps) // 2]) for gaps in is_long)
    late = sum(sum(gaps[::-1][:len(gaps) // 2]) for gaps in is_long)
    assert 0.4 < early / (early + late) < 0.6, f"grade {grade}: {early} long gaps early, {late} late"


def check_lengths(grade, trips):
    """One trip in eight has six spills, three have seven, and four have eight."""
    lengths = Counter(map(len, trips))
    assert all(abs(lengths[spills] / len(trips) - eighths / 8) < leeway
               for spills, eighths, leeway in [(6, 1, 0.05), (7, 3, 0.07), (8, 4, 0.07)]), (
        f"grade {grade}: {lengths}")


def check_copying(books):
    """Two grades of one case give the same answer about as often as two different cases do."""
    pairs = [pair for easier, harder in combinations(books, 2) for pair in zip(easier, harder)]
    strangers = [pair for easier, harder in combinations(books, 2) for pair in zip(easier, harder[1:])]
    for name in Answers._fields:
        copied, by_luck = (sum(getattr(a, name) == getattr(b, name) for a, b in some) / len(some)
                           for some in [pairs, strangers])
        assert abs(copied - by_luck) < 0.08, f"{name}: {copied:.0%} agree, and {by_luck:.0%} by luck"

    alike = [a.verdict == b.verdict for a, b in pairs if a.asks == b.asks and len(a.ages) == len(b.ages)]
    assert 0.38 < sum(alike) / len(alike) < 0.62, f"{sum(alike)} of {len(alike)} verdicts agree"


if __name__ == "__main__":
    with ProcessPoolExecutor(4) as pool:
        books = {grade: list(pool.map(partial(check_case, read_answers),
                                      [(seed, grade) for seed in range(1, 301)]))
                 for grade in [4, 5, 6]}
    for grade, book in books.items():
        for check in [check_lengths, check_latest_ages, check_older_ages]:
            check(grade, [answers.ages for answers in book])
    check_copying(books.values())
