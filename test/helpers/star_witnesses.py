"""Reads the splashes, star witnesses and shares off the map, and works back to each empty spill."""
import math
import re
from collections import namedtuple
from fractions import Fraction

from .svg import classed, place_of, points, tagged, words

# A share is 1/parts of the warmth of the spill at this place. `other` may be None.
Share = namedtuple("Share", "spill parts")
Witness = namedtuple("Witness", "at reading own other")


def nearest(point, places):
    (near, place), (far, _), *_ = sorted((math.dist(point, place), place) for place in places)
    assert near < 38 and near < far, f"a line ends nowhere, at {point}"
    return place


def read_witnesses(figure, crickets):
    splashes = [points(splash[0].get("transform"))[0] for splash in classed(figure, "splash")]
    assert not any(words(splash) for splash in classed(figure, "splash"))
    assert all(math.dist(splash, at) > 25 for splash in splashes for at in crickets)
    stars = {place_of(node): [] for node in classed(figure, "cricket") if classed(node, "badge")}
    heavy = [place_of(node) for node in classed(figure, "cricket")
             if tagged(node, "text")[0].get("font-weight") == "bold"]
    for share in classed(figure, "share"):
        start, end = points(tagged(share, "path")[0].get("d"))
        parts = int(re.fullmatch(r"1/(\d+)", words(share))[1])
        stars[nearest(end, stars)].append(Share(nearest(start, splashes + heavy), parts))

    witnesses = []
    for at, shares in stars.items():
        [own] = [share for share in shares if share.spill in splashes]
        [other] = [share for share in shares if share.spill in heavy] or [None]
        assert 2 <= own.parts <= 5 and (other is None or 2 <= other.parts <= 10)
        witnesses.append(Witness(at, crickets[at], own, other))
    assert [witness.own.spill for witness in witnesses] == splashes, "a splash lacks its own witness"
    assert list(stars) == sorted(stars, key=lambda at: at[::-1]), "the file gives away the order"
    return witnesses


def nearest_bar(rate, chart):
    (near, bar), (far, _), *_ = sorted((abs(bar - rate), bar) for bar in chart)
    assert near < far, f"two bars tie for {rate}"
    return bar


def work_back(witness, crickets, night, chart):
    """Returns the rate in the middle, and the working as the teacher would want it."""
    reading, parts = witness.reading, witness.own.parts

    def bar_after(subtracted):
        return nearest_bar(night + parts * (reading - night - subtracted), chart)

    exact, rounded, working = 0, 0, f"{reading} − {night}"
    if witness.other:
        heavy = crickets[witness.other.spill]
        exact = Fraction(heavy - night, witness.other.parts)
        rounded = math.floor(exact + Fraction(1, 2))
        verb = "=" if exact == rounded else "is about"
        working = (f"({heavy} − {night}) ÷ {witness.other.parts} {verb} {rounded}, "
                   f"then {working} − {rounded}")
        assert bar_after(0) != bar_after(exact), "there's no need to subtract"
    bar, own = bar_after(exact), reading - night - rounded
    assert bar_after(math.floor(exact)) == bar == bar_after(math.ceil(exact)), "rounding matters"
    minutes = f"{chart[bar]} minute" + ("" if chart[bar] == 1 else "s")
    return bar, (f"{working} = {own}, and {night} + {parts} × {own} = {night + parts * own}. "
                 f"The nearest bar is {bar}, or {minutes}.")


def check_grade(grade, witnesses, crickets, places):
    assert len(witnesses) in {4: [0], 5: [2, 3], 6: [3, 4]}[grade]
    assert any(witness.other for witness in witnesses) == (grade == 6)
    assert places[0] in crickets, "the first spill is empty"
    numbers = crickets | {witness.own.spill: witness.reading for witness in witnesses}
    as_printed = [numbers[at] for at in places]
    assert (as_printed == sorted(as_printed)) == (grade == 4), "sorting the numbers solves it"


def check_shares(witnesses, chirps_from):
    """`chirps_from` has a function for each spill, which gives the chirps that it adds at a point."""
    for witness in witnesses:
        parts = dict(filter(None, [witness.own, witness.other]))
        for spill, added in chirps_from.items():
            if spill in parts:
                assert abs(added(witness.at) - added(spill) / parts[spill]) <= 0.5, "a share is off"
            else:
                assert added(witness.at) < 0.001, "a spill with no line warms a star witness"


def check_key(key, grade, night, chart, rates):
    """The key explains its grade's marks, with examples that are right, and are about no real spill."""
    text = words(key)
    for mark in ["Empty spill.", "Star witness,", "share of a spill’s warmth"]:
        assert (mark in text) == (grade > 4)
    example = re.search(r"a share of 1/(\d) reads (\d+)\. So ", text)
    second = re.search(r"For 1/(\d+) of a heavy (\d+), you would subtract \(\2 − (\d+)\) ÷ \1 = (\d+)", text)
    assert bool(example) == (grade > 4) and bool(second) == (grade == 6)
    if example:
        witness = Witness(None, int(example[2]), Share(None, int(example[1])), None)
        bar, working = work_back(witness, {}, night, chart)
        assert text[example.end():].startswith(working) and bar not in rates
    if second:
        parts, heavy, cold, share = map(int, second.groups())
        assert cold == night and share * parts == heavy - night and heavy not in rates
