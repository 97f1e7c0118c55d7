#!/usr/bin/env python3
"""Lays the pupil's copy beside the copy with answers. Only the foot of the page may differ."""
from xml.etree.ElementTree import tostring

from helpers.ink import shapes
from helpers.layout import check_apart, foot_of, placed
from helpers.pages import printed
from helpers.paper import points_per_unit
from helpers.plane import around
from helpers.svg import classed, tagged, words


def check_copies(*options):
    """Returns what the pupil's copy has in place of the answers."""
    teachers, pupils = printed(*options), printed(*options, "--no-answers")
    [answers], [worksheet] = classed(teachers, "answers"), classed(pupils, "worksheet")
    teachers.remove(answers)
    pupils.remove(worksheet)
    assert tostring(teachers) == tostring(pupils), f"the copies of {options} differ"
    assert not any(classed(pupils, name) for name in ["answers", "trajectory", "stop", "arrowhead"])

    rules = [("a line", around(shapes(rule))) for rule in tagged(worksheet, "path")]
    [room] = placed(worksheet, "rect")
    check_apart([*placed(worksheet, "text")[:2], *rules, room], foot_of(pupils))
    assert words(worksheet).startswith("Name Date ") and len(rules) == 2
    assert room[1].bottom - room[1].top > 200, "there's no room for working"
    units = (room[1].right - room[1].left) * (room[1].bottom - room[1].top)
    square_inches = units * (points_per_unit(pupils) / 72) ** 2
    assert square_inches > 7.8, "on Letter, the room for working is too small"
    return tostring(worksheet)


if __name__ == "__main__":
    # A foot that's the same for every case can't hold an answer to any of them.
    for grade in [4, 5, 6]:
        assert len({check_copies("--seed", seed, "--grade", grade) for seed in range(20)}) == 1
