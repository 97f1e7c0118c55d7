#!/usr/bin/env python3
"""Checks that each page can be read, going by where its ink falls. An argument sets how many pages."""
from helpers.ink import Ink, shapes, transformed
from helpers.layout import boxes, check_apart, foot_of, placed, within_margins
from helpers.pages import check_each, grade_of
from helpers.paper import PRINTABLE_HEIGHT, points_per_unit, smallest_above_foot, type_sizes
from helpers.plane import encloses, gap, grown
from helpers.svg import SVG, classed, tagged, words

# The answers mustn't print smaller than they did in the book's first layout. At grade 4 that had type
# 13 units tall and a map 355.2 wide, on a page of 1730 units that filled the printable height. So
# these come to 5.53 and 151.06 points. The harder grades have more answers, and may go down to 5.
FIRST_LAYOUT_SCALE = PRINTABLE_HEIGHT / 1730
LEAST_ANSWER_TYPE = {4: 13 * FIRST_LAYOUT_SCALE, 5: 5, 6: 5}
LEAST_ANSWER_MAP = 355.2 * FIRST_LAYOUT_SCALE


def check_lines(shares, obstacles, ink):
    """A share's line can be seen, touches nothing, and is the nearest one to its label."""
    lines = [ink.marks(line) for line, _ in shares]
    for (_, label), line in zip(shares, lines):
        others = [mark for other in lines if other is not line for mark in other]
        assert gap(line[0], line[-1]) > 12, f"the line for {words(label)} is too short"
        assert all(gap(mark, box) > 0 for mark in line for box in obstacles + others), (
            f"the line for {words(label)} is on something")
        own, rival = (min(gap(ink.box(label), mark) for mark in marks) for marks in [line, others])
        assert own < 7 and 2 * own < rival, f"{words(label)} isn't plainly beside its line"


def check_maps(figure, answers, ink):
    layers, frame = figure[0]
    figures = classed(layers, "thing") + classed(layers, "cricket")
    clues = classed(layers, "splash") + classed(layers, "share")
    [door] = [node for node in figures if words(node) == "screen door"]

    # The ground and its tints come before the steps. Whatever else is drawn counts as the house.
    above_ground = layers[list(layers).index(classed(layers, "steps")[0]):]
    house = [ink.box(part) for node in above_ground if node not in figures + clues
             for part in (node if node.get("class") == "railings" else [node])]
    in_the_open = [(words(node), ink.box(node)) for node in figures if node is not door]
    in_frame = grown(shapes(frame)[0], -float(frame.get("stroke-width")) / 2)
    in_the_open += [("a splash", ink.box(node)) for node in classed(layers, "splash")]
    in_the_open += [(words(label), ink.box(label)) for _, label in classed(layers, "share")]
    check_apart(in_the_open, in_frame, house)
    check_lines(classed(layers, "share"), [box for _, box in in_the_open] + house, ink)

    # The answer map has the same house and frame, in the same units.
    discs = [(words(stop), ink.box(stop)) for stop in classed(answers, "stop")]
    arrowheads = [("an arrowhead", ink.box(node)) for node in classed(answers, "arrowhead")]
    check_apart(discs + arrowheads, in_frame, house)
    assert encloses(in_frame, ink.box(classed(answers, "trajectory")[0])), "the dots run into the frame"

    # The door's label is meant to be on the wall, with room between the door and the roof.
    [label] = shapes(tagged(door, "text")[0])
    fittings = [ink.box(node) for node in above_ground if node.tag != SVG + "g"]
    check_apart([(words(door), grown(label, 5))], ink.box(classed(layers, "wall")[0]), fittings)


def check_lettering(page):
    figure, key, exercises, answers = (
        classed(page, name)[0] for name in ["map", "key", "exercises", "answers"])
    sheet = within_margins(page)
    frame = boxes(figure, "rect")[-1]
    narrow, wide, _title_bar, *key_marks = boxes(key, "rect", "path")
    answer_frame = boxes(answers, "rect")[-1]

    headings = [line for text in page.findall(SVG + "text") for line in placed(text, "text")]
    check_apart(headings, sheet._replace(bottom=wide.top), [frame, narrow])

    # The key has a narrow box beside the map, and a wide one below that.
    check_apart([("the map", frame), ("the key", narrow)], sheet._replace(bottom=wide.top))
    assert encloses(sheet, wide)
    in_key = placed(key, "text")
    check_apart([line for line in in_key if line[1].top < wide.top], narrow, key_marks)
    check_apart([line for line in in_key if line[1].top >= wide.top], wide, key_marks)
    assert all(encloses(narrow, mark) or encloses(wide, mark) for mark in key_marks)

    beside_key = wide._replace(left=sheet.left, right=wide.left)
    rules = boxes(exercises, "path")
    check_apart(placed(exercises, "text"), beside_key, rules)
    assert all(encloses(beside_key, rule) for rule in rules), "a blank runs out of its place"

    below_key = foot_of(page)
    lines = [(text.text, transformed(answers, shapes(text)[0])) for text in answers.findall(SVG + "text")]
    check_apart([*lines, ("the answer map", answer_frame)], below_key)
    check_apart([letter for letter in placed(answers, "text") if letter not in lines], answer_frame)


def check_print(page):
    size, text = smallest_above_foot(page)
    assert size >= 7, f"{text!r} prints at {size:.1f} points"

    [answers] = classed(page, "answers")
    least_type = LEAST_ANSWER_TYPE[grade_of(page)]
    size, text = min(line for node in answers.findall(SVG + "text") for line in type_sizes(node))
    assert size * points_per_unit(page) >= least_type, f"the answer {text!r} is too small"
    frame = boxes(answers, "rect")[-1]
    assert (frame.right - frame.left) * points_per_unit(page) >= LEAST_ANSWER_MAP, "the answer map shrank"


def check_page(page):
    check_maps(classed(page, "map")[0], classed(page, "answers")[0], Ink(page))
    check_lettering(page)
    check_print(page)


if __name__ == "__main__":
    check_each(check_page)
