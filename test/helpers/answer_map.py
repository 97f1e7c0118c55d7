"""Inspects the small map in the answers: its letters, its dotted route and its arrowheads."""
import math
import string
from itertools import groupby, permutations

from .ink import shapes
from .plane import along, distance_to_piece, gap, spot
from .svg import classed, numbers, place_of, points, tagged, words


def check_letters(exercises, answers, places):
    """Exercise 1 has a lettered blank for each spill, and the answer map has the same letters."""
    letters = string.ascii_lowercase[:len(places)]
    blanks = sorted(classed(exercises, "blank"),
                    key=lambda blank: numbers(tagged(blank, "text")[0], "y", "x"))
    assert [words(blank) for blank in blanks] == [f"{letter}." for letter in letters], "wrong blanks"
    assert len({tagged(blank, "path")[0].get("d") for blank in blanks}) == len(places)
    for stop, letter, place in zip(classed(answers, "stop"), letters, places, strict=True):
        x, y, radius = numbers(tagged(stop, "circle")[0], "cx", "cy", "r")
        assert (words(stop), (x, y)) == (letter, place), "the answer map has a wrong letter"
        assert math.dist(numbers(tagged(stop, "text")[0], "x", "y"), place) < radius


def follow_dots(answers):
    """Returns the letter of each disc that the dots run into, in the order that they do."""
    [dots] = classed(answers, "trajectory")
    discs = [(words(stop), *numbers(tagged(stop, "circle")[0], "cx", "cy", "r", "stroke-width"))
             for stop in classed(answers, "stop")]
    pen = float(dots.get("stroke-width"))
    met = [letter for point in along(points(dots.get("points"))) for letter, x, y, radius, edge in discs
           if math.dist(point, (x, y)) <= radius + edge / 2 + pen / 2]
    return "".join(letter for letter, _ in groupby(met))


def read_lines(path, places):
    """Returns the corners of the dotted line from each spill to the next."""
    ends = [path.index(place) for place in places]
    return [path[start:end + 1] for start, end in zip(ends, ends[1:])]


def check_tracks(legs, steps, pen):
    """On the steps there's a dot's width of paper between tracks. Near them, tracks only cross."""
    nearby = [[point for point in leg if gap(spot(point), steps) < 60] for leg in legs]
    for leg, other in permutations(filter(None, nearby), 2):
        apart = {point: min(math.dist(point, dot) for dot in other) for point in leg}
        assert all(apart[point] >= 2 * pen for point in leg if gap(spot(point), steps) == 0), "tracks merge"
        for is_touching, run in groupby(leg, key=lambda point: apart[point] < pen):
            run = list(run)
            length = sum(step for step in map(math.dist, run, run[1:]) if step <= 3)
            assert not is_touching or length <= 50, f"the dots are knotted at {run[0]}"


def check_legs_apart(lines, discs, foot):
    """Outside the discs, no leg stays within six inches of another for more than five feet."""
    for line, other in permutations(lines, 2):
        def is_together(point):
            return (any(distance_to_piece(point, *piece) <= foot / 2 for piece in zip(other, other[1:]))
                    and all(math.dist(point, (x, y)) > radius for x, y, radius in discs))

        for together, run in groupby(along(line), key=is_together):
            run = list(run)
            feet = sum(map(math.dist, run, run[1:])) / foot
            assert not together or feet <= 5, f"two legs run together for {feet:.0f} feet from {run[0]}"


def check_arrowheads(answers, legs):
    """Each leg has one, which lies along it and points on toward the next letter."""
    for arrowhead, leg in zip(classed(answers, "arrowhead"), legs, strict=True):
        tip, (a, b), (c, d) = points(tagged(arrowhead, "path")[0].get("d"))
        tail = ((a + c) / 2, (b + d) / 2)
        (tail_off, tail_at), (tip_off, tip_at) = (
            min((math.dist(end, point), at) for at, point in enumerate(leg)) for end in [tail, tip])
        assert max(tail_off, tip_off) < 3 and math.dist(tail, tip) >= 20, "an arrowhead is off its leg"
        assert tail_at < tip_at, "an arrowhead points backward"


def check_trajectory(figure, answers, places, foot):
    """Returns how many times the dotted line goes over the steps."""
    path = points(classed(answers, "trajectory")[0].get("points"))
    assert path[0] == places[0] and path[-1] == places[-1]
    remaining = iter(path)
    assert all(place in remaining for place in places), "the dots miss a spill"
    letters = follow_dots(answers)
    assert letters == string.ascii_lowercase[:len(places)], f"the dots spell {letters}"

    barriers = [box for name in ["wall", "railings"] for group in classed(figure, name)
                for rect in tagged(group, "rect") for box in shapes(rect)]
    assert len(barriers) >= 7
    [steps] = shapes(tagged(classed(figure, "steps")[0], "rect")[0])
    crossings, was_on_steps = 0, False
    for point in along(path):
        assert all(gap(spot(point), box) > 3 for box in barriers), f"Father is in a barrier at {point}"
        is_on_steps = gap(spot(point), steps) == 0
        crossings += is_on_steps and not was_on_steps
        was_on_steps = is_on_steps
    assert crossings <= 4, f"Father takes the steps {crossings} times"
    pen = float(classed(answers, "trajectory")[0].get("stroke-width"))
    lines = read_lines(path, places)
    legs = [list(along(line)) for line in lines]
    discs = [numbers(tagged(stop, "circle")[0], "cx", "cy", "r") for stop in classed(answers, "stop")]
    check_legs_apart(lines, discs, foot)
    check_tracks(legs, steps, pen)
    check_arrowheads(answers, legs)
    return crossings


def check_same_map(figure, answers):
    """The answer map has the figure's walls, railings, steps and objects, in the same places."""
    def boxes(nodes):
        return {numbers(rect, "x", "y", "width", "height")
                for node in nodes for rect in tagged(node, "rect")}

    def drawings(nodes):
        return {(use.get("href"), place_of(use)) for node in nodes for use in tagged(node, "use")}

    for name in ["wall", "door", "railings", "steps"]:
        assert boxes(classed(figure, name)) <= boxes([answers]), f"the answer map lacks its {name}"
    assert drawings([answers]) == drawings([figure]) - drawings(classed(figure, "cricket"))
