#!/usr/bin/env python3
"""Does the homework. It sees only the SVG that the built program prints, solves the map by what the
key says, and then turns the page over to check the answers. An argument sets how many pages."""
import math
import re
import string
from itertools import groupby, permutations

from helpers import homework, star_witnesses
from helpers.ink import Ink, shapes
from helpers.key import measure_foot, model_from_key, read_chart
from helpers.pages import check_each, grade_of
from helpers.plane import along, distance_to_piece, encloses, gap, spot, surrounds
from helpers.svg import SVG, classed, numbers, place_of, points, tagged, words


def read_things(figure):
    """Returns each object's footprint, by its label."""
    things = {}
    for thing in classed(figure, "thing"):
        label, [footprint] = words(thing), shapes(tagged(thing, "rect")[0])
        assert label not in things, f"there's more than one {label}"
        if label == "screen door":
            door = tagged(classed(figure, "door")[0], "rect")[0]
            assert encloses(footprint, *shapes(door))
        else:
            drawing = "rocker" if label == "rocking chair" else label.split()[-1]
            assert [use.get("href") for use in tagged(thing, "use")] == [f"#{drawing}"], label
        things[label] = footprint
    assert {"screen door", "swing", "roller skate", "dog", "rake", "hammock", "hydrangea"} <= set(things)
    assert "steps" in words(figure)
    return things


def read_rings(figure, key):
    rates = [int(rate) for rate in words(classed(key, "tints")[0]).split()]
    bands = tagged(classed(figure, "isochirps")[0], "path")
    tints = tagged(classed(key, "tints")[0], "rect")[1:]
    assert [band.get("fill") for band in bands] == [tint.get("fill") for tint in tints]
    return [(rate, points(ring)) for rate, band in zip(rates, bands)
            for ring in band.get("d").split("z")[:-1]]


def rank_patches(rings, crickets):
    """Returns the place of the fastest cricket in each innermost ring, drowsiest first."""
    places = []
    for rate, ring in rings:
        if not any(other > rate and surrounds(ring, inner[0]) for other, inner in rings):
            inside = sorted((crickets[at], at) for at in crickets if surrounds(ring, at))
            assert inside, "a patch has no cricket"
            assert len(inside) == 1 or inside[-2][0] < inside[-1][0], "a patch has no fastest"
            places.append(inside[-1][1])
    assert len({crickets[at] for at in places}) == len(places), "two patches are tied"
    return sorted(places, key=crickets.get)


def check_heavy_numbers(figure, key, places):
    assert "A heavy number marks the middle of a spill." in words(key)
    heavy, light = {}, {}
    for cricket in classed(figure, "cricket"):
        [number] = tagged(cricket, "text")
        sizes = heavy if number.get("font-weight") == "bold" else light
        sizes[place_of(cricket)] = float(number.get("font-size"))
    assert heavy.keys() == set(places), "the heavy numbers aren't the ones in the spills"
    assert min(heavy.values()) > max(light.values()), "a bystander's number is as large as a spill's"


def check_shrillest(figure, crickets, latest):
    """The cricket in the latest spill wears shrill marks, and no other is as fast."""
    [cricket] = [node for node in classed(figure, "cricket") if place_of(node) == latest]
    assert "#shrill" in [use.get("href") for use in tagged(cricket, "use")], "the latest isn't shrill"
    assert all(rate < crickets[latest] for at, rate in crickets.items() if at != latest)


def check_patches(rings, crickets, places):
    """Whichever ring the pupil takes for the edge of a patch, its fastest cricket is in a spill."""
    shown = set()
    for _, ring in rings:
        inside = [at for at in crickets if surrounds(ring, at)]
        fastest = max(crickets[at] for at in inside)
        assert all(at in places for at in inside if crickets[at] == fastest), "a bystander is fastest"
        spills = [at for at in inside if at in places]
        if len(spills) == 1 and all(math.dist(point, spills[0]) > 24 for point in ring):
            shown.add(spills[0])
    assert shown == set(places), "a spill has no ring to itself that shows around its cricket"


def find_owners(page, figure, places):
    """Returns the object that's drawn nearest to each spill, which has to be nearest by far."""
    measure = Ink(page)
    marks = {words(thing): measure.marks(thing) for thing in classed(figure, "thing")}
    marks["screen door"] = [measure.box(classed(figure, "door")[0])]
    marks["steps"] = [measure.box(classed(figure, "steps")[0])]
    owners = []
    for at in places:
        (near, owner), (far, rival), *_ = sorted(
            (min(gap(spot(at), mark) for mark in marks[name]), name) for name in marks)
        assert far >= 2 * near, f"the spill at {at} may be the {owner}'s or the {rival}'s"
        owners.append(owner)
    return owners


def check_model(key, spills, crickets, rings):
    # A number is rounded to a whole chirp, and a line to a tenth of a unit.
    rate_at = model_from_key(key, spills)
    assert all(abs(rate_at(at) - rate) < 0.6 for at, rate in crickets.items()), "a cricket is off"
    assert all(abs(rate_at(at) - rate) < 0.6 for rate, ring in rings for at in ring), "a line is off"
    for rate, age in read_chart(key).items():
        assert round(model_from_key(key, [((0, 0), age)])((0, 0))) == rate, "the chart is off"

    # No line is missing either. These probes are outside the specks that aren't drawn.
    probes = [(x + dx, y + dy) for x, y in crickets for dx, dy in [(-9, -9), (9, 9)]]
    for level in map(int, words(classed(key, "tints")[0]).split()):
        for probe in probes:
            is_tinted = any(surrounds(ring, probe) for rate, ring in rings if rate == level)
            excess = rate_at(probe) - level
            assert abs(excess) < 0.6 or is_tinted == (excess > 0), f"the tint is wrong at {probe}"


def check_letters(exercises, answers, places):
    """Exercise 1 has a lettered blank for each spill, and the answer map has the same letters."""
    letters = string.ascii_lowercase[:len(places)]
    blanks = sorted(classed(exercises, "blank"),
                    key=lambda blank: numbers(tagged(blank, "text")[0], "y", "x"))
    assert [words(blank) for blank in blanks] == [f"{letter}." for letter in letters], "wrong blanks"
    assert len({tagged(blank, "path")[0].get("d") for blank in blanks}) == len(places)
    for stop, letter, place in zip(classed(answers, "stop"), letters, places, strict=True):
        x, y, radius = numbers(tagged(stop, "circle")[0], "cx", "cy", "r")
        assert (words(stop), (x, y)) == (letter, place), "the answer map has a wrong letter"
        assert math.dist(numbers(tagged(stop, "text")[0], "x", "y"), place) < radius


def follow_dots(answers):
    """Returns the letter of each disc that the dots run into, in the order that they do."""
    [dots] = classed(answers, "trajectory")
    discs = [(words(stop), *numbers(tagged(stop, "circle")[0], "cx", "cy", "r", "stroke-width"))
             for stop in classed(answers, "stop")]
    pen = float(dots.get("stroke-width"))
    met = [letter for point in along(points(dots.get("points"))) for letter, x, y, radius, edge in discs
           if math.dist(point, (x, y)) <= radius + edge / 2 + pen / 2]
    return "".join(letter for letter, _ in groupby(met))


def read_lines(path, places):
    """Returns the corners of the dotted line from each spill to the next."""
    ends = [path.index(place) for place in places]
    return [path[start:end + 1] for start, end in zip(ends, ends[1:])]


def check_tracks(legs, steps, pen):
    """On the steps there's a dot's width of paper between tracks. Near them, tracks only cross."""
    nearby = [[point for point in leg if gap(spot(point), steps) < 60] for leg in legs]
    for leg, other in permutations(filter(None, nearby), 2):
        apart = {point: min(math.dist(point, dot) for dot in other) for point in leg}
        assert all(apart[point] >= 2 * pen for point in leg if gap(spot(point), steps) == 0), "tracks merge"
        for is_touching, run in groupby(leg, key=lambda point: apart[point] < pen):
            run = list(run)
            length = sum(step for step in map(math.dist, run, run[1:]) if step <= 3)
            assert not is_touching or length <= 50, f"the dots are knotted at {run[0]}"


def check_legs_apart(lines, discs, foot):
    """Outside the discs, no leg stays within six inches of another for more than five feet."""
    for line, other in permutations(lines, 2):
        def is_together(point):
            return (any(distance_to_piece(point, *piece) <= foot / 2 for piece in zip(other, other[1:]))
                    and all(math.dist(point, (x, y)) > radius for x, y, radius in discs))

        for together, run in groupby(along(line), key=is_together):
            run = list(run)
            feet = sum(map(math.dist, run, run[1:])) / foot
            assert not together or feet <= 5, f"two legs run together for {feet:.0f} feet from {run[0]}"


def check_arrowheads(answers, legs):
    """Each leg has one, which lies along it and points on toward the next letter."""
    for arrowhead, leg in zip(classed(answers, "arrowhead"), legs, strict=True):
        tip, (a, b), (c, d) = points(tagged(arrowhead, "path")[0].get("d"))
        tail = ((a + c) / 2, (b + d) / 2)
        (tail_off, tail_at), (tip_off, tip_at) = (
            min((math.dist(end, point), at) for at, point in enumerate(leg)) for end in [tail, tip])
        assert max(tail_off, tip_off) < 3 and math.dist(tail, tip) >= 20, "an arrowhead is off its leg"
        assert tail_at < tip_at, "an arrowhead points backward"


def check_trajectory(figure, answers, places, foot):
    """Returns how many times the dotted line goes over the steps."""
    path = points(classed(answers, "trajectory")[0].get("points"))
    assert path[0] == places[0] and path[-1] == places[-1]
    remaining = iter(path)
    assert all(place in remaining for place in places), "the dots miss a spill"
    letters = follow_dots(answers)
    assert letters == string.ascii_lowercase[:len(places)], f"the dots spell {letters}"

    barriers = [box for name in ["wall", "railings"] for group in classed(figure, name)
                for rect in tagged(group, "rect") for box in shapes(rect)]
    assert len(barriers) >= 7
    [steps] = shapes(tagged(classed(figure, "steps")[0], "rect")[0])
    crossings, was_on_steps = 0, False
    for point in along(path):
        assert all(gap(spot(point), box) > 3 for box in barriers), f"Father is in a barrier at {point}"
        is_on_steps = gap(spot(point), steps) == 0
        crossings += is_on_steps and not was_on_steps
        was_on_steps = is_on_steps
    assert crossings <= 4, f"Father takes the steps {crossings} times"
    pen = float(classed(answers, "trajectory")[0].get("stroke-width"))
    lines = read_lines(path, places)
    legs = [list(along(line)) for line in lines]
    discs = [numbers(tagged(stop, "circle")[0], "cx", "cy", "r") for stop in classed(answers, "stop")]
    check_legs_apart(lines, discs, foot)
    check_tracks(legs, steps, pen)
    check_arrowheads(answers, legs)
    return crossings


def check_same_map(figure, answers):
    """The answer map has the figure's walls, railings, steps and objects, in the same places."""
    def boxes(nodes):
        return {numbers(rect, "x", "y", "width", "height")
                for node in nodes for rect in tagged(node, "rect")}

    def drawings(nodes):
        return {(use.get("href"), place_of(use)) for node in nodes for use in tagged(node, "use")}

    for name in ["wall", "door", "railings", "steps"]:
        assert boxes(classed(figure, name)) <= boxes([answers]), f"the answer map lacks its {name}"
    assert drawings([answers]) == drawings([figure]) - drawings(classed(figure, "cricket"))


def check_trip(route, ages, things):
    assert 6 <= len(route) <= 8 and route[0] == "screen door"
    assert ages[-1] in [1, 2, 3] and ages[0] <= 18
    assert all(2 <= older - newer <= 4 for older, newer in zip(ages, ages[1:]))
    assert things.keys() - set(route), "no object is innocent"


def check_page(page):
    """Returns the kinds of exercise that the page has."""
    figure, key, exercises, answers = (
        classed(page, name)[0] for name in ["map", "key", "exercises", "answers"])
    things = read_things(figure)
    crickets = {place_of(cricket): int(words(cricket)) for cricket in classed(figure, "cricket")}
    rings = read_rings(figure, key)

    # Each worked-out rate is penciled in at its splash, and then counts as a cricket.
    chart = read_chart(key)
    night = int(re.search(r"chirps (\d+) times", words(key))[1])
    witnesses = star_witnesses.read_witnesses(figure, crickets)
    penciled, workings = dict(crickets), {}
    for witness in witnesses:
        at = witness.own.spill
        penciled[at], workings[at] = star_witnesses.work_back(witness, crickets, night, chart)

    places = rank_patches(rings, penciled)
    route = [min(things, key=lambda name: gap(spot(at), things[name])) for at in places]
    assert find_owners(page, figure, places) == route
    rates = [penciled[at] for at in places]
    ages = [chart[rate] for rate in rates]
    hour, minute = map(int, re.search(r"residence, (\d+):(\d+)", words(page)).groups())
    times = ["%d:%02d" % divmod(60 * hour + minute - age, 60) for age in ages]

    star_witnesses.check_grade(grade_of(page), witnesses, crickets, places)
    star_witnesses.check_key(key, grade_of(page), night, chart, rates)
    alone = {spill[0]: model_from_key(key, [spill]) for spill in zip(places, ages)}
    star_witnesses.check_shares(witnesses, {at: lambda point, at=at: alone[at](point) - night for at in alone})

    check_patches(rings, penciled, places)
    check_heavy_numbers(figure, key, [at for at in places if at not in workings])
    if places[-1] not in workings:
        check_shrillest(figure, crickets, places[-1])
    check_model(key, list(zip(places, ages)), crickets, rings)
    check_letters(exercises, answers, places)
    check_same_map(figure, answers)

    assert sorted(chart.values()) == list(range(1, 19)), "the chart doesn't run from 1 minute to 18"
    check_trip(route, ages, things)
    crossings = check_trajectory(figure, answers, places, measure_foot(key))

    assert "rotate(180)" in answers.get("transform")
    height = float(page.get("height"))
    turned_at = points(answers.get("transform"))[0][1]
    assert turned_at < height
    lowest = max(float(text.get("y")) for text in answers.findall(SVG + "text"))
    key_bottom = max(sum(numbers(rect, "y", "height")) for rect in tagged(key, "rect"))
    assert turned_at - lowest > key_bottom + 20, "the answers run into the key"

    found = homework.Findings(things, route, rates, ages, times, crossings, list(map(workings.get, places)))
    return homework.check(exercises, answers, found)


if __name__ == "__main__":
    met = set().union(*check_each(check_page))
    assert met == homework.EVERY_KIND, f"never set: {homework.EVERY_KIND - met}"
