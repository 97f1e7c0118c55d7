#!/usr/bin/env python3
"""Does the homework. It sees only the SVG that the built program prints, solves the map by what the
key says, and then turns the page over to check the answers. An argument sets how many pages."""
import math
import re

from helpers import answer_map, homework, star_witnesses
from helpers.ink import Ink, shapes
from helpers.key import measure_foot, model_from_key, read_chart
from helpers.pages import check_each, grade_of
from helpers.plane import encloses, gap, spot, surrounds
from helpers.svg import SVG, classed, numbers, place_of, points, tagged, words


def read_things(figure):
    """Returns each object's footprint, by its label."""
    things = {}
    for thing in classed(figure, "thing"):
        label, [footprint] = words(thing), shapes(tagged(thing, "rect")[0])
        assert label not in things, f"there's more than one {label}"
        if label == "screen door":
            door = tagged(classed(figure, "door")[0], "rect")[0]
            assert encloses(footprint, *shapes(door))
        else:
            drawing = "rocker" if label == "rocking chair" else label.split()[-1]
            assert [use.get("href") for use in tagged(thing, "use")] == [f"#{drawing}"], label
        things[label] = footprint
    assert {"screen door", "swing", "roller skate", "dog", "rake", "hammock", "hydrangea"} <= set(things)
    assert "steps" in words(figure)
    return things


def read_rings(figure, key):
    rates = [int(rate) for rate in words(classed(key, "tints")[0]).split()]
    bands = tagged(classed(figure, "isochirps")[0], "path")
    tints = tagged(classed(key, "tints")[0], "rect")[1:]
    assert [band.get("fill") for band in bands] == [tint.get("fill") for tint in tints]
    return [(rate, points(ring)) for rate, band in zip(rates, bands)
            for ring in band.get("d").split("z")[:-1]]


def rank_patches(rings, crickets):
    """Returns the place of the fastest cricket in each innermost ring, drowsiest first."""
    places = []
    for rate, ring in rings:
        if not any(other > rate and surrounds(ring, inner[0]) for other, inner in rings):
            inside = sorted((crickets[at], at) for at in crickets if surrounds(ring, at))
            assert inside, "a patch has no cricket"
            assert len(inside) == 1 or inside[-2][0] < inside[-1][0], "a patch has no fastest"
            places.append(inside[-1][1])
    assert len({crickets[at] for at in places}) == len(places), "two patches are tied"
    return sorted(places, key=crickets.get)


def check_heavy_numbers(figure, key, places):
    assert "A heavy number marks the middle of a spill." in words(key)
    heavy, light = {}, {}
    for cricket in classed(figure, "cricket"):
        [number] = tagged(cricket, "text")
        sizes = heavy if number.get("font-weight") == "bold" else light
        sizes[place_of(cricket)] = float(number.get("font-size"))
    assert heavy.keys() == set(places), "the heavy numbers aren't the ones in the spills"
    assert min(heavy.values()) > max(light.values()), "a bystander's number is as large as a spill's"


def check_shrillest(figure, crickets, latest):
    """The cricket in the latest spill wears shrill marks, and no other is as fast."""
    [cricket] = [node for node in classed(figure, "cricket") if place_of(node) == latest]
    assert "#shrill" in [use.get("href") for use in tagged(cricket, "use")], "the latest isn't shrill"
    assert all(rate < crickets[latest] for at, rate in crickets.items() if at != latest)


def check_patches(rings, crickets, places):
    """Whichever ring the pupil takes for the edge of a patch, its fastest cricket is in a spill."""
    shown = set()
    for _, ring in rings:
        inside = [at for at in crickets if surrounds(ring, at)]
        fastest = max(crickets[at] for at in inside)
        assert all(at in places for at in inside if crickets[at] == fastest), "a bystander is fastest"
        spills = [at for at in inside if at in places]
        if len(spills) == 1 and all(math.dist(point, spills[0]) > 24 for point in ring):
            shown.add(spills[0])
    assert shown == set(places), "a spill has no ring to itself that shows around its cricket"


def find_owners(page, figure, places):
    """Returns the object that's drawn nearest to each spill, which has to be nearest by far."""
    measure = Ink(page)
    marks = {words(thing): measure.marks(thing) for thing in classed(figure, "thing")}
    marks["screen door"] = [measure.box(classed(figure, "door")[0])]
    marks["steps"] = [measure.box(classed(figure, "steps")[0])]
    owners = []
    for at in places:
        (near, owner), (far, rival), *_ = sorted(
            (min(gap(spot(at), mark) for mark in marks[name]), name) for name in marks)
        assert far >= 2 * near, f"the spill at {at} may be the {owner}'s or the {rival}'s"
        owners.append(owner)
    return owners


def check_model(key, spills, crickets, rings):
    # A number is rounded to a whole chirp, and a line to a tenth of a unit.
    rate_at = model_from_key(key, spills)
    assert all(abs(rate_at(at) - rate) < 0.6 for at, rate in crickets.items()), "a cricket is off"
    assert all(abs(rate_at(at) - rate) < 0.6 for rate, ring in rings for at in ring), "a line is off"
    for rate, age in read_chart(key).items():
        assert round(model_from_key(key, [((0, 0), age)])((0, 0))) == rate, "the chart is off"

    # No line is missing either. These probes are outside the specks that aren't drawn.
    probes = [(x + dx, y + dy) for x, y in crickets for dx, dy in [(-9, -9), (9, 9)]]
    for level in map(int, words(classed(key, "tints")[0]).split()):
        for probe in probes:
            is_tinted = any(surrounds(ring, probe) for rate, ring in rings if rate == level)
            excess = rate_at(probe) - level
            assert abs(excess) < 0.6 or is_tinted == (excess > 0), f"the tint is wrong at {probe}"


def check_trip(route, ages, things):
    assert 6 <= len(route) <= 8 and route[0] == "screen door"
    assert ages[-1] in [1, 2, 3] and ages[0] <= 18
    assert all(2 <= older - newer <= 4 for older, newer in zip(ages, ages[1:]))
    assert things.keys() - set(route), "no object is innocent"


def check_page(page):
    """Returns the kinds of exercise that the page has."""
    figure, key, exercises, answers = (
        classed(page, name)[0] for name in ["map", "key", "exercises", "answers"])
    things = read_things(figure)
    crickets = {place_of(cricket): int(words(cricket)) for cricket in classed(figure, "cricket")}
    rings = read_rings(figure, key)

    # Each worked-out rate is penciled in at its splash, and then counts as a cricket.
    chart = read_chart(key)
    night = int(re.search(r"chirps (\d+) times", words(key))[1])
    witnesses = star_witnesses.read_witnesses(figure, crickets)
    penciled, workings = dict(crickets), {}
    for witness in witnesses:
        at = witness.own.spill
        penciled[at], workings[at] = star_witnesses.work_back(witness, crickets, night, chart)

    places = rank_patches(rings, penciled)
    route = [min(things, key=lambda name: gap(spot(at), things[name])) for at in places]
    assert find_owners(page, figure, places) == route
    rates = [penciled[at] for at in places]
    ages = [chart[rate] for rate in rates]
    hour, minute = map(int, re.search(r"residence, (\d+):(\d+)", words(page)).groups())
    times = ["%d:%02d" % divmod(60 * hour + minute - age, 60) for age in ages]

    star_witnesses.check_grade(grade_of(page), witnesses, crickets, places)
    star_witnesses.check_key(key, grade_of(page), night, chart, rates)
    alone = {spill[0]: model_from_key(key, [spill]) for spill in zip(places, ages)}
    star_witnesses.check_shares(witnesses, {at: lambda point, at=at: alone[at](point) - night for at in alone})

    check_patches(rings, penciled, places)
    check_heavy_numbers(figure, key, [at for at in places if at not in workings])
    if places[-1] not in workings:
        check_shrillest(figure, crickets, places[-1])
    check_model(key, list(zip(places, ages)), crickets, rings)
    answer_map.check_letters(exercises, answers, places)
    answer_map.check_same_map(figure, answers)

    assert sorted(chart.values()) == list(range(1, 19)), "the chart doesn't run from 1 minute to 18"
    check_trip(route, ages, things)
    crossings = answer_map.check_trajectory(figure, answers, places, measure_foot(key))

    assert "rotate(180)" in answers.get("transform")
    height = float(page.get("height"))
    turned_at = points(answers.get("transform"))[0][1]
    assert turned_at < height
    lowest = max(float(text.get("y")) for text in answers.findall(SVG + "text"))
    key_bottom = max(sum(numbers(rect, "y", "height")) for rect in tagged(key, "rect"))
    assert turned_at - lowest > key_bottom + 20, "the answers run into the key"

    found = homework.Findings(things, route, rates, ages, times, crossings, list(map(workings.get, places)))
    return homework.check(exercises, answers, found)


if __name__ == "__main__":
    met = set().union(*check_each(check_page))
    assert met == homework.EVERY_KIND, f"never set: {homework.EVERY_KIND - met}"
