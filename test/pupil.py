#!/usr/bin/env python3
"""Does the homework. It sees only the SVG that the built program prints, solves the map by what the
key says, and then turns the page over to check the answers. An argument sets how many pages."""
import math
import os
import re
import subprocess
import sys
from xml.etree import ElementTree


def classed(node, name):
    return [child for child in node.iter() if child.get("class") == name]


def tagged(node, tag):
    return list(node.iter("{http://www.w3.org/2000/svg}" + tag))


def words(node):
    return " ".join(text.text for text in tagged(node, "text"))


def numbers(node, *names):
    return tuple(float(node.get(name)) for name in names)


def points(text):
    values = [float(value) for value in re.findall(r"-?[\d.]+", text)]
    return list(zip(values[::2], values[1::2]))


def gap(point, rect):
    (x, y), (left, top, width, height) = point, numbers(rect, "x", "y", "width", "height")
    return math.hypot(max(left - x, 0, x - left - width), max(top - y, 0, y - top - height))


def surrounds(ring, point):
    x, y = point
    sides = zip(ring, ring[1:] + ring[:1])
    return sum((b > y) != (d > y) and a + (c - a) * (y - b) / (d - b) > x
               for (a, b), (c, d) in sides) % 2 == 1


def read_rings(figure, key):
    rates = [int(rate) for rate in words(classed(key, "tints")[0]).split()]
    bands = tagged(classed(figure, "isochirps")[0], "path")
    tints = tagged(classed(key, "tints")[0], "rect")[1:]
    assert [band.get("fill") for band in bands] == [tint.get("fill") for tint in tints]
    return [(rate, points(ring)) for rate, band in zip(rates, bands)
            for ring in band.get("d").split("z")[:-1]]


def rank_patches(rings, crickets):
    """Returns the place of the fastest cricket in each innermost ring, drowsiest first."""
    places = []
    for rate, ring in rings:
        if not any(other > rate and surrounds(ring, inner[0]) for other, inner in rings):
            inside = sorted((crickets[at], at) for at in crickets if surrounds(ring, at))
            assert inside, "a patch has no cricket"
            assert len(inside) == 1 or inside[-2][0] < inside[-1][0], "a patch has no fastest"
            places.append(inside[-1][1])
    assert len({crickets[at] for at in places}) == len(places), "two patches are tied"
    return sorted(places, key=crickets.get)


def model_from_key(key, spills):
    """Returns the chirp rate at any point, by the numbers that the key prints."""
    night, per_degree, fresh, downwind, upwind = map(int, re.search(
        r"chirps (\d+) times.* adds (\d+) chirps.* by (\d+)°.* one tenth.* (\d+) feet downwind.* "
        r"(\d+) feet upwind, fading to a quarter", words(key)).groups())
    breeze = math.radians(float(re.search(
        r"rotate\((.*)\)", classed(key, "breeze")[0].get("transform"))[1]))
    foot = 20

    def rate_at(point):
        warmth = 0
        for (x, y), age in spills:
            along = math.cos(math.atan2(point[1] - y, point[0] - x) - breeze)
            reach = 2 * foot / ((1 + along) / downwind + (1 - along) / upwind)
            warmth += fresh * 0.9 ** age * max(1 - math.dist(point, (x, y)) / reach, 0) ** 2
        return night + per_degree * warmth

    return rate_at


def check_trajectory(figure, answers, places):
    """Returns how many times the dotted line goes over the steps."""
    path = points(classed(answers, "trajectory")[0].get("points"))
    marks = [numbers(tagged(stop, "circle")[0], "cx", "cy") for stop in classed(answers, "stop")]
    assert marks == places and path[0] == places[0] and path[-1] == places[-1]
    remaining = iter(path)
    assert all(place in remaining for place in places), "the dots miss a spill"

    barriers = [rect for name in ["wall", "railings"] for group in classed(figure, name)
                for rect in tagged(group, "rect")]
    assert len(barriers) >= 7
    steps = tagged(classed(figure, "steps")[0], "rect")[0]
    crossings, was_on_steps = 0, False
    for (a, b), (c, d) in zip(path, path[1:]):
        pieces = int(math.dist((a, b), (c, d)) / 3) + 1
        for piece in range(pieces + 1):
            point = (a + (c - a) * piece / pieces, b + (d - b) * piece / pieces)
            assert all(gap(point, rect) > 3 for rect in barriers), f"Father is in a barrier at {point}"
            is_on_steps = gap(point, steps) == 0
            crossings += is_on_steps and not was_on_steps
            was_on_steps = is_on_steps
    return crossings


def check_page(svg):
    page = ElementTree.fromstring(svg)
    figure, key, answers = (classed(page, name)[0] for name in ["map", "key", "answers"])
    things = {words(thing): tagged(thing, "rect")[0] for thing in classed(figure, "thing")}
    assert {"swing", "roller skate", "dog"} <= things.keys() and "steps" in words(figure)
    crickets = {numbers(tagged(cricket, "use")[0], "x", "y"): int(words(cricket))
                for cricket in classed(figure, "cricket")}
    rings = read_rings(figure, key)

    places = rank_patches(rings, crickets)
    route = [min(things, key=lambda name: gap(at, things[name])) for at in places]
    chart = [int(word) for word in words(classed(key, "chart")[0]).split() if word.isdigit()]
    ages = [dict(zip(chart[::2], chart[1::2]))[crickets[at]] for at in places]
    hour, minute = map(int, re.search(r"residence, (\d+):(\d+)", words(page)).groups())
    times = ["%d:%02d" % divmod(60 * hour + minute - age, 60) for age in ages]

    # A number is rounded to a whole chirp, and a line to a tenth of a unit.
    rate_at = model_from_key(key, list(zip(places, ages)))
    assert all(abs(rate_at(at) - rate) < 0.6 for at, rate in crickets.items())
    assert all(abs(rate_at(point) - rate) < 0.6 for rate, ring in rings for point in ring)

    printed = words(answers)
    assert "rotate(180)" in answers.get("transform")
    assert f"1. From {' to '.join(route)}. At" in printed, route
    assert re.findall(r"At (\d+:\d+)", printed) == times
    twice = next(name for name in route if route.count(name) == 2)
    assert f"Why did Father visit the {twice} twice?" in words(page)
    crossings = check_trajectory(figure, answers, places)
    if "Count all methods" in words(page):
        assert f"5. {crossings} time" in printed

    height = float(page.get("height"))
    turned_at = points(answers.get("transform"))[0][1]
    assert turned_at < height
    lowest = max(float(text.get("y")) for text in tagged(answers, "text") if text.get("textLength"))
    key_bottom = points(key[0].get("transform"))[0][1] + float(tagged(key, "rect")[0].get("height"))
    assert turned_at - lowest > key_bottom + 20, "the answers run into the key"


def run(*arguments):
    return subprocess.run([os.environ["PROGRAM"], *arguments], check=True, capture_output=True).stdout


page_count = int(sys.argv[1]) if len(sys.argv) > 1 else 150
for seed in [*range(page_count), 2**32 - 1]:
    try:
        check_page(run("--seed", str(seed)))
    except Exception:
        print(f"The pupil is stuck on case {seed}.")
        raise
