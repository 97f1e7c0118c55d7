"""Solves a page's map by what its key says, without a look at the answers."""
import re
from collections import namedtuple

from . import star_witnesses
from .ink import shapes
from .key import read_chart, read_night_rate
from .plane import encloses, gap, spot, surrounds
from .svg import classed, place_of, points, tagged, words

# What's printed on the map. `things` has each object's footprint, and `crickets` the rate at each place.
Evidence = namedtuple("Evidence", "things crickets rings witnesses")

# Each of these lists has an item for each spill, oldest first. The route is the objects' names, and a
# working is None unless the spill is empty.
Solution = namedtuple("Solution", "places route rates ages times workings")


def read_things(figure):
    """Returns each object's footprint, by its label."""
    things = {}
    for thing in classed(figure, "thing"):
        label, [footprint] = words(thing), shapes(tagged(thing, "rect")[0])
        assert label not in things, f"there's more than one {label}"
        if label == "screen door":
            door = tagged(classed(figure, "door")[0], "rect")[0]
            assert encloses(footprint, *shapes(door))
        else:
            drawing = "rocker" if label == "rocking chair" else label.split()[-1]
            assert [use.get("href") for use in tagged(thing, "use")] == [f"#{drawing}"], label
        things[label] = footprint
    assert {"screen door", "swing", "roller skate", "dog", "rake", "hammock", "hydrangea"} <= set(things)
    assert "steps" in words(figure)
    return things


def read_rings(figure, key):
    rates = [int(rate) for rate in words(classed(key, "tints")[0]).split()]
    bands = tagged(classed(figure, "isochirps")[0], "path")
    tints = tagged(classed(key, "tints")[0], "rect")[1:]
    assert [band.get("fill") for band in bands] == [tint.get("fill") for tint in tints]
    return [(rate, points(ring)) for rate, band in zip(rates, bands)
            for ring in band.get("d").split("z")[:-1]]


def rank_patches(rings, crickets):
    """Returns the place of the fastest cricket in each innermost ring, drowsiest first."""
    places = []
    for rate, ring in rings:
        if not any(other > rate and surrounds(ring, inner[0]) for other, inner in rings):
            inside = sorted((crickets[at], at) for at in crickets if surrounds(ring, at))
            assert inside, "a patch has no cricket"
            assert len(inside) == 1 or inside[-2][0] < inside[-1][0], "a patch has no fastest"
            places.append(inside[-1][1])
    assert len({crickets[at] for at in places}) == len(places), "two patches are tied"
    return sorted(places, key=crickets.get)


def read_evidence(figure, key):
    crickets = {place_of(cricket): int(words(cricket)) for cricket in classed(figure, "cricket")}
    witnesses = star_witnesses.read_witnesses(figure, crickets)
    return Evidence(read_things(figure), crickets, read_rings(figure, key), witnesses)


def solve(page, key, evidence):
    things, crickets, rings, witnesses = evidence
    chart, night = read_chart(key), read_night_rate(key)

    # Each worked-out rate is penciled in at its splash, and then counts as a cricket.
    penciled, workings = dict(crickets), {}
    for witness in witnesses:
        at = witness.own.spill
        penciled[at], workings[at] = star_witnesses.work_back(witness, crickets, night, chart)

    places = rank_patches(rings, penciled)
    route = [min(things, key=lambda name: gap(spot(at), things[name])) for at in places]
    rates = [penciled[at] for at in places]
    ages = [chart[rate] for rate in rates]
    hour, minute = map(int, re.search(r"residence, (\d+):(\d+)", words(page)).groups())
    times = ["%d:%02d" % divmod(60 * hour + minute - age, 60) for age in ages]
    return Solution(places, route, rates, ages, times, list(map(workings.get, places)))
