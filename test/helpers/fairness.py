"""Checks that the map leaves no doubt about its solution, and offers no short cut to it."""
import math

from . import star_witnesses
from .ink import Ink
from .key import read_chart, read_night_rate
from .pages import grade_of
from .plane import gap, spot, surrounds
from .svg import classed, place_of, tagged, words


def check_heavy_numbers(figure, key, places):
    assert "A heavy number marks the middle of a spill." in words(key)
    heavy, light = {}, {}
    for cricket in classed(figure, "cricket"):
        [number] = tagged(cricket, "text")
        sizes = heavy if number.get("font-weight") == "bold" else light
        sizes[place_of(cricket)] = float(number.get("font-size"))
    assert heavy.keys() == set(places), "the heavy numbers aren't the ones in the spills"
    assert min(heavy.values()) > max(light.values()), "a bystander's number is as large as a spill's"


def check_shrillest(figure, crickets, latest):
    """The cricket in the latest spill wears shrill marks, and no other is as fast."""
    [cricket] = [node for node in classed(figure, "cricket") if place_of(node) == latest]
    assert "#shrill" in [use.get("href") for use in tagged(cricket, "use")], "the latest isn't shrill"
    assert all(rate < crickets[latest] for at, rate in crickets.items() if at != latest)


def check_patches(rings, crickets, places):
    """Whichever ring the pupil takes for the edge of a patch, its fastest cricket is in a spill."""
    shown = set()
    for _, ring in rings:
        inside = [at for at in crickets if surrounds(ring, at)]
        fastest = max(crickets[at] for at in inside)
        assert all(at in places for at in inside if crickets[at] == fastest), "a bystander is fastest"
        spills = [at for at in inside if at in places]
        if len(spills) == 1 and all(math.dist(point, spills[0]) > 24 for point in ring):
            shown.add(spills[0])
    assert shown == set(places), "a spill has no ring to itself that shows around its cricket"


def find_owners(page, figure, places):
    """Returns the object that's drawn nearest to each spill, which has to be nearest by far."""
    measure = Ink(page)
    marks = {words(thing): measure.marks(thing) for thing in classed(figure, "thing")}
    marks["screen door"] = [measure.box(classed(figure, "door")[0])]
    marks["steps"] = [measure.box(classed(figure, "steps")[0])]
    owners = []
    for at in places:
        (near, owner), (far, rival), *_ = sorted(
            (min(gap(spot(at), mark) for mark in marks[name]), name) for name in marks)
        assert far >= 2 * near, f"the spill at {at} may be the {owner}'s or the {rival}'s"
        owners.append(owner)
    return owners


def check(page, figure, key, evidence, solution):
    places, crickets = solution.places, evidence.crickets
    assert find_owners(page, figure, places) == solution.route
    check_patches(evidence.rings, crickets | dict(zip(places, solution.rates)), places)

    occupied = [at for at, working in zip(places, solution.workings) if not working]
    check_heavy_numbers(figure, key, occupied)
    if places[-1] in occupied:
        check_shrillest(figure, crickets, places[-1])

    grade = grade_of(page)
    star_witnesses.check_grade(grade, evidence.witnesses, crickets, places)
    star_witnesses.check_key(key, grade, read_night_rate(key), read_chart(key), solution.rates)
