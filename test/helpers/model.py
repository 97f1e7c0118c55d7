"""Checks every number, line and share on the map against the model that the key describes."""
from . import star_witnesses
from .key import model_from_key, read_chart, read_night_rate
from .plane import surrounds
from .svg import classed, words


def check_rates(key, spills, crickets, rings):
    # A number is rounded to a whole chirp, and a line to a tenth of a unit.
    rate_at = model_from_key(key, spills)
    assert all(abs(rate_at(at) - rate) < 0.6 for at, rate in crickets.items()), "a cricket is off"
    assert all(abs(rate_at(at) - rate) < 0.6 for rate, ring in rings for at in ring), "a line is off"
    for rate, age in read_chart(key).items():
        assert round(model_from_key(key, [((0, 0), age)])((0, 0))) == rate, "the chart is off"

    # No line is missing either. These probes are outside the specks that aren't drawn.
    probes = [(x + dx, y + dy) for x, y in crickets for dx, dy in [(-9, -9), (9, 9)]]
    for level in map(int, words(classed(key, "tints")[0]).split()):
        for probe in probes:
            is_tinted = any(surrounds(ring, probe) for rate, ring in rings if rate == level)
            excess = rate_at(probe) - level
            assert abs(excess) < 0.6 or is_tinted == (excess > 0), f"the tint is wrong at {probe}"


def check(key, evidence, solution):
    spills = list(zip(solution.places, solution.ages))
    check_rates(key, spills, evidence.crickets, evidence.rings)
    assert sorted(read_chart(key).values()) == list(range(1, 19)), "the chart doesn't run from 1 minute to 18"

    night = read_night_rate(key)
    alone = {spill[0]: model_from_key(key, [spill]) for spill in spills}
    chirps_from = {at: lambda point, at=at: alone[at](point) - night for at in alone}
    star_witnesses.check_shares(evidence.witnesses, chirps_from)
