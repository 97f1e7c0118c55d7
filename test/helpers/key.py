"""Reads the chart, the scale and the model of cooling from a page's key."""
import math
import re

from .svg import classed, numbers, tagged, words


def read_chart(key):
    """Returns the minutes under each bar, by the rate on top of it."""
    [chart] = classed(key, "chart")
    minutes, heights = {}, {}
    for bar in tagged(chart, "rect"):
        left, top, width, height = numbers(bar, "x", "y", "width", "height")
        (above, rate), (below, age) = sorted(
            (float(text.get("y")), int(text.text)) for text in tagged(chart, "text")
            if text.text.isdigit() and left < float(text.get("x")) < left + width)
        assert above < top and top + height < below and rate not in minutes
        minutes[rate], heights[rate] = age, height
    per_chirp = max(heights.values()) / max(heights)
    assert all(abs(height - rate * per_chirp) < 1 for rate, height in heights.items()), "a bar is off"
    return minutes


def read_night_rate(key):
    return int(re.search(r"chirps (\d+) times", words(key))[1])


def measure_foot(key):
    """Returns the length of a foot on the map, by the key's scale bar and its ticks."""
    [scale] = classed(key, "scale")
    feet = int(re.fullmatch(r"(\d+) feet", words(scale))[1])
    left, width = numbers(tagged(scale, "rect")[0], "x", "width")
    ticks = [float(x) for x in re.findall(r"M(\d+)", tagged(scale, "path")[0].get("d"))]
    assert ticks == [left + width * foot / feet for foot in range(1, feet)], "the ticks aren't feet"
    return width / feet


def model_from_key(key, spills):
    """Returns the chirp rate at any point, by the numbers that the key prints."""
    night, per_degree, fresh, downwind, upwind = map(int, re.search(
        r"chirps (\d+) times.* adds (\d+) chirps.* by (\d+)°.* one tenth.* (\d+) feet downwind.* "
        r"(\d+) feet upwind, fading to a quarter", words(key)).groups())
    breeze = math.radians(float(re.search(
        r"rotate\((.*)\)", classed(key, "breeze")[0].get("transform"))[1]))
    foot = measure_foot(key)

    def rate_at(point):
        warmth = 0
        for (x, y), age in spills:
            tailwind = math.cos(math.atan2(point[1] - y, point[0] - x) - breeze)
            reach = 2 * foot / ((1 + tailwind) / downwind + (1 - tailwind) / upwind)
            warmth += fresh * 0.9 ** age * max(1 - math.dist(point, (x, y)) / reach, 0) ** 2
        return night + per_degree * warmth

    return rate_at
