#!/usr/bin/env python3
"""Does the homework. It sees only the SVG that the built program prints, solves the map by what the
key says, and then turns the page over to check the answers. An argument sets how many pages."""
from helpers import answer_map, fairness, homework, model, solver
from helpers.key import measure_foot
from helpers.pages import check_each
from helpers.svg import SVG, classed, numbers, points, tagged


def check_trip(route, ages, things):
    assert 6 <= len(route) <= 8 and route[0] == "screen door"
    assert ages[-1] in [1, 2, 3] and ages[0] <= 18
    assert all(2 <= older - newer <= 4 for older, newer in zip(ages, ages[1:]))
    assert things.keys() - set(route), "no object is innocent"


def check_upside_down(page, key, answers):
    assert "rotate(180)" in answers.get("transform")
    height = float(page.get("height"))
    turned_at = points(answers.get("transform"))[0][1]
    assert turned_at < height
    lowest = max(float(text.get("y")) for text in answers.findall(SVG + "text"))
    key_bottom = max(sum(numbers(rect, "y", "height")) for rect in tagged(key, "rect"))
    assert turned_at - lowest > key_bottom + 20, "the answers run into the key"


def check_page(page):
    """Returns the kinds of exercise that the page has."""
    figure, key, exercises, answers = (
        classed(page, name)[0] for name in ["map", "key", "exercises", "answers"])
    evidence = solver.read_evidence(figure, key)
    solution = solver.solve(page, key, evidence)
    fairness.check(page, figure, key, evidence, solution)
    model.check(key, evidence, solution)
    check_trip(solution.route, solution.ages, evidence.things)

    check_upside_down(page, key, answers)
    answer_map.check_letters(exercises, answers, solution.places)
    answer_map.check_same_map(figure, answers)
    crossings = answer_map.check_trajectory(figure, answers, solution.places, measure_foot(key))
    found = homework.Findings(*solution, evidence.things, crossings)
    return homework.check(exercises, answers, found)


if __name__ == "__main__":
    met = set().union(*check_each(check_page))
    assert met == homework.EVERY_KIND, f"never set: {homework.EVERY_KIND - met}"
