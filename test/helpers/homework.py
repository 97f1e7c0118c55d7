"""Works each printed exercise from what the pupil found on the map, and compares the answer."""
import re
from collections import namedtuple

from .solver import Solution
from .svg import numbered_items

# The solution, with the map's objects and the number of times that Father takes the steps.
Findings = namedtuple("Findings", [*Solution._fields, "things", "crossings"])

# How a joke may speak of an object, besides by its label.
ALLUSIONS = {"garden hose": "loop of hose"}


def objects_in(sentence, found):
    return [name for name in found.things if name in sentence or ALLUSIONS.get(name, name) in sentence]


def visits(name, found):
    return [index for index, visited in enumerate(found.route) if visited == name]


def counted(number, noun):
    return f"{number} {noun}" + ("" if number == 1 else "s")


def whole_route(answer, found):
    summary, *story = re.split(r" At (\d+:\d+) ", answer)
    blanks = zip("abcdefgh", found.route, found.rates)
    assert summary == "; ".join(f"{letter}. {name}, {rate}" for letter, name, rate in blanks) + "."
    assert story[::2] == found.times
    for index, (name, event) in enumerate(zip(found.route, story[1::2])):
        assert objects_in(event, found) == [name]
        assert ("again" in event) == (name in found.route[:index])


def why_twice(answer, found, name):
    _, second = visits(name, found)
    _, excuse = answer.split("The second time, ")
    assert objects_in(excuse, found) == [found.route[second - 1]]
    assert found.route[second - 1] in excuse


def missing_rates(answer, found, count):
    lines = [f"{letter}. {name}: {working}"
             for letter, name, working in zip("abcdefgh", found.route, found.workings) if working]
    assert len(lines) == int(count) and answer == " ".join(lines)


def what_time(answer, found, name):
    [visit] = visits(name, found)
    ago = counted(found.ages[visit], "minute")
    assert answer == f"{found.times[visit]} p.m., or {ago} before the count."


def how_long(answer, found, name):
    first, second = visits(name, found)
    assert answer.startswith(f"Less than {found.ages[first] - found.ages[second]} minutes,")


def blame(answer, found, name):
    assert name in found.things
    assert answer.startswith("Yes." if name in found.route else f"No. Father owes the {name} an ")


def testimony(answer, found, earlier, later):
    [first], [second] = visits(earlier, found), visits(later, found)
    assert first != second
    apart = counted(abs(found.ages[first] - found.ages[second]), "minute")
    assert answer.startswith(f"Yes, by {apart}." if first < second else f"No. It was {apart} after.")


def use_of_steps(answer, found):
    assert answer.startswith(counted(found.crossings, "time") + ".")


def whereabouts(answer, found):
    assert answer.startswith(f"Try the {found.route[-1]},")
    assert ("would be" in answer) == bool(found.workings[-1])


def discussion(answer, _found):
    assert answer  # The crickets can't settle these.


METHODS = {
    r"Find the rate in the middle of each spill, and rank the spills, drowsiest first\.": whole_route,
    r"Why did Father visit the (.+) twice\? \(Hint: where had he just been\?\)": why_twice,
    r"The crickets have left (\d) of the spills\. Work out the missing rates": missing_rates,
    r"The neighbors heard a word when Father reached the (.+)\. Use the chart": what_time,
    r"Use the chart to find how long Father can remember where the (.+) is\.": how_long,
    r"Father blames the (.+)\. Do the crickets place a spill there\?": blame,
    r"Father states that he “inspected” the (.+) before the (.+)\. Is the order": testimony,
    r"How many times did Father go up or down the steps\?": use_of_steps,
    r"Father is wanted on the telephone\. Where should we look for him\?": whereabouts,
    r"For discussion: ": discussion,
}

# A run has to meet each of these, so that no method goes untried. Yes and no count as two kinds.
YES_OR_NO = [blame, testimony]
EVERY_KIND = {(method.__name__, verdict) for method in METHODS.values()
              for verdict in ([True, False] if method in YES_OR_NO else [None])}


def check(exercises, answers, found):
    """Returns the kinds of exercise that it worked. A question that it doesn't know is an error."""
    questions, replies = numbered_items(exercises), numbered_items(answers)
    assert len(questions) == len(replies) == 6 + any(found.workings)
    kinds = []
    for question, answer in zip(questions, replies):
        try:
            [(method, names)] = [(method, match.groups()) for pattern, method in METHODS.items()
                                 if (match := re.match(pattern, question))]
            method(answer, found, *names)
        except (AssertionError, ValueError) as error:
            raise AssertionError(f"the map doesn't answer {question!r} with {answer!r}") from error
        if method is blame:
            naming = [other for other in questions if names[0] in objects_in(other, found)]
            assert naming == [question], f"one of these gives away the other: {naming}"
        kinds.append((method.__name__, answer.startswith("Yes") if method in YES_OR_NO else None))
    assert [name for name, _ in kinds[:2]] == ["whole_route", "why_twice"]
    assert (kinds[2][0] == "missing_rates") == any(found.workings)
    return kinds
