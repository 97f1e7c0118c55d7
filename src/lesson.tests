import ./cooling { Spill, Weather }
import ./geometry { Point }
import ./grade { Grade }
import ./house
import ./household
import ./plot
import ./stars { Share, Star }

// An evening on a real house, with a trip that's written by hand.
fn evening() -> Puzzle {
  var rng = random.new(1)
  home = house.build(edit rng)
  porch = home.decks[0].center()
  Puzzle {
    seed: 0,
    grade: :fourth,
    household: household.Household { family: "Bixby", soup: "lentil", counted: 65 },
    weather: Weather { air_degrees: 55, breeze: :east },
    house: home,
    things: Kind.all.map(kind => things.Thing { kind, at: porch }),
    stops: [
      Stop { kind: :door, spill: Spill { at: porch, age: 14 } },
      Stop { kind: :rake, spill: Spill { at: Point(100, 600), age: 11 } },
      Stop { kind: :skate, spill: Spill { at: Point(porch.x + 200, porch.y), age: 8 } },
      Stop { kind: :rake, spill: Spill { at: Point(400, 600), age: 4 } },
      Stop { kind: :hydrangea, spill: Spill { at: Point(700, 600), age: 1 } },
    ],
    stars: [none, none, none, none, none],
    path: [],
    arrowheads: [],
    rings: [],
    crickets: [],
  }
}

test "the answers tell what happened" {
  var rng = random.new(0)
  route = whole_route(edit rng, evening()).answer
  expect route.starts_with(
    "a. screen door, 97; b. rake, 110; c. roller skate, 129; d. rake, 165;\n"
      + "e. hydrangea, 204.\nAt 7:51 "
  )
  expect route.contains(
    "At 8:01 the rake was ready for him again. At 8:04 he entered the hydrangea"
  )

  twice = why_twice(edit rng, evening())
  expect twice.question.starts_with("Why did Father visit the rake twice?")
  expect twice.answer.ends_with("he was on a roller skate, and was not consulted.")
  expect how_long(evening()).answer.starts_with("Less than 7 minutes")
  expect use_of_steps(evening()).answer.starts_with("3 times.")
  expect whereabouts(evening()).answer.starts_with("Try the hydrangea,")
}

test "questions that pick a thing answer for that thing" {
  var rng = random.new(each(0..12))
  time = what_time(edit rng, evening())
  expect time.answer.starts_with(if time.question.contains("skate") { "7:57" } else { "8:04" })

  accusation = blame(edit rng, evening(), [])
  is_guilty = accusation.question.contains("skate") or accusation.question.contains("hydrangea")
  expect accusation.answer.starts_with(if is_guilty { "Yes." } else { "No." })

  statement = testimony(edit rng, evening())
  is_true = statement.question.contains("skate before")
  expect statement.answer.starts_with(if is_true { "Yes, by 7 " } else { "No. It was 7 " })
}

test "every final resting place has its ending" {
  expect plot.final_resting_places.all(kind => mishaps.ending(kind).contains(kind.label))
}

test "answer 2 names where Father had just been, whatever it was" {
  var rng = random.new(0), made = evening()
  for kind in Kind.all.filter(kind => kind is not :door) {
    revisited: Kind = if kind == :rake { :hose } else { :rake }
    made.stops[1].kind = revisited
    made.stops[2].kind = kind
    made.stops[3].kind = revisited
    expect why_twice(edit rng, made).answer.contains(kind.label)
  }
}

test "at the harder grades, exercise 3 asks for the missing rates" {
  var made = evening()
  expect exercises(made).size == 6

  at = Point(790, 600)
  made.grade = :fifth
  made.stars[4] = Star {
    at,
    own: Share { spill: 4, parts: 4, from: at, to: at, label: at },
    other: none,
  }

  expect exercises(made).size == 7
  expect exercises(made)[2].answer
    == "e. hydrangea: 96 − 60 = 36, and 60 + 4 × 36 = 204. The nearest bar is 204, or 1 minute."
  expect exercises(made)[0].answer.contains("e. hydrangea, 204.")
  expect whereabouts(made).answer.contains("where the cricket would be shrillest")
}

// The same evening, counted at 8:01, which is three minutes after the latest spill.
fn late_count() -> Puzzle {
  var made = evening()
  made.household.counted = 61
  for edit stop in made.stops { stop.spill.age += 2 }
  made
}

test "after a late count, each time is the count's less the spill's age" {
  var rng = random.new(0)
  expect late_count().household.clock(0) == "8:01"
  route = whole_route(edit rng, late_count()).answer
  expect route.contains("e. hydrangea, 177.\nAt 7:45 ")
  expect route.ends_with("At 7:58 he entered the hydrangea, where he remains.")
}

test "an empty latest spill can work back to three minutes" {
  var made = late_count()
  at = Point(776, 600)
  expect made.weather.share_at(made.stops[4].spill, at) == 3
  made.stars[4] = Star {
    at,
    own: Share { spill: 4, parts: 3, from: at, to: at, label: at },
    other: none,
  }

  expect missing_rates(made).answer
    == "e. hydrangea: 99 − 60 = 39, and 60 + 3 × 39 = 177. The nearest bar is 177, or 3 minutes."
}

fn is_yes_or_no(exercise: Exercise) -> Bool {
  ["Father blames", "Father states"].any(start => exercise.question.starts_with(start))
}

test "the yes-or-no question comes after the one that uses the chart, and two more follow it" {
  set = exercises(Puzzle { ..evening(), seed: u32(each(0..20)), grade: each(Grade.all) })
  [timing, yes_or_no, _, discussion] = set.last_items(4) else panic("a page has six or seven")
  expect timing.question.contains("Use the chart") and is_yes_or_no(yes_or_no)
  expect discussion.question.starts_with("For discussion:")
}

// How many of the questions name the thing that Father blames, or none if he blames nothing.
fn mentions_of_accused(set: [Exercise]) -> Int? {
  accused = try Kind.all.first_where(kind => {
    set.any(exercise => exercise.question.starts_with("Father blames the {kind.label}."))
  })

  set.count(exercise => exercise.question.contains(accused.label))
}

test "the thing that Father blames is named in no other exercise, whether he's right or wrong" {
  // Each trip gets 200 sets of exercises, starting with its own.
  made = each(evening(), puzzle.invent(10041, :fourth))
  sets = List.filled_by(200, k => exercises(Puzzle { ..made, seed: made.seed + u32(k) }))
  mentions = sets.filter_map(set => mentions_of_accused(set))
  expect mentions.size >= 50 and mentions.all(count => count == 1)

  answers = sets.flat_map(set => set.map(exercise => exercise.answer))
  expect answers.count(answer => answer.starts_with("Yes. But who")) >= 25
  expect answers.count(answer => answer.starts_with("No. Father owes")) >= 25
}

// The answer to the yes-or-no question for the same trip, with this case number and grade.
fn says_yes(seed: Int, level: Grade) -> Bool {
  set = exercises(Puzzle { ..evening(), seed: u32(seed), grade: level })
  [asked] = set.filter(exercise => is_yes_or_no(exercise)) else panic("a page has just one")
  asked.answer.starts_with("Yes")
}

test "two grades of a case agree on the yes-or-no answer about half the time" {
  (easier, harder) =
    each((Grade.fourth, Grade.fifth), (Grade.fourth, Grade.sixth), (Grade.fifth, Grade.sixth))
  agreements = List.filled_by(300, k => says_yes(k + 1, easier) == says_yes(k + 1, harder))
  expect 120 <= agreements.count(agrees => agrees) <= 180
}
