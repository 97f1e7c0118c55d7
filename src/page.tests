import random
import ./cooling
import ./grade { Grade }
import ./household
import ./things

test "the exercises and the answers stay in their places" (seed: u32, level: Grade) {
  set_time_limit(120s)
  made = puzzle.invent(seed, level)
  exercises = lesson.exercises(made)
  expect questions(exercises, made).y <= lesson_bottom
  expect answer_text(exercises).y <= foot.height()
}

test "the laws and the symbols fit in the key, whatever the air and the example" {
  level = each(Grade.all)
  evening = cooling.Weather { air_degrees: each(52..=62), breeze: :east }
  for age in 4..=12 {
    expect key.draw(evening, level, age, symbols_area, laws_area(level)).xml().contains("Newton")
  }
}

fn longer(one: Text, other: Text) -> Text {
  if typeset.width(one, 100) >= typeset.width(other, 100) { one } else { other }
}

test "the longest exercises and answers fit together, and grade 4 has the largest answers" {
  set_time_limit(120s)
  level = each(Grade.all)
  var made = puzzle.invent(1, level), seed: u32 = 1
  while made.stops.size < 8 or made.stars.count(star => star is not none) < level.most_empty {
    seed += 1
    made = puzzle.invent(seed, level)
  }

  var longest = lesson.exercises(made), rng = random.new(0)
  for round in 0..300 {
    // The door comes first, the hose twice and the swing last, since they have the most to say.
    others = rng.sample(things.Kind.all.filter(kind => kind is not :door | :hose | :swing), 4)
    kinds: List<things.Kind> = [
      :door,
      :hose,
      others[0],
      :hose,
      others[1],
      others[2],
      others[3],
      :swing,
    ]
    for k, kind in kinds { made.stops[k].kind = kind }
    made.seed = u32(round)
    for k, exercise in lesson.exercises(made) {
      longest[k] = Exercise {
        question: longer(longest[k].question, exercise.question),
        answer: longer(longest[k].answer, exercise.answer),
      }
    }
  }

  expect questions(longest, made).y <= lesson_bottom
  set = answer_text(longest).content.xml()
  expect level != :fourth or set.count(`font-size="13"`) == set.count("<text")
}

test "every opening fits above the map, whatever the family and the soup" {
  home = household.Household {
    family: each(household.families),
    soup: each(household.soups),
    counted: 20,
  }

  for opening in openings.paragraphs(home) {
    expect typeset.wrap(opening, opening_style.size, foot.width()).size <= 2
  }
}

test "at least four titles and four openings come up" {
  made = puzzle.invent(1, :fourth)
  headings = List.filled_by(30, seed => heading(Puzzle { ..made, seed: u32(seed) }).xml()).join("")
  expect openings.titles.count(title => headings.contains(title)) >= 4
  paragraphs = openings.paragraphs(made.household)
  expect paragraphs.count(opening => headings.contains(opening.first_bytes(30))) >= 4
}
