import ./grade { Grade }

test "the exercises and the answers stay in their places" (seed: u32, level: Grade) {
  set_time_limit(120s)
  made = puzzle.invent(seed, level)
  exercises = lesson.exercises(made)
  expect questions(exercises, made.stops.size).y <= lesson_top + key.height(level)
  expect answer_text(exercises).y <= foot_height(level)
}

test "every opening fits above the map, whatever the family and the soup" {
  home = household.Household {
    family: each(household.families),
    soup: each(household.soups),
    counted: 20,
  }

  for opening in openings.paragraphs(home) {
    expect typeset.wrap(opening, opening_style.size, map_area.width()).size <= 3
  }
}

test "at least four titles and four openings come up" {
  made = puzzle.invent(1, :fourth)
  headings = List.filled_by(30, seed => heading(Puzzle { ..made, seed: u32(seed) }).xml()).join("")
  expect openings.titles.count(title => headings.contains(title)) >= 4
  paragraphs = openings.paragraphs(made.household)
  expect paragraphs.count(opening => headings.contains(opening.first_bytes(30))) >= 4
}
