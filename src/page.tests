test "the exercises and the answers stay in their places" (seed: u32) {
  made = puzzle.invent(seed)
  exercises = lesson.exercises(made)
  expect questions(exercises, made.stops.size).y <= lesson_top + key.area.height()
  expect answer_text(exercises).y <= answers_area.height()
}
