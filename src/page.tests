test "the exercises and the answers stay in their places" (seed: u32) {
  set_time_limit(120s)
  made = puzzle.invent(seed)
  exercises = lesson.exercises(made)
  expect questions(exercises, made.stops.size).y <= lesson_top + key.area.height()
  expect answer_text(exercises).y <= answers_area.height()
}
