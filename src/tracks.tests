import random

test "each of four tracks goes right over the steps, a foot from the next" (seed: u32) {
  var rng = random.new(seed)
  home = house.build(edit rng)
  yard = geometry.Rect(0, 500, 960, 680)
  stops =
    List.filled_by(5, k => (if k % 2 == 0 { home.decks[0] } else { yard }).random_point(edit rng))
  laid = lay(home, stops)
  expect laid.map(track => track.stop).sorted() == [1, 2, 3, 4]
  expect laid.map(track => home.from_the_steps(track.from).0) == [-30, -10, 10, 30]
  for track in laid {
    expect home.is_on_porch(track.from) == home.is_on_porch(stops[track.stop - 1])
    expect home.is_on_porch(track.to) == home.is_on_porch(stops[track.stop])
    expect home.railings.all(railing => railing.grown(5).is_missed_by(track.from, track.to))
  }
}
