import ./cooling { Weather }
import ./grade { Grade }

test "each spill has a heavy number, or else a splash, a star witness and its shares" {
  set_time_limit(120s)
  made = puzzle.invent(9, each(Grade.all))
  drawn = figure(made).xml()
  witnesses = made.stars.filter_map(star => star)
  expect drawn.count(`font-weight="bold"`) == made.stops.size - witnesses.size
  expect drawn.count(`class="splash"`) == witnesses.size
  expect drawn.count(`class="badge"`) == witnesses.size
  expect drawn.count(">1/") == witnesses.sum(star => star.shares().size)
}

test "the cricket in the latest spill is shrill, however late the count is" {
  evening = Weather { air_degrees: each(52..=62), breeze: :east }
  cricket = Cricket { at: Point(100, 100), rate: evening.chirps_after(each(1, 2, 3)) }
  expect number_and_mood(cricket, true, evening.night_chirps()).xml().contains("#shrill")
}
