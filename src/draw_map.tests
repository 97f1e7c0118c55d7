import ./grade { Grade }

test "each spill has a heavy number, or else a splash, a star witness and its shares" {
  set_time_limit(120s)
  made = puzzle.invent(9, each(Grade.all))
  drawn = figure(made).xml()
  witnesses = made.stars.filter_map(star => star)
  expect drawn.count(`font-weight="bold"`) == made.stops.size - witnesses.size
  expect drawn.count(`class="splash"`) == witnesses.size
  expect drawn.count(`class="badge"`) == witnesses.size
  expect drawn.count(">1/") == witnesses.sum(star => star.shares().size)
}
