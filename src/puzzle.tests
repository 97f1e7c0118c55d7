import ./working

test "Father starts at the door, visits one thing twice, and ends somewhere that holds him" (
  seed: u32,
  level: Grade,
) {
  set_time_limit(120s)
  puzzle = invent(seed, level)
  stops = puzzle.stops
  kinds = stops.map(stop => stop.kind)
  expect 6 <= stops.size <= 8
  expect stops.count(stop => puzzle.house.is_on_porch(stop.spill.at)) >= 3
  expect kinds[0] == :door and plot.final_resting_places.has(kinds[kinds.size - 1])
  expect Set.of(kinds).size == stops.size - 1
  expect kinds.all(
    kind => kind is :rake | :hammock | :hose or kinds.count(other => other == kind) == 1
  )
  expect every i in 1..kinds.size { kinds[i - 1] != kinds[i] }
}

test "every shape of house comes up, and every thing gets its turn" {
  set_time_limit(120s)
  puzzles = List.filled_by(160, seed => invent(u32(seed), :fourth))
  expect puzzles.count(puzzle => puzzle.house.wing is not none) >= 24
  expect puzzles.count(puzzle => puzzle.house.decks.size == 2) >= 24
  expect puzzles.count(puzzle => puzzle.house.has_side_steps()) >= 16
  expect Set.of(puzzles.map(puzzle => puzzle.house.decks[0])).size == 160
  for ending in plot.final_resting_places {
    expect 8 <= puzzles.count(puzzle => puzzle.stops.last()?.kind == ending) <= 72
  }

  for kind in things.Kind.all {
    expect puzzles.any(puzzle => puzzle.stops.any(stop => stop.kind == kind))
  }
}

test "the route starts at the first spill, takes in the rest in order, and ends at the last" (
  seed: u32,
  level: Grade,
) {
  set_time_limit(120s)
  puzzle = invent(seed, level)
  places = puzzle.stops.map(stop => stop.spill.at)
  var reached = 0
  for point in puzzle.path {
    if places.get(reached) == point { reached += 1 }
  }

  expect reached == places.size
  expect puzzle.path.first() == places.first() and puzzle.path.last() == places.last()
}

test "a short cut through the railing isn't fair" {
  var puzzle = invent(1, :fourth)
  expect puzzle.avoids_barriers()
  puzzle.path.push(puzzle.house.railings[0].center())
  expect not puzzle.avoids_barriers()
}

test "a false patch, a spill with no ring, or a tie isn't fair" {
  puzzle = invent(1, :fourth)
  expect puzzle.tells_spills_apart()

  on_the_roof = Ring { rate: 99, points: [Point(4000, 0), Point(4100, 0), Point(4050, 100)] }
  expect not Puzzle { ..puzzle, rings: puzzle.rings + [on_the_roof] }.tells_spills_apart()
  expect not Puzzle { ..puzzle, rings: puzzle.rings.last_items(1) }.tells_spills_apart()

  var tied = copy puzzle
  tied.stops[0].spill.age = tied.stops[1].spill.age
  tied.crickets[0].rate = tied.crickets[1].rate
  expect not tied.tells_spills_apart()
}

test "no cricket hides another or a thing, and each bystander labels a line or the night" (
  seed: u32,
  level: Grade,
) {
  set_time_limit(120s)
  puzzle = invent(seed, level)
  taken = puzzle.house.barriers() + puzzle.things.map(thing => thing.footprint())
  for index, cricket in puzzle.crickets {
    room = crickets.cricket_room(cricket.at)
    expect geometry.map_area.encloses(room) and not taken.any(area => area.touches(room))
    expect not puzzle.crickets[..index].any(other => crickets.cricket_room(other.at).touches(room))
  }

  bystanders = puzzle.crickets[puzzle.stops.size..]
  expect bystanders.size >= 12
  for cricket in bystanders {
    is_on_its_line = puzzle.rings.any(ring => {
      ring.rate == cricket.rate and ring.points.any(point => contours.on_map(point) == cricket.at)
    })

    expect is_on_its_line or cricket.rate == puzzle.weather.night_chirps()
  }
}

test "a disc on the answer map isn't on a railing or the frame" {
  puzzle = invent(each(9, 13), :fourth)
  for marker in markers_at(puzzle.places()) {
    expect not puzzle.house.railings.any(railing => railing.touches(marker))
    expect geometry.map_area.encloses(marker)
  }
}

test "each grade has its empty spills, and their clues give the true minutes" {
  set_time_limit(120s)
  (level, fewest, most) = each((Grade.fourth, 0, 0), (Grade.fifth, 2, 3), (Grade.sixth, 3, 4))
  puzzle = invent(each(0, 4294967295), level)
  witnesses = puzzle.stars.filter_map(star => star)
  expect fewest <= witnesses.size <= most and puzzle.stars[0] is none
  expect witnesses.any(star => star.other is not none) == (level == :sixth)
  for star in witnesses {
    clue = star.clue(puzzle.weather, puzzle.spills())
    rate = clue.worked_back(puzzle.weather, clue.borrowed(puzzle.weather, :nearest))
    expect working.nearest_bar(puzzle.weather, rate) == puzzle.stops[star.own.spill].spill.age
  }
}
