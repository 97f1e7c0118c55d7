import ./timetable { LatestAge, TripLength }

fn ages_on_the_clock(edit rng: Rng, count: TripLength, latest_age: LatestAge) -> List<Int> {
  sites = List.filled(count, Site { kind: :rake, at: Point(0, 0) })
  put_on_the_clock(sites, timetable.space_out(edit rng, count, latest_age))
    .map(stop => Int(stop.spill.age))
}

test "spills are two to four minutes apart, and on the chart, however late the count is" (
  seed: u32,
) {
  var rng = random.new(seed)
  latest = each(1, 2, 3)
  ages = ages_on_the_clock(edit rng, each(6, 7, 8), latest)
  expect ages.last() == latest and ages[0] <= 18
  expect every k in 1..ages.size { 2 <= ages[k - 1] - ages[k] <= 4 }
}
