import ./samples { cottage }
import ./timetable { LatestAge, TripLength }

const hammock = Thing { kind: :hammock, at: Point(300, 500) }

// Whether the spill plainly belongs to the thing, when a dog begins this far to the east of it.
fn belongs_despite_dog(at: Point, thing: Thing, distance: Int) -> Bool {
  half_width = Thing { kind: :dog, at }.footprint().width() / 2
  dog = Thing { kind: :dog, at: Point(at.x + distance + half_width, at.y) }
  plainly_belongs(at, thing, cottage, [thing, dog])
}

test "any other thing has to be twice as far from a spill, and half a foot more" {
  at = Point(hammock.footprint().right + 30, 474)
  expect belongs_despite_dog(at, hammock, 70)
  expect not belongs_despite_dog(at, hammock, each(0..70))
}

test "a spill off a bare corner of a footprint is measured to the drawing" {
  rake = Thing { kind: :rake, at: Point(300, 500) }

  // This is 11 from the footprint, and 32 from the head of the rake.
  at = Point(362, rake.footprint().bottom + 11)
  expect belongs_despite_dog(at, rake, 66)
  expect not belongs_despite_dog(at, rake, 63)
}

test "a spill doesn't belong to a thing if it's far off, near the steps or over the railing" {
  expect plainly_belongs(Point(406, 474), hammock, cottage, [hammock])
  expect not plainly_belongs(Point(407, 474), hammock, cottage, [hammock])

  by_the_porch = Thing { kind: :hammock, at: Point(470, 400) }
  expect plainly_belongs(Point(470, 350), by_the_porch, cottage, [by_the_porch])
  expect not plainly_belongs(Point(470, 337), by_the_porch, cottage, [by_the_porch])
  expect not plainly_belongs(Point(566, 374), by_the_porch, cottage, [by_the_porch])
}

fn ages_on_the_clock(edit rng: Rng, count: TripLength, latest_age: LatestAge) -> List<Int> {
  sites = List.filled(count, Site { kind: :rake, at: Point(0, 0) })
  put_on_the_clock(sites, timetable.space_out(edit rng, count, latest_age))
    .map(stop => Int(stop.spill.age))
}

test "spills are two to four minutes apart, and on the chart, however late the count is" (
  seed: u32,
) {
  var rng = random.new(seed)
  latest = each(1, 2, 3)
  ages = ages_on_the_clock(edit rng, each(6, 7, 8), latest)
  expect ages.last() == latest and ages[0] <= 18
  expect every k in 1..ages.size { 2 <= ages[k - 1] - ages[k] <= 4 }
}
