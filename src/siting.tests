import ./samples { cottage }

const hammock = Thing { kind: :hammock, at: Point(300, 500) }

// Whether the spill plainly belongs to the thing, when a dog begins this far to the east of it.
fn belongs_despite_dog(at: Point, thing: Thing, distance: Int) -> Bool {
  half_width = Thing { kind: :dog, at }.footprint().width() / 2
  dog = Thing { kind: :dog, at: Point(at.x + distance + half_width, at.y) }
  plainly_belongs(at, thing, cottage, [thing, dog])
}

test "any other thing has to be twice as far from a spill, and half a foot more" {
  at = Point(hammock.footprint().right + 30, 474)
  expect belongs_despite_dog(at, hammock, 70)
  expect not belongs_despite_dog(at, hammock, each(0..70))
}

test "a spill off a bare corner of a footprint is measured to the drawing" {
  rake = Thing { kind: :rake, at: Point(300, 500) }

  // This is 11 from the footprint, and 32 from the head of the rake.
  at = Point(362, rake.footprint().bottom + 11)
  expect belongs_despite_dog(at, rake, 66)
  expect not belongs_despite_dog(at, rake, 63)
}

test "a spill doesn't belong to a thing if it's far off, near the steps or over the railing" {
  expect plainly_belongs(Point(406, 474), hammock, cottage, [hammock])
  expect not plainly_belongs(Point(407, 474), hammock, cottage, [hammock])

  by_the_porch = Thing { kind: :hammock, at: Point(470, 400) }
  expect plainly_belongs(Point(470, 350), by_the_porch, cottage, [by_the_porch])
  expect not plainly_belongs(Point(470, 337), by_the_porch, cottage, [by_the_porch])
  expect not plainly_belongs(Point(566, 374), by_the_porch, cottage, [by_the_porch])
}
