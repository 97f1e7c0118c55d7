// The objects that lie in wait, and where they stand.
import random { Rng }
import ./geometry { Point, Rect, map_area }
import ./house { House, door_width }
import ./typeset

type Habitat = porch | yard | anywhere

// Each kind but the door has a drawing of this size in art.svg, under its name.
pub table Kind | label: Str      | habitat: Habitat | width: Int | height: Int {
  door         | "screen door"   | :porch           | door_width | 82
  swing        | "swing"         | :porch           | 108        | 58
  skate        | "roller skate"  | :porch           | 44         | 36
  dog          | "dog"           | :anywhere        | 80         | 42
  rake         | "rake"          | :yard            | 132        | 34
  hammock      | "hammock"       | :yard            | 140        | 54
  hydrangea    | "hydrangea"     | :yard            | 76         | 60
  hose         | "garden hose"   | :yard            | 132        | 36
  wheelbarrow  | "wheelbarrow"   | :yard            | 92         | 46
  birdbath     | "birdbath"      | :yard            | 48         | 56
  gnome        | "gnome"         | :yard            | 30         | 52
  pool         | "wading pool"   | :yard            | 92         | 46
  flamingo     | "flamingo"      | :yard            | 42         | 60
  rocker       | "rocking chair" | :porch           | 50         | 56
  bottles      | "milk bottles"  | :porch           | 44         | 34
}

const on_every_map: List<Kind> = [:swing, :skate, :rake, :hammock, :hydrangea, :dog]

const on_some_maps: List<Kind> = [
  :hose,
  :wheelbarrow,
  :birdbath,
  :gnome,
  :pool,
  :flamingo,
  :rocker,
  :bottles,
]

pub const label_size = 16

// Outlines, and the paper that's cleared around a label, reach this far past a thing's size.
const bleed = 2

// Things stand at least this far apart, so that Father can get between them.
const aisle = 44

// `at` is the middle of the drawing.
pub data Thing { kind: Kind, at: Point }

// The room that a thing takes up, with its label. The door's label is on the wall above it.
pub fn Thing.footprint(self) -> Rect {
  half_height = @kind.height / 2
  half_width = max(@kind.width, typeset.width(@kind.label, label_size)) / 2
  label_height = if @kind == :door { 0 } else { label_size + 1 }
  Rect(
    @at.x - half_width,
    @at.y - half_height,
    @at.x + half_width,
    @at.y + half_height + label_height,
  ).grown(bleed)
}

// Some points on each drawing's outline, from its middle: toward its corners, and along its top.
table tips(kind: Kind) -> List<(Int, Int)> {
  :door        => [(-24, 41), (0, 41), (24, 41)]
  :swing       => [(-44, -29), (-1, -17), (44, -29), (53, 28), (-53, 28)]
  :skate       => [(-18, -17), (-1, -17), (16, -1), (16, 17), (-16, 17)]
  :dog         => [(-38, -18), (16, -18), (39, -12), (27, 20), (-29, 20)]
  :rake        => [(-64, 7), (-1, 4), (55, -14), (62, 15), (-64, 12)]
  :hammock     => [(-69, -26), (0, 1), (69, -26), (69, 26), (-69, 26)]
  :hydrangea   => [(-29, -15), (3, -30), (22, -23), (32, 25), (-34, 24)]
  :hose        => [(-47, -9), (-4, -15), (65, -5), (65, -2), (-63, 12)]
  :wheelbarrow => [(-45, -12), (-1, -21), (42, -21), (40, 19), (-23, 22)]
  :birdbath    => [(-23, -11), (5, -26), (22, -22), (14, 27), (-14, 27)]
  :gnome       => [(-1, -22), (1, -25), (3, -22), (14, 25), (-14, 25)]
  :pool        => [(-40, -13), (0, -22), (40, -13), (40, 13), (-40, 13)]
  :flamingo    => [(-12, -6), (11, -29), (17, -27), (8, 16), (-4, 29)]
  :rocker      => [(-19, -26), (-14, -24), (16, -7), (24, 18), (-24, 18)]
  :bottles     => [(-17, -15), (0, -15), (17, -15), (22, 16), (-22, 16)]
}

// Some points where the reader sees this thing, on its drawing and its label. A footprint won't do
// for that, since its corners may be bare lawn.
pub fn Thing.inked_points(self) -> List<Point> {
  var offsets = tips(@kind)
  if @kind != :door {
    end = typeset.width(@kind.label, label_size) / 2
    baseline = @kind.height / 2 + label_size - 2
    offsets.extend([(-end, baseline), (0, baseline), (end, baseline)])
  }

  offsets.map(((dx, dy)) => Point(@at.x + dx, @at.y + dy))
}

spec fn includes(things: [Thing], kind: Kind) -> Bool {
  any thing in things { thing.kind == kind }
}

// All that SPEC.md names.
pub spec fn has_the_usual_suspects(things: [Thing]) -> Bool {
  every kind: Kind {
    if kind is :door | :swing | :skate | :dog | :rake | :hammock | :hydrangea {
      includes(things, kind)
    }
  }
}

// Returns the door and then the other things, or none if one of them found no room. Each kind
// that's `needed` is among them.
pub fn furnish(edit rng: Rng, house: House, needed: [Kind]) -> List<Thing>? {
  require needed.size <= 2
  claim if result is some(all) { has_the_usual_suspects(all) }

  var things: List<Thing> = [Thing { kind: :door, at: house.door.center() }]
  var extras = copy on_some_maps
  rng.shuffle(edit extras)
  extras.sort_by(kind => not needed.has(kind))
  extras.truncate(rng.between(2, 3))
  kinds = on_every_map + extras
  for done, kind in kinds {
    invariant includes(things, :door) and every k in 0..done { includes(things, kinds[k]) }

    things.push(try place(edit rng, kind, house, things))
  }

  things
}

// Takes the roomiest of the first few places that fit, which spreads things out without lining
// them up.
fn place(edit rng: Rng, kind: Kind, house: House, others: [Thing]) -> Thing? {
  claim if result is some(placed) { placed.kind == kind }

  taken = others.map(other => other.footprint())
  var candidates = List<Thing>()
  for _ in 0..400 {
    thing = Thing { kind, at: map_area.random_point(edit rng) }
    if fits(thing, house) and room_around(thing, taken) >= aisle { candidates.push(thing) }
    if candidates.size == 4 { break }
  }

  candidates.max_by(thing => room_around(thing, taken))
}

fn room_around(thing: Thing, taken: [Rect]) -> Int {
  area = thing.footprint()
  taken.map(other => other.gap(area)).min() else panic("the door is placed first")
}

fn fits(thing: Thing, house: House) -> Bool {
  area = thing.footprint()
  doormat =
    Rect(house.door.left - 30, house.door.bottom, house.door.right + 30, house.door.bottom + 90)
  if area.touches(doormat) or area.touches(house.steps.grown(50)) { return false }

  match thing.kind.habitat {
    :porch => fits_on_porch(area, house)
    :yard => fits_in_yard(area, house)
    :anywhere => fits_on_porch(area, house) or fits_in_yard(area, house)
  }
}

fn fits_on_porch(area: Rect, house: House) -> Bool {
  house.decks.any(deck => deck.encloses(area.grown(16)))
}

fn fits_in_yard(area: Rect, house: House) -> Bool {
  around = area.grown(30)
  map_area.encloses(area.grown(22))
    and not house.decks.any(deck => deck.touches(around))
    and not house.walls().any(wall => wall.touches(around))
}
