// Chooses the empty spills, and finds room on the map for their star witnesses, lines and shares.
import random { Rng }
import ./cooling { Parts, Spill, Weather }
import ./crickets { cricket_room }
import ./geometry { Point, Rect, map_area, points_along }
import ./grade { Grade }
import ./stars { Share, Star, most_own_parts }
import ./typeset

// What's already drawn is the house and the things.
pub data Scene { weather: Weather, spills: List<Spill>, already_drawn: List<Rect> }

pub const share_size = 16
const splash_radius = 11
const shortest_line = 18

// Even downwind, 1/5 and 1/10 of a spill's warmth get no farther than this.
const own_range = 101
const other_range = 126

// A grade 6 page keeps an easy witness or two to start on.
const most_subtractions = 2
const tries_for_one_share = 1500

// Proposes a witness or none for each spill. They may be too few, so ask `stars.are_fair`.
pub fn Scene.propose(self, edit rng: Rng, grade: Grade) -> List<Star?> {
  var seated: List<Star?> = List.filled(@spills.size, none)
  var order = List.filled_by(@spills.size - 1, k => k + 1)
  rng.shuffle(edit order)
  wanted = rng.between(grade.fewest_empty, grade.most_empty)

  // Few places have a simple share of two spills, so those witnesses choose first.
  if grade.has_subtraction {
    @fill(edit seated, order, most_subtractions, k => @between_spills(edit rng, k))
    if seated.all(star => star is none) { return seated }
  }

  @fill(edit seated, order, wanted, k => @beside_spill(edit rng, k))
  seated
}

// Empties spills in this order until there are enough, where one of a spill's offers has room.
fn Scene.fill(
  self,
  edit seated: [Star?],
  order: [Int],
  enough: Int,
  offers: fn(Size) -> List<Point>,
) {
  for k in order {
    if seated.count(star => star is not none) >= enough { return }
    if seated[k] is not none or stars.is_a_neighbor(k, seated) { continue }
    taken = rooms(seated).map(room => room.grown(8)) + @already_drawn[..]
    for at in offers(k) {
      star = @seat(k, at, taken) else continue
      if star.other is some(other) and seated[other.spill] is not none { continue }
      seated[k] = star
      break
    }
  }
}

fn Scene.has_own_share(self, k: Size, at: Point) -> Bool {
  @weather.share_at(@spills[k], at) is some(parts) and parts <= most_own_parts
}

// Returns some places that have a share of spill k, and no other warmth.
fn Scene.beside_spill(self, edit rng: Rng, k: Size) -> List<Point> {
  area = @spills[k].at.rect().grown(own_range)
  List
    .filled_by(tries_for_one_share, _ => area.random_point(edit rng))
    .filter(at => @has_own_share(k, at) and @spills.count(spill => @weather.warms(spill, at)) == 1)
}

// Returns every place that has a share of spill k and of another, shuffled.
fn Scene.between_spills(self, edit rng: Rng, k: Size) -> List<Point> {
  own = @spills[k].at.rect().grown(own_range)
  var places = List<Point>()
  for j, neighbor in @spills {
    if j == k or neighbor.at.distance(@spills[k].at) > own_range + other_range { continue }
    other = neighbor.at.rect().grown(other_range)
    for y in max(own.top, other.top)..=min(own.bottom, other.bottom) {
      for x in max(own.left, other.left)..=min(own.right, other.right) {
        at = Point(x, y)
        if @has_own_share(k, at) and @weather.share_at(neighbor, at) is not none { places.push(at) }
      }
    }
  }

  rng.shuffle(edit places)
  places
}

// Returns a witness for spill k at this place, if it's a fair one and all of its marks have room.
fn Scene.seat(self, k: Size, at: Point, taken: [Rect]) -> Star? {
  room = cricket_room(at)
  splash = @spills[k].at.rect().grown(splash_radius)
  if not is_free(room.grown(2), taken) or splash.grown(6).touches(room) { return none }
  own = try @join(k, splash, at, taken)
  var star = Star { at, own, other: none }
  if @spills.find_where(spill => spill != @spills[k] and @weather.warms(spill, at)) is some(j) {
    star.other = try @join(j, cricket_room(@spills[j].at), at, taken + share_rooms(own) + [splash])
  }

  if star.speaks_for(k, @weather, @spills) { star } else { none }
}

// Runs a line to the witness from whatever is in the `middle` of spill k, and writes its share
// beside it.
fn Scene.join(self, k: Size, middle: Rect, witness: Point, taken: [Rect]) -> Share? {
  spill = @spills[k]
  parts = try @weather.share_at(spill, witness)
  ends = [middle, cricket_room(witness)]
  line = points_along(spill.at, witness, 1).filter(point => not ends.any(end => end.has(point)))
  if line.size < shortest_line { return none }
  (from, to) = (line[0], line[line.size - 1])
  choices = label_places(from, to, parts).map(label => Share { spill: k, parts, from, to, label })
  choices.first_where(share => {
    is_free(label_room(share.label, parts), ends)
      and share_rooms(share).all(room => is_free(room, taken))
  })
}

// Returns the nearest places on each side of a line's middle where a share is clear of it.
fn label_places(from: Point, to: Point, parts: Parts) -> List<Point> {
  middle = from.toward(to, 1, 2)
  [1, -1].map(side => {
    abeam = Point(middle.x + side * (to.y - from.y), middle.y - side * (to.x - from.x))
    var place = middle, offset = 0
    while not label_room(place, parts).grown(1).is_missed_by(from, to) {
      offset += 1
      place = middle.toward(abeam, offset, from.distance(to))
    }

    place
  })
}

fn label_room(at: Point, parts: Parts) -> Rect {
  half_width = typeset.width("1/{parts}", share_size) / 2 + 2
  Rect(at.x - half_width, at.y - 9, at.x + half_width, at.y + 7)
}

fn is_free(room: Rect, taken: [Rect]) -> Bool {
  map_area.encloses(room.grown(6)) and not taken.any(other => other.touches(room))
}

// The label's box, and a chain of small ones that covers the line.
fn share_rooms(share: Share) -> List<Rect> {
  points_along(share.from, share.to, 4).map(point => point.rect().grown(4))
    + [label_room(share.label, share.parts)]
}

// All the room that the witnesses take up, with their lines and shares.
pub fn rooms(seated: [Star?]) -> List<Rect> {
  seated.filter_map(star => star).flat_map(star => {
    star.shares().flat_map(share => share_rooms(share)) + [cricket_room(star.at)]
  })
}
