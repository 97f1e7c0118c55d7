// Star witnesses, which speak for the spills that have no cricket, and what makes them fair.
import ./cooling { Parts, Spill, Weather }
import ./geometry { Point }
import ./grade { Grade }
import ./working { Clue, Neighbor }

// A witness gets no less than this share of its own spill's warmth.
pub const most_own_parts = 5

// A cricket that gets a share of an empty spill's warmth, and maybe of one other spill's.
pub data Star { at: Point, own: Share, other: Share? }

// `spill` is a position in the order of events. The share is written at `label`, beside a line that
// runs `from` the spill `to` the witness.
pub data Share { spill: Size, parts: Parts, from: Point, to: Point, label: Point }

pub fn Share.text(self) -> Text { "1/{@parts}" }

pub fn Star.shares(self) -> List<Share> {
  if @other is some(other) { [@own, other] } else { [@own] }
}

// What the pupil reads off the map.
pub fn Star.clue(self, weather: Weather, spills: [Spill]) -> Clue {
  neighbor = @other.map(other => Neighbor {
    heavy: weather.chirps_at(spills, spills[other.spill].at),
    parts: other.parts,
  })

  Clue { reading: weather.chirps_at(spills, @at), parts: @own.parts, neighbor }
}

// Where the cricket that speaks for spill k sits. `stars` has an item for each spill, which is none
// if it has a cricket in the middle.
pub fn witness_of(k: Size, spills: [Spill], stars: [Star?]) -> Point {
  if stars[k] is some(star) { star.at } else { spills[k].at }
}

// The witness has a true share of each spill that warms it, and gives the age of spill k.
pub fn Star.speaks_for(self, k: Size, weather: Weather, spills: [Spill]) -> Bool {
  @own.spill == k
    and @own.parts <= most_own_parts
    and weather.share_at(spills[k], @at) == @own.parts
    and (if @other is some(other) {
      other.spill != k
        and other.spill < spills.size
        and weather.share_at(spills[other.spill], @at) == other.parts
    } else {
      true
    })
    and (every j in 0..spills.size {
      j == k or @other?.spill == j or not weather.warms(spills[j], @at)
    })
    and @clue(weather, spills).is_fair(weather, spills[k].age)
}

// The witnesses make a puzzle of this grade, which can be solved, but not by just sorting.
pub fn are_fair(stars: [Star?], grade: Grade, weather: Weather, spills: [Spill]) -> Bool {
  stars.size == spills.size
    and suit(stars, grade)
    and (every k in 0..stars.size {
      if stars[k] is some(star) { star.speaks_for(k, weather, spills) } else { true }
    })
    and (grade == :fourth or are_out_of_order(stars, weather, spills))
}

fn suit(stars: [Star?], grade: Grade) -> Bool {
  grade.fewest_empty <= stars.count(star => star is not none) <= grade.most_empty
    and stars.size > 0
    and stars[0] is none
    and stars.any(star => star?.other is not none) == grade.has_subtraction
    and every k in 0..stars.size { stars[k] is none or not is_a_neighbor(k, stars) }
}

// Some witness needs the heavy number of spill k.
pub fn is_a_neighbor(k: Size, stars: [Star?]) -> Bool { stars.any(star => star?.other?.spill == k) }

fn are_out_of_order(stars: [Star?], weather: Weather, spills: [Spill]) -> Bool {
  any k in 1..spills.size {
    weather.chirps_at(spills, witness_of(k - 1, spills, stars))
      > weather.chirps_at(spills, witness_of(k, spills, stars))
  }
}
