// Star witnesses, which speak for the spills that have no cricket, and what makes them fair.
import ./cooling { Parts, Spill, Weather }
import ./geometry { Point }
import ./grade { Grade }
import ./working { Clue, Neighbor }

// A witness gets no less than this share of its own spill's warmth.
pub const most_own_parts = 5

// A cricket that gets a share of an empty spill's warmth, and maybe of one other spill's.
pub data Star { at: Point, own: Share, other: Share? }

// `spill` is a position in the order of events. The share is written at `label`, beside a line that
// runs `from` the spill `to` the witness.
pub data Share { spill: Size, parts: Parts, from: Point, to: Point, label: Point }

pub fn Share.text(self) -> Text { "1/{@parts}" }

pub fn Star.shares(self) -> List<Share> {
  if @other is some(other) { [@own, other] } else { [@own] }
}

// What the pupil reads off the map.
pub fn Star.clue(self, weather: Weather, spills: [Spill]) -> Clue {
  claim result.reading == weather.chirps_at(spills, @at) and result.parts == @own.parts
  claim result.neighbor?.parts == @other?.parts
  claim if @other is some(second) {
    result.neighbor?.heavy == weather.chirps_at(spills, spills[second.spill].at)
  }

  neighbor = @other.map(other => Neighbor {
    heavy: weather.chirps_at(spills, spills[other.spill].at),
    parts: other.parts,
  })

  Clue { reading: weather.chirps_at(spills, @at), parts: @own.parts, neighbor }
}

// Where the cricket that speaks for spill k sits. `stars` has an item for each spill, which is none
// if it has a cricket in the middle.
pub fn witness_of(k: Size, spills: [Spill], stars: [Star?]) -> Point {
  if stars[k] is some(star) { star.at } else { spills[k].at }
}

// The witness has a true share of spill k, and of any one other that warms it. With those and the
// numbers on the map, the pupil gets the true age of spill k.
pub spec fn Star.tells_the_truth(self, k: Int, weather: Weather, spills: [Spill]) -> Bool {
  0 <= k < spills.size
    and @own.spill == k
    and 2 <= @own.parts <= 5
    and weather.gives_share(spills[k], @at, @own.parts)
    and (if @other is some(other) {
      other.spill < spills.size and weather.gives_share(spills[other.spill], @at, other.parts)
    })
    and (every j in 0..spills.size {
      j == k or @other?.spill == j or weather.leaves_cold(spills[j], @at)
    })
    and @clue(weather, spills).settles(weather, spills[k].age)
}

pub spec fn all_tell_the_truth(stars: [Star?], weather: Weather, spills: [Spill]) -> Bool {
  stars.size == spills.size and every k in 0..stars.size {
    if stars[k] is some(star) { star.tells_the_truth(k, weather, spills) }
  }
}

// Some spill's heavy number or star witness is faster than the next spill's.
pub spec fn defeat_sorting(stars: [Star?], weather: Weather, spills: [Spill]) -> Bool {
  stars.size == spills.size and any k in 1..spills.size {
    weather.chirps_at(spills, stars[k - 1]?.at else spills[k - 1].at)
      > weather.chirps_at(spills, stars[k]?.at else spills[k].at)
  }
}

// Which spills may be empty at this grade, and which may have a second line.
pub spec fn follow_the_syllabus(stars: [Star?], grade: Grade) -> Bool {
  empty = stars.count(star => star is not none)
  has_second_line = any star in stars { star?.other is not none }
  is_hard_enough = match grade {
    :fourth => empty == 0
    :fifth => 2 <= empty <= 3 and not has_second_line
    :sixth => 3 <= empty <= 4 and has_second_line
  }

  is_hard_enough and stars.size > 0 and stars[0] is none and every k in 0..stars.size {
    every star in stars {
      if star?.other?.spill == k { stars[k] is none }
    }
  }
}

pub fn Star.speaks_for(self, k: Size, weather: Weather, spills: [Spill]) -> Bool {
  claim if result { @tells_the_truth(k, weather, spills) }

  @own.spill == k
    and @own.parts <= most_own_parts
    and weather.share_at(spills[k], @at) == @own.parts
    and (if @other is some(other) {
      other.spill != k
        and other.spill < spills.size
        and weather.share_at(spills[other.spill], @at) == other.parts
    } else {
      true
    })
    and (every j in 0..spills.size {
      j == k or @other?.spill == j or not weather.warms(spills[j], @at)
    })
    and @clue(weather, spills).is_fair(weather, spills[k].age)
}

// The witnesses make a puzzle of this grade, which can be solved, but not by just sorting.
pub fn are_fair(stars: [Star?], grade: Grade, weather: Weather, spills: [Spill]) -> Bool {
  claim if result {
    follow_the_syllabus(stars, grade) and all_tell_the_truth(stars, weather, spills)
  }

  claim if result and grade != :fourth { defeat_sorting(stars, weather, spills) }

  stars.size == spills.size
    and suit(stars, grade)
    and (every k in 0..stars.size {
      if stars[k] is some(star) { star.speaks_for(k, weather, spills) } else { true }
    })
    and (grade == :fourth or are_out_of_order(stars, weather, spills))
}

fn suit(stars: [Star?], grade: Grade) -> Bool {
  claim if result { follow_the_syllabus(stars, grade) }

  grade.fewest_empty <= stars.count(star => star is not none) <= grade.most_empty
    and stars.size > 0
    and stars[0] is none
    and stars.any(star => star?.other is not none) == grade.has_subtraction
    and every k in 0..stars.size { stars[k] is none or not is_a_neighbor(k, stars) }
}

// Some witness needs the heavy number of spill k.
pub fn is_a_neighbor(k: Size, stars: [Star?]) -> Bool { stars.any(star => star?.other?.spill == k) }

fn are_out_of_order(stars: [Star?], weather: Weather, spills: [Spill]) -> Bool {
  require stars.size == spills.size
  claim if result { defeat_sorting(stars, weather, spills) }

  for k in 1..spills.size {
    earlier = weather.chirps_at(spills, witness_of(k - 1, spills, stars))
    later = weather.chirps_at(spills, witness_of(k, spills, stars))
    if earlier > later { return true }
  }

  false
}
