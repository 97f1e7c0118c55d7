// When the spills happened, in minutes before the crickets were counted.
import random { Rng }
import ./dice { pick }

// The key's chart has a bar for each age up to this one.
pub const max_age = 18

// Whole minutes since a spill.
pub type Age = Int where 0 <= it <= max_age

// Each spill comes two to four minutes after the one before.
pub const min_minutes_apart = 2
const max_minutes_apart = 4

// How many minutes after the latest spill the crickets are counted.
pub type LatestAge = Int where 1 <= it <= 3

// How many spills a trip has. Half of them have eight.
pub type TripLength = Int where 6 <= it <= 8
const trip_lengths: List<TripLength> = [6, 7, 7, 7, 8, 8, 8, 8]

// The age of each spill, oldest first.
pub type Timetable { pub readonly ages: List<Age> }
  claim 6 <= @ages.size <= 8 and 1 <= @ages[@ages.size - 1] <= 3
  claim every k in 1..@ages.size { 2 <= @ages[k - 1] - @ages[k] <= 4 }
  claim every age in @ages { age >= 1 }

pub fn choose(edit rng: Rng) -> Timetable {
  latest_age = rng.between(1, 3)
  length = pick(edit rng, trip_lengths)
  space_out(edit rng, length, latest_age)
}

// The first spill is as likely to have one age as another, of those that fit on the chart. The
// minutes that this leaves over go one at a time to any gap that has room.
pub fn space_out(edit rng: Rng, length: TripLength, latest_age: LatestAge) -> Timetable {
  claim never panics
  claim result.ages.size == length and result.ages.last() == latest_age

  var ages: List<Age> =
    List.filled_by(length, k => latest_age + min_minutes_apart * (length - 1 - k))
  first_age = rng.between(ages[0], max_age)
  while ages[0] < first_age {
    invariant ages.size == length and ages[length - 1] == latest_age
    invariant every k in 1..length { 2 <= ages[k - 1] - ages[k] <= 4 }

    next = rng.between(1, length - 1)
    if ages[next - 1] - ages[next] == max_minutes_apart { continue }
    ages = List.filled_by(length, k => if k < next { ages[k] + 1 } else { ages[k] })
  }

  Timetable { ages }
}
