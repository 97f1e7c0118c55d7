// The one model behind every number on the map. The page's key explains it to the reader.
import ./geometry { Point }

// Warmth is how much warmer a spot is than the night air, in millionths of a degree Fahrenheit.
pub const degree = 1_000_000
pub const fresh_degrees = 40
pub const chirps_per_degree = 4
pub const max_age = 18

// Whole minutes since a spill.
pub type Age = Int where 0 <= it <= max_age

pub data Spill { at: Point, age: Age }

// Which way the breeze blows, with its direction in hundredths.
pub table Breeze | dx: Int | dy: Int {
  east           | 100     | 0
  southeast      | 71      | 71
  south          | 0       | 100
  southwest      | -71     | 71
  west           | -100    | 0
  northwest      | -71     | -71
  north          | 0       | -100
  northeast      | 71      | -71
}

pub data Weather { air_degrees: Int, breeze: Breeze }

// How far a spill would be felt in still air, in hundredths of a unit. The breeze makes that
// 9 feet downwind and 6 feet upwind.
const reach = 14_400

// Newton's law of cooling: a spill loses a tenth of its remaining warmth each minute.
const warmth_by_age: List<Int> = cool_for(max_age)

fn cool_for(minutes: Int) -> List<Int> {
  var warmths: List<Int> = [fresh_degrees * degree]
  for minute in 0..minutes { warmths.push(warmths[minute] * 9 / 10) }
  warmths
}

// Returns how much of its reach a spill at `source` has left at `point`, which is 0 beyond it.
fn reach_left(breeze: Breeze, source: Point, point: Point) -> Int {
  claim if source == point { result == reach }

  dx = point.x - source.x
  dy = point.y - source.y
  distance = (10_000 * (dx * dx + dy * dy)).isqrt()
  downwind = dx * breeze.dx + dy * breeze.dy
  max(reach - (distance - downwind / 5), 0)
}

fn warmth_from(breeze: Breeze, spill: Spill, point: Point) -> Int {
  left = reach_left(breeze, spill.at, point)
  warmth_by_age[spill.age] * left * left / (reach * reach)
}

// Where patches overlap, their warmth adds up.
pub fn Weather.warmth_at(self, spills: [Spill], point: Point) -> Int {
  var total = 0
  for spill in spills { total += warmth_from(@breeze, spill, point) }
  total
}

// Dolbear's law, for a cricket that no soup has warmed.
pub fn Weather.night_chirps(self) -> Int { chirps_per_degree * (@air_degrees - 40) }

// Dolbear's law, to the nearest whole chirp a minute.
fn Weather.chirps(self, warmth: Int) -> Int {
  @night_chirps() + (chirps_per_degree * warmth + degree / 2) / degree
}

pub fn Weather.chirps_at(self, spills: [Spill], point: Point) -> Int {
  @chirps(@warmth_at(spills, point))
}

// The rate of a cricket that sits in a spill of this age, and is warmed by no other.
pub fn Weather.chirps_after(self, age: Age) -> Int { @chirps(warmth_by_age[age]) }

// An older spill is always drowsier, and even the oldest stands out from the night.
pub proof fn older_is_drowsier(weather: Weather, older: Age, newer: Age) {
  require older > newer
  claim weather.chirps_after(older) + 2 * (older - newer) <= weather.chirps_after(newer)
  claim weather.chirps_after(older) >= weather.night_chirps() + 20
}
