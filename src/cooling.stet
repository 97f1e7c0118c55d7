// The one model behind every number on the map. The page's key explains it to the reader.
import ./geometry { Point, units_per_foot }
import ./timetable { Age, max_age, min_minutes_apart }

// Warmth is how much warmer a spot is than the night air, in millionths of a degree Fahrenheit.
pub const degree = 1_000_000
pub const fresh_degrees = 40
pub const chirps_per_degree = 4

pub data Spill { at: Point, age: Age }

// Which way the breeze blows, with its direction in hundredths.
pub table Breeze | dx: Int | dy: Int {
  east           | 100     | 0
  southeast      | 71      | 71
  south          | 0       | 100
  southwest      | -71     | 71
  west           | -100    | 0
  northwest      | -71     | -71
  north          | 0       | -100
  northeast      | 71      | -71
}

// A cool evening, in degrees Fahrenheit.
pub type AirDegrees = Int where 52 <= it <= 62

pub data Weather { air_degrees: AirDegrees, breeze: Breeze }

// How far a spill would be felt in still air, in hundredths of a unit. The breeze makes that
// 9 feet downwind and 6 feet upwind.
const reach = 14_400

// No warmth gets this many units from a spill. It's a unit more than 9 feet, since a diagonal
// breeze is rounded up to 71, and so carries a shade farther.
const beyond_reach = 9 * units_per_foot + 1

// Newton's law of cooling: a spill loses a tenth of its remaining warmth each minute.
const warmth_by_age: List<Int> = cool_for(max_age)

fn cool_for(minutes: Int) -> List<Int> {
  var warmths: List<Int> = [fresh_degrees * degree]
  for minute in 0..minutes { warmths.push(warmths[minute] * 9 / 10) }
  warmths
}

// Returns how much of its reach a spill at `source` has left at `point`, which is 0 beyond it.
fn reach_left(breeze: Breeze, source: Point, point: Point) -> Int {
  claim if source == point { result == reach }

  dx = point.x - source.x
  dy = point.y - source.y

  // Most of the map is out of reach even downwind, and needs no square root.
  if dx * dx + dy * dy > beyond_reach * beyond_reach { return 0 }
  distance = (10_000 * (dx * dx + dy * dy)).isqrt()
  downwind = dx * breeze.dx + dy * breeze.dy
  max(reach - (distance - downwind / 5), 0)
}

fn warmth_from(breeze: Breeze, spill: Spill, point: Point) -> Int {
  left = reach_left(breeze, spill.at, point)
  warmth_by_age[spill.age] * left * left / (reach * reach)
}

pub spec fn Weather.leaves_cold(self, spill: Spill, point: Point) -> Bool {
  warmth_from(@breeze, spill, point) == 0
}

// The point gets 1/parts of the warmth in the middle of the spill, to within half a chirp.
pub spec fn Weather.gives_share(self, spill: Spill, point: Point, parts: Int) -> Bool {
  error = 4 * (warmth_from(@breeze, spill, point) * parts - warmth_by_age[spill.age])
  -degree * parts <= 2 * error <= degree * parts
}

pub fn Weather.warms(self, spill: Spill, point: Point) -> Bool {
  claim result or @leaves_cold(spill, point)

  reach_left(@breeze, spill.at, point) > 0
}

// A share of a spill's warmth is one of this many equal parts.
pub type Parts = Int where 2 <= it <= 10

// Returns the share of a spill's warmth that reaches a point, if it's that simple. A share has to
// be right to half a chirp. This allows a quarter, since the number that's shared is rounded too.
pub fn Weather.share_at(self, spill: Spill, point: Point) -> Parts? {
  claim if result is some(share) { @gives_share(spill, point, share) }

  whole = warmth_by_age[spill.age]
  felt = warmth_from(@breeze, spill, point)
  if felt == 0 { return none }
  parts = try Parts.of((whole + felt / 2) / felt)
  if 4 * chirps_per_degree * (felt * parts - whole).abs() <= degree * parts { parts } else { none }
}

// The point is in the middle of spill k, and beyond the reach of all the others.
spec fn is_only_in(breeze: Breeze, spills: [Spill], k: Int, point: Point) -> Bool {
  0 <= k < spills.size
    and spills[k].at == point
    and every j in 0..spills.size { j == k or reach_left(breeze, spills[j].at, point) == 0 }
}

// Where patches overlap, their warmth adds up.
pub fn Weather.warmth_at(self, spills: [Spill], point: Point) -> Int {
  claim every k in 0..spills.size {
    if is_only_in(@breeze, spills, k, point) { result == warmth_by_age[spills[k].age] }
  }

  var total = 0
  for done, spill in spills {
    invariant every k in 0..spills.size {
      if is_only_in(@breeze, spills, k, point) {
        total == if k < done { warmth_by_age[spills[k].age] } else { 0 }
      }
    }

    total += warmth_from(@breeze, spill, point)
  }

  total
}

// Dolbear's law, for a cricket that no soup has warmed.
pub fn Weather.night_chirps(self) -> Int { chirps_per_degree * (@air_degrees - 40) }

// Dolbear's law, to the nearest whole chirp a minute.
fn Weather.chirps(self, warmth: Int) -> Int {
  @night_chirps() + (chirps_per_degree * warmth + degree / 2) / degree
}

// The warmth at which a cricket chirps at exactly this rate.
pub fn Weather.warmth_for(self, rate: Int) -> Int {
  claim if rate >= @night_chirps() { @chirps(result) == rate }

  (rate - @night_chirps()) * degree / chirps_per_degree
}

pub fn Weather.chirps_at(self, spills: [Spill], point: Point) -> Int {
  @chirps(@warmth_at(spills, point))
}

// The rate of a cricket that sits in a spill of this age, and is warmed by no other.
pub fn Weather.chirps_after(self, age: Age) -> Int {
  claim never panics

  @chirps(warmth_by_age[age])
}

// The laws in the key's own numbers, for the middle of a spill. The claims about crickets call
// this model, so they would still hold if it were wrong.
pub proof fn follows_the_key(weather: Weather, age: Age) {
  claim warmth_by_age[0] == 40 * degree

  // Newton: it loses a tenth each minute, to within a millionth of a degree.
  claim if age > 0 {
    0 <= 9 * warmth_by_age[age - 1] - 10 * warmth_by_age[age] < 10
  }

  // Dolbear: 4 chirps for each degree above 40, to within half a chirp.
  spec exact = 4 * ((weather.air_degrees - 40) * degree + warmth_by_age[age])
  claim -degree <= 2 * (weather.chirps_after(age) * degree - exact) <= degree
}

// An older spill is always drowsier, and even the oldest stands out from the night.
pub proof fn older_is_drowsier(weather: Weather, older: Age, newer: Age) {
  require older > newer
  claim weather.chirps_after(older) + 2 * (older - newer) <= weather.chirps_after(newer)
  claim weather.chirps_after(older) >= weather.night_chirps() + 20
}

// Neither of two spills would warm the middle of the other. Their edges may still overlap.
pub fn Weather.are_apart(self, a: Point, b: Point) -> Bool {
  reach_left(@breeze, a, b) == 0 and reach_left(@breeze, b, a) == 0
}

// The spills, which are listed oldest first, are apart in both place and time.
pub fn Weather.are_distinct(self, spills: [Spill]) -> Bool {
  every later in 0..spills.size {
    every earlier in 0..later {
      @are_apart(spills[earlier].at, spills[later].at)
        and spills[earlier].age >= spills[later].age + min_minutes_apart
    }
  }
}

// The cricket in the middle of a spill tells that spill's age, whatever else has been spilled.
pub proof fn witness_tells_the_age(weather: Weather, spills: [Spill], k: Size) {
  require weather.are_distinct(spills), k < spills.size
  claim weather.chirps_at(spills, spills[k].at) == weather.chirps_after(spills[k].age)
}

// So ranking those crickets gives the order of events, and no two of them are close to a tie.
pub proof fn ranking_gives_the_order(
  weather: Weather,
  spills: [Spill],
  earlier: Size,
  later: Size,
) {
  require weather.are_distinct(spills), earlier < later < spills.size
  claim weather.chirps_at(spills, spills[earlier].at) + 4
    <= weather.chirps_at(spills, spills[later].at)

  // The earlier cricket feels only its own spill.
  witness_tells_the_age(weather, spills, earlier)

  // So does the later one.
  witness_tells_the_age(weather, spills, later)

  // The earlier spill has cooled for longer.
  older_is_drowsier(weather, spills[earlier].age, spills[later].age)
}
