// The pupil's arithmetic, from a star witness's number back to the middle of an empty spill. It
// sees only what's printed on the page.
import ./cooling { Parts, Weather }
import ./timetable { Age, max_age }

// A star witness reads `reading`, and gets one of `parts` equal parts of its spill's warmth.
pub data Clue { reading: Int, parts: Parts, neighbor: Neighbor? = none }

// Another spill that warms the witness, with its heavy number and its share.
pub data Neighbor { heavy: Int, parts: Parts }

pub type Rounding = down | nearest | up

// The chirps that the neighbor adds to the witness.
pub fn Neighbor.chirps(self, weather: Weather, rounding: Rounding) -> Int {
  extra = @heavy - weather.night_chirps()
  match rounding {
    :down => extra.floor_div(@parts)
    :nearest => (extra + @parts / 2).floor_div(@parts)
    :up => extra.ceil_div(@parts)
  }
}

// What the pupil subtracts for the neighbor, if there is one.
pub fn Clue.borrowed(self, weather: Weather, rounding: Rounding) -> Int {
  if @neighbor is some(neighbor) { neighbor.chirps(weather, rounding) } else { 0 }
}

// The rate in the middle, for a pupil who subtracts this many chirps.
pub fn Clue.worked_back(self, weather: Weather, subtracted: Int) -> Int {
  night = weather.night_chirps()
  night + @parts * (@reading - night - subtracted)
}

// How far a rate of `top / bottom` is from a bar, times `bottom`.
spec fn off_by(top: Int, bottom: Int, bar: Int) -> Int {
  max(top - bottom * bar, bottom * bar - top)
}

// A rate of `top / bottom` is nearer to the chart's bar for this age than to any other.
spec fn points_to(top: Int, bottom: Int, weather: Weather, age: Age) -> Bool {
  age >= 1 and every other in 1..=18 {
    other == age
      or off_by(top, bottom, weather.chirps_after(age))
        < off_by(top, bottom, weather.chirps_after(other))
  }
}

// The key's method gives this age, whether a second share is left as a fraction or rounded either
// way. Forgetting that share gives another age.
pub spec fn Clue.settles(self, weather: Weather, age: Age) -> Bool {
  night = weather.night_chirps()
  hasty = night + @parts * (@reading - night)
  neighbor = @neighbor else return points_to(hasty, 1, weather, age)
  extra = neighbor.heavy - night
  points_to(hasty * neighbor.parts - @parts * extra, neighbor.parts, weather, age)
    and (every rounded: Int {
      if off_by(extra, neighbor.parts, rounded) < neighbor.parts {
        points_to(hasty - @parts * rounded, 1, weather, age)
      }
    })
    and any wrong: Age { wrong != age and points_to(hasty, 1, weather, wrong) }
}

// The unrounded share lies between the two rounded ones, and so does the rate that it leads to.
proof fn rounding_is_harmless(clue: Clue, weather: Weather, age: Age) {
  claim if clue.neighbor is some(neighbor) {
    night = weather.night_chirps()
    hasty = night + clue.parts * (clue.reading - night)
    extra = neighbor.heavy - night
    if points_to(hasty - clue.parts * extra.floor_div(neighbor.parts), 1, weather, age)
        and points_to(hasty - clue.parts * extra.ceil_div(neighbor.parts), 1, weather, age) {
      points_to(hasty * neighbor.parts - clue.parts * extra, neighbor.parts, weather, age)
    }
  }

  if clue.neighbor is some(neighbor) {
    night = weather.night_chirps()
    hasty = night + clue.parts * (clue.reading - night)
    extra = neighbor.heavy - night
    low = hasty - clue.parts * extra.ceil_div(neighbor.parts)
    high = hasty - clue.parts * extra.floor_div(neighbor.parts)
    between_points_alike(
      low,
      high,
      hasty * neighbor.parts - clue.parts * extra,
      neighbor.parts,
      weather,
      age,
    )
  }
}

proof fn between_points_alike(
  low: Int,
  high: Int,
  top: Int,
  bottom: Parts,
  weather: Weather,
  age: Age,
) {
  require low * bottom <= top <= high * bottom
  claim if points_to(low, 1, weather, age) and points_to(high, 1, weather, age) {
    points_to(top, bottom, weather, age)
  } by {
    cases bottom
  }
}

// Returns the minutes under the chart's nearest bar, or none if two bars tie.
pub fn nearest_bar(weather: Weather, rate: Int) -> Age? {
  claim if result is some(found) { points_to(rate, 1, weather, found) }

  for age in 1..=max_age {
    miss = (weather.chirps_after(age) - rate).abs()
    is_nearest = every other in 1..=max_age {
      other == age or miss < (weather.chirps_after(other) - rate).abs()
    }

    if is_nearest { return age }
  }

  none
}

// The clue gives this age however the pupil rounds, and another if the pupil forgets a neighbor.
pub fn Clue.is_fair(self, weather: Weather, age: Age) -> Bool {
  claim if result { @settles(weather, age) }

  proof rounding_is_harmless(self, weather, age)
  nearest_bar(weather, @worked_back(weather, @borrowed(weather, :down))) == age
    and nearest_bar(weather, @worked_back(weather, @borrowed(weather, :up))) == age
    and (@neighbor is none
      or (nearest_bar(weather, @worked_back(weather, 0)) is some(hasty) and hasty != age))
}

pub fn Neighbor.written_out(self, weather: Weather) -> Text {
  is_exact = @chirps(weather, :down) == @chirps(weather, :up)
  verb = if is_exact { "=" } else { "is about" }
  "({@heavy} − {weather.night_chirps()}) ÷ {@parts} {verb} {@chirps(weather, :nearest)}"
}

// The working for a fair clue, as the book prints it.
pub fn Clue.written_out(self, weather: Weather) -> Text {
  night = weather.night_chirps()
  subtracted = @borrowed(weather, :nearest)
  own = @reading - night - subtracted
  rate = @worked_back(weather, subtracted)
  age = nearest_bar(weather, rate) else panic("a fair clue has no tie")
  subtraction: Text = if @neighbor is some(neighbor) {
    "{neighbor.written_out(weather)}, then {@reading} − {night} − {subtracted}"
  } else {
    "{@reading} − {night}"
  }

  "{subtraction} = {own}, and {night} + {@parts} × {own} = {rate}. "
    + "The nearest bar is {weather.chirps_after(age)}, or {age.with_noun("minute", "minutes")}."
}
