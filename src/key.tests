import ./page

test "the key gives this evening's air, and a rate for every age that a spill can have" (
  weather: Weather,
  level: Grade,
) {
  drawn = draw(weather, level, 4, page.symbols_area, page.laws_area(level)).xml()
  night = 4 * weather.air_degrees - 160
  expect drawn.contains("The air is {weather.air_degrees}° F., and a cricket in it chirps {night} ")
  for age in 1..=max_age {
    expect drawn.contains(">{(F64(night) + 160.0 * 0.9.powi(age)).round()}</text>")
  }
}

test "the key teaches just the methods that its grade needs" {
  evening = Weather { air_degrees: 55, breeze: :east }
  expect methods(evening, :fourth, 11).is_empty()
  [working_back, subtracting] = methods(evening, :sixth, 11) else panic("there are two")
  expect methods(evening, :fifth, 11) == [working_back]
  expect working_back.ends_with("60 + 3 × 17 = 111. The nearest bar is 110, or 11 minutes.")
  expect subtracting.ends_with("(110 − 60) ÷ 10 = 5.")
}

test "each example has a true reading, works back to its own age, and divides evenly" {
  evening = Weather { air_degrees: each(52..=62), breeze: :east }
  age = each(example_ages)
  [working_back, subtracting] = methods(evening, :sixth, age) else panic("there are two")
  reading = (F64(evening.night_chirps()) + 160.0 * 0.9.powi(age) / 3.0).round()
  expect working_back.contains("a share of 1/3 reads {reading}.")
  expect working_back.ends_with(", or {age} minutes.")
  expect subtracting.contains("a heavy {evening.chirps_after(age)},")
  expect not subtracting.contains("about")
}

test "the examples can be about any age from 4 to 12 that no spill has" {
  latest = each(2, 3)
  spills = List.filled_by(8, k => Spill { at: Point(0, 0), age: latest + 2 * k })
  var rng = random.new(0)
  chosen = List.filled_by(100, _ => choose_example_age(edit rng, spills))
  free: List<Age> = if latest == 2 { [5, 7, 9, 11] } else { [4, 6, 8, 10, 12] }
  expect Set.of(chosen) == Set.of(free)
}
