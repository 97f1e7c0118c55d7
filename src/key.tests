test "the key gives this evening's air, and a rate for every age that a spill can have" (
  weather: Weather,
  level: Grade,
) {
  drawn = draw(weather, level).xml()
  night = 4 * weather.air_degrees - 160
  expect drawn.contains("The air is {weather.air_degrees}° F., and a cricket in it chirps {night} ")
  for age in 1..=max_age {
    expect drawn.contains(">{(F64(night) + 160.0 * 0.9.powi(age)).round()}</text>")
  }
}

test "the key teaches just the methods that its grade needs" {
  evening = Weather { air_degrees: 55, breeze: :east }
  expect methods(evening, :fourth).is_empty()
  [working_back, subtracting] = methods(evening, :sixth) else panic("there are two")
  expect methods(evening, :fifth) == [working_back]
  expect working_back.ends_with("60 + 3 × 43 = 189. The nearest bar is 190, or 2 minutes.")
  expect subtracting.ends_with("(190 − 60) ÷ 10 = 13.")
}
