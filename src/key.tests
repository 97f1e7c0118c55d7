test "the key gives this evening's air, and a rate for every age that a spill can have" (
  weather: Weather,
) {
  drawn = draw(weather).xml()
  night = 4 * weather.air_degrees - 160
  expect drawn.contains("The air is {weather.air_degrees}° F., and a cricket in it chirps {night} ")
  for age in 1..=max_age {
    expect drawn.contains(">{(F64(night) + 160.0 * 0.9.powi(age)).round()}</text>")
  }
}
