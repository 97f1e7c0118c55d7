test "of eight spills whose latest is three minutes old, the first is 17 or 18" {
  var rng = random.new(0)
  firsts = List.filled_by(100, _ => space_out(edit rng, 8, 3).ages[0])
  expect firsts.all(age => age is 17 | 18)
}

test "a long trip's spare minutes go to its early gaps too, so its first ages are no good guess" {
  var rng = random.new(0)
  trips = List.filled_by(300, k => space_out(edit rng, 8, 1 + k % 3).ages)
  expect trips.count(ages => ages[..5] == [18, 16, 14, 12, 10]) <= 50
}
