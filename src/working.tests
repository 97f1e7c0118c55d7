const evening = Weather { air_degrees: 55, breeze: :east }

test "a witness that reads 89 at 1/4 works back to 176, or 3 minutes" {
  clue = Clue { reading: 89, parts: 4 }
  expect clue.worked_back(evening, 0) == 176
  expect clue.is_fair(evening, 3) and not clue.is_fair(evening, each(2, 4))
}

test "a spill that's 16 minutes old can have a witness at 1/2, but not at 1/4" {
  far = Clue { reading: 67, parts: 4 }
  expect far.worked_back(evening, 0) == 88 and nearest_bar(evening, 88) == 17
  expect not far.is_fair(evening, 16)

  near = Clue { reading: 75, parts: 2 }
  expect near.worked_back(evening, 0) == 90 and near.is_fair(evening, 16)
}

test "a neighbor's share is subtracted, and forgetting it gives the wrong minute" {
  clue = Clue { reading: 99, parts: 3, neighbor: Neighbor { heavy: 204, parts: 9 } }
  expect clue.borrowed(evening, each(Rounding.all)) == 16
  expect clue.worked_back(evening, 16) == 129 and clue.is_fair(evening, 8)
  expect clue.worked_back(evening, 0) == 177 and nearest_bar(evening, 177) == 3
}

test "a rate half way between two bars settles nothing" {
  expect nearest_bar(evening, 171) is none
  expect not Clue { reading: 97, parts: 3 }.is_fair(evening, each(3, 4))
}

test "a clue isn't fair if rounding matters, or if the neighbor doesn't" {
  // 14 gives 120, or 9 minutes, but 15 gives 115, or 10.
  touchy = Clue { reading: 86, parts: 5, neighbor: Neighbor { heavy: 204, parts: 10 } }
  expect not touchy.is_fair(evening, each(9, 10))

  faint = Clue { reading: 135, parts: 2, neighbor: Neighbor { heavy: 90, parts: 10 } }
  expect faint.worked_back(evening, 3) == 204 and not faint.is_fair(evening, 1)
}

test "the working is written out, and says when it has rounded" {
  expect Clue { reading: 89, parts: 4 }.written_out(evening)
    == "89 − 60 = 29, and 60 + 4 × 29 = 176. The nearest bar is 177, or 3 minutes."
  expect Clue { reading: 99, parts: 3, neighbor: Neighbor { heavy: 204, parts: 9 } }.written_out(
    evening
  )
    == "(204 − 60) ÷ 9 = 16, then 99 − 60 − 16 = 23, and 60 + 3 × 23 = 129. "
      + "The nearest bar is 129, or 8 minutes."
  expect Neighbor { heavy: 204, parts: 7 }.written_out(evening) == "(204 − 60) ÷ 7 is about 21"
}
