expect width("Soup", 1000) == 556 + 500 + 500 + 500
expect wrap("", 10, 100).is_empty()
expect wrap("on the rake again", 10, 45) == ["on the rake", "again"]

table Word | text: Str {
  short    | "a"
  middle   | "Father’s"
  long     | "hydrangea"
}

test "wrapping keeps every word in order, and fills no line past the measure" (words: List<Word>) {
  text = words.map(word => word.text).join(" ")
  lines = wrap(text, 16, 120)
  expect lines.join(" ") == text
  expect lines.all(each_line => 0 < width(each_line, 16) <= 120)
}

test "heavy type keeps its width on a machine that lacks its font" {
  title = line("Figure 9. The Porch.", Point(0, 0), Style { face: :heading, size: 17 })
  expect title.xml().contains("textLength=\"164\"")
  rate = line("104", Point(0, 0), Style { face: :bold, size: 20 })
  expect rate.xml().contains("textLength=\"30\"")
}
