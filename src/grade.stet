// How hard a page is: how many spills are empty, and whether the pupil has a share to subtract.
pub table Grade | number: Int | fewest_empty: Int | most_empty: Int | has_subtraction: Bool {
  fourth        | 4           | 0                 | 0               | false
  fifth         | 5           | 2                 | 3               | false
  sixth         | 6           | 3                 | 4               | true
}
