// What the tests of several modules share.
import ./geometry { Rect }
import ./house { House }

pub const cottage = House {
  body: Rect(94, 0, 820, 132),
  wing: Rect(94, 0, 256, 226),
  door: Rect(664, 50, 712, 132),
  decks: [Rect(256, 132, 820, 346)],
  railings: [Rect(256, 338, 600, 346)],
  steps: Rect(600, 346, 684, 394),
}
