// Whose porch it is, what was in the pot, and when the crickets were counted.
import random { Rng }
import ./dice { pick }

// `counted` is in minutes past seven in the evening.
pub data Household { family: Str, soup: Str, counted: Int }

pub const families = [
  "Henderson", "Pruitt", "Lindqvist", "Abernathy", "Kowalski", "Okafor", "Dunphy", "Yamada",
  "Gundersen", "Whitlock", "Ferraro", "Ostrander", "Delgado", "Bixby", "Novak", "Tibbets",
]

pub const soups = [
  "split pea", "cream of mushroom", "navy bean", "tomato", "oxtail", "chicken noodle",
  "cream of celery", "beef barley", "alphabet", "lentil", "turkey rice", "mock turtle",
]

pub fn choose(edit rng: Rng) -> Household {
  Household {
    family: pick(edit rng, families),
    soup: pick(edit rng, soups),
    counted: rng.between(20, 100),
  }
}

// The time on the kitchen clock, this many minutes before the count.
pub fn Household.clock(self, minutes_before: Int) -> Text {
  minutes = @counted - minutes_before
  "{7 + minutes / 60}:{(minutes % 60).zero_pad(2)}"
}

expect Household { family: "Bixby", soup: "lentil", counted: 65 }.clock(0) == "8:05"
expect Household { family: "Bixby", soup: "lentil", counted: 65 }.clock(6) == "7:59"
