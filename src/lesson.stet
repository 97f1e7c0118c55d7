// Writes the exercises and their answers from what really happened.
import random { Rng }
import ./dice { pick }
import ./markers { stop_letter }
import ./mishaps
import ./puzzle { Puzzle }
import ./things { Kind }
import ./tracks
import ./trip { Stop }

pub data Exercise { question: Text, answer: Text }

pub const blanks_per_row = 4

// The first exercise always asks for the order of events.
pub fn exercises(puzzle: Puzzle) -> List<Exercise> {
  var rng = dice.for_page(puzzle.seed, puzzle.grade, :lesson)
  (question, answer) = pick(edit rng, mishaps.discussions)
  var opening: List<Exercise> = [whole_route(edit rng, puzzle), why_twice(edit rng, puzzle)]
  if puzzle.grade != :fourth { opening.push(missing_rates(puzzle)) }
  opening.push(if rng.chance(0.5) { what_time(edit rng, puzzle) } else { how_long(puzzle) })
  closing: List<Exercise> = [
    if rng.chance(0.5) { use_of_steps(puzzle) } else { whereabouts(puzzle) },
    Exercise { question: "For discussion: {question}", answer },
  ]

  // This one is written last, so that it can avoid what the others give away.
  yes_or_no = if rng.chance(0.5) {
    blame(edit rng, puzzle, opening + closing)
  } else {
    testimony(edit rng, puzzle)
  }

  opening + [yes_or_no] + closing
}

// Returns the positions of the two stops that are at the same thing.
fn repeated_visit(stops: [Stop]) -> (Int, Int) {
  for second, stop in stops {
    if stops[..second].find_where(other => other.kind == stop.kind) is some(first) {
      return (first, second)
    }
  }

  panic("every trip visits one thing twice")
}

// The stops after the door that can be named by their thing alone.
fn single_visits(stops: [Stop]) -> List<Stop> {
  stops[1..].filter(stop => stops.count(other => other.kind == stop.kind) == 1)
}

fn time_of(stop: Stop, puzzle: Puzzle) -> Text { puzzle.household.clock(stop.spill.age) }

fn whole_route(edit rng: Rng, puzzle: Puzzle) -> Exercise {
  stops = puzzle.stops
  (_, again) = repeated_visit(stops)
  var story = List<Text>()
  for index, stop in stops {
    event: Text = if index == stops.size - 1 {
      mishaps.ending(stop.kind)
    } else if index == again {
      "the {stop.kind.label} was ready for him again."
    } else {
      pick(edit rng, mishaps.encounters(stop.kind))
    }

    story.push("At {time_of(stop, puzzle)} {event}")
  }

  Exercise {
    question: "Find the rate in the middle of each spill, and rank the spills, drowsiest first. "
      + "Then pencil in Father’s route. Remember that Father cannot pass through a wall or a railing.",
    answer: "{filled_blanks(puzzle)}\n{story.join(" ")}",
  }
}

// Each blank's letter, object and rate in the middle, in the same rows as the blanks.
fn filled_blanks(puzzle: Puzzle) -> Text {
  var entries = List<Text>()
  for index, stop in puzzle.stops {
    entries.push("{stop_letter(index)}. {stop.kind.label}, {puzzle.middle_rate(index)}")
  }

  entries.chunks(blanks_per_row).map(row => row.join("; ")).join(";\n") + "."
}

fn why_twice(edit rng: Rng, puzzle: Puzzle) -> Exercise {
  (_, again) = repeated_visit(puzzle.stops)
  Exercise {
    question: "Why did Father visit the {puzzle.stops[again].kind.label} twice? (Hint: where had he just been?)",
    answer: "The first time, {pick(edit rng, mishaps.first_excuses)}. "
      + "The second time, he was {mishaps.aftermath(puzzle.stops[again - 1].kind)}.",
  }
}

fn missing_rates(puzzle: Puzzle) -> Exercise {
  workings = puzzle.stars.filter_map(star => star).map(star => {
    k = star.own.spill
    clue = star.clue(puzzle.weather, puzzle.spills())
    "{stop_letter(k)}. {puzzle.stops[k].kind.label}: {clue.written_out(puzzle.weather)}"
  })

  Exercise {
    question: "The crickets have left {workings.size} of the spills. Work out the missing rates, which "
      + "you need for exercise 1. Do not blame the crickets.",
    answer: workings.join("\n"),
  }
}

fn what_time(edit rng: Rng, puzzle: Puzzle) -> Exercise {
  stop = pick(edit rng, single_visits(puzzle.stops))
  Exercise {
    question: "The neighbors heard a word when Father reached the {stop.kind.label}. Use the chart "
      + "to find the time. Do not write the word.",
    answer: "{time_of(stop, puzzle)} p.m., or {stop.spill.age.with_noun("minute", "minutes")} before the count.",
  }
}

fn how_long(puzzle: Puzzle) -> Exercise {
  (first, second) = repeated_visit(puzzle.stops)
  minutes = puzzle.stops[first].spill.age - puzzle.stops[second].spill.age
  Exercise {
    question: "Use the chart to find how long Father can remember where the "
      + "{puzzle.stops[first].kind.label} is.",
    answer: "Less than {minutes} minutes, the time between his visits.",
  }
}

fn blame(edit rng: Rng, puzzle: Puzzle, others: [Exercise]) -> Exercise {
  visited = puzzle.stops.map(stop => stop.kind)
  guilty = single_visits(puzzle.stops).map(stop => stop.kind)
  innocent = puzzle.things.map(thing => thing.kind).filter(kind => not visited.has(kind))
  is_just = rng.chance(0.4)
  suspects = if is_just { guilty } else { innocent }
  accused = pick(
    edit rng,
    suspects.filter(kind => not others.any(other => other.question.contains(kind.label))),
  )

  Exercise {
    question: "Father blames the {accused.label}. Do the crickets place a spill there?",
    answer: if is_just {
      "Yes. But who left it there? (Father.)"
    } else {
      "No. Father owes the {accused.label} an apology."
    },
  }
}

fn testimony(edit rng: Rng, puzzle: Puzzle) -> Exercise {
  pair = rng.sample(single_visits(puzzle.stops), 2)
  lead = pair[0].spill.age - pair[1].spill.age
  Exercise {
    question: "Father states that he “inspected” the {pair[0].kind.label} before the "
      + "{pair[1].kind.label}. Is the order, at least, correct?",
    answer: if lead > 0 {
      "Yes, by {lead} minutes. The verb is not."
    } else {
      "No. It was {-lead} minutes after. Father has had a long evening."
    },
  }
}

fn use_of_steps(puzzle: Puzzle) -> Exercise {
  count = tracks.needed(puzzle.house, trip.places(puzzle.stops)).size
  Exercise {
    question: "How many times did Father go up or down the steps? Count all methods.",
    answer: "{count.with_noun("time", "times")}. "
      + if count == 1 {
        "He did not touch them."
      } else {
        "He was facing the right way for one of them."
      },
  }
}

fn whereabouts(puzzle: Puzzle) -> Exercise {
  last = puzzle.stops[puzzle.stops.size - 1]
  verb = if puzzle.stars[puzzle.stops.size - 1] is none { "is" } else { "would be" }
  Exercise {
    question: "Father is wanted on the telephone. Where should we look for him?",
    answer: "Try the {last.kind.label}, where the cricket {verb} shrillest. Take a message.",
  }
}
