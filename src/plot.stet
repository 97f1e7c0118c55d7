// The fixed points of the story, which are chosen before there's a porch to fit them on.
import random { Rng }
import ./dice { pick }
import ./things { Kind }
import ./timetable { Timetable }

pub data Plot { revisited: Kind, ending: Kind, has_side_steps: Bool, timetable: Timetable }

// Only a long thing has room for a patch at each end. It's usually the rake.
const worth_revisiting: List<Kind> = [:rake, :rake, :rake, :hammock, :hose]

pub const final_resting_places: List<Kind> = [
  :hydrangea,
  :hydrangea,
  :hammock,
  :pool,
  :wheelbarrow,
  :swing,
]

pub fn choose_plot(edit rng: Rng) -> Plot {
  revisited = pick(edit rng, worth_revisiting)
  ending = pick(edit rng, final_resting_places.filter(kind => kind != revisited))
  has_side_steps = rng.chance(0.2)
  Plot { revisited, ending, has_side_steps, timetable: timetable.choose(edit rng) }
}
