// Invents one evening's puzzle from a seed, and decides whether it's fair.
import ./arrows { Arrow }
import ./contours { Ring }
import ./cooling { Spill, Weather }
import ./crickets { Cricket }
import ./dice
import ./evening { draft_evening }
import ./geometry { Point }
import ./grade { Grade }
import ./house { House }
import ./household { Household }
import ./legs { legs_of }
import ./markers { markers_at }
import ./plot { choose_plot }
import ./route
import ./siting
import ./stars { Star }
import ./tangles
import ./things { Thing }
import ./trip { Stop }

pub data Puzzle {
  seed: u32,
  grade: Grade,
  household: Household,
  weather: Weather,
  house: House,
  things: List<Thing>,
  // In the order that they happened.
  stops: List<Stop>,
  path: List<Point>,
  // One on each leg of the path.
  arrowheads: List<Arrow>,
  rings: List<Ring>,
  // For each stop, its star witness if the spill is empty.
  stars: List<Star?>,
  // One for each spill, in the order of the stops, and then the bystanders.
  crickets: List<Cricket>,
}

pub fn Puzzle.spills(self) -> List<Spill> { trip.spills(@stops) }
fn Puzzle.places(self) -> List<Point> { trip.places(@stops) }

// The rate in the middle of spill k, whether or not a cricket is there.
pub fn Puzzle.middle_rate(self, k: Size) -> Int {
  @weather.chirps_at(@spills(), @stops[k].spill.at)
}

// Each spill has a cricket in it or a star witness, and every cricket's rate is the model's for the
// place it sits.
spec fn Puzzle.has_honest_crickets(self) -> Bool {
  @crickets.size >= @stops.size
    and @stars.size == @stops.size
    and (every k in 0..@stops.size { @crickets[k].at == (@stars[k]?.at else @stops[k].spill.at) })
    and every cricket in @crickets { cricket.rate == @weather.chirps_at(@spills(), cricket.at) }
}

spec fn Puzzle.has_plain_owners(self) -> Bool {
  every stop in @stops {
    siting.has_plain_owner(stop.spill.at, stop.kind, @house, @things)
  }
}

// The chart's bar for the age of spill k.
spec fn Puzzle.bar(self, k: Int) -> Int { @weather.chirps_after(@stops[k].spill.age) }

spec fn Puzzle.has_true_heavy_numbers(self) -> Bool {
  every k in 0..@stops.size {
    if @stars[k] is none { @crickets[k].rate == @bar(k) }
  }
}

// A spill is ranked by its bar, which is its heavy number or what its star witness works back to.
spec fn Puzzle.ranks_in_order(self) -> Bool {
  every later in 0..@stops.size {
    every earlier in 0..later { @bar(earlier) + 4 <= @bar(later) }
  }
}

// Drafts puzzles until one is fair. Some rules hold by the way that a part is built, which returns
// none if it finds no room, and the loop checks the rest. The checks come between the steps, so
// that a bad draft is dropped before the slow ones. Moving a check past a step that draws from
// `rng` changes which page a case gets.
pub fn invent(seed: u32, grade: Grade) -> Puzzle {
  claim things.has_the_usual_suspects(result.things)
  claim 6 <= result.stops.size <= 8
  claim trip.keep_time(result.stops)
  claim contours.tell_patches_apart(result.rings, result.spills())
  claim result.has_plain_owners()
  claim result.has_honest_crickets()
  claim stars.all_tell_the_truth(result.stars, result.weather, result.spills())
  claim stars.follow_the_syllabus(result.stars, grade)
  claim grade == :fourth or stars.defeat_sorting(result.stars, result.weather, result.spills())
  claim result.has_true_heavy_numbers()
  claim result.ranks_in_order()
  claim route.takes_in(result.path, result.places(), markers_at(result.places()))
  claim route.never_touches(result.path, result.house.barriers())
  claim tangles.keep_apart(legs_of(result.path, result.places()))

  var rng = dice.for_page(seed, grade, :evening)

  // The plot is kept from draft to draft, or most pages would get the one that's easiest to fit.
  plot = choose_plot(edit rng)
  loop {
    evening = draft_evening(edit rng, plot) else continue
    (weather, spills) = (evening.weather, evening.spills())
    witnesses = evening.propose_witnesses(edit rng, grade)
    if not stars.are_fair(witnesses, grade, weather, spills) { continue }

    path = evening.find_route() else continue
    legs = legs_of(path, evening.places())
    if tangles.is_knotted(legs, evening.house.steps) or tangles.is_tangled(legs) { continue }
    arrowheads = evening.place_arrowheads(legs) else continue

    rings = contours.trace(weather, spills)
    bystanders = evening.seat_bystanders(edit rng, rings, witnesses)
    puzzle = Puzzle {
      seed,
      grade,
      household: evening.household,
      weather,
      house: evening.house,
      things: evening.things,
      stops: evening.stops,
      path,
      arrowheads,
      rings,
      stars: witnesses,
      crickets: crickets.listen(weather, spills, witnesses, bystanders),
    }

    if not (puzzle.tells_spills_apart() and puzzle.avoids_barriers()) { continue }
    proof bars_give_the_order(puzzle)
    return puzzle
  }
}

proof fn bars_give_the_order(puzzle: Puzzle) {
  require puzzle.weather.are_distinct(puzzle.spills())
  claim puzzle.ranks_in_order()

  spec spills = puzzle.spills()

  // An earlier spill has cooled for longer.
  prove every later in 0..puzzle.stops.size {
    every earlier in 0..later { puzzle.bar(earlier) + 4 <= puzzle.bar(later) }
  } by {
    // The longer a spill has cooled, the lower its bar.
    cooling.older_is_drowsier(puzzle.weather, spills[earlier].age, spills[later].age)
  }
}

// Each spill can be picked out on the map, and a heavy number gives its place in the order.
fn Puzzle.tells_spills_apart(self) -> Bool {
  claim if result {
    @weather.are_distinct(@spills()) and @has_true_heavy_numbers()
  }

  claim if result { contours.tell_patches_apart(@rings, @spills()) }

  @weather.are_distinct(@spills())
    and (every k in 0..@stops.size {
      @stars[k] is not none or @crickets[k].rate == @weather.chirps_after(@stops[k].spill.age)
    })
    and contours.show_each_spill(@rings, @spills())
}

// The route was found with the barriers in mind, but nothing is proved of that search.
fn Puzzle.avoids_barriers(self) -> Bool { route.is_clear(@path, @house.barriers()) }
