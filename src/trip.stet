// Decides what befell Father: where he spilled the soup, in what order, and when.
import random { Rng }
import ./cooling { Spill, Weather }
import ./crickets { has_room_for_cricket }
import ./geometry { Point, Rect }
import ./house { House }
import ./markers { has_room_for_marker }
import ./plot { Plot }
import ./things { Kind, Thing }
import ./timetable { Timetable }
import ./tracks

// One spill, and the thing that caused it.
pub data Stop { kind: Kind, spill: Spill }

// A place for a spill that has no time yet.
data Site { kind: Kind, at: Point }

// The farthest that a spill lands from the thing that caused it.
const splash = 34

pub fn spills(stops: [Stop]) -> List<Spill> { stops.map(stop => stop.spill) }
pub fn places(stops: [Stop]) -> List<Point> { stops.map(stop => stop.spill.at) }

// The latest spill is one to three minutes old, each is two to four minutes after the one before,
// and the chart has a bar for every one.
pub spec fn keep_time(stops: [Stop]) -> Bool {
  stops.size > 0
    and 1 <= stops[stops.size - 1].spill.age <= 3
    and (every k in 1..stops.size { 2 <= stops[k - 1].spill.age - stops[k].spill.age <= 4 })
    and every stop in stops { 1 <= stop.spill.age <= 18 }
}

// Returns the stops in the order that they happened, or none if this yard has no room for them.
pub fn plan(
  edit rng: Rng,
  plot: Plot,
  weather: Weather,
  house: House,
  things: [Thing],
) -> List<Stop>? {
  claim if result is some(stops) { 6 <= stops.size <= 8 and keep_time(stops) }
  claim if result is some(stops) {
    every stop in stops { has_plain_owner(stop.spill.at, stop.kind, house, things) }
  }

  var sites = List<Site>()
  for kind in [:door, plot.revisited, plot.revisited, plot.ending] {
    sites.push(try find_site(edit rng, kind, weather, house, things, sites))
  }

  // The skate and the dog often get the first chance, since they're the best qualified.
  var others = things.map(thing => thing.kind)
  others.retain(kind => not sites.any(site => site.kind == kind))
  rng.shuffle(edit others)
  if rng.chance(0.6) { others.sort_by(kind => kind is not :skate | :dog) }
  count = plot.timetable.ages.size
  for kind in others {
    invariant every site in sites { has_plain_owner(site.at, site.kind, house, things) }

    if sites.size == count { break }
    if find_site(edit rng, kind, weather, house, things, sites) is some(site) { sites.push(site) }
  }

  if sites.size < count or sites.count(site => house.is_on_porch(site.at)) < 3 { return none }
  sites.swap(3, count - 1)
  put_in_order(edit rng, edit sites, house)
  put_on_the_clock(sites, plot.timetable)
}

fn find_site(
  edit rng: Rng,
  kind: Kind,
  weather: Weather,
  house: House,
  things: [Thing],
  taken: [Site],
) -> Site? {
  claim if result is some(site) { has_plain_owner(site.at, site.kind, house, things) }

  thing = try things.first_where(thing => thing.kind == kind)
  for _ in 0..120 {
    at = thing.footprint().grown(splash).random_point(edit rng)
    if taken.all(site => weather.are_apart(site.at, at))
        and has_room_for_cricket(at, house, things)
        and has_room_for_marker(at, house)
        and plainly_belongs(at, thing, house, things) {
      return Site { kind, at }
    }
  }

  none
}

// The spill is more than twice as near to some ink of a thing of this kind as it is to any part of
// another thing, or of the steps.
pub spec fn has_plain_owner(at: Point, kind: Kind, house: House, things: [Thing]) -> Bool {
  any thing in things {
    thing.kind == kind and any ink in thing.inked_points() {
      house.steps.is_twice_as_far(at, ink) and every other in things {
        other.kind == kind or other.footprint().is_twice_as_far(at, ink)
      }
    }
  }
}

// A spill is on the same side of the railing as its thing, and every other landmark is at least
// twice as far from it, whether the reader measures to its thing's footprint or to the ink.
fn plainly_belongs(at: Point, thing: Thing, house: House, things: [Thing]) -> Bool {
  claim if result and things.has(thing) { has_plain_owner(at, thing.kind, house, things) }

  distance = thing.footprint().gap(at.rect())
  inked = thing.inked_points()
  ink = inked.min_by(point => point.distance(at)) else panic("every kind has tips")
  distance <= splash
    and house.is_on_porch(at) == (thing.kind == :door or house.is_on_porch(thing.at))
    and is_no_rival(house.steps, at, distance, ink)
    and things.all(
      other => other.kind == thing.kind or is_no_rival(other.footprint(), at, distance, ink)
    )
}

// The spill is `distance` from its own thing's footprint, and `ink` is on that thing.
fn is_no_rival(landmark: Rect, at: Point, distance: Int, ink: Point) -> Bool {
  landmark.gap(at.rect()) >= 2 * distance + 10 and landmark.is_well_beyond(at, ink)
}

// Shuffles all but the first and last, until something happens between the two visits to one thing,
// and the steps have a track for each time that he takes them.
fn put_in_order(edit rng: Rng, edit sites: [Site], house: House) {
  claim every site in sites { (old sites).has(site) }

  last = sites.size - 1
  loop {
    rng.shuffle(edit sites[1..last])
    if tracks.needed(house, sites.map(site => site.at)).size > tracks.max_count { continue }
    if every i in 0..last { sites[i].kind != sites[i + 1].kind } { return }
  }
}

fn put_on_the_clock(sites: [Site], timetable: Timetable) -> List<Stop> {
  require sites.size == timetable.ages.size
  claim never panics
  claim result.size == sites.size and keep_time(result)
  claim every k in 0..result.size { result[k].spill.age == timetable.ages[k] }
  claim every stop in result { sites.has(Site { kind: stop.kind, at: stop.spill.at }) }

  List.filled_by(sites.size, k => Stop {
    kind: sites[k].kind,
    spill: Spill { at: sites[k].at, age: timetable.ages[k] },
  })
}
