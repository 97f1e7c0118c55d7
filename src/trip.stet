// Fits the plot to a porch: which things Father spilled the soup at, and in what order.
import random { Rng }
import ./cooling { Spill, Weather }
import ./geometry { Point }
import ./house { House }
import ./plot { Plot }
import ./siting { Site, find_site, has_plain_owner }
import ./things { Kind, Thing }
import ./timetable { Timetable }
import ./tracks

// One spill, and the thing that caused it.
pub data Stop { kind: Kind, spill: Spill }

pub fn spills(stops: [Stop]) -> List<Spill> { stops.map(stop => stop.spill) }
pub fn places(stops: [Stop]) -> List<Point> { stops.map(stop => stop.spill.at) }

// The latest spill is one to three minutes old, each is two to four minutes after the one before,
// and the chart has a bar for every one.
pub spec fn keep_time(stops: [Stop]) -> Bool {
  stops.size > 0
    and 1 <= stops[stops.size - 1].spill.age <= 3
    and (every k in 1..stops.size { 2 <= stops[k - 1].spill.age - stops[k].spill.age <= 4 })
    and every stop in stops { 1 <= stop.spill.age <= 18 }
}

// Returns the stops in the order that they happened, or none if this yard has no room for them.
pub fn plan(
  edit rng: Rng,
  plot: Plot,
  weather: Weather,
  house: House,
  things: [Thing],
) -> List<Stop>? {
  claim if result is some(stops) { 6 <= stops.size <= 8 and keep_time(stops) }
  claim if result is some(stops) {
    every stop in stops { has_plain_owner(stop.spill.at, stop.kind, house, things) }
  }

  // The plot's own stops are sited first, before the others use up the room.
  var sites = List<Site>()
  for kind in [:door, plot.revisited, plot.revisited, plot.ending] {
    sites.push(try find_site(edit rng, kind, weather, house, things, sites))
  }

  ending_index = sites.size - 1

  // The skate and the dog often get the first chance, since they're the best qualified.
  var others = things.map(thing => thing.kind)
  others.retain(kind => not sites.any(site => site.kind == kind))
  rng.shuffle(edit others)
  if rng.chance(0.6) { others.sort_by(kind => kind is not :skate | :dog) }
  count = plot.timetable.ages.size
  for kind in others {
    invariant every site in sites { has_plain_owner(site.at, site.kind, house, things) }

    if sites.size == count { break }
    if find_site(edit rng, kind, weather, house, things, sites) is some(site) { sites.push(site) }
  }

  if sites.size < count or sites.count(site => house.is_on_porch(site.at)) < 3 { return none }

  // The door is already first. The ending goes last, and the stops between them are shuffled.
  sites.swap(ending_index, count - 1)
  put_in_order(edit rng, edit sites, house)
  put_on_the_clock(sites, plot.timetable)
}

// Shuffles all but the first and last, until something happens between the two visits to one thing,
// and the steps have a track for each time that he takes them.
fn put_in_order(edit rng: Rng, edit sites: [Site], house: House) {
  claim every site in sites { (old sites).has(site) }

  last = sites.size - 1
  loop {
    rng.shuffle(edit sites[1..last])
    if tracks.needed(house, sites.map(site => site.at)).size > tracks.max_count { continue }
    if every i in 0..last { sites[i].kind != sites[i + 1].kind } { return }
  }
}

fn put_on_the_clock(sites: [Site], timetable: Timetable) -> List<Stop> {
  require sites.size == timetable.ages.size
  claim never panics
  claim result.size == sites.size and keep_time(result)
  claim every k in 0..result.size { result[k].spill.age == timetable.ages[k] }
  claim every stop in result { sites.has(Site { kind: stop.kind, at: stop.spill.at }) }

  List.filled_by(sites.size, k => Stop {
    kind: sites[k].kind,
    spill: Spill { at: sites[k].at, age: timetable.ages[k] },
  })
}
