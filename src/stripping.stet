// Gives the other bars the plates that a lifter leaves behind, when she's moved or absent.
//
// Those that are on her old bar stay in its kit until a load would come closer for them, so that
// it's never stripped for nothing.
import ./changes { at_every_bar, is_reloaded }
import ./floor { is_within }
import ./loads { keeps_loads }
import ./plates
import ./station { Source, Station, WorkSet, can_be_lifted }
import ./sums { Sums }
import ./units { Grams }

// Hands on the plates that were left behind, and any spare ones, until no load would come closer.
// `before` is the plan that the coach last saw.
pub fn hand_on_left_plates(edit stations: List<Station>, before: [Station], stock: [Grams]) {
  proved require is_within(stations, stock)
  claim is_within(stations, stock) and at_every_bar(stations, old stations, is_reloaded)

  loop {
    invariant is_within(stations, stock) and at_every_bar(stations, old stations, is_reloaded)

    were = copy stations
    for at in 0..stations.size {
      invariant is_within(stations, stock) and at_every_bar(stations, old stations, is_reloaded)

      sets = stations[at].sets_to_come()
      if not free_plates_for(edit stations, at, sets, stock) { continue }
      spare = floor.spare_plates(stations, stock)
      stations[at].reload_if_closer(spare)
    }

    // A bar may have found better plates than the first that it took.
    for at in 0..stations.size {
      invariant is_within(stations, stock) and at_every_bar(stations, old stations, is_reloaded)

      stations[at].free_unneeded_plates(kept: before[at].kit)
    }

    stations = floor.top_up_from_rack(stations, stock)
    if stations == were { break }
  }

  settle_strips(edit stations, before, stock)
}

// Call it once each plate has found its bar. It keeps only the strips since `before` that someone
// still needs, and tells her card where those plates come from.
pub fn settle_strips(edit stations: List<Station>, before: [Station], stock: [Grams]) {
  proved require is_within(stations, stock)
  claim is_within(stations, stock) and at_every_bar(stations, old stations, is_reloaded)

  cancel_needless_strips(edit stations, before, stock)
  note_sources(edit stations, before)
}

// Makes the plates that were left behind spare, and returns true, if they'd bring one of these sets
// closer at the bar `to`. It strips no bar whose plates those sets can do without.
pub fn free_plates_for(
  edit stations: List<Station>,
  to: Size,
  sets: [WorkSet],
  stock: [Grams],
) -> Bool {
  require to < stations.size
  claim if is_within(old stations, stock) { is_within(stations, stock) }
  claim at_every_bar(stations, old stations, is_reloaded)

  left = bars_left(stations, to)
  if left.is_empty() { return false }
  closest = best_reach(stations, to, sets, stock)
  if closest <= reach(stations, to, sets, stock) { return false }

  var stripped = copy left
  for bar in left {
    fewer = stripped.filter(other => other != bar)
    if reach(released(stations, left, fewer), to, sets, stock) == closest { stripped = fewer }
  }

  freed = released(stations, left, stripped)
  if not floor.plates_fit(freed, stock) { return false }
  stations = freed
  true
}

// The positions of the bars that someone has left, apart from `to`.
fn bars_left(stations: [Station], to: Size) -> List<Size> {
  List.filled_by(stations.size, at => Size(at)).filter(at => at != to and stations[at].was_left)
}

// The bars at `left` give up the plates that they don't need, and those at `stripped` come off.
fn released(stations: [Station], left: [Size], stripped: [Size]) -> List<Station> {
  claim at_every_bar(result, stations, is_reloaded)

  var all = copy stations
  for at, edit station in all {
    if stripped.has(at) { station.strip() } else if left.has(at) { station.free_unneeded_plates() }
  }

  all
}

// All that would go on one end of that bar for these sets, from the plates that are free for it.
fn reach(stations: [Station], at: Size, sets: [WorkSet], stock: [Grams]) -> Int {
  station = stations[at]
  limits = sets.filter_map(set => Size.of((set.target - station.bar).floor_div(2)))
  highest = limits.max() else return 0
  if station.is_gone { return 0 }
  sums = Sums(floor.free_for(stations, at, stock), highest)
  limits.sum(limit => sums.at_most(limit))
}

// The same, with all the plates that were left behind.
pub fn best_reach(stations: [Station], at: Size, sets: [WorkSet], stock: [Grams]) -> Int {
  left = bars_left(stations, at)
  reach(released(stations, left, left), at, sets, stock)
}

// One strip or trade can make an earlier one needless, so each is tried again without.
fn cancel_needless_strips(edit stations: List<Station>, before: [Station], stock: [Grams]) {
  claim if is_within(old stations, stock) { is_within(stations, stock) }
  claim at_every_bar(stations, old stations, is_reloaded)

  for bar, was in before {
    if stations[bar].strips == was.strips { continue }
    kept = unstripped(stations, before, bar, stock)
    if not floor.plates_fit(kept, stock) { continue }
    replanned = floor.top_up_from_rack(kept, stock)
    if all_loads_are_kept(replanned, stations) { stations = replanned }
  }
}

// That bar has what was on it `before`, and those that have gained its plates since give them back.
fn unstripped(stations: [Station], before: [Station], bar: Size, stock: [Grams]) -> List<Station> {
  claim result.size == stations.size and every at, station in result {
    identical(station, Station { ..stations[at], kit: station.kit, strips: station.strips })
  }

  held = plates.in_both(before[bar].on_bar(), before[bar].kit)
  var all = copy stations, owed = plates.without(held, floor.free_for(stations, bar, stock))
  for at, edit station in all {
    if at == bar {
      station.strips = before[bar].strips
      station.kit = plates.enough_for_either(station.kit, held)
    } else {
      returned = plates.in_both(owed, plates.without(station.kit, before[at].kit))
      station.kit = plates.without(station.kit, returned)
      owed = plates.without(owed, returned)
    }
  }

  all
}

fn all_loads_are_kept(now: [Station], before: [Station]) -> Bool {
  proved require every station in now {
    every turn in station.queue { can_be_lifted(turn, station, station.kit) }
  }

  claim if result {
    every at, station in now { keeps_loads(station, before[at], apart_from: none) }
  }

  for at, station in now {
    if station != before[at] and not loads.are_kept(station, before[at]) { return false }
  }

  true
}

// Tells each bar which of its new plates were on one that has been stripped since `before`.
fn note_sources(edit stations: List<Station>, before: [Station]) {
  claim stations.size == (old stations).size and every at, station in stations {
    identical(station, Station { ..(old stations)[at], sources: station.sources })
  }

  var gained = List.filled_by(before.size, at => plates.without(stations[at].kit, before[at].kit))
  for bar, was in before {
    if stations[bar].strips == was.strips { continue }
    var given_up = plates.without(was.on_bar(), stations[bar].kit)
    for at, edit station in stations {
      taken = plates.in_both(gained[at], given_up)
      if taken.is_empty() { continue }
      station.sources.push(Source { after: station.done.size, bar, plates: taken })
      gained[at] = plates.without(gained[at], taken)
      given_up = plates.without(given_up, taken)
    }
  }
}
