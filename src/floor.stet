// The plan for all of a session's bars together.
import ./changes {
  at_every_bar, has_same_work_and_records, is_reloaded, only_bar_changed,
  only_kit_and_queue_changed,
}
import ./loads
import ./plates { Pile, is_part_of, one_end }
import ./seating
import ./sharing { Demand }
import ./station { Station, WorkSet, copies, has_turns_for, is_named, serves }
import ./units { Grams }

pub spec fn kits_fit(stations: [Station], stock: [Grams]) -> Bool {
  every plate: Grams {
    stations.sum(station => station.kit.count_of(plate)) <= stock.count_of(plate)
  }
}

// No plate is in one bar's kit while it's on another bar. If the records put more of a plate on
// the bars than there are, as they may after a correction, no bar gets one that it doesn't hold.
pub spec fn nothing_is_lent(stations: [Station], stock: [Grams]) -> Bool {
  every plate: Grams {
    stations.sum(station => station.ties_up(plate))
      <= max(stock.count_of(plate), stations.sum(station => station.holds(plate)))
  }
}

pub spec fn is_within(stations: [Station], stock: [Grams]) -> Bool {
  kits_fit(stations, stock) and nothing_is_lent(stations, stock)
}

pub spec fn owns_what_is_loaded(stations: [Station], stock: [Grams]) -> Bool {
  every plate: Grams {
    stations.sum(station => station.holds(plate)) <= stock.count_of(plate)
  }
}

// The stack needs only the bar's own kit, and plates that no other bar has in its kit or on it.
pub spec fn is_free_for(
  stack: [Grams],
  station: Station,
  stations: [Station],
  stock: [Grams],
) -> Bool {
  every plate: Grams {
    stack.count_of(plate) <= max(
      station.kit.count_of(plate),
      stock.count_of(plate) - stations.sum(other => other.ties_up(plate)) + station.ties_up(plate),
    )
  }
}

// No stack that's free for this bar would bring one of its turns closer to the target.
pub spec fn wastes_nothing(station: Station, stations: [Station], stock: [Grams]) -> Bool {
  every turn in station.queue {
    every other: Pile {
      if turn.stack is some(stack)
          and is_free_for(other, station, stations, stock)
          and station.bar + 2 * one_end(other) <= turn.set.target {
        one_end(other) <= one_end(stack)
      }
    }
  }
}

// No bar has lost a plate from its kit.
pub spec fn kits_are_kept(now: [Station], before: [Station]) -> Bool {
  now.size == before.size and every at, station in now { is_part_of(before[at].kit, station.kit) }
}

// What's on the bar is in its kit, unless the stock ran out first.
spec fn keeps_its_plates(station: Station, stations: [Station], stock: [Grams]) -> Bool {
  every plate: Grams {
    station.holds(plate) <= station.kit.count_of(plate)
      or stations.sum(other => other.kit.count_of(plate)) >= stock.count_of(plate)
  }
}

pub proof fn stacks_are_tied_up(stacks: [Pile], stations: [Station], plate: Grams) {
  require stacks.size == stations.size
  require every at, stack in stacks { stack.count_of(plate) <= stations[at].ties_up(plate) }
  claim stacks.sum(stack => stack.count_of(plate))
    <= stations.sum(station => station.ties_up(plate))

  last = stacks.size - 1
  if last >= 0 { stacks_are_tied_up(stacks[..last], stations[..last], plate) }
}

pub proof fn stacks_within_kits(stacks: [Pile], stations: [Station], plate: Grams) {
  require stacks.size == stations.size
  require every at, stack in stacks { stack.count_of(plate) <= stations[at].kit.count_of(plate) }
  claim stacks.sum(stack => stack.count_of(plate))
    <= stations.sum(station => station.kit.count_of(plate))

  last = stacks.size - 1
  if last >= 0 { stacks_within_kits(stacks[..last], stations[..last], plate) }
}

// Whether the plates fit depends only on the kits, the records and the strips.
pub proof fn same_plates_fit(now: [Station], before: [Station], stock: [Grams]) {
  require now.size == before.size
  require every at, station in now {
    station.kit == before[at].kit
      and station.done == before[at].done
      and station.strips == before[at].strips
  }

  claim if kits_fit(before, stock) { kits_fit(now, stock) }
  claim if nothing_is_lent(before, stock) { nothing_is_lent(now, stock) }

  prove every plate: Grams {
    now.sum(station => station.holds(plate)) == before.sum(station => station.holds(plate))
  }
}

// A set that's lifted comes from its bar's kit, so it ties up no more than was.
pub proof fn loading_a_bar_fits(now: [Station], before: [Station], stock: [Grams]) {
  require now.size == before.size, is_within(before, stock), owns_what_is_loaded(before, stock)
  require every at, station in now {
    station.kit == before[at].kit
      and every plate: Grams { station.ties_up(plate) <= before[at].ties_up(plate) }
  }

  claim is_within(now, stock)
}

// Plans a session that hasn't begun.
pub fn start(sets: [WorkSet], bars: [Grams], bar_count: Int, stock: [Grams]) -> List<Station> {
  claim is_within(result, stock)
  claim every station in result {
    serves(station, sets) and station.done.is_empty() and not station.is_gone
  }

  claim every station in result { wastes_nothing(station, result, stock) }
  claim every bar: Grams {
    loaded_bars(result, bar) <= result.count(station => station.bar == bar) <= bars.count_of(bar)
  }

  claim if bar_count > 0 and bars.size > 0 {
    every member: Int, number: Int {
      result.sum(station => station.waiting(member, number)) == copies(sets, member, number)
    }
  }

  teams = seating.teams(sets, bars, bar_count)
  supply(teams.map(team => Station { bar: team.bar }), teams.map(team => team.sets), stock)
}

// How many of the gym's bars of this weight the session is using. One that has finished counts.
pub spec fn in_use(stations: [Station], bar: Grams) -> Int {
  stations.count(station => station.bar == bar and not station.is_gone)
}

// How many bars of this weight have a load to come.
pub spec fn loaded_bars(stations: [Station], bar: Grams) -> Int {
  stations.count(station => station.bar == bar and station.has_load_to_come())
}

// The gym owns the bar at this position, once the lower-numbered bars have had theirs.
pub spec fn is_still_owned(stations: [Station], at: Int, bars: [Grams]) -> Bool {
  0 <= at < stations.size
    and stations[..at].count(other => other.bar == stations[at].bar)
      < bars.count_of(stations[at].bar)
}

pub proof fn same_bars_are_owned(now: [Station], before: [Station], bars: [Grams], at: Int) {
  require 0 <= at < before.size <= now.size, every bar, was in before { now[bar].bar == was.bar }
  claim is_still_owned(now, at, bars) == is_still_owned(before, at, bars)
}

// Planning the session again would take away no bar that it has.
pub spec fn keeps_its_bars(stations: [Station], bars: [Grams]) -> Bool {
  every at, station in stations { station.is_gone or is_still_owned(stations, at, bars) }
}

// No bar is gone while a later one has a bar of its weight.
spec fn first_come_first_served(stations: [Station]) -> Bool {
  every later in 0..stations.size {
    every earlier in 0..later {
      if stations[earlier].is_gone and stations[earlier].bar == stations[later].bar {
        stations[later].is_gone
      }
    }
  }
}

proof fn bars_in_use_are_kept(stations: [Station], bars: [Grams], at: Int) {
  require first_come_first_served(stations), 0 <= at < stations.size, not stations[at].is_gone
  require in_use(stations, stations[at].bar) <= bars.count_of(stations[at].bar)
  claim is_still_owned(stations, at, bars)

  bar = stations[at].bar
  prove stations[..at].count(other => other.bar == bar) == in_use(stations[..at], bar)
}

// One of the station's turns to come is for one of these sets.
spec fn has_sets_left(station: Station, sets: [WorkSet]) -> Bool {
  any turn in station.queue { copies(sets, turn.set.member, turn.set.number) > 0 }
}

// Puts a session that has begun on the bars that the gym owns now. It doesn't load them.
pub fn on_owned_bars(begun: [Station], sets: [WorkSet], bars: [Grams]) -> List<Station> {
  claim at_every_bar(result, begun, only_bar_changed)
  claim every bar: Grams { in_use(result, bar) <= bars.count_of(bar) }
  claim every station in result {
    if station.is_gone and has_sets_left(station, sets) {
      every bar: Grams { in_use(result, bar) == bars.count_of(bar) }
    }
  }

  claim every at, station in result {
    if is_still_owned(begun, at, bars) { station.bar == begun[at].bar and not station.is_gone }
  }

  claim keeps_its_bars(result, bars)

  // Every bar that the gym still owns is kept, before any that it doesn't is replaced.
  var stations = copy begun, free = bars.sorted()
  for at in 0..stations.size {
    // This pass only marks the bars that are gone.
    invariant at_every_bar(stations, begun, only_bar_changed)
    invariant every earlier in 0..at {
      stations[earlier].is_gone != is_still_owned(begun, earlier, bars)
    }

    invariant every bar: Grams {
      in_use(stations[..at], bar) + free.count_of(bar) == bars.count_of(bar)
    }

    invariant every bar: Grams {
      free.count_of(bar)
        == max(bars.count_of(bar) - begun[..at].count(other => other.bar == bar), 0)
    }

    invariant first_come_first_served(stations[..at])
    invariant every earlier in 0..at {
      if stations[earlier].is_gone { free.count_of(stations[earlier].bar) == 0 }
    }

    own = free.find(stations[at].bar)
    stations[at].is_gone = own is none
    if own is some(found) { _ = free.remove(found) }
  }

  for at in 0..stations.size {
    invariant every bar: Grams {
      in_use(stations, bar) + free.count_of(bar) == bars.count_of(bar)
    }

    invariant free.is_empty()
      or every station in stations[..at] { not (station.is_gone and has_sets_left(station, sets)) }

    invariant first_come_first_served(stations)
    invariant every station in stations {
      if station.is_gone { free.count_of(station.bar) == 0 }
    }

    if not stations[at].is_gone or free.is_empty() { continue }
    lightest = still_to_lift(stations[at], sets).map(set => set.target).min() else continue
    chosen = free.remove(free.find_last_where(bar => bar <= lightest) else 0)
    stations[at].former_bar = replace(edit stations[at].bar, chosen)
    stations[at].is_gone = false
  }

  prove every at in 0..stations.size {
    if not stations[at].is_gone { is_still_owned(stations, at, bars) }
  } by {
    bars_in_use_are_kept(stations, bars, at)
  }

  stations
}

// Brings a session that has begun up to date with the targets in `sets`, and with the stock.
// Lifters stay at their bars, and a bar whose turns are still right is left exactly as it was.
pub fn resume(begun: [Station], sets: [WorkSet], stock: [Grams]) -> List<Station> {
  claim is_within(result, stock)
  claim every station in result {
    serves(station, sets) and wastes_nothing(station, result, stock)
  }

  claim at_every_bar(result, begun, only_kit_and_queue_changed)
  claim if is_within(begun, stock) { kits_are_kept(result, begun) }
  claim every bar: Grams {
    loaded_bars(result, bar) <= in_use(result, bar) == in_use(begun, bar)
  }

  claim every at, station in result { station.queue.is_empty() or has_sets_left(begun[at], sets) }
  claim every at, station in result {
    every member: Int, number: Int {
      station.waiting(member, number)
        == if copies(sets, member, number) > 0 { begun[at].waiting(member, number) } else { 0 }
    }
  }

  supply(within_stock(begun, stock), begun.map(station => still_to_lift(station, sets)), stock)
}

// Gives the plates that no bar has to those whose loads they bring closer. It's `resume` for a plan
// whose targets are up to date.
pub fn top_up_from_rack(stations: [Station], stock: [Grams]) -> List<Station> {
  claim is_within(result, stock) and at_every_bar(result, stations, only_kit_and_queue_changed)
  claim every at, station in result {
    has_same_work_and_records(station, stations[at])
      and serves(station, stations[at].sets_to_come())
  }

  claim if is_within(stations, stock) { at_every_bar(result, stations, is_reloaded) }

  shared =
    supply(within_stock(stations, stock), stations.map(station => station.sets_to_come()), stock)
  prove every at in 0..shared.size {
    if is_within(stations, stock) { is_reloaded(shared[at], stations[at]) }
  } by {
    loads.closest_turns_keep_loads(shared[at], stations[at], stations[at].kit)
  }

  shared
}

// The sets of the station's queue as they now stand. Those of a member who has left are gone.
fn still_to_lift(station: Station, sets: [WorkSet]) -> List<WorkSet> {
  claim every set in result { sets.has(set) }
  claim result.is_empty() != has_sets_left(station, sets)
  claim every member: Int, number: Int {
    copies(result, member, number)
      == if copies(sets, member, number) > 0 { station.waiting(member, number) } else { 0 }
  }

  var left = List<WorkSet>()
  for at, turn in station.queue {
    invariant every member: Int, number: Int {
      copies(left, member, number)
        == if copies(sets, member, number) > 0 {
          station.queue[..at].count(earlier => is_named(earlier.set, member, number))
        } else {
          0
        }
    }

    now = sets.first_where(set => set.member == turn.set.member and set.number == turn.set.number)
    left.push(now else continue)
  }

  left
}

fn all_kits(stations: [Station]) -> Pile {
  claim every plate: Grams {
    result.count_of(plate) == stations.sum(station => station.kit.count_of(plate))
  }

  var all = Pile()
  for station in stations { all.extend(station.kit) }
  all
}

fn all_tied_up(stations: [Station]) -> Pile {
  claim every plate: Grams {
    result.count_of(plate) == stations.sum(station => station.ties_up(plate))
  }

  var all = Pile()
  for station in stations { all.extend(station.tied_up()) }
  all
}

fn all_on_bars(stations: [Station]) -> Pile {
  claim every plate: Grams {
    result.count_of(plate) == stations.sum(station => station.holds(plate))
  }

  var all = Pile()
  for station in stations { all.extend(station.on_bar()) }
  all
}

// The plates that are neither in a kit nor on a bar.
pub fn spare_plates(stations: [Station], stock: [Grams]) -> Pile {
  claim every plate: Grams {
    result.count_of(plate)
      == max(stock.count_of(plate) - stations.sum(station => station.ties_up(plate)), 0)
  }

  plates.without(stock, all_tied_up(stations))
}

// That bar's kit, and the plates that no other bar has in its kit or on it.
pub fn free_for(stations: [Station], at: Size, stock: [Grams]) -> Pile {
  others = plates.without(all_tied_up(stations), stations[at].tied_up())
  plates.enough_for_either(stations[at].kit, plates.without(stock, others))
}

pub fn plates_fit(stations: [Station], stock: [Grams]) -> Bool {
  claim result == is_within(stations, stock)

  plates.can_build(all_kits(stations), stock)
    and plates.can_build(
      all_tied_up(stations),
      plates.enough_for_either(stock, all_on_bars(stations)),
    )
}

// If the kits no longer fit the stock, each bar keeps only the plates that are on it.
fn within_stock(begun: [Station], stock: [Grams]) -> List<Station> {
  claim is_within(result, stock)
  claim at_every_bar(result, begun, only_kit_and_queue_changed)
  claim every station in result { keeps_its_plates(station, result, stock) }
  claim if is_within(begun, stock) { kits_are_kept(result, begun) }

  still_fit = plates_fit(begun, stock)
  var stations = if still_fit {
    copy begun
  } else {
    begun.map(station => Station { ..station, kit: [] })
  }

  for at in 0..stations.size {
    // Each bar takes back only plates that no kit has, so the kits go on fitting.
    invariant at_every_bar(stations, begun, only_kit_and_queue_changed)
    invariant kits_fit(stations, stock)

    unclaimed = plates.without(stock, all_kits(stations))
    stations[at].keep_plates_on_bar(unclaimed)
  }

  stations
}

// Loads each bar that isn't ready for the sets that it wants, from its kit and the spare plates.
fn supply(before: [Station], wanted: [List<WorkSet>], stock: [Grams]) -> List<Station> {
  require wanted.size == before.size
  proved require is_within(before, stock)
  proved require every station in before { keeps_its_plates(station, before, stock) }
  claim is_within(result, stock)
  claim at_every_bar(result, before, only_kit_and_queue_changed) and kits_are_kept(result, before)
  claim every at, station in result {
    serves(station, wanted[at]) and has_turns_for(station, wanted[at])
  }

  claim every at, station in result {
    every set in wanted[at] {
      any turn in station.queue { turn.set == set }
    }
  }

  claim every station in result { wastes_nothing(station, result, stock) }

  spare = spare_plates(before, stock)
  demands = List.filled_by(before.size, at => Demand {
    bar: before[at].bar,
    targets: if before[at].is_gone or before[at].is_loaded_for(wanted[at], spare) {
      []
    } else {
      wanted[at].map(set => set.target)
    },
    kept: before[at].kit,
  })

  // A bar that has no rival is offered all the spare plates, which gives it more stacks to choose
  // from.
  var stations = if demands.count(demand => not demand.targets.is_empty()) > 1 {
    with_shares(before, wanted, sharing.divide(spare, demands))
  } else {
    copy before
  }

  for at in 0..stations.size {
    invariant at_every_bar(stations, before, only_kit_and_queue_changed)
      and kits_are_kept(stations, before)
    invariant is_within(stations, stock)
    invariant every earlier in 0..at { serves(stations[earlier], wanted[earlier]) }
    invariant every earlier in 0..at { has_turns_for(stations[earlier], wanted[earlier]) }
    invariant every earlier in 0..at {
      every set in wanted[earlier] {
        any turn in stations[earlier].queue { turn.set == set }
      }
    }

    invariant every station in stations { keeps_its_plates(station, stations, stock) }
    invariant every earlier in 0..at { wastes_nothing(stations[earlier], stations, stock) }

    spec was = stations
    left_over = spare_plates(stations, stock)
    stations[at].reload_if_stale(wanted[at], left_over)

    // Kits only grow, so no earlier bar has gained a plate that's free for it.
    prove every plate: Grams {
      was.sum(other => other.ties_up(plate)) <= stations.sum(other => other.ties_up(plate))
    }

    prove every earlier in 0..at {
      every other: Pile {
        if is_free_for(other, stations[earlier], stations, stock) {
          is_free_for(other, was[earlier], was, stock)
        }
      }
    }

    // And this bar was offered every plate that's free for it.
    prove every plate: Grams {
      was.sum(other => other.ties_up(plate)) - was[at].ties_up(plate)
        >= was.sum(other => other.kit.count_of(plate)) - was[at].kit.count_of(plate)
    } by {
      sum_without(was, at, other => other.ties_up(plate))
      sum_without(was, at, other => other.kit.count_of(plate))
      sum_le(was.without(at), other => other.kit.count_of(plate), other => other.ties_up(plate))
    }

    prove every other: Pile {
      if is_free_for(other, stations[at], stations, stock) {
        is_part_of(other, was[at].kit + left_over)
      }
    }

    prove wastes_nothing(stations[at], stations, stock)
  }

  stations
}

// Offers each bar its own share of the spare plates.
fn with_shares(before: [Station], wanted: [List<WorkSet>], shares: [Pile]) -> List<Station> {
  require wanted.size == before.size, shares.size == before.size
  claim every at, station in result { is_part_of(before[at].kit, station.kit) }
  claim every plate: Grams {
    result.sum(station => station.kit.count_of(plate))
      >= before.sum(station => station.kit.count_of(plate))
  }

  claim at_every_bar(result, before, only_kit_and_queue_changed)
  claim every plate: Grams {
    result.sum(station => station.kit.count_of(plate))
      <= before.sum(station => station.kit.count_of(plate))
        + shares.sum(share => share.count_of(plate))
  }

  claim every plate: Grams {
    result.sum(station => station.ties_up(plate))
      <= before.sum(station => station.ties_up(plate)) + shares.sum(share => share.count_of(plate))
  }

  claim every plate: Grams {
    result.sum(station => station.holds(plate)) == before.sum(station => station.holds(plate))
  }

  var stations = copy before
  for at, share in shares { stations[at].reload_if_stale(wanted[at], share) }
  stations
}
