// What a step may change at a bar. Claims compare a bar before and after in these words.
import ./loads { keeps_loads }
import ./station { Station }

// The session has as many bars as it had, and the comparison holds of each.
pub spec fn at_every_bar(
  now: [Station],
  before: [Station],
  holds: fn(Station, Station) -> Bool,
) -> Bool {
  now.size == before.size and every at, station in now { holds(station, before[at]) }
}

// The same, of all the sessions that have begun.
pub spec fn in_every_session(
  now: Map<Int, List<Station>>,
  before: Map<Int, List<Station>>,
  holds: fn(Station, Station) -> Bool,
) -> Bool {
  every id: Int {
    if now.get(id) is some(stations) {
      before.get(id) is some(were) and at_every_bar(stations, were, holds)
    } else {
      not before.has(id)
    }
  }
}

pub spec fn only_bar_changed(now: Station, before: Station) -> Bool {
  identical(now, Station {
    ..before,
    bar: now.bar,
    is_gone: now.is_gone,
    former_bar: now.former_bar,
  })
}

pub spec fn only_kit_and_queue_changed(now: Station, before: Station) -> Bool {
  identical(now, Station { ..before, kit: now.kit, queue: now.queue })
}

// The same lifters have the same sets at the same bar, though a turn may have become a record.
pub spec fn has_same_work(now: Station, before: Station) -> Bool {
  now.bar == before.bar
    and now.moved_here == before.moved_here
    and every member: Int, number: Int { now.turns(member, number) == before.turns(member, number) }
}

// No record has changed either, so only its plates and the order of its turns may differ.
pub spec fn has_same_work_and_records(now: Station, before: Station) -> Bool {
  has_same_work(now, before) and now.done == before.done
}

// Nor is any load lighter. Every step that only looks for better plates promises this.
pub spec fn is_reloaded(now: Station, before: Station) -> Bool {
  has_same_work_and_records(now, before)
    and now.is_gone == before.is_gone
    and keeps_loads(now, before, apart_from: none)
}
