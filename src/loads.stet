// The promise that a change leaves a load no lighter, and how it's kept.
//
// - `is_no_lighter` is the promise, of the plan that the coach sees next.
// - `can_match` is what a bar needs for that, since the next plan comes as close as its kit allows.
// - `keeps_loads` is what each step of a change claims, which is that it spoils no match.
import ./plates { is_part_of, one_end }
import ./station { Station, Turn, can_be_lifted, is_named, is_rounded_closely }
import ./units { Grams }

// If that turn had a load, its set has one at this bar that's at least as heavy.
pub spec fn is_no_lighter(station: Station, was: Turn) -> Bool {
  if was.stack is some(had) {
    every turn in station.queue {
      if is_named(turn.set, was.set.member, was.set.number) {
        turn.bar == was.bar and turn.stack is some(stack) and one_end(had) <= one_end(stack)
      }
    }
  }
}

// The same, of every turn in a plan that isn't hers.
pub spec fn others_are_no_lighter(now: [Station], before: [Station], member: Int) -> Bool {
  before.size <= now.size and every bar, was in before {
    every turn in was.queue { turn.set.member == member or is_no_lighter(now[bar], turn) }
  }
}

// That turn had a load, and its set has a turn here with as much on each end, from the kit.
pub spec fn can_match(station: Station, was: Turn) -> Bool {
  was.stack is some(had) and any turn in station.queue {
    turn.set == was.set
      and can_be_lifted(turn, station, station.kit)
      and turn.stack is some(stack)
      and one_end(had) <= one_end(stack)
  }
}

// The bar can match every load that it could before, apart from that member's.
pub spec fn keeps_loads(now: Station, before: Station, apart_from: Int?) -> Bool {
  every was: Turn {
    if was.set.member != apart_from and can_match(before, was) { can_match(now, was) }
  }
}

// Turns that come as close as they can, with all that the kit had, are no lighter than they were.
pub proof fn closest_turns_keep_loads(now: Station, before: Station, available: [Grams]) {
  require now.bar == before.bar, now.is_gone == before.is_gone, is_part_of(before.kit, available)
  require every had in before.queue {
    any turn in now.queue {
      turn.set == had.set
        and can_be_lifted(turn, now, now.kit)
        and is_rounded_closely(turn, now.bar, available)
    }
  }

  claim keeps_loads(now, before, apart_from: none)
}

// Tests `keeps_loads` as the program runs, for a step that can't be sure of it.
pub fn are_kept(now: Station, before: Station) -> Bool {
  proved require every turn in now.queue { can_be_lifted(turn, now, now.kit) }
  claim if result { keeps_loads(now, before, apart_from: none) }

  before.queue.all(was => {
    had = was.stack else return true
    now.queue.any(
      turn => turn.set == was.set
        and turn.stack is some(stack)
        and plates.weight(had) <= plates.weight(stack)
    )
  })
}

// The same test, of each bar's turns that aren't hers.
pub fn others_are_kept(now: [Station], before: [Station], member: Int) -> Bool {
  proved require every station in now {
    every turn in station.queue { can_be_lifted(turn, station, station.kit) }
  }

  for at, station in before {
    var others = copy station
    others.queue.retain(turn => turn.set.member != member)
    if not are_kept(now[at], others) { return false }
  }

  true
}
