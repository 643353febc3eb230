// Decides which bars a session uses, and who shares each.
import ./station { WorkSet, copies }
import ./units { Grams }

pub data Team { bar: Grams, sets: List<WorkSet> }

type Lifter { lightest: Int, heaviest: Int, sets: List<WorkSet> }

// Lifters of like strength share a bar, so that few plates move between their turns. The teams come
// lightest first, and there are at most `bar_count` of them.
pub fn teams(sets: [WorkSet], bars: [Grams], bar_count: Int) -> List<Team> {
  claim every team in result {
    every set in team.sets { sets.has(set) }
  }

  claim every bar: Grams { result.count(team => team.bar == bar) <= bars.count_of(bar) }
  claim if bar_count > 0 and bars.size > 0 {
    every member: Int, number: Int {
      result.sum(team => copies(team.sets, member, number)) == copies(sets, member, number)
    }
  }

  lifters = weakest_first(sets)
  count = min(bar_count, min(bars.size, lifters.size))
  if count <= 0 { return [] }

  squads = List.filled_by(
    count,
    at => copy lifters[at * lifters.size / count..(at + 1) * lifters.size / count],
  )
  var teams = choose_bars(squads, bars).map(bar => Team { bar, sets: [] })
  for at, squad in squads {
    invariant every member: Int, number: Int {
      teams.sum(team => copies(team.sets, member, number))
        == lifters[..at * lifters.size / count].sum(lifter => copies(lifter.sets, member, number))
    }

    for seated, lifter in squad {
      invariant every member: Int, number: Int {
        teams.sum(team => copies(team.sets, member, number))
          == lifters[..at * lifters.size / count + seated].sum(
            other => copies(other.sets, member, number)
          )
      }

      // If her squad's bar is too heavy for her, she joins a lighter one.
      lightest_usable = max(lifter.lightest, teams[0].bar)
      seat = teams[..at + 1].find_last_where(team => team.bar <= lightest_usable)
        else panic("the first bar always qualifies")
      teams[seat].sets.extend(lifter.sets)
    }
  }

  teams.filter(team => not team.sets.is_empty())
}

fn weakest_first(sets: [WorkSet]) -> List<Lifter> {
  claim every lifter in result {
    every set in lifter.sets { sets.has(set) }
  }

  claim every member: Int, number: Int {
    result.sum(lifter => copies(lifter.sets, member, number)) == copies(sets, member, number)
  }

  var lifters = Map<Int, Lifter>()
  for at, set in sets {
    invariant every _, other in lifters {
      every hers in other.sets { sets.has(hers) }
    }

    invariant every member: Int, number: Int {
      lifters.values().sum(other => copies(other.sets, member, number))
        == copies(sets[..at], member, number)
    }

    edit lifter = lifters.get_or_insert(set.member, Lifter {
      lightest: set.target,
      heaviest: set.target,
      sets: [],
    })

    lifter.lightest = min(lifter.lightest, set.target)
    lifter.heaviest = max(lifter.heaviest, set.target)
    lifter.sets.push(set)
  }

  lifters.values().sorted_by(lifter => lifter.heaviest)
}

// Each squad, from the strongest down, asks for the heaviest bar that all of its sets allow, since
// that leaves the most plates for the others.
fn choose_bars(squads: [List<Lifter>], bars: [Grams]) -> List<Grams> {
  require squads.size <= bars.size
  claim every bar: Grams { result.count_of(bar) <= bars.count_of(bar) }

  var free = bars.sorted(), chosen = List<Grams>()
  for _, squad in reverse squads {
    invariant every bar: Grams {
      chosen.count_of(bar) + free.count_of(bar) == bars.count_of(bar)
    }

    at = free.find_last_where(bar => squad.all(lifter => bar <= lifter.lightest)) else 0
    chosen.push(free.remove(at))
  }

  chosen.sorted()
}
