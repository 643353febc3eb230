// The order of turns at one bar.
//
// Everyone takes her first set before anyone takes her second, and so on. Within those rounds, this
// finds the order and the stacks that move the fewest plates, while giving each lifter a rest
// between her sets. Rounds can't be solved one at a time, since each begins where the last ended.
import ./plates { Pile }
import ./units { Grams }

// Trying every order takes twice as long for each lifter more, so a longer round is cut into
// flights, by weight, as at a competition.
const max_flight = 6

// A set that needs a turn. Any of `stacks` will do, and they weigh the same. With none, it's done
// away from the bar.
pub data Request { lifter: Int, round: Int, stacks: List<Pile> }

// Positions in the requests, and in that request's stacks.
pub data Pick { request: Size, stack: Size? }

// The best way found to reach some point of the session.
type Route {
  // A bit for each request of the current flight that has had its turn.
  served: Int = 0,
  lifter: Int?,
  // The pick whose stack is on the bar, or none while the bar is as it was found.
  loaded: Pick? = none,
  turns_without_rest: Int = 0,
  pairs_moved: Int = 0,
  // The position of its last pick in the search's trail.
  last_step: Size? = none,
}

fn Route.cost(self) -> (Int, Int) { (@turns_without_rest, @pairs_moved) }

type Step { pick: Pick, previous: Size? }
type Search { requests: [Request], found_on_bar: [Grams], trail: List<Step> = [] }

// Returns one pick for each request. `on_bar` and `last_lifter` say how the bar was left.
pub fn arrange(requests: [Request], on_bar: [Grams], last_lifter: Int?) -> List<Pick> {
  claim is_permutation(result.map(pick => Int(pick.request)), range_list(0, requests.size))

  var search = Search { requests, found_on_bar: on_bar }
  var routes: List<Route> = [Route { lifter: last_lifter }]
  for flight in flights(requests) {
    for _ in flight { routes = search.add_turn(routes, flight) }
    for edit route in routes { route.served = 0 }
  }

  best = routes.min_by(route => route.cost()) else panic("every request has a way to be served")
  picks = search.picks_of(best)
  if not picks_each_once(picks, requests.size) { panic("the search lost or repeated a set") }
  picks
}

fn picks_each_once(picks: [Pick], requests: Size) -> Bool {
  claim if result {
    is_permutation(picks.map(pick => Int(pick.request)), range_list(0, requests))
  }

  picks.map(pick => Int(pick.request)).sorted() == List.filled_by(requests, at => Int(at))
}

fn flights(requests: [Request]) -> List<List<Size>> {
  var waiting = List.filled_by(requests.size, at => Size(at))
  waiting.sort_by(at => {
    request = requests[at]
    weight = if request.stacks.first() is some(stack) { plates.weight(stack) } else { 0 }

    // Flights go up in one round and down in the next, so that the bar isn't stripped in between.
    (request.round, if request.round % 2 == 1 { weight } else { -weight })
  })

  var all = List<List<Size>>()
  for round in waiting.chunks_by(at => requests[at].round) {
    for flight in round.chunks(max_flight) { all.push(copy flight) }
  }

  all
}

// Extends each route by every turn that could come next. Of those that leave the same lifters
// waiting and the bar in the same state, only the cheapest is kept.
fn Search.add_turn(edit self, routes: [Route], flight: [Size]) -> List<Route> {
  var cheapest = Map<(Int, Size, Pick?), (Route, Pick)>()
  for route in routes {
    for seat, request in flight {
      if ((route.served >> seat) & 1) == 1 { continue }
      ways = @requests[request].stacks.size
      for way in 0..max(ways, 1) {
        pick = Pick { request, stack: if ways == 0 { none } else { way } }
        next = @after_turn(route, seat, pick)
        edit best = cheapest.get_or_insert((next.served, seat, next.loaded), (next, pick))
        if next.cost() < best.0.cost() { best = (next, pick) }
      }
    }
  }

  var longer = List<Route>()
  for _, (route, pick) in cheapest {
    longer.push(Route { ..route, last_step: @trail.size })
    @trail.push(Step { pick, previous: route.last_step })
  }

  longer
}

fn Search.after_turn(self, route: Route, seat: Size, pick: Pick) -> Route {
  lifter = @requests[pick.request].lifter
  loaded = if pick.stack is none { route.loaded } else { pick }
  Route {
    ..route,
    served: route.served | (1 << seat),
    lifter,
    loaded,
    turns_without_rest: route.turns_without_rest + Int(route.lifter == lifter),
    pairs_moved: route.pairs_moved + plates.pairs_moved(@stack(route.loaded), @stack(loaded)),
  }
}

fn Search.stack(self, loaded: Pick?) -> [Grams] {
  some(Pick { request, stack: some(way) }) = loaded else return @found_on_bar
  @requests[request].stacks[way]
}

fn Search.picks_of(self, route: Route) -> List<Pick> {
  var picks = List<Pick>(), next = route.last_step
  while next is some(at) {
    picks.push(@trail[at].pick)
    next = @trail[at].previous
  }

  picks.reversed()
}
