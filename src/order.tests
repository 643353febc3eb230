// Each lifter has one stack, which she lifts in every round.
fn same_each_round(stacks: [Pile], rounds: Int) -> List<Request> {
  var requests = List<Request>()
  for round in 1..=rounds {
    for lifter, stack in stacks { requests.push(Request { lifter, round, stacks: [stack] }) }
  }

  requests
}

fn lifters(requests: [Request], last_lifter: Int? = none) -> List<Int> {
  arrange(requests, [], last_lifter).map(pick => requests[pick.request].lifter)
}

test "lifters with the same weight go one after the other" {
  expect lifters(same_each_round([[10], [20], [10]], 1)) is [0, 2, 1]
    | [2, 0, 1]
    | [1, 0, 2]
    | [1, 2, 0]
}

test "a rest comes before saving a plate change" {
  expect lifters(same_each_round([[10], [20]], 2), last_lifter: 0) == [1, 0, 1, 0]
}

test "a longer stack is chosen if it leaves a plate on the bar" {
  requests = [Request { lifter: 0, round: 1, stacks: [[15], [10, 5]] }]
  expect arrange(requests, [10], none) == [Pick { request: 0, stack: 1 }]
  expect arrange(requests, [], none) == [Pick { request: 0, stack: 0 }]
}

test "a crowd at one bar takes each round in full, and everyone rests" {
  crowd = each(7, 12, 13)
  turns = lifters(same_each_round(List.filled_by(crowd, at => [Grams(at + 1)]), 3))
  expect turns.size == 3 * crowd
  expect turns.chunks(crowd).all(round => Set.of(round).size == crowd)
  for at in 1..turns.size { expect turns[at] != turns[at - 1] }
}

type Plate = Int where 1 <= it <= 3
type Stack = List<Plate> where it.size <= 3
type Ways = List<Stack> where it.size <= 2

// The least (turns without rest, pairs moved) of every order that keeps to the rounds.
fn least_cost(waiting: [Request], on_bar: [Grams], last: Int?) -> (Int, Int) {
  round = waiting.map(request => request.round).min() else return (0, 0)
  var costs = List<(Int, Int)>()
  for at, request in waiting {
    if request.round != round { continue }
    ways: List<Pile> = if request.stacks.is_empty() { [copy on_bar] } else { request.stacks }
    for stack in ways {
      (unrested, moved) = least_cost(waiting[..at] + waiting[at + 1..], stack, request.lifter)
      costs.push((unrested + Int(last == request.lifter), moved + handled(on_bar, stack)))
    }
  }

  costs.min() else panic("someone is in the round")
}

fn handled(from: [Grams], to: [Grams]) -> Int {
  if to.first_items(from.size) == from { return to.size - from.size }
  1 + handled(from[..from.size - 1], to)
}

test "no order is better than the one chosen" (sets: [Ways?; 6], start: Stack, was_first_up: Bool) {
  var requests = List<Request>()
  for at, ways in sets {
    stacks = (ways else continue).map(stack => stack.map(plate => Grams(plate)))
    requests.push(Request { lifter: at % 3, round: 1 + at / 3, stacks })
  }

  var on_bar = start.map(plate => Grams(plate)), last: Int? = if was_first_up { 0 } else { none }
  least = least_cost(requests, on_bar, last)
  picks = arrange(requests, on_bar, last)
  expect picks.map(pick => pick.request).sorted() == List.filled_by(requests.size, at => Size(at))
  expect picks.map(pick => requests[pick.request].round).is_sorted()

  var unrested = 0, moved = 0
  for pick in picks {
    request = requests[pick.request]
    unrested += Int(last == request.lifter)
    last = request.lifter
    if pick.stack is some(way) {
      moved += handled(on_bar, request.stacks[way])
      on_bar = request.stacks[way]
    }
  }

  expect (unrested, moved) == least
}

test "the final check notices a set that's lost, repeated or made up" {
  wrong: List<List<Size>> = [[0], [0, 0], [0, 1, 1], [0, 2]]
  expect not picks_each_once(each(wrong).map(request => Pick { request, stack: none }), 2)
}
