// Trades plates between two bars, when a miss would leave a lifter far under her target.
//
// It picks the stack that she'd like, and sees whether both bars can keep their loads with the
// rest. That's quick, but it tries only one way to divide the rest, and never three bars at once.
import ./changes { at_every_bar, is_reloaded }
import ./floor { is_within }
import ./loads
import ./plates { Pile }
import ./station { Station, Turn }
import ./stripping
import ./sums { Sums }
import ./units { Grams }

// The plates that her bar and the one at `other` would have, and what they give one end of her set.
type Trade { other: Size, mine: Pile, theirs: Pile, one_end: Int, strips: Int }

// The least and the most that a turn can have on one end, to be no lighter and within its target.
type Need { least: Int, most: Size }

// One of the two bars. It holds on to `kept`, which is either what's on it or nothing.
type Side { kit: [Grams], needs: List<Need>, kept: Pile }

// The plan after any trades that her miss calls for.
pub fn after_miss(planned: [Station], member: Int, stock: [Grams]) -> List<Station> {
  proved require is_within(planned, stock)
  claim is_within(result, stock) and at_every_bar(result, planned, is_reloaded)

  var stations = copy planned
  if trade_for(edit stations, member, stock) {
    stations = floor.top_up_from_rack(stations, stock)
    stripping.settle_strips(edit stations, planned, stock)
  }

  stations
}

// Returns whether any plates were traded.
fn trade_for(edit stations: List<Station>, member: Int, stock: [Grams]) -> Bool {
  claim if is_within(old stations, stock) { is_within(stations, stock) }
  claim at_every_bar(stations, old stations, is_reloaded)

  bar = stations.find_where(station => station.has_turn_for(member)) else return false
  var has_traded = false

  // This ends, since each trade makes a load heavier and none lighter.
  while next_trade(stations, bar, member, stock) is some(trade) {
    var traded = copy stations
    give(edit traded[bar], trade.mine)
    give(edit traded[trade.other], trade.theirs)

    // That's possible only while the bars hold more of a plate than the gym owns.
    if not floor.plates_fit(traded, stock) { break }
    (stations, has_traded) = (traded, true)
  }

  has_traded
}

fn give(edit station: Station, pile: [Grams]) {
  claim is_reloaded(station, old station)

  before = copy station
  station.reload_from_new_kit(pile)
  if not loads.are_kept(station, before) { panic("a trade made a load lighter") }
}

fn is_far_under(turn: Turn) -> Bool {
  turn.weight() is some(load) and load * 10 < turn.set.target * 9
}

// The trade that brings the first load that it can closest, with the fewest bars stripped.
fn next_trade(stations: [Station], bar: Size, member: Int, stock: [Grams]) -> Trade? {
  spare = floor.spare_plates(stations, stock)
  short = stations[bar].queue.filter(turn => turn.set.member == member and is_far_under(turn))
  for need in needs_of(short) {
    var trades = List<Trade>()
    for other, station in stations {
      if other == bar { continue }
      for mine_strips, mine in sides(stations[bar]) {
        for their_strips, theirs in sides(station) {
          (one_end, my_pile, their_pile) = best_division(need, mine, theirs, spare) else continue
          strips = mine_strips + their_strips
          trades.push(Trade { other, mine: my_pile, theirs: their_pile, one_end, strips })
        }
      }
    }

    if trades.min_by(trade => (-trade.one_end, trade.strips)) is some(best) { return best }
  }

  none
}

fn needs_of(turns: [Turn]) -> List<Need> {
  var needs = List<Need>()
  for turn in turns {
    stack = turn.stack else continue
    needs.push_unique(Need {
      least: plates.weight(stack) / 2,
      most: (turn.set.target - turn.bar) / 2,
    })
  }

  needs
}

// The bar as it is, and then stripped, if it has anything on it.
fn sides(station: Station) -> List<Side> {
  stripped = Side { kit: station.kit, needs: needs_of(station.queue), kept: [] }
  kept = plates.in_both(station.on_bar(), station.kit)
  if kept.is_empty() { [stripped] } else { [Side { ..stripped, kept }, stripped] }
}

// Returns the heaviest end over `need.least` that it can give her, and each bar's plates for that.
fn best_division(need: Need, mine: Side, theirs: Side, spare: [Grams]) -> (Int, Pile, Pile)? {
  pool = mine.kit + spare + theirs.kit

  // Often the two bars are just short of iron, and this saves the search.
  to_spare = plates.weight(pool) / 2 - (theirs.needs.map(their => their.least).max() else 0)
  if to_spare <= need.least { return none }

  offered = plates.heaviest_first(plates.without(pool, theirs.kept))
  wishes = plates.stacks_up_to(offered, 2 * min(need.most, to_spare))
  for wish in wishes.sorted_by(stack => -plates.weight(stack)) {
    one_end = plates.weight(wish) / 2
    if one_end <= need.least { break }
    var their_pile = plates.without(pool, plates.enough_for_either(wish, mine.kept))
    if not theirs.can_do_with(their_pile) { continue }

    // The other bar hands back all that it can do without, starting with her bar's own plates.
    for plate in pool {
      fewer = plates.without(their_pile, [plate])
      if theirs.can_do_with(fewer) { their_pile = fewer }
    }

    my_pile = plates.without(pool, their_pile)
    if mine.can_do_with(my_pile) { return (one_end, my_pile, their_pile) }
  }

  none
}

fn Side.can_do_with(self, pile: [Grams]) -> Bool {
  if not plates.can_build(@kept, pile) { return false }
  sums = Sums(pile, @needs.map(need => need.most).max() else 0)
  @needs.all(need => sums.at_most(need.most) >= need.least)
}
