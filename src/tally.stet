// Chooses one of each room's layouts, from their numbers of mats alone.
//
// The rooms are added up one at a time, and only the totals that could still win are kept.
import ./plan { BySize, Prices }

// All that matters about the layouts of one room or of several.
pub data Tally {
  halves: Int = 0,     // Every half mat, wherever it comes from.
  full_need: Int = 0,  // The places that the rooms' own mats can't fill.
  half_need: Int = 0,
}

// The tallies of a room's layouts.
pub data Offer { area: Size, tallies: List<Tally> }

// How many mats of each size the stock has.
pub type Spare = BySize<Size>

fn Tally.plus(self, other: Tally) -> Tally {
  Tally {
    halves: @halves + other.halves,
    full_need: @full_need + other.full_need,
    half_need: @half_need + other.half_need,
  }
}

fn Tally.minus(self, other: Tally) -> Tally {
  Tally {
    halves: @halves - other.halves,
    full_need: @full_need - other.full_need,
    half_need: @half_need - other.half_need,
  }
}

fn Tally.needs_no_more_than(self, other: Tally) -> Bool {
  @full_need <= other.full_need and @half_need <= other.half_need
}

pub fn cost_of(full_need: Int, half_need: Int, spare: Spare, prices: Prices) -> Int {
  max(full_need - spare.full, 0) * prices.full + max(half_need - spare.half, 0) * prices.half
}

fn Offer.most_full_need(self) -> Int {
  @tallies.map(each => each.full_need).max() else panic("every room has a layout")
}

// Once a room's own full mats are enough, more halves are no use. Their sums would be hard to tell
// from useful ones, and would multiply the totals.
fn Offer.worth_trying(self) -> List<Tally> {
  leanest =
    @tallies.min_by(each => (each.full_need, each.halves)) else panic("every room has a layout")
  @tallies.filter(each => each.halves <= leanest.halves or each.half_need < leanest.half_need)
}

// Returns the cheapest total, and of those the one with the fewest halves, if the later rooms need
// this many full mats and no halves.
fn best_of(totals: [Tally], later_need: Int, spare: Spare, prices: Prices) -> Tally {
  totals.min_by(
    each => (cost_of(each.full_need + later_need, each.half_need, spare, prices), each.halves)
  ) else panic("every room has a layout")
}

// Returns the sums of an earlier total and one of the room's tallies. A sum is left out if another
// with as many halves needs no more of either size.
fn add_room(earlier: [Tally], tallies: [Tally]) -> List<Tally> {
  var by_halves = Map<Int, List<Tally>>()
  by_halves.reserve(earlier.size + tallies.size)
  for before in earlier {
    for tally in tallies {
      total = before.plus(tally)
      edit rivals = by_halves.get_or_insert(total.halves, [])
      if not rivals.any(each => each.needs_no_more_than(total)) {
        rivals.retain(each => not total.needs_no_more_than(each))
        rivals.push(total)
      }
    }
  }

  var totals = List<Tally>()
  totals.reserve(by_halves.size)
  for _, rivals in by_halves { totals.extend(rivals) }
  totals
}

// More halves pay best if the later rooms want the most full mats and no halves. A total that has
// gone past the best one even then can never win.
fn short_of_best(totals: [Tally], later_need: Int, spare: Spare, prices: Prices) -> List<Tally> {
  best = best_of(totals, later_need, spare, prices)
  totals.filter(each => each.halves <= best.halves or each.half_need < best.half_need)
}

// For each number of rooms, lists the totals of those first rooms that could still win.
fn reachable_totals(offers: [Offer], spare: Spare, prices: Prices) -> List<List<Tally>> {
  var reachable: List<List<Tally>> = [[Tally {}]]
  var later_need = offers.sum(offer => offer.most_full_need())
  for i, offer in offers {
    later_need -= offer.most_full_need()
    totals = add_room(reachable[i], offer.worth_trying())
    reachable.push(short_of_best(totals, later_need, spare, prices))
  }

  reachable
}

// Returns a tally from each offer, so that they add up to this total.
fn shares_of(total: Tally, reachable: [List<Tally>], offers: [Offer]) -> List<Tally> {
  var shares = List<Tally>(), left = total
  for i in reverse 0..offers.size {
    before = reachable[i].last_where(each => offers[i].tallies.has(left.minus(each)))
      else panic("each total came from an earlier one")
    shares.push(left.minus(before))
    left = before
  }

  shares.reverse()
  shares
}

// Returns a tally from each offer. No other choice is cheaper, or as cheap with fewer halves.
pub fn cheapest(offers: [Offer], spare: Spare, prices: Prices) -> List<Tally> {
  reachable = reachable_totals(offers, spare, prices)
  shares_of(best_of(reachable[offers.size], 0, spare, prices), reachable, offers)
}
