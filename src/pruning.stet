// Drops the totals that can't win, which would otherwise multiply with every room.
//
// A total may go if another that's kept does at least as well, whatever the later rooms need. Each
// step tests for that in its own way, and `next_totals` takes them in this order as it adds a room:
//
// 1. `worth_trying` compares the room's own tallies, before any is added to a total.
// 2. `enter` compares each new total with those of the same penalty, as it's made.
// 3. `able_to_beat_best` compares them all with a single one, the best so far.
// 4. `unbeaten` compares totals of different penalties with each other. It's needed when they
//    differ in how many rooms point, since few of them then share a penalty and step 2 leaves too
//    many.
//
// No step has to find all that could go. A total that's kept needlessly only costs time.
part of tally

// Step 1. Once a room's own full mats are enough, more halves are no use. Their sums would be hard
// to tell from useful ones, and would multiply the totals.
fn Offer.worth_trying(self) -> List<Tally> {
  proved require not @tallies.is_empty()
  claim never panics
  claim not result.is_empty() and every each in result { @tallies.has(each) }
  claim every each in @tallies { has_at_most(result, each) }

  leanest =
    @tallies.min_by(each => (each.full_need, each.penalty())) else panic("every room has a layout")
  @tallies.filter(each => each.penalty() <= leanest.penalty() or each.half_need < leanest.half_need)
}

// Step 2. Adds a total to those that have the same penalty. One is left out if another needs no
// more of either size.
fn enter(edit rivals: List<Tally>, total: Tally) {
  claim never panics
  claim every each in rivals { each == total or (old rivals).has(each) }
  claim has_need_within(rivals, total)
  claim every each in old rivals { has_need_within(rivals, each) }

  if rivals.any(each => each.needs_no_more_than(total)) { return }
  rivals.retain(each => not total.needs_no_more_than(each))
  rivals.push(total)
}

// Step 3. Finds the total that would win if the later rooms needed the most full mats and no
// halves. One that has a higher penalty, and needs at least as many halves, can never overtake it.
fn able_to_beat_best(totals: [Tally], later: Needs, spare: Spare, prices: Prices) -> List<Tally> {
  proved require not totals.is_empty() and are_within(totals, max_squares)
  proved require are_needs(later, max_squares)
  claim never panics
  claim not result.is_empty() and every each in result { totals.has(each) }
  claim loses_nothing(result, totals, later, spare, prices)

  best = best_of(totals, later.most.full, spare, prices)

  // Such a total loses even in that case, and gains nothing on the best one if the later rooms need
  // fewer full mats, or more halves.
  prove every each in totals {
    stands_in(each, each, later, spare, prices)
      and if each.penalty() > best.penalty() and each.half_need >= best.half_need {
        stands_in(best, each, later, spare, prices)
      }
  }

  totals.filter(each => each.penalty() <= best.penalty() or each.half_need < best.half_need)
}

// What a total comes to if the later rooms need the least, and how many more mats are bought if
// they need the most.
data Outlook { total: Tally, cost: Int, at_risk: BySize<Int> }

fn outlook_of(total: Tally, later: Needs, spare: Spare, prices: Prices) -> Outlook {
  claim result.total == total and is_outlook(result, later, spare, prices)

  (full, half) = (total.full_need, total.half_need)
  (least, most) = (later.least, later.most)
  Outlook {
    total,
    cost: cost_of(full + least.full, half + least.half, spare, prices),
    at_risk: BySize {
      full: max(full + most.full - spare.full, 0) - max(full + least.full - spare.full, 0),
      half: max(half + most.half - spare.half, 0) - max(half + least.half - spare.half, 0),
    },
  }
}

// Whether it does at least as well, whatever the later rooms need.
fn Outlook.beats(self, other: Outlook) -> Bool {
  @at_risk.full <= other.at_risk.full
    and @at_risk.half <= other.at_risk.half
    and (@cost, @total.penalty()) <= (other.cost, other.total.penalty())
}

// Leaves out each outlook that the one beside it beats.
fn thinned(outlooks: [Outlook]) -> List<Outlook> {
  claim never panics
  claim is_thinning_of(result, outlooks)

  var kept = List<Outlook>()
  for each in outlooks {
    if kept.last() is some(last) {
      if last.beats(each) { continue }
      if each.beats(last) { _ = kept.pop() }
    }

    kept.push(each)
  }

  kept
}

// Step 4. Leaves out totals whose outlook another's beats. To stay quick it compares only
// neighbors, first among those that risk as many full mats, and then among those that risk as many
// halves.
fn unbeaten(totals: [Tally], later: Needs, spare: Spare, prices: Prices) -> List<Tally> {
  proved require not totals.is_empty() and are_within(totals, max_squares)
  proved require are_needs(later, max_squares)
  claim never panics
  claim not result.is_empty() and every each in result { totals.has(each) }
  claim loses_nothing(result, totals, later, spare, prices)

  var outlooks = totals.map(total => outlook_of(total, later, spare, prices))
  spec all = outlooks
  outlooks.sort_by_int(each => each.at_risk.half)
  for size in MatSize.all {
    outlooks.sort_by_int(each => each.at_risk.of(size))
    prove is_thinning_of(outlooks, all)
    outlooks = thinned(outlooks)
  }

  prove every a in outlooks {
    every b in all {
      if a.beats(b) { stands_in(a.total, b.total, later, spare, prices) }
    }
  } by {
    winner_stands_in(a, b, later, spare, prices)
  }

  prove every i, total in totals {
    all[i].total == total and any a in outlooks { a.beats(all[i]) }
  }

  outlooks.map(each => each.total)
}
