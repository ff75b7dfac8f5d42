// Turns the pool's losses into the arrivals that Panjer's recursion takes.
import ./amounts { Money, Rate }
import ./grid { Grid, Outlook }
import ./panjer { Arrival }

// What one flood costs the pool, and how often.
pub data Loss { amount: Money, rate: Rate }

// Returns the next float in the outlook's direction, which makes up for one rounding to nearest.
fn nudge(rate: F64, outlook: Outlook) -> F64 {
  claim identical(result, stepped(rate, outlook))

  rate.nextafter(if outlook is :pessimistic { F64.infinity() } else { 0.0 })
}

spec fn stepped(rate: F64, outlook: Outlook) -> F64 {
  match outlook {
    :optimistic => rate.nextafter(0.0)
    :pessimistic => rate.nextafter(F64.infinity())
  }
}

pub spec fn is_in_order(losses: [Loss]) -> Bool {
  every j in 0..losses.size {
    every i in 0..j { losses[i].amount <= losses[j].amount }
  }
}

// The total rate of the floods that round to `jump`, with each rate and each sum stepped outward.
// It's none if no such flood can happen.
spec fn rate_at(jump: Int, losses: [Loss], grid: Grid, outlook: Outlook) -> F64? {
  loss = losses.last() else return none
  earlier = rate_at(jump, losses[..losses.size - 1], grid, outlook)
  if loss.rate == 0.0 or grid.jump(loss.amount, outlook) != jump { return earlier }

  own = stepped(loss.rate, outlook)
  if earlier is some(sum) { stepped(sum + own, outlook) } else { own }
}

// The same total with no stepping.
spec fn plain_rate_at(jump: Int, losses: [Loss], grid: Grid, outlook: Outlook) -> F64 {
  loss = losses.last() else return 0.0
  earlier = plain_rate_at(jump, losses[..losses.size - 1], grid, outlook)
  if grid.jump(loss.amount, outlook) == jump { earlier + loss.rate } else { earlier }
}

spec fn is_outward(merged: F64, plain: F64, outlook: Outlook) -> Bool {
  match outlook {
    :optimistic => 0.0 <= merged <= plain
    :pessimistic => 0.0 <= plain <= merged
  }
}

// Merging never makes floods seem rarer to a pessimist than plain addition does, or more common to
// an optimist.
pub proof fn merging_errs_outward(jump: Int, losses: [Loss], grid: Grid, outlook: Outlook) {
  spec merged = rate_at(jump, losses, grid, outlook) else 0.0
  spec plain = plain_rate_at(jump, losses, grid, outlook)
  claim is_outward(merged, plain, outlook)

  if losses.last() is some(loss) {
    earlier = losses[..losses.size - 1]
    merging_errs_outward(jump, earlier, grid, outlook)
    adding_stays_outward(
      rate_at(jump, earlier, grid, outlook) else 0.0,
      plain_rate_at(jump, earlier, grid, outlook),
      loss.rate,
      outlook,
    )
  }
}

proof fn adding_stays_outward(merged: F64, plain: F64, rate: Rate, outlook: Outlook) {
  require is_outward(merged, plain, outlook)

  spec own = stepped(rate, outlook)
  claim is_outward(stepped(merged + own, outlook), plain + rate, outlook)
  claim if merged == 0.0 { is_outward(own, plain + rate, outlook) }
  claim if rate == 0.0 { is_outward(merged, plain + rate, outlook) }

  prove is_outward(own, rate, outlook)
  prove is_outward(merged + own, merged + rate, outlook)
  prove is_outward(merged + rate, plain + rate, outlook)
  prove is_outward(stepped(merged + own, outlook), merged + own, outlook)
}

// Whether `merged` has just what these losses come to on the grid: every flood that can change a
// year's total, each jump once, and at the rate of the floods that round to it.
pub spec fn stands_for(merged: [Arrival], losses: [Loss], grid: Grid, outlook: Outlook) -> Bool {
  has_every_flood = every loss in losses {
    jump = grid.jump(loss.amount, outlook)
    if loss.rate > 0.0 and jump > 0 {
      any arrival in merged { arrival.jump == jump }
    }
  }

  has_each_jump_once = every i in 1..merged.size { merged[i - 1].jump < merged[i].jump }
  has_their_rates = every arrival in merged {
    rate_at(arrival.jump, losses, grid, outlook) is some(rate) and identical(rate, arrival.rate)
  }

  has_every_flood and has_each_jump_once and has_their_rates
}

// Rounds losses onto the grid, and merges those with the same jump.
pub fn arrivals(losses: [Loss], grid: Grid, outlook: Outlook) -> List<Arrival> {
  proved require is_in_order(losses)
  claim stands_for(result, losses, grid, outlook)

  var merged = List<Arrival>()
  for at, loss in losses {
    invariant every j in 0..merged.size {
      every i in 0..j { merged[i].jump < merged[j].jump }
    }

    // Each arrival has the rate of its floods so far.
    invariant every arrival in merged {
      rate_at(arrival.jump, losses[..at], grid, outlook) is some(rate)
        and identical(rate, arrival.rate)
    }

    // The losses are in order, so only the last arrival can gain another flood.
    spec top = merged.last()?.jump else 0

    invariant every i in at..losses.size { top <= grid.jump(losses[i].amount, outlook) }
    invariant every jump: Int {
      if jump > top { rate_at(jump, losses[..at], grid, outlook) is none }
    }

    jump = grid.jump(loss.amount, outlook)
    if jump == 0 or loss.rate == 0.0 { continue }  // It can't change a year's total.

    var rate = nudge(loss.rate, outlook)  // It was rounded when it was read.
    if merged.last() is some(last) and last.jump == jump {
      rate = nudge(last.rate + rate, outlook)
      _ = merged.pop()
    }

    merged.push(Arrival { jump, rate })
  }

  merged
}
