// Brackets the chance that a year's losses exhaust the pool's funds.
import ./amounts { Chance, Money, Rate }
import ./grid { CellCount, Cents, Funds, Grid, Outlook }
import ./panjer { Arrival, Mass, Panjer, Side, certain }

// What one flood costs the pool, and how often.
pub data Loss { amount: Money, rate: Rate }

pub data Bracket { low: Chance, high: Chance } where low <= high

// How a bracket stands against the highest chance that the pool accepts.
pub type Verdict = passes | misses | undecided

pub fn Bracket.verdict(self, target: Chance) -> Verdict {
  claim (result is :passes) == (@high <= target)
  claim (result is :misses) == (@low > target)

  if @high <= target { :passes } else if @low > target { :misses } else { :undecided }
}

const mass_per_chance_unit = 1_000_000_000

// Returns the next float in the outlook's direction, which makes up for one rounding to nearest.
fn nudge(rate: F64, outlook: Outlook) -> F64 {
  claim identical(result, stepped(rate, outlook))

  rate.nextafter(if outlook is :pessimistic { F64.infinity() } else { 0.0 })
}

spec fn stepped(rate: F64, outlook: Outlook) -> F64 {
  match outlook {
    :optimistic => rate.nextafter(0.0)
    :pessimistic => rate.nextafter(F64.infinity())
  }
}

spec fn is_in_order(losses: [Loss]) -> Bool {
  every j in 0..losses.size {
    every i in 0..j { losses[i].amount <= losses[j].amount }
  }
}

// The total rate of the floods that round to `jump`, with each rate and each sum stepped outward.
// It's none if no such flood can happen.
spec fn rate_at(jump: Int, losses: [Loss], grid: Grid, outlook: Outlook) -> F64? {
  loss = losses.last() else return none
  earlier = rate_at(jump, losses[..losses.size - 1], grid, outlook)
  if loss.rate == 0.0 or grid.jump(loss.amount, outlook) != jump { return earlier }

  own = stepped(loss.rate, outlook)
  if earlier is some(sum) { stepped(sum + own, outlook) } else { own }
}

// The same total with no stepping.
spec fn plain_rate_at(jump: Int, losses: [Loss], grid: Grid, outlook: Outlook) -> F64 {
  loss = losses.last() else return 0.0
  earlier = plain_rate_at(jump, losses[..losses.size - 1], grid, outlook)
  if grid.jump(loss.amount, outlook) == jump { earlier + loss.rate } else { earlier }
}

spec fn is_outward(merged: F64, plain: F64, outlook: Outlook) -> Bool {
  match outlook {
    :optimistic => 0.0 <= merged <= plain
    :pessimistic => 0.0 <= plain <= merged
  }
}

// Merging never makes floods seem rarer to a pessimist than plain addition does, or more common to
// an optimist.
pub proof fn merging_errs_outward(jump: Int, losses: [Loss], grid: Grid, outlook: Outlook) {
  spec merged = rate_at(jump, losses, grid, outlook) else 0.0
  spec plain = plain_rate_at(jump, losses, grid, outlook)
  claim is_outward(merged, plain, outlook)

  if losses.last() is some(loss) {
    earlier = losses[..losses.size - 1]
    merging_errs_outward(jump, earlier, grid, outlook)
    adding_stays_outward(
      rate_at(jump, earlier, grid, outlook) else 0.0,
      plain_rate_at(jump, earlier, grid, outlook),
      loss.rate,
      outlook,
    )
  }
}

proof fn adding_stays_outward(merged: F64, plain: F64, rate: Rate, outlook: Outlook) {
  require is_outward(merged, plain, outlook)

  spec own = stepped(rate, outlook)
  claim is_outward(stepped(merged + own, outlook), plain + rate, outlook)
  claim if merged == 0.0 { is_outward(own, plain + rate, outlook) }
  claim if rate == 0.0 { is_outward(merged, plain + rate, outlook) }

  prove is_outward(own, rate, outlook)
  prove is_outward(merged + own, merged + rate, outlook)
  prove is_outward(merged + rate, plain + rate, outlook)
  prove is_outward(stepped(merged + own, outlook), merged + own, outlook)
}

// Whether `merged` has just what these losses come to on the grid: every flood that can change a
// year's total, each jump once, and at the rate of the floods that round to it.
spec fn stands_for(merged: [Arrival], losses: [Loss], grid: Grid, outlook: Outlook) -> Bool {
  has_every_flood = every loss in losses {
    jump = grid.jump(loss.amount, outlook)
    if loss.rate > 0.0 and jump > 0 {
      any arrival in merged { arrival.jump == jump }
    }
  }

  has_each_jump_once = every i in 1..merged.size { merged[i - 1].jump < merged[i].jump }
  has_their_rates = every arrival in merged {
    rate_at(arrival.jump, losses, grid, outlook) is some(rate) and identical(rate, arrival.rate)
  }

  has_every_flood and has_each_jump_once and has_their_rates
}

// Rounds losses onto the grid, and merges those with the same jump.
fn arrivals(losses: [Loss], grid: Grid, outlook: Outlook) -> List<Arrival> {
  proved require is_in_order(losses)
  claim stands_for(result, losses, grid, outlook)

  var merged = List<Arrival>()
  for at, loss in losses {
    invariant every j in 0..merged.size {
      every i in 0..j { merged[i].jump < merged[j].jump }
    }

    invariant every done in losses[..at] {
      if done.rate > 0.0 and grid.jump(done.amount, outlook) > 0 {
        any arrival in merged { arrival.jump == grid.jump(done.amount, outlook) }
      }
    }

    invariant every arrival in merged {
      rate_at(arrival.jump, losses[..at], grid, outlook) is some(rate)
        and identical(rate, arrival.rate)
    }

    spec top = merged.last()?.jump else 0

    invariant every i in at..losses.size { top <= grid.jump(losses[i].amount, outlook) }
    invariant every jump: Int {
      if jump > top { rate_at(jump, losses[..at], grid, outlook) is none }
    }

    jump = grid.jump(loss.amount, outlook)
    if jump == 0 or loss.rate == 0.0 { continue }  // It can't change a year's total.

    var rate = nudge(loss.rate, outlook)  // It was rounded when it was read.
    if merged.last() is some(last) and last.jump == jump {
      rate = nudge(last.rate + rate, outlook)
      _ = merged.pop()
    }

    merged.push(Arrival { jump, rate })
  }

  merged
}

// The grid holds the years that the pool survives, so a pessimist understates their probability.
table side_for(outlook: Outlook) -> Side {
  :optimistic  => :above
  :pessimistic => :below
}

// Returns the probability that isn't on the grid, rounded in the outlook's direction.
fn chance_beyond(totals: [Mass], outlook: Outlook) -> Chance {
  spec beyond = certain - totals.sum()
  spec counted = result.units * mass_per_chance_unit
  claim match outlook {
    :optimistic => counted <= max(beyond, 0) < counted + mass_per_chance_unit
    :pessimistic => counted - mass_per_chance_unit < beyond <= counted
  }

  left = certain - totals.sum()
  match outlook {
    // Totals that were each rounded up can add up to a little more than 1.
    :optimistic => Chance.units(max(left, 0) / mass_per_chance_unit)
    :pessimistic => {
      if left < 0 {
        panic("totals that were rounded down can't add up to more than 1")
      }

      Chance.units(left.ceil_div(mass_per_chance_unit))
    }
  }
}

fn bound(losses: [Loss], grid: Grid, outlook: Outlook) -> Chance {
  proved require is_in_order(losses)

  // The pessimistic bound counts against the pool all the probability that the recursion didn't
  // place on a total that the pool survives.
  claim if outlook is :pessimistic {
    last Panjer.annual_totals(_, cells, side) returned totals
      and side == :below
      and (cells - 1) * grid.step < grid.funds.units
      and result.units * 1_000_000_000 + totals.sum() >= 1_000_000_000_000_000_000
  }

  totals = Panjer.annual_totals(arrivals(losses, grid, outlook), grid.cells, side_for(outlook))
  chance_beyond(totals, outlook)
}

fn bracket_on(losses: [Loss], grid: Grid) -> Bracket {
  proved require is_in_order(losses)

  Bracket { low: bound(losses, grid, :optimistic), high: bound(losses, grid, :pessimistic) }
}

// A bracket is settled once it decides the target, and is narrow enough to be worth quoting: its
// width is at most 1% of its upper end or of the target.
fn Bracket.is_settled(self, target: Chance) -> Bool {
  @verdict(target) is not :undecided and (@high - @low) * 100 <= max(@high, target)
}

// Returns the grid with the largest step that rounds no loss.
fn exact_grid(losses: [Loss], funds: Funds) -> Grid {
  var step = 0
  for loss in losses {
    if loss.amount < funds { step = step.gcd(loss.amount.units) }
  }

  Grid(funds, if step == 0 { funds.units } else { step })
}

const first_cells = 1000

// A bracket, and the step of the last grid that was tried for it.
pub data Estimate { bracket: Bracket, step: Cents }

// Tries finer and finer grids, until the bracket is settled or no finer grid is allowed or could
// help.
pub fn refine(
  take losses: List<Loss>,
  funds: Funds,
  target: Chance,
  max_cells: CellCount,
) -> Estimate {
  losses.sort_by_int(loss => loss.amount.units)
  exact = exact_grid(losses, funds)

  var bracket = Bracket { low: 0, high: 1 }, cells = min(first_cells, max_cells), last_step = 0
  loop {
    is_exact = exact.cells <= cells
    grid = if is_exact { exact } else { Grid.with_round_step(funds, cells) }
    if grid.step != last_step {
      // Every grid's bounds are true, and a finer grid's aren't always the tighter ones.
      next = bracket_on(losses, grid)
      bracket = Bracket { low: max(bracket.low, next.low), high: min(bracket.high, next.high) }
      last_step = grid.step
    }

    if bracket.is_settled(target) or is_exact or cells == max_cells {
      return Estimate { bracket, step: grid.step }
    }

    cells = min(cells * 2, max_cells)
  }
}
