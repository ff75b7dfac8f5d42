// Brackets the chance that a year's losses exhaust the pool's funds.
import ./amounts { Chance }
import ./grid { CellCount, Cents, Funds, Grid, Outlook, most_cells }
import ./merging { Loss, arrivals, is_in_order, stands_for }
import ./panjer { Mass, Panjer, Side, certain }

pub data Bracket { low: Chance, high: Chance } where low <= high

// How a bracket stands against the highest chance that the pool accepts.
pub type Verdict = passes | misses | undecided

pub fn Bracket.verdict(self, target: Chance) -> Verdict {
  claim (result is :passes) == (@high <= target)
  claim (result is :misses) == (@low > target)

  if @high <= target { :passes } else if @low > target { :misses } else { :undecided }
}

pub spec fn Bracket.is_within(self, outer: Bracket) -> Bool {
  outer.low <= @low and @high <= outer.high
}

// Whether the bounds are as close as nine places allow for a risk.
spec fn Bracket.is_closest(self) -> Bool { @high.units - @low.units <= 1 }

// Whether the chance is sure to be above the ceiling, if there is one.
pub fn Bracket.is_above(self, ceiling: Chance?) -> Bool {
  claim result == (ceiling is some(highest) and @low > highest)

  @low > (ceiling else return false)
}

const mass_per_chance_unit = 1_000_000_000

// The grid holds the years that the pool survives, so a pessimist understates their probability.
table side_for(outlook: Outlook) -> Side {
  :optimistic  => :above
  :pessimistic => :below
}

// Whether `chance` is the probability that isn't in `totals`, rounded in the outlook's direction.
// The numbers are written out, so that a slip in one of the code's constants would break the proof.
spec fn is_chance_beyond(chance: Chance, totals: [Mass], outlook: Outlook) -> Bool {
  beyond = 1_000_000_000_000_000_000 - totals.sum()
  counted = chance.units * 1_000_000_000
  match outlook {
    :optimistic => counted <= max(beyond, 0) < counted + 1_000_000_000
    :pessimistic => counted - 1_000_000_000 < beyond <= counted
  }
}

fn chance_beyond(totals: [Mass], outlook: Outlook) -> Chance {
  claim is_chance_beyond(result, totals, outlook)

  left = certain - totals.sum()
  match outlook {
    // Totals that were each rounded up can add up to a little more than 1.
    :optimistic => Chance.units(max(left, 0) / mass_per_chance_unit)
    :pessimistic => {
      if left < 0 {
        panic("totals that were rounded down can't add up to more than 1")
      }

      Chance.units(left.ceil_div(mass_per_chance_unit))
    }
  }
}

// Whether the recursion was run for these losses on the whole of this grid, with both the losses
// and its own errors rounded for this outlook, and `chance` is all that it didn't place on the
// grid.
spec fn is_bound_on(grid: Grid, chance: Chance, losses: [Loss], outlook: Outlook) -> Bool {
  any Panjer.annual_totals(merged, cells, side) returned totals {
    stands_for(merged, losses, grid, outlook)
      and cells == grid.cells
      and (side == :below) == (outlook == :pessimistic)
      and is_chance_beyond(chance, totals, outlook)
  }
}

fn bound(losses: [Loss], grid: Grid, outlook: Outlook) -> Chance {
  proved require is_in_order(losses)
  claim is_bound_on(grid, result, losses, outlook)

  // The pessimistic bound counts against the pool all the probability that the recursion didn't
  // place on a total that the pool survives.
  claim if outlook is :pessimistic {
    last Panjer.annual_totals(_, cells, side) returned totals
      and side == :below
      and (cells - 1) * grid.step < grid.funds.units
      and result.units * 1_000_000_000 + totals.sum() >= 1_000_000_000_000_000_000
  }

  totals = Panjer.annual_totals(arrivals(losses, grid, outlook), grid.cells, side_for(outlook))
  chance_beyond(totals, outlook)
}

fn bracket_on(losses: [Loss], grid: Grid) -> Bracket {
  proved require is_in_order(losses)
  claim is_bound_on(grid, result.low, losses, :optimistic)
  claim is_bound_on(grid, result.high, losses, :pessimistic)

  Bracket { low: bound(losses, grid, :optimistic), high: bound(losses, grid, :pessimistic) }
}

// A bracket is settled once it decides the target, and is narrow enough to be worth quoting: its
// width is at most 1% of its upper end or of the target.
fn Bracket.is_settled(self, target: Chance) -> Bool {
  // If there's any risk, rounding outward keeps the bounds at least this far apart on every grid.
  if @high - @low <= 0.000000001 { return true }

  @verdict(target) is not :undecided and (@high - @low) * 100 <= max(@high, target)
}

spec fn rounds_nothing(step: Cents, losses: [Loss], funds: Funds) -> Bool {
  every loss in losses {
    loss.rate == 0.0 or loss.amount >= funds or loss.amount.units % step == 0
  }
}

// Returns the grid with the largest step that rounds no loss that can happen.
fn exact_grid(losses: [Loss], funds: Funds) -> Grid {
  claim result.funds == funds and rounds_nothing(result.step, losses, funds)

  var step = 0
  for loss in losses {
    if loss.rate > 0.0 and loss.amount < funds { step = step.gcd(loss.amount.units) }
  }

  Grid(funds, if step == 0 { funds.units } else { step })
}

// Returns the exact grid if it fits in `cells`, and otherwise the finest round one that does.
fn grid_within(cells: CellCount, exact: Grid) -> Grid {
  if exact.cells <= cells { exact } else { Grid.with_round_step(exact.funds, cells) }
}

const first_cells = 1000

// Doubles the limit on cells until it allows a finer grid. Returns none if `max_cells` allows none,
// or if this grid is already the exact one.
fn next_limit(cells: CellCount, max_cells: CellCount, exact: Grid) -> CellCount? {
  proved require cells <= max_cells
  claim if result is some(limit) {
    cells < limit <= max_cells
  } else {
    grid_within(cells, exact).step == grid_within(max_cells, exact).step
  }

  step = grid_within(cells, exact).step
  var limit = cells
  while limit < max_cells and limit < exact.cells {
    limit = min(limit * 2, max_cells)
    if grid_within(limit, exact).step != step { return limit }
  }

  none
}

// Where the refining of a bracket stands.
pub type Stage =
  // The pool has no funds, so there's nothing to put a grid on.
  | gridless
  // There's another grid to try, with at most `next_cells`.
  | paused(next_cells: CellCount)
  // `step` is the last grid's. `is_finest` says that no limit on cells would give a finer one.
  | finished(step: Cents, is_finest: Bool)

pub data Estimate { bracket: Bracket, stage: Stage }

pub const certain_ruin = Estimate { bracket: Bracket { low: 1, high: 1 }, stage: :gridless }

pub fn Estimate.is_paused(self) -> Bool { @stage is :paused(_) }

// Returns the step of the grid on which refining finished.
pub fn Estimate.step(self) -> Cents? {
  if @stage is :finished(step, _) { step } else { none }
}

// Whether `chance` is such a bound for all of these losses, on a grid that was made for these
// funds.
pub spec fn is_bound_for(chance: Chance, losses: [Loss], cents: Int, outlook: Outlook) -> Bool {
  any bracket_on(sorted, grid) returned _ {
    is_permutation(sorted, losses)
      and grid.funds.units == cents
      and is_bound_on(grid, chance, sorted, outlook)
  }
}

// Tries finer and finer grids, until the bracket is settled or no finer grid is allowed or could
// help. It pauses sooner if there's a `ceiling`, and the chance turns out to be above it. Given a
// paused estimate as `earlier`, it goes on with the very grids that it would have tried.
pub fn refine(
  take losses: List<Loss>,
  funds: Funds,
  target: Chance,
  max_cells: CellCount,
  ceiling: Chance? = none,
  earlier: Estimate? = none,
) -> Estimate {
  proved require if earlier is some(had) { had.is_paused() }

  // The bounds: each comes from a grid, and no grid that was tried gave a tighter one.
  claim is_bound_for(result.bracket.low, old losses, funds.units, :optimistic)
    or earlier?.bracket.low == result.bracket.low
  claim is_bound_for(result.bracket.high, old losses, funds.units, :pessimistic)
    or earlier?.bracket.high == result.bracket.high
  claim if earlier is some(had) { result.bracket.is_within(had.bracket) }
  claim every bracket_on returned tried { result.bracket.is_within(tried) }

  // Pausing: it only pauses above the ceiling, with bounds that could still be closer, and it never
  // tries another grid from above the ceiling.
  claim if result.is_paused() {
    result.bracket.is_above(ceiling) and not result.bracket.is_closest()
  }

  claim before bracket_on(_, _) {
    every bracket_on returned tried { not tried.is_above(ceiling) }
  }

  // Stopping: it only finishes with the target undecided if no finer grid is allowed or could help.
  // It never tries a grid that's too large, or one after bounds that were as close as they can be.
  claim if not result.is_paused() {
    result.stage is :finished(step, _)
      and if result.bracket.low <= target < result.bracket.high {
        step == Grid.with_round_step(funds, max_cells).step
          or rounds_nothing(step, old losses, funds)
          or result.bracket.is_closest()
      }
  }

  claim before Panjer.annual_totals(_, size, _) { size <= max_cells }
  claim before bracket_on(_, _) {
    every bracket_on returned tried { not tried.is_closest() }
  }

  losses.sort_by_int(loss => loss.amount.units)
  exact = exact_grid(losses, funds)

  var bracket = earlier?.bracket else Bracket { low: 0, high: 1 }
  start = if earlier?.stage is some(:paused(next_cells)) { next_cells } else { first_cells }
  var cells = min(start, max_cells)
  loop {
    // The first grid's bounds replace both ends of the widest bracket.
    invariant is_bound_for(bracket.low, old losses, funds.units, :optimistic)
      or earlier?.bracket.low == bracket.low
      or bracket.low == 0
    invariant is_bound_for(bracket.high, old losses, funds.units, :pessimistic)
      or earlier?.bracket.high == bracket.high
      or bracket.high == 1

    // Every grid's bounds are true, and a finer grid's aren't always the tighter ones.
    grid = grid_within(cells, exact)
    tried = bracket_on(losses, grid)
    bracket = Bracket { low: max(bracket.low, tried.low), high: min(bracket.high, tried.high) }

    next = if bracket.is_settled(target) { none } else { next_limit(cells, max_cells, exact) }
    cells = next else {
      is_finest = grid.step == grid_within(most_cells, exact).step
      return Estimate { bracket, stage: :finished(grid.step, is_finest) }
    }

    // It only pauses once it knows that there's another grid to try. Any sooner, and resuming could
    // spend time on a grid that it had already tried, or try one that it never would have.
    if bracket.is_above(ceiling) { return Estimate { bracket, stage: :paused(cells) } }
  }
}
