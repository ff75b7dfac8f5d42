// The grid of annual totals, and how losses are rounded onto it.
import ./amounts { Money }

// Which bound is wanted. The optimistic one rounds losses down, and the pessimistic one up.
pub type Outlook = optimistic | pessimistic

// What the pool has for paying losses.
pub type Funds = Money where it > 0

pub type Cents = Int where it >= 1
pub type CellCount = Int where it >= 1

// The highest limit that a user may set. Such a grid takes a few hundred megabytes.
pub const most_cells = 10_000_000

// Cell k stands for an annual total of k steps. The cells are exactly the totals that the pool
// survives, so the grid ends where the funds run out.
pub type Grid { pub readonly funds: Funds, pub readonly step: Cents, pub readonly cells: CellCount }
  claim (@cells - 1) * @step < @funds.units <= @cells * @step

pub fn Grid.new(funds: Funds, step: Cents) -> Grid {
  claim result.funds == funds and result.step == step

  Grid { funds, step, cells: funds.units.ceil_div(step) }
}

// Returns the finest grid of at most `max_cells` whose step is 1, 2 or 5 times a power of ten.
// Costs and contract terms tend to be round numbers, which such a step doesn't have to round.
pub fn Grid.with_round_step(funds: Funds, max_cells: CellCount) -> Grid {
  claim result.funds == funds and result.cells <= max_cells

  // No finer round step would fit.
  claim every finer in round_steps {
    if finer < result.step { finer * max_cells < funds.units }
  }

  least_step = funds.units.ceil_div(max_cells)
  step = round_steps.first_where(step => step >= least_step) else least_step

  // The steps ascend, so the first that fits is the finest.
  prove every j in 0..round_steps.size {
    every i in 0..j { round_steps[i] < round_steps[j] }
  }

  Grid(funds, step)
}

const round_steps: List<Cents> = List.filled_by(3 * 19, i => [1, 2, 5][i % 3] * 10.pow(i / 3))

// They are 1, 2 and 5 times each power of ten that an Int holds.
claim round_steps[..3] == [1, 2, 5] and round_steps.last() == 5_000_000_000_000_000_000
claim every i in 3..round_steps.size { round_steps[i] == 10 * round_steps[i - 3] }

// Returns how many cells a loss adds to the year's total. `@cells` means that it goes off the end.
pub fn Grid.jump(self, loss: Money, outlook: Outlook) -> Int {
  claim never panics
  claim 0 <= result <= @cells
  claim if loss >= @funds { result == @cells }
  claim if loss < @funds {
    match outlook {
      :optimistic => result * @step <= loss.units < (result + 1) * @step
      :pessimistic => (result - 1) * @step < loss.units <= result * @step
    }
  }

  // Rounding down mustn't rescue the pool from a flood that exhausts it alone.
  if loss >= @funds { return @cells }

  match outlook {
    :optimistic => loss.units / @step
    :pessimistic => loss.units.ceil_div(@step)
  }
}

spec fn total_cents(year: [Money]) -> Int { year.sum(loss => loss.units) }

spec fn Grid.total_cells(self, year: [Money], outlook: Outlook) -> Int {
  year.sum(loss => @jump(loss, outlook))
}

// Whatever losses a year brings, rounding up never hides that they exhaust the funds.
pub proof fn rounding_up_hides_no_ruin(grid: Grid, year: [Money]) {
  claim grid.total_cells(year, :pessimistic) >= 0
  claim if grid.total_cells(year, :pessimistic) < grid.cells {
    total_cents(year) <= grid.total_cells(year, :pessimistic) * grid.step
      and total_cents(year) < grid.funds.units
  }

  if not year.is_empty() { rounding_up_hides_no_ruin(grid, year[..year.size - 1]) }
}

// And rounding down never makes a year that the pool survives look like one that it doesn't.
pub proof fn rounding_down_invents_no_ruin(grid: Grid, year: [Money]) {
  claim total_cents(year) >= 0
  claim if total_cents(year) < grid.funds.units {
    grid.total_cells(year, :optimistic) * grid.step <= total_cents(year)
      and grid.total_cells(year, :optimistic) < grid.cells
  }

  if not year.is_empty() { rounding_down_invents_no_ruin(grid, year[..year.size - 1]) }
}
