import sim
import tasks
import ./model { expect_encloses, model_error, ruin_chance }
import ./pool { Flood }
import ./samples { Floods, ManyCells, SmallAmount, catalog_of, flood_of }

test "one flood that exhausts the funds gives the chance that it happens at all" {
  losses = [Loss { amount: each(100, 1_000_000), rate: 0.01 }]

  // 1 - exp(-0.01) is 0.00995016625...
  expect bracket_on(losses, Grid(100, 700)) == Bracket { low: 0.009950166, high: 0.009950167 }
}

test "a coarse grid leaves open whether it takes two floods or three" {
  losses = [Loss { amount: 45, rate: 0.5 }]

  // The chance of three or more is 0.01438767796..., and of two or more 0.09020401043...
  expect bracket_on(losses, Grid(100, 1000)) == Bracket { low: 0.014387677, high: 0.090204011 }
  expect bracket_on(losses, Grid(100, 500)) == Bracket { low: 0.014387677, high: 0.014387678 }
}

test "floods that cost nothing or never happen are no risk at all" {
  losses = [Loss { amount: 0, rate: 3.0 }, Loss { amount: 500, rate: 0.0 }]
  expect bracket_on(losses, Grid(100, 1000)) == Bracket { low: 0, high: 0 }
}

test "a risk too small to print still counts against the pool" {
  losses = [Loss { amount: 500, rate: each(1e-12, 1e-300, 5e-324) }]
  expect bracket_on(losses, Grid(100, 1000)) == Bracket { low: 0, high: 0.000000001 }
}

test "an answer from C that adds up to more than certainty isn't believed" {
  sim.allow_panics(1)
  Panjer.annual_totals.answer_next([certain, 1])
  expect tasks.isolated(() => bound([], Grid(2, 100), :pessimistic)) fails tasks.StopReport { .. }
}

fn losses_of(catalog: [Flood]) -> List<Loss> {
  catalog.map(flood => Loss { amount: flood.cost, rate: flood.rate })
}

fn model_chance(losses: [Loss], funds: Int) -> F64 {
  ruin_chance(losses.map(loss => (loss.amount.units, loss.rate)), funds)
}

test "on any grid, the bracket holds the model's chance" (
  floods: Floods,
  funds: SmallAmount,
  step: SmallAmount,
) {
  losses = losses_of(catalog_of(floods)).sorted_by(loss => loss.amount)
  expect_encloses(bracket_on(losses, Grid(Funds.units(funds), step)), model_chance(losses, funds))

  to_the_cent = bracket_on(losses, Grid(Funds.units(funds), 1))
  expect_encloses(to_the_cent, model_chance(losses, funds))
  expect to_the_cent.high - to_the_cent.low <= 0.000000002
}

test "a bound that equals the target passes, and one that straddles it doesn't" {
  bracket = Bracket { low: 0.004, high: 0.005 }
  expect bracket.verdict(0.005) == :passes
  expect bracket.verdict(each(0.004999999, 0.004)) == :undecided
  expect bracket.verdict(0.003999999) == :misses
}

// Three of these cost 999,999.99, so only a very fine grid shows that the pool survives three.
const thirds: List<Loss> = [Loss { amount: 333_333.33, rate: 0.5 }]

// With a second, rare flood, no grid short of single cents is exact.
const near_thirds: List<Loss> = [
  Loss { amount: 333_320, rate: 0.5 },
  Loss { amount: 0.01, rate: 1e-9 },
]

test "a grid that rounds nothing is used if it fits" {
  // The chance of four or more is 0.00175162255...
  expect refine(thirds, 1_000_000, 0.005, 100_000) == Estimate {
    bracket: Bracket { low: 0.001751622, high: 0.001751623 },
    stage: :finished(step: 33_333_333, is_finest: true),
  }

  expect Panjer.annual_totals.calls.size == 2
}

test "a flood that never happens doesn't keep the grid from being exact" {
  expect refine(thirds + [Loss { amount: 0.01, rate: 0.0 }], 1_000_000, 0.005, 100_000)
    == Estimate {
      bracket: Bracket { low: 0.001751622, high: 0.001751623 },
      stage: :finished(step: 33_333_333, is_finest: true),
    }
}

test "the grid is refined until the target is decided, and no further" {
  estimate = refine(near_thirds, 1_000_000, 0.005, 1_000_000)
  expect estimate.bracket == Bracket { low: 0.001751622, high: 0.001751623 }
  expect Panjer.annual_totals.calls.map(call => call.args.cells).chunks(2).map(pair => pair[0])
    == [1000, 2000, 5000, 10_000, 20_000, 50_000]
}

test "a bracket that's decided but wide is still refined" {
  expect refine(near_thirds, 1_000_000, 0.5, 1_000_000).step() == 2000
}

test "refining pauses above its ceiling, and goes on with the grids that it would have tried" {
  whole = refine(near_thirds, 1_000_000, 0.001, 1_000_000)
  calls = Panjer.annual_totals.calls.size
  expect refine(near_thirds, 1_000_000, 0.001, 1_000_000, ceiling: whole.bracket.low) == whole

  paused = refine(near_thirds, 1_000_000, 0.001, 1_000_000, ceiling: 0.001751621)
  expect paused.stage == :paused(next_cells: 2000)
  expect Panjer.annual_totals.calls[2 * calls..].map(call => call.args.cells) == [1000, 1000]

  expect refine(near_thirds, 1_000_000, 0.001, 1_000_000, earlier: paused) == whole
  sizes = Panjer.annual_totals.calls.map(call => call.args.cells)
  expect sizes[2 * calls..] == sizes[..calls]
}

test "refining stops once the bounds are as close as nine places allow" {
  losses = [Loss { amount: 333_320, rate: 1e-4 }, Loss { amount: 0.01, rate: 1e-9 }]
  expect refine(losses, 1_000_000, each(0, 0.00000005), 100_000).bracket
    == Bracket { low: 0, high: 0.000000001 }
  expect Panjer.annual_totals.calls.size == 2
}

test "no grid brings the bounds on a risk closer than the last decimal place" (
  floods: Floods,
  funds: SmallAmount,
  step: SmallAmount,
) {
  risk = Loss { amount: 0.01, rate: each(5e-324, 1e-9, 1e12) }
  losses = (losses_of(catalog_of(floods)) + [risk]).sorted_by(loss => loss.amount)
  bracket = bracket_on(losses, Grid(Funds.units(funds), step))
  expect bracket.high - bracket.low >= 0.000000001
}

test "refining stops at the limit on cells, with the target undecided" {
  estimate = refine(near_thirds, 1_000_000, 0.005, 49_999)
  expect estimate == Estimate {
    bracket: Bracket { low: 0.001751622, high: 0.014387678 },
    stage: :finished(step: 5000, is_finest: false),
  }
}

test "refined brackets hold the model's chance" (
  floods: Floods,
  funds: SmallAmount,
  target: Chance,
  max_cells: SmallAmount,
) {
  losses = losses_of(catalog_of(floods))
  estimate = refine(losses, Funds.units(funds), target, max_cells)
  expect_encloses(estimate.bracket, model_chance(losses, funds))
  expect Panjer.annual_totals.calls.all(call => call.args.cells <= max_cells)
}

test "a finer grid's looser bound doesn't replace a coarser grid's" {
  // Steps of 5 cents don't round floods of 10.05, and steps of 2 cents do. Rounded down by a cent,
  // three no longer reach 30.15, and rounded up by one, they reach 30.18. A rare flood that's a
  // cent short of the funds keeps the first grid from settling it. The bounds are from Poisson's
  // formula.
  (cents, high_on_finer, bracket): (Int, Chance, Bracket) = each(
    (3015, 0.014388058, Bracket { low: 0.014388057, high: 0.014388058 }),
    (3018, 0.014388664, Bracket { low: 0.001752014, high: 0.001752621 }),
  )
  funds = Funds.units(cents)
  losses = [Loss { amount: 10.05, rate: 0.5 }, Loss { amount: funds - 0.01, rate: 1e-6 }]
  expect bracket_on(losses, Grid(funds, 2)) == Bracket { low: 0.001752014, high: high_on_finer }
  expect refine(losses.reversed(), funds, bracket.low, 2000)
    == Estimate { bracket, stage: :finished(step: 2, is_finest: false) }
}

// A flood of which `count` come to about the funds, so that rounding can decide a year.
data CloseCall { count: FloodCount, extra_cents: ExtraCents, hundredths: u8 }
type FloodCount = Int where 1 <= it <= 7
type ExtraCents = Int where -20 <= it <= 20
type CloseCalls = List<CloseCall> where 1 <= it.size <= 4

// The first grid has too few cells to hold these funds to the cent.
type LargeAmount = Int where 1001 <= it <= 60_000

// Returns the model's chance when each loss below the funds is first moved by `round`.
fn rounded_chance(losses: [Loss], funds: Int, round: fn(Int) -> Int) -> F64 {
  rounded: List<(Int, F64)> = losses.map(loss => {
    cents = loss.amount.units
    (if cents < funds { round(cents) } else { cents }, loss.rate)
  })

  ruin_chance(rounded, funds)
}

test "over several grids, the bracket holds the model's chance and is the tightest they give" (
  floods: CloseCalls,
  funds: LargeAmount,
  max_cells: ManyCells,
) {
  var losses = losses_of(
    floods.map(flood => flood_of(funds / flood.count + flood.extra_cents, flood.hundredths))
  )

  losses.push(Loss { amount: 0.01, rate: 0.1 })  // Now no grid short of single cents is exact.

  // The target is as near the true chance as it can be while the first grid leaves it undecided.
  first = refine(losses, Funds.units(funds), 0, 1000).bracket
  exact = model_chance(losses, funds)
  target = Chance.units((exact * 1e9).to_int_clamped(first.low.units, first.high.units - 1))
  earlier_calls = Panjer.annual_totals.calls.size

  estimate = refine(losses, Funds.units(funds), target, max_cells)
  expect_encloses(estimate.bracket, exact)

  sizes = Panjer.annual_totals.calls[earlier_calls..].map(call => call.args.cells)
  steps = [100, 50, 20, 10, 5, 2, 1].filter(step => sizes.has(funds.ceil_div(step)))
  expect (steps.size >= 2) == (first.high - first.low > 0.000000001)
  expect sizes.size == 2 * steps.size and steps.last() == estimate.step()
  expect sizes.all(size => size <= max_cells)

  var low = 0.0, high = 1.0
  for step in steps {
    low = max(low, rounded_chance(losses, funds, cents => cents - cents % step))
    high = min(high, rounded_chance(losses, funds, cents => cents.round_up(step)))
  }

  expect -model_error <= low - F64(estimate.bracket.low) <= 1e-9 + model_error
  expect -model_error <= F64(estimate.bracket.high) - high <= 1e-9 + model_error
}
