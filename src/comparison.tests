import ./amounts { Money }
import ./bounds { Bracket }
import ./model {
  Quote, all_stacks, expect_encloses, model_error, name_of, offers_of, retained, ruin_chance_under,
}
import ./panjer { Panjer }
import ./pool { Flood }
import ./report
import ./samples { Floods, ManyCells, catalog_of, flood_of }
import ./stacks { StackSize, find_stacks }

// Without cover, one flood exhausts this pool.
const plain_pool = Pool {
  catalog: [Flood { rate: 0.01, cost: 1000 }],
  reserves: 1000,
  target: 0.001,
}

// The reinsurer takes the whole of the layer.
fn offer(take name: Text, premium: Money, retention: Money, limit: Money = 1000) -> Offer {
  Offer { name, contract: Contract { premium, retention, limit, share: 1 } }
}

fn chosen_from(offers: [Offer]) -> Text? { compare(plain_pool, offers, 1000).cheapest?.cover.name }

test "the cheapest offer that passes is chosen, wherever it's listed" {
  offers = [offer("dear", 50, 100), offer("fair", 20, 500), offer("thin", 10, 995)]
  expect chosen_from(offers) == "fair"
  expect chosen_from(offers.reversed()) == "fair"
}

test "nothing is chosen if nothing passes" {
  expect chosen_from([]) is none
  expect chosen_from([offer("thin", 10, 995)]) is none
}

test "a tie goes to the safer offer, and then to the earlier one" {
  offers = [offer("riskier", 20, 500), offer("safer", 20, 400), offer("same", 20, 400)]
  expect chosen_from(offers) == "safer"
}

test "the premium comes out of the reserves, and reaching zero exhausts them" {
  expect chosen_from([offer("a cent to spare", 99.99, 900)]) == "a cent to spare"
  expect chosen_from([offer("nothing to spare", 100, 900)]) is none
}

test "a premium that takes all the reserves is certain ruin, however good the cover" {
  assessment = assess(plain_pool, Cover(offer("total", each(1000, 5000), 0)), 1000)
  expect assessment.bracket() == Bracket { low: 1, high: 1 }
    and assessment.estimate.stage is :gridless
}

test "an offer that the grid can't decide isn't chosen" {
  uneven = Pool { ..plain_pool, catalog: plain_pool.catalog + [Flood { rate: 1e-9, cost: 0.01 }] }
  offers = [offer("close", 20, 979.5)]
  coarse = compare(uneven, offers, 100)
  expect coarse.offers[0].bracket().verdict(plain_pool.target) == :undecided
    and coarse.cheapest is none
  expect compare(uneven, offers, 10_000).cheapest is not none
}

// Its amounts are about the size of a generated flood's cost.
type SmallQuote = Quote
  where 0 <= it.premium <= 255
    and 0 <= it.retention <= 255
    and 0 <= it.limit <= 255
    and 0 <= it.quarters <= 4

type SmallQuotes = List<SmallQuote> where it.size <= 4

test "every offer's bracket holds the model's chance, and the choice is really safe" (
  floods: Floods,
  reserves: u8,
  percent: u8,
  quotes: SmallQuotes,
  max_cells: u8,
) {
  small = Pool {
    catalog: catalog_of(floods),
    reserves: Money.units(Int(reserves) * 2),
    target: Chance.units(Int(percent) % 100 * 10_000_000),
  }

  offers = offers_of(quotes)
  comparison = compare(small, offers, Int(max_cells) + 1)
  for i, assessment in comparison.offers {
    exact = ruin_chance_under(small, [quotes[i]])
    expect_encloses(assessment.bracket(), exact)
    if comparison.cheapest == assessment { expect exact - model_error <= F64(small.target) }
  }
}

test "floods that never happen or cost nothing change nothing in the comparison" (
  floods: Floods,
  idle_cost: u8,
  reserves: u16,
  target: Chance,
  quotes: SmallQuotes,
  max_cells: u8,
) {
  catalog = floods.map(((cents, hundredths)) => flood_of(Int(cents) * 7, hundredths))
  plain = Pool { catalog, reserves: Money.units(reserves), target }
  idle = each(Flood { rate: 0.0, cost: Money.units(idle_cost) }, Flood { rate: 2.0, cost: 0 })
  padded = Pool { ..plain, catalog: [idle] + catalog }

  offers = offers_of(quotes)
  expect compare(padded, offers, Int(max_cells) + 1) == compare(plain, offers, Int(max_cells) + 1)
}

// Less any premium, these are still more cents than the first grid has cells.
type LargeReserves = Int where 1300 <= it <= 20_000
type FloodCount = Int where 2 <= it <= 4

test "an offer that takes several grids holds the model's chance, and passes only if it's safe" (
  reserves: LargeReserves,
  count: FloodCount,
  hundredths: u8,
  quote: SmallQuote,
  max_cells: ManyCells,
) {
  // `count` of the first flood come to about the funds. The other two are above any layer, so they
  // stay a cent apart, and no grid short of single cents is exact.
  cost = (reserves - quote.premium) / count + quote.limit * quote.quarters / 4
  catalog = [flood_of(cost, hundredths), flood_of(600, 5), flood_of(601, 5)]
  var large = Pool { catalog, reserves: Money.units(reserves), target: 0 }
  exact = ruin_chance_under(large, [quote])
  offers = offers_of([quote])

  // The target is as near the true chance as it can be while the first grid leaves it undecided.
  first = compare(large, offers, 1000).offers[0]
  (low, high) = (first.bracket().low.units, first.bracket().high.units)
  large.target = Chance.units((exact * 1e9 + each(0.0, 2.0)).to_int_clamped(low, high - 1))

  comparison = compare(large, offers, max_cells)
  refined = comparison.offers[0]
  expect (refined.estimate.step() != first.estimate.step()) == (high - low > 1)
  expect_encloses(refined.bracket(), exact)
  if comparison.cheapest is not none { expect exact - model_error <= F64(large.target) }
}

fn compare_stacked(pool: Pool, offers: [Offer], stack_size: StackSize) -> Comparison {
  compare(pool, offers, 1000, find_stacks(offers, pool.reserves, stack_size))
}

// One flood exhausts this pool, unless its cover pays 700 more than it costs.
const exposed = Pool { ..plain_pool, catalog: [Flood { rate: 0.01, cost: 1700 }] }

test "a stack is chosen when it's cheaper than any offer that passes" {
  offers = [offer("whole", 50, 0, 1700), offer("low", 10, 0, 400), offer("high", 20, 400, 400)]
  expect compare_stacked(exposed, offers, 2).cheapest?.cover.name == "low + high"
  expect compare_stacked(exposed, offers, 1).cheapest?.cover.name == "whole"
}

test "a tie goes to the lower bound, then to a single offer, and then by stack order" {
  // It takes two floods to exhaust the pool if 800 is covered, and three if 1,300 is.
  (a, b) = (offer("a", 10, 0, 650), offer("b", 10, 650, 150))
  (offers, chosen): (List<Offer>, Str) = each(
    ([a, b, offer("c", 10, 800, 650)], "a + c"),
    ([offer("single", 20, 0, 800), a, offer("c", 10, 800, 650)], "a + c"),
    ([a, b, offer("single", 20, 0, 800)], "single"),
    ([offer("free", 0, 0, 0), a, b], "a + b"),
    ([b, offer("c", 10, 800, 150), a], "b + a"),
  )
  expect compare_stacked(exposed, offers, 3).cheapest?.cover.name == chosen
}

test "a stack that costs more than something that passes isn't bracketed" {
  // "a + b" passes at 30. "a + c" costs as much, and the other two stacks cost more.
  thirds = [offer("a", 10, 0, 400), offer("b", 20, 400, 400), offer("c", 20, 800, 400)]
  (whole, bracketed): (Money, Int) = each((29.99, 0), (30, 2), (100, 2))
  comparison = compare_stacked(exposed, thirds + [offer("whole", whole, 0, 1700)], 3)
  expect comparison.stack_count == 4 and comparison.stacks.size == bracketed

  // Each assessment takes one exact grid, and a run of the recursion for each bound.
  expect Panjer.annual_totals.calls.size == 2 * (5 + bracketed)
}

test "a pool that passes with no cover still has its stacks bracketed" {
  marginal = Pool { ..plain_pool, catalog: [Flood { rate: 0.01, cost: 999 }] }
  comparison = compare_stacked(marginal, [offer("a", 5, 0, 1), offer("b", 5, 1, 1)], 2)
  expect comparison.uncovered.bracket().high <= marginal.target and comparison.cheapest is none
  expect comparison.stacks.size == 1
}

// Judges some quotes together, as one offer that pays nothing toward floods that cost what the
// members and the quotes leave of them.
fn assess_as_one(pool: Pool, quotes: [Quote], max_cells: CellCount) -> Assessment {
  net = Pool {
    ..pool,
    deductible: 0,
    catalog: pool.catalog.map(flood => Flood {
      ..flood,
      cost: Money.units(retained(flood.cost.units, quotes, pool.deductible.units)),
    }),
  }

  premium = quotes.sum(quote => quote.premium)
  assessment = compare(net, [offer("", Money.units(premium), 0, 0)], max_cells).offers[0]
  expect_encloses(assessment.bracket(), ruin_chance_under(pool, quotes))
  assessment
}

// Layers start and end on multiples of 30 cents, and premiums often tie.
type Few = Int where 0 <= it <= 4
type Layers = List<(Few, Few, Few, Few)> where it.size <= 5

test "a stack is judged as one offer would be, and the choice is the best of all that pass" (
  floods: Floods,
  reserves: u8,
  layers: Layers,
  stack_size: StackSize,
  max_cells: u8,
  pick: u8,
  drawn_deductible: u8,
) {
  quotes = layers.map(((premium, retention, limit, quarters)) => {
    Quote { premium, retention: retention * 30, limit: limit * 30, quarters }
  })

  var sets: List<List<Int>> = List.filled_by(quotes.size, at => [at])
  sets += all_stacks(quotes, reserves, stack_size)
  catalog = catalog_of(floods) + [flood_of(201, 10)]
  deductible = each(0, Money.units(drawn_deductible / 2))
  var small = Pool { catalog, reserves: Money.units(reserves), target: 0, deductible }
  cells = Int(max_cells) + 1

  // The target is one that some offer or stack only just meets, or only just doesn't.
  if not sets.is_empty() {
    near = assess_as_one(small, sets[Int(pick) % sets.size].map(at => quotes[at]), cells).bracket()
    small.target = each(near.low, near.high)
  }

  expected = sets.map(set => assess_as_one(small, set.map(at => quotes[at]), cells))
  var best: Int? = none
  for i, next in expected {
    if next.bracket().high > small.target { continue }
    if best is some(at)
        and (expected[at].cover.premium, expected[at].bracket().high)
          <= (next.cover.premium, next.bracket().high) {
      continue
    }

    best = i
  }

  offers = offers_of(quotes)
  comparison = compare(small, offers, cells, find_stacks(offers, small.reserves, stack_size))
  expect comparison.cheapest?.cover.name == best.map(at => name_of(sets[at]))

  alone = assess_as_one(small, [], cells)
  expect comparison.uncovered.estimate == alone.estimate

  dearest = best.map(at => expected[at].cover.premium) else small.reserves
  expect comparison.stack_count == sets.size - quotes.size
  expect comparison.stacks.size
    == expected[quotes.size..].count(stack => stack.cover.premium <= dearest)
  for i, found in comparison.offers + comparison.stacks {
    expect found.cover.name == name_of(sets[i]) and found.cover.premium == expected[i].cover.premium
    expect found.estimate == expected[i].estimate
  }
}

// Returns how a cover stands after each grid, if it's refined as far as an offer would be.
fn stages(pool: Pool, cover: Cover) -> List<Assessment> {
  var all = [1000, 2000, 4000, 8000].map(cells => assess(pool, cover, cells))
  all.dedup_by(stage => stage.estimate.step())
  all
}

// A premium, a share in quarters and a limit for each of some layers that can all be stacked.
type Price = Int where 0 <= it <= 2
type Tower = List<(Price, Few, u8)> where 3 <= it.size <= 4

// Frequent floods of an odd cost keep the first grids' brackets wide, and premiums often tie.
fn pool_and_tower(reserves: LargeReserves, tower: Tower) -> (Pool, List<Offer>) {
  floods: List<(Int, F64)> = [(37, 40.0), (1511, 0.5), (reserves / 2, 0.1), (reserves, 0.02)]
  catalog = floods.map(((cost, rate)) => Flood { rate, cost: Money.units(cost) })
  quotes = List.filled_by(tower.size, at => {
    (premium, quarters, limit) = tower[at]
    Quote { premium, retention: 100 + 600 * at, limit: 90 + 2 * Int(limit), quarters }
  })

  (Pool { catalog, reserves: Money.units(reserves + 4000), target: 0 }, offers_of(quotes))
}

test "no grid goes on a stack that's sure to get no row, and the report is as if all had theirs" (
  reserves: LargeReserves,
  tower: Tower,
  pick: u8,
) {
  (bare, offers) = pool_and_tower(reserves, tower)
  stacks = find_stacks(offers, bare.reserves, 3)

  // Nothing meets the first target, and everything the last. Some stack is close to the others.
  near = assess(bare, stacks[Int(pick) % stacks.size].cover, 8000).bracket()
  aimed = Pool { ..bare, target: each(0, near.low, near.high, 0.999) }

  alone = stages(aimed, Cover(no_cover))
  covers = offers.map(offer => Cover(offer)) + stacks.map(stack => stack.cover)
  staged = covers.map(cover => stages(aimed, cover))
  full = staged.map(each => each[each.size - 1])
  cheapest = cheapest_passing(full, aimed.target)

  var grids = alone.size + staged[..offers.size].sum(each => each.size)
  for at in offers.size..covers.size {
    premium = covers[at].premium
    if cheapest is some(chosen) and chosen.cover.premium < premium { break }

    // To get a row, it has to meet the target and beat any that came before it at its price. If
    // nothing passes, it has to come nearer than the first grid showed another stack to be.
    bars = if cheapest is none {
      staged[offers.size..].map(each => each[0].bracket().high)
    } else {
      full[..at].filter(each => each.cover.premium == premium).map(each => each.bracket().high)
        + [aimed.target]
    }

    hopeless = staged[at].find_where(stage => bars.any(bar => bar < stage.bracket().low))
    grids += hopeless.map(stage => stage + 1) else staged[at].size
  }

  earlier_calls = Panjer.annual_totals.calls.size
  comparison = compare(aimed, offers, 8000, stacks)
  expect Panjer.annual_totals.calls.size - earlier_calls <= 2 * grids

  expected = Comparison {
    uncovered: alone[alone.size - 1],
    offers: copy full[..offers.size],
    stacks: copy full[offers.size..],
    stack_count: stacks.size,
    cheapest,
  }

  expect report.render(aimed, comparison, 3) == report.render(aimed, expected, 3)
}

test "a deductible can let a cheaper offer pass, or the pool alone" {
  offers = [offer("fair", 20, 500), offer("thin", 10, 995)]
  (deductible, chosen, is_safe_alone): (Money, Str, Bool) =
    each((0, "fair", false), (0.01, "fair", true), (5, "fair", true), (5.01, "thin", true))
  comparison = compare(Pool { ..plain_pool, deductible }, offers, 1000)
  expect comparison.cheapest?.cover.name == chosen
  expect (comparison.uncovered.bracket().high <= plain_pool.target) == is_safe_alone
}

test "an offer doesn't pass by paying for what the members already pay" {
  // Counting both the deductible and the whole layer would leave the pool 900, and not 1,200.
  comparison = compare(Pool { ..exposed, deductible: 400 }, [offer("low", 10, 100, 400)], 1000)
  expect comparison.offers[0].bracket() == Bracket { low: 0.009950166, high: 0.009950167 }
  expect comparison.cheapest is none
}
