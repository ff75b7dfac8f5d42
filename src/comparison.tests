import ./amounts { Share }
import ./model { model_error, ruin_chance }

// Without cover, one flood exhausts this pool.
const pool = Pool { catalog: [Flood { rate: 0.01, cost: 1000 }], reserves: 1000, target: 0.001 }

fn offer(take name: Text, premium: Money, retention: Money) -> Offer {
  Offer { name, contract: Contract { premium, retention, limit: 1000, share: 1 } }
}

fn chosen_from(offers: [Offer]) -> Text? { pool.compare(offers, 1000).cheapest?.cover.name }

test "the cheapest offer that passes is chosen, wherever it's listed" {
  offers = [offer("dear", 50, 100), offer("fair", 20, 500), offer("thin", 10, 995)]
  expect chosen_from(offers) == "fair"
  expect chosen_from(offers.reversed()) == "fair"
}

test "nothing is chosen if nothing passes" {
  expect chosen_from([]) is none
  expect chosen_from([offer("thin", 10, 995)]) is none
}

test "a tie goes to the safer offer, and then to the earlier one" {
  offers = [offer("riskier", 20, 500), offer("safer", 20, 400), offer("same", 20, 400)]
  expect chosen_from(offers) == "safer"
}

test "the premium comes out of the reserves, and reaching zero exhausts them" {
  expect chosen_from([offer("a cent to spare", 99.99, 900)]) == "a cent to spare"
  expect chosen_from([offer("nothing to spare", 100, 900)]) is none
}

test "a premium that takes all the reserves is certain ruin, however good the cover" {
  assessment = pool.assess(Cover(offer("total", each(1000, 5000), 0)), 1000)
  expect assessment.bracket == Bracket { low: 1, high: 1 } and assessment.step is none
}

test "an offer that the grid can't decide isn't chosen" {
  uneven = Pool { ..pool, catalog: pool.catalog + [Flood { rate: 1e-9, cost: 0.01 }] }
  offers = [offer("close", 20, 979.5)]
  coarse = uneven.compare(offers, 100)
  expect coarse.offers[0].bracket.verdict(pool.target) == :undecided and coarse.cheapest is none
  expect uneven.compare(offers, 10_000).cheapest is not none
}

// Amounts are in cents, rates in hundredths, and shares in quarters.
type Floods = List<(u8, u8)> where it.size <= 3
type Quarters = Int where 0 <= it <= 4
data Terms { premium: u8, retention: u8, limit: u8, quarters: Quarters }
type Offers = List<Terms> where it.size <= 4

fn catalog_of(floods: [(Int, u8)]) -> List<Flood> {
  floods.map(((cost, rate)) => Flood { rate: F64(rate) / 100.0, cost: Money.units(cost) })
}

fn offer_of(terms: Terms) -> Offer {
  Offer {
    name: "",
    contract: Contract {
      premium: Money.units(terms.premium),
      retention: Money.units(terms.retention),
      limit: Money.units(terms.limit),
      share: Share.units(terms.quarters * 250_000_000),
    },
  }
}

fn model_chance(floods: [(Int, u8)], reserves: Int, terms: Terms) -> F64 {
  losses = floods.map(((cost, rate)) => {
    covered = range_of_cents(cost).count(cent => 0 <= cent - terms.retention < terms.limit)
    (Int(cost) - covered * terms.quarters / 4, F64(rate) / 100.0)
  })

  ruin_chance(losses, reserves - terms.premium)
}

fn range_of_cents(cost: Int) -> List<Int> { List.filled_by(cost, cent => cent) }

test "every offer's bracket holds the model's chance, and the choice is really safe" (
  small_floods: Floods,
  reserves: u8,
  percent: u8,
  terms: Offers,
  max_cells: u8,
) {
  floods = small_floods.map(((cost, rate)) => (Int(cost), rate))
  small = Pool {
    catalog: catalog_of(floods),
    reserves: Money.units(Int(reserves) * 2),
    target: Chance.units(Int(percent) % 100 * 10_000_000),
  }

  offers = terms.map(offer_of)
  comparison = small.compare(offers, Int(max_cells) + 1)
  for i, assessment in comparison.offers {
    exact = model_chance(floods, small.reserves.units, terms[i])
    expect F64(assessment.bracket.low) <= exact + model_error
    expect exact - model_error <= F64(assessment.bracket.high)
    if comparison.cheapest == assessment { expect exact - model_error <= F64(small.target) }
  }
}

test "floods that never happen or cost nothing change nothing in the comparison" (
  small_floods: Floods,
  idle_cost: u8,
  reserves: u16,
  target: Chance,
  terms: Offers,
  max_cells: u8,
) {
  catalog = catalog_of(small_floods.map(((cost, rate)) => (Int(cost) * 7, rate)))
  plain = Pool { catalog, reserves: Money.units(reserves), target }
  idle = each(Flood { rate: 0.0, cost: Money.units(idle_cost) }, Flood { rate: 2.0, cost: 0 })
  padded = Pool { ..plain, catalog: [idle] + catalog }

  offers = terms.map(offer_of)
  expect padded.compare(offers, Int(max_cells) + 1) == plain.compare(offers, Int(max_cells) + 1)
}

// Less any premium, these are still more cents than the first grid has cells.
type LargeReserves = Int where 1300 <= it <= 20_000
type ManyCells = Int where 2500 <= it <= 20_000
type FloodCount = Int where 2 <= it <= 4

test "an offer that takes several grids holds the model's chance, and passes only if it's safe" (
  reserves: LargeReserves,
  count: FloodCount,
  hundredths: u8,
  terms: Terms,
  max_cells: ManyCells,
) {
  // `count` of the first flood come to about the funds. The other two are above any layer, so they
  // stay a cent apart, and no grid short of single cents is exact.
  cost = (reserves - terms.premium) / count + Int(terms.limit) * terms.quarters / 4
  floods: List<(Int, u8)> = [(cost, hundredths), (600, 5), (601, 5)]
  exact = model_chance(floods, reserves, terms)
  offers = [offer_of(terms)]

  // The target is as near the true chance as it can be while the first grid leaves it undecided.
  var large = Pool { catalog: catalog_of(floods), reserves: Money.units(reserves), target: 0 }
  first = large.compare(offers, 1000).offers[0]
  (low, high) = (first.bracket.low.units, first.bracket.high.units)
  large.target = Chance.units((exact * 1e9 + each(0.0, 2.0)).to_int_clamped(low, high - 1))

  comparison = large.compare(offers, max_cells)
  refined = comparison.offers[0]
  expect (refined.step != first.step) == (high - low > 1)
  expect F64(refined.bracket.low) <= exact + model_error
  expect exact - model_error <= F64(refined.bracket.high)
  if comparison.cheapest is not none { expect exact - model_error <= F64(large.target) }
}
