// A slow and obvious model for the tests, with no grid and no recursion of Panjer's.
import ./amounts { Money, Share }
import ./bounds { Bracket }
import ./contract { Contract, Offer }
import ./pool { Pool }

// Returns the chance that a year's losses reach `funds`, by trying every number of times that each
// flood could happen. Each loss is a number of cents and a yearly rate.
pub fn ruin_chance(losses: [(Int, F64)], funds: Int) -> F64 { 1.0 - survival_chance(losses, funds) }

fn survival_chance(losses: [(Int, F64)], funds: Int) -> F64 {
  if funds <= 0 { return 0.0 }
  (cents, rate) = losses.first() else return 1.0
  if cents == 0 { return survival_chance(losses[1..], funds) }

  var chance = 0.0, chance_of_count = (-rate).exp(), count = 0
  while count * cents < funds and chance_of_count > 1e-20 {
    chance += chance_of_count * survival_chance(losses[1..], funds - count * cents)
    count += 1
    chance_of_count *= rate / F64(count)
  }

  chance
}

// How far the model's own rounding can take it from the exact chance.
pub const model_error = 1e-13

pub fn expect_encloses(bracket: Bracket, exact: F64) {
  expect F64(bracket.low) <= exact + model_error and exact - model_error <= F64(bracket.high)
}

// Returns the chance of each annual total below `size`, by adding in one flood at a time, with
// every number of times that it could happen. Each flood is a positive cost and a positive rate.
// It works in logarithms, so a high rate doesn't underflow.
pub fn total_chances(floods: [(Int, F64)], size: Size) -> List<F64> {
  var chances = List.filled_by(size, total => if total == 0 { 1.0 } else { 0.0 })
  for (cost, rate) in floods {
    var with_flood = List.filled(size, 0.0)
    for count in 0..size.ceil_div(cost) {
      chance_of_count = (F64(count) * rate.ln() - rate - F64(count + 1).ln_gamma()).exp()
      if chance_of_count < 1e-30 { continue }

      for total in count * cost..size {
        with_flood[total] += chance_of_count * chances[total - count * cost]
      }
    }

    chances = with_flood
  }

  chances
}

// An offer, with its amounts in cents and its share in quarters.
pub data Quote { premium: Int, retention: Int, limit: Int, quarters: Int }

// Returns the positions of each stack's offers, in stack order, by trying every set of offers on
// every cent of their layers.
pub fn all_stacks(quotes: [Quote], reserves: Int, stack_size: Int) -> List<List<Int>> {
  var sets: List<List<Int>> = [[]]
  for at in 0..quotes.size { sets += sets.map(set => set + [at]) }

  top = quotes.map(quote => quote.retention + quote.limit).max() else 0
  sets.retain(set => {
    members = set.map(at => quotes[at])
    quarters = List.filled_by(top, cent => {
      members.filter(each => 0 <= cent - each.retention < each.limit).sum(each => each.quarters)
    })

    2 <= set.size <= stack_size
      and members.sum(each => each.premium) < reserves
      and quarters.all(total => total <= 4)
  })

  // Each sort is stable, so the last one counts most.
  sets.sort()
  sets.sort_by(set => set.size)
  sets.sort_by(set => set.sum(at => quotes[at].premium))
  sets
}

// Returns the quotes as offers named A, B, C and so on.
pub fn offers_of(quotes: [Quote]) -> List<Offer> {
  List.filled_by(quotes.size, at => Offer {
    name: name_of([at]),
    contract: Contract {
      premium: Money.units(quotes[at].premium),
      retention: Money.units(quotes[at].retention),
      limit: Money.units(quotes[at].limit),
      share: Share.units(quotes[at].quarters * 250_000_000),
    },
  })
}

pub fn name_of(positions: [Int]) -> Text { positions.map(at => "ABCDEFGH"[at..at + 1]).join(" + ") }

// Returns what the pool keeps of a flood, counting each reinsurer's part a cent at a time. The
// members pay the first `deductible` cents, and nobody pays for those again.
pub fn retained(cost: Int, quotes: [Quote], deductible: Int) -> Int {
  cents = List.filled_by(cost, cent => cent).filter(cent => cent >= deductible)
  cents.size - quotes.sum(each => {
    cents.count(cent => 0 <= cent - each.retention < each.limit) * each.quarters / 4
  })
}

// Returns the pool's chance of exhausting its reserves if it buys all of these quotes.
pub fn ruin_chance_under(pool: Pool, quotes: [Quote]) -> F64 {
  losses: List<(Int, F64)> = pool.catalog.map(flood => {
    (retained(flood.cost.units, quotes, pool.deductible.units), flood.rate)
  })

  ruin_chance(losses, pool.reserves.units - quotes.sum(quote => quote.premium))
}
