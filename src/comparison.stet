// Judges offers and stacks against the pool's target, and picks the cheapest that passes.
import csv
import ./amounts { Chance, Money, Rate }
import ./bounds { Bracket, is_bound_for }
import ./contract { Contract, Offer, no_cover }
import ./cover { Cover, recovered }
import ./grid { CellCount, Cents, Funds }
import ./merging { Loss }
import ./stacks { Stack, is_by_premium }

pub data Flood { rate: Rate, cost: Money }
pub Flood is csv.Csv

// `target` is the highest yearly chance of exhausting its reserves that the pool accepts. Its
// members pay each flood's cost up to `deductible`.
pub data Pool { catalog: List<Flood>, reserves: Money, target: Chance, deductible: Money = 0 }

// `step` is none if the premium alone exhausts the reserves, so that no grid was needed.
// `is_finest` says that no higher limit on cells would give a finer grid.
pub data Assessment { cover: Cover, bracket: Bracket, step: Cents?, is_finest: Bool }

// The name of the row for the pool alone.
pub const no_cover_name = "(no cover)"

// `stacks` is in stack order, and leaves out those that cost more than `cheapest`. `stack_count`
// includes them.
pub data Comparison {
  uncovered: Assessment,
  offers: List<Assessment>,
  stacks: List<Assessment> = [],
  stack_count: Int = 0,
  cheapest: Assessment?,
}

// Whether `losses` has the pool's part of every flood in the catalog, each at its own rate.
spec fn Pool.retains(self, losses: [Loss], contracts: [Contract]) -> Bool {
  losses.size == @catalog.size and every i, flood in @catalog {
    identical(losses[i].rate, flood.rate)
      and losses[i].amount.units + recovered(contracts, flood.cost, @deductible)
        == max(flood.cost.units - @deductible.units, 0)
  }
}

fn Pool.retained_losses(self, cover: Cover) -> List<Loss> {
  claim @retains(result, cover.contracts)

  @catalog.map(flood => Loss {
    amount: cover.split(flood.cost, @deductible).retained,
    rate: flood.rate,
  })
}

// Whether both ends of `bracket` are bounds for what the pool retains under these contracts, on
// grids made for the reserves less their premiums. If that leaves nothing, ruin is certain.
spec fn Pool.is_bracket_for(self, contracts: [Contract], bracket: Bracket) -> Bool {
  cents = @reserves.units - contracts.sum(each => each.premium.units)
  if cents <= 0 {
    bracket.low == 1 and bracket.high == 1
  } else {
    any Pool.retained_losses returned losses {
      @retains(losses, contracts)
        and is_bound_for(bracket.low, losses, cents, :optimistic)
        and is_bound_for(bracket.high, losses, cents, :pessimistic)
    }
  }
}

fn Pool.assess(self, cover: Cover, max_cells: CellCount) -> Assessment {
  claim result.cover == cover
  claim @is_bracket_for(cover.contracts, result.bracket)
  claim if cover.premium >= @reserves { result.bracket.low == 1 }
  claim every bounds.refine returned estimate { result.bracket == estimate.bracket }

  funds = Funds.of(@reserves - cover.premium) else return Assessment {
    cover,
    bracket: Bracket { low: 1, high: 1 },
    step: none,
    is_finest: true,
  }

  estimate = bounds.refine(@retained_losses(cover), funds, @target, max_cells)
  Assessment {
    cover,
    bracket: estimate.bracket,
    step: estimate.step,
    is_finest: estimate.is_finest,
  }
}

// Between equal premiums, it takes the lower pessimistic bound, and then the earlier one.
fn cheapest_passing(assessed: [Assessment], target: Chance) -> Assessment? {
  assessed
    .filter(each => each.bracket.verdict(target) is :passes)
    .min_by(each => (each.cover.premium, each.bracket.high))
}

// Whether one of these passes for less than `premium`.
spec fn undercuts(assessed: [Assessment], premium: Money, target: Chance) -> Bool {
  any each in assessed { each.bracket.high <= target and each.cover.premium < premium }
}

// Assesses the stacks in order, until one costs more than an offer or a stack that passes.
fn Pool.assess_stacks(
  self,
  stacks: [Stack],
  offers: [Assessment],
  max_cells: CellCount,
) -> List<Assessment> {
  proved require is_by_premium(stacks)
  claim result.size <= stacks.size and Pool.assess.calls.size == result.size
  claim every i, each in result { each.cover == stacks[i].cover }
  claim every each in result { @is_bracket_for(each.cover.contracts, each.bracket) }
  claim before bounds.refine(_, _, target, limit) { target == @target and limit == max_cells }
  claim every i, stack in stacks {
    (i >= result.size)
      == (undercuts(offers, stack.cover.premium, @target)
        or undercuts(result, stack.cover.premium, @target))
  }

  var assessed = List<Assessment>()
  var lowest_passing = cheapest_passing(offers, @target)?.cover.premium
  for at, stack in stacks {
    invariant assessed.size == at
    invariant every premium: Money {
      (lowest_passing is some(lowest) and lowest < premium)
        == (undercuts(offers, premium, @target) or undercuts(assessed, premium, @target))
    }

    invariant every i in 0..at {
      not (lowest_passing is some(lowest) and lowest < stacks[i].cover.premium)
    }

    if lowest_passing is some(premium) and stack.cover.premium > premium { break }

    assessment = @assess(stack.cover, max_cells)
    if assessment.bracket.verdict(@target) is :passes { lowest_passing = stack.cover.premium }
    assessed.push(assessment)
  }

  assessed
}

pub fn Pool.compare(
  self,
  offers: [Offer],
  max_cells: CellCount,
  stacks: [Stack] = [],
) -> Comparison {
  proved require is_by_premium(stacks)

  // Every offer is assessed.
  claim result.offers.size == offers.size
  claim every i, offer in offers {
    result.offers[i].cover.name == offer.name
      and result.offers[i].cover.contracts == [offer.contract]
  }

  // So is every stack, unless it costs more than the choice.
  claim result.stacks.size <= stacks.size and result.stack_count == stacks.size
  claim every i, each in result.stacks { each.cover == stacks[i].cover }
  claim every i, stack in stacks {
    (i >= result.stacks.size)
      == (result.cheapest is some(chosen) and chosen.cover.premium < stack.cover.premium)
  }

  // No time is spent on the others.
  claim Pool.assess.calls.size == 1 + offers.size + result.stacks.size

  // Each is judged on the bracket for its own contracts and premium, and so is the pool alone.
  claim every each in result.offers + result.stacks {
    @is_bracket_for(each.cover.contracts, each.bracket)
  }

  claim @is_bracket_for(
    [Contract { premium: 0, retention: 0, limit: 0, share: 0 }],
    result.uncovered.bracket,
  )

  // Each is refined for the pool's own target, and as far as the limit that was given.
  claim before bounds.refine(_, _, target, limit) { target == @target and limit == max_cells }

  // The choice is one of them, and its pessimistic bound meets the target.
  claim if result.cheapest is some(chosen) {
    (result.offers + result.stacks).has(chosen) and chosen.bracket.high <= @target
  }

  // If any offer's or stack's does, there's a choice, and it costs no more.
  claim every other in result.offers + result.stacks {
    if other.bracket.high <= @target {
      result.cheapest is some(chosen) and chosen.cover.premium <= other.cover.premium
    }
  }

  // No offer or stack at the same price has a lower pessimistic bound.
  claim if result.cheapest is some(chosen) {
    every other in result.offers + result.stacks {
      if other.cover.premium == chosen.cover.premium { chosen.bracket.high <= other.bracket.high }
    }
  }

  // The pool is never told to spend all its reserves on a premium, unless it accepts certain ruin.
  claim if result.cheapest is some(chosen) and @target < 1 { chosen.cover.premium < @reserves }

  uncovered = @assess(Cover(Offer { name: no_cover_name, contract: no_cover }), max_cells)
  var assessed = List<Assessment>()
  for offer in offers { assessed.push(@assess(Cover(offer), max_cells)) }

  stacked = @assess_stacks(stacks, assessed, max_cells)
  cheapest = cheapest_passing(assessed + stacked, @target)
  Comparison { uncovered, offers: assessed, stacks: stacked, stack_count: stacks.size, cheapest }
}
