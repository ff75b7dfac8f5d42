// Judges offers and stacks against the pool's target, and picks the cheapest that passes.
import csv
import ./amounts { Chance, Money, Rate }
import ./bounds { Bracket, Estimate, certain_ruin, is_bound_for }
import ./contract { Contract, Offer, no_cover }
import ./cover { Cover, recovered }
import ./grid { CellCount, Funds, Outlook }
import ./merging { Loss }
import ./stacks { Stack, is_by_premium }

pub data Flood { rate: Rate, cost: Money }
pub Flood is csv.Csv

// `target` is the highest yearly chance of exhausting its reserves that the pool accepts. Its
// members pay each flood's cost up to `deductible`.
pub data Pool { catalog: List<Flood>, reserves: Money, target: Chance, deductible: Money = 0 }

pub data Assessment { cover: Cover, estimate: Estimate }

pub fn Assessment.bracket(self) -> Bracket { @estimate.bracket }

// The name of the row for the pool alone.
pub const no_cover_name = "(no cover)"

// `stacks` is in stack order, and leaves out those that cost more than `cheapest`. `stack_count`
// includes them.
pub data Comparison {
  uncovered: Assessment,
  offers: List<Assessment>,
  stacks: List<Assessment> = [],
  stack_count: Int = 0,
  cheapest: Assessment?,
}

// Whether only stacks are paused, and only those that would get no row on any finer grid.
pub spec fn Comparison.is_conclusive(self, target: Chance) -> Bool {
  not @uncovered.estimate.is_paused()
    and (if @cheapest is some(chosen) { not chosen.estimate.is_paused() })
    and (every offer in @offers { not offer.estimate.is_paused() })
    and every stack in @stacks {
      not stack.estimate.is_paused()
        or if @cheapest is some(chosen) {
          stack.bracket().low > target
            or (stack.cover.premium >= chosen.cover.premium and is_beaten(stack, [chosen]))
        } else {
          stack.bracket().low > target and is_beaten(stack, @stacks)
        }
    }
}

// Whether `losses` has the pool's part of every flood in the catalog, each at its own rate.
spec fn Pool.retains(self, losses: [Loss], contracts: [Contract]) -> Bool {
  losses.size == @catalog.size and every i, flood in @catalog {
    identical(losses[i].rate, flood.rate)
      and losses[i].amount.units + recovered(contracts, flood.cost, @deductible)
        == max(flood.cost.units - @deductible.units, 0)
  }
}

fn Pool.retained_losses(self, cover: Cover) -> List<Loss> {
  claim @retains(result, cover.contracts)

  @catalog.map(flood => Loss {
    amount: cover.split(flood.cost, @deductible).retained,
    rate: flood.rate,
  })
}

// Whether `chance` is a bound for what the pool retains under these contracts, on a grid made for
// the reserves less their premiums. If that leaves nothing, ruin is certain.
spec fn Pool.is_bound_under(self, contracts: [Contract], chance: Chance, outlook: Outlook) -> Bool {
  cents = @reserves.units - contracts.sum(each => each.premium.units)
  if cents <= 0 {
    chance == 1
  } else {
    any Pool.retained_losses returned losses {
      @retains(losses, contracts) and is_bound_for(chance, losses, cents, outlook)
    }
  }
}

spec fn Pool.is_bracket_for(self, contracts: [Contract], bracket: Bracket) -> Bool {
  @is_bound_under(contracts, bracket.low, :optimistic)
    and @is_bound_under(contracts, bracket.high, :pessimistic)
}

// Whether `later` is for the same cover as `earlier`, and each of its bounds is as it was or comes
// from a grid that gave a tighter one.
spec fn Pool.narrows(self, later: Assessment, earlier: Assessment) -> Bool {
  (low, high) = (later.bracket().low, later.bracket().high)
  later.cover == earlier.cover
    and later.bracket().is_within(earlier.bracket())
    and (low == earlier.bracket().low or @is_bound_under(later.cover.contracts, low, :optimistic))
    and (high == earlier.bracket().high
      or @is_bound_under(later.cover.contracts, high, :pessimistic))
    and (earlier.estimate.is_paused() or later == earlier)
}

fn Pool.assess(self, cover: Cover, max_cells: CellCount, ceiling: Chance? = none) -> Assessment {
  claim result.cover == cover
  claim @is_bracket_for(cover.contracts, result.bracket())
  claim if cover.premium >= @reserves { result.bracket().low == 1 }
  claim every bounds.refine returned estimate { result.estimate == estimate }
  claim if result.estimate.is_paused() { result.bracket().is_above(ceiling) }

  funds = Funds.of(@reserves - cover.premium)
    else return Assessment { cover, estimate: certain_ruin }
  estimate = bounds.refine(@retained_losses(cover), funds, @target, max_cells, ceiling)
  Assessment { cover, estimate }
}

// Goes on refining a paused assessment, unless it's above this ceiling too.
fn Pool.resume(self, paused: Assessment, max_cells: CellCount, ceiling: Chance) -> Assessment {
  claim @narrows(result, paused)
  claim every bounds.refine returned estimate { result.estimate == estimate }
  claim if result.estimate.is_paused() { result.bracket().low > ceiling }

  if not paused.estimate.is_paused() or paused.bracket().low > ceiling { return paused }

  funds = Funds.of(@reserves - paused.cover.premium) else panic("it has had a grid")
  losses = @retained_losses(paused.cover)
  estimate = bounds.refine(losses, funds, @target, max_cells, ceiling, paused.estimate)
  Assessment { cover: paused.cover, estimate }
}

// Between equal premiums, it takes the lower pessimistic bound, and then the earlier one.
fn cheapest_passing(assessed: [Assessment], target: Chance) -> Assessment? {
  assessed
    .filter(each => each.bracket().verdict(target) is :passes)
    .min_by(each => (each.cover.premium, each.bracket().high))
}

// Whether one of these passes for less than `premium`.
spec fn undercuts(assessed: [Assessment], premium: Money, target: Chance) -> Bool {
  any each in assessed {
    each.bracket().high <= target and each.cover.premium < premium
  }
}

// Whether one of these has a pessimistic bound that no grid could bring the stack's down to.
spec fn is_beaten(stack: Assessment, others: [Assessment]) -> Bool {
  any other in others { other.bracket().high < stack.bracket().low }
}

// Whether one of those also passes, at the same premium.
spec fn loses_tie(stack: Assessment, others: [Assessment], target: Chance) -> Bool {
  any other in others {
    other.bracket().high < stack.bracket().low
      and other.bracket().high <= target
      and other.cover.premium == stack.cover.premium
  }
}

// Assesses the stacks in order, until one costs more than an offer or a stack that passes. Each is
// paused as soon as it fails, or is riskier than something that passes at the same premium.
fn Pool.assess_stacks(
  self,
  stacks: [Stack],
  offers: [Assessment],
  max_cells: CellCount,
) -> List<Assessment> {
  proved require is_by_premium(stacks)
  claim result.size <= stacks.size and Pool.assess.calls.size == result.size
  claim every i, each in result { each.cover == stacks[i].cover }
  claim every each in result { @is_bracket_for(each.cover.contracts, each.bracket()) }
  claim before bounds.refine(_, _, target, limit) { target == @target and limit == max_cells }
  claim every each in result {
    not each.estimate.is_paused()
      or each.bracket().low > @target
      or loses_tie(each, offers, @target)
      or loses_tie(each, result, @target)
  }

  claim every i, stack in stacks {
    (i >= result.size)
      == (undercuts(offers, stack.cover.premium, @target)
        or undercuts(result, stack.cover.premium, @target))
  }

  var assessed = List<Assessment>()
  var best = cheapest_passing(offers, @target)
  for stack in stacks {
    invariant if best is some(rival) {
      rival.bracket().high <= @target and (offers.has(rival) or assessed.has(rival))
    }

    invariant every premium: Money {
      (best is some(rival) and rival.cover.premium < premium)
        == (undercuts(offers, premium, @target) or undercuts(assessed, premium, @target))
    }

    var ceiling = @target
    if best is some(rival) {
      if rival.cover.premium < stack.cover.premium { break }
      if rival.cover.premium == stack.cover.premium { ceiling = rival.bracket().high }
    }

    assessment = @assess(stack.cover, max_cells, ceiling)
    if assessment.bracket().high <= ceiling { best = assessment }
    assessed.push(assessment)
  }

  assessed
}

// If nothing passes, the stack with the lowest pessimistic bound gets a row. This resumes each
// stack that could still be that one. Taking the likeliest first rules most of the others out.
fn Pool.refine_nearest(self, edit stacks: List<Assessment>, max_cells: CellCount) {
  claim stacks.size == (old stacks).size
  claim every i, stack in stacks { @narrows(stack, (old stacks)[i]) }
  claim every stack in stacks { not stack.estimate.is_paused() or is_beaten(stack, stacks) }
  claim before bounds.refine(_, _, target, limit) { target == @target and limit == max_cells }

  order = List.filled_by(stacks.size, at => at).sorted_by(at => stacks[at].bracket().high)
  var lowest = stacks.map(stack => stack.bracket().high).min() else return
  for done, at in order {
    invariant any stack in stacks { stack.bracket().high <= lowest }
    invariant every i in order[..done] {
      not stacks[i].estimate.is_paused() or stacks[i].bracket().low > lowest
    }

    stacks[at] = @resume(stacks[at], max_cells, lowest)
    lowest = min(lowest, stacks[at].bracket().high)
  }
}

pub fn Pool.compare(
  self,
  offers: [Offer],
  max_cells: CellCount,
  stacks: [Stack] = [],
) -> Comparison {
  proved require is_by_premium(stacks)

  // Every offer is assessed.
  claim result.offers.size == offers.size
  claim every i, offer in offers {
    result.offers[i].cover.name == offer.name
      and result.offers[i].cover.contracts == [offer.contract]
  }

  // So is every stack, unless it costs more than the choice.
  claim result.stacks.size <= stacks.size and result.stack_count == stacks.size
  claim every i, each in result.stacks { each.cover == stacks[i].cover }
  claim every i, stack in stacks {
    (i >= result.stacks.size)
      == (result.cheapest is some(chosen) and chosen.cover.premium < stack.cover.premium)
  }

  // No time is spent on the others.
  claim Pool.assess.calls.size == 1 + offers.size + result.stacks.size

  // Each is judged on the bracket for its own contracts and premium, and so is the pool alone.
  claim every each in result.offers + result.stacks {
    @is_bracket_for(each.cover.contracts, each.bracket())
  }

  claim @is_bracket_for(
    [Contract { premium: 0, retention: 0, limit: 0, share: 0 }],
    result.uncovered.bracket(),
  )

  // Each is refined for the pool's own target, and as far as the limit that was given, unless
  // it's a stack that's sure to get no row.
  claim before bounds.refine(_, _, target, limit) { target == @target and limit == max_cells }
  claim result.is_conclusive(@target)

  // The choice is one of them, and its pessimistic bound meets the target.
  claim if result.cheapest is some(chosen) {
    (result.offers + result.stacks).has(chosen) and chosen.bracket().high <= @target
  }

  // If any offer's or stack's does, there's a choice, and it costs no more.
  claim every other in result.offers + result.stacks {
    if other.bracket().high <= @target {
      result.cheapest is some(chosen) and chosen.cover.premium <= other.cover.premium
    }
  }

  // No offer or stack at the same price has a lower pessimistic bound.
  claim if result.cheapest is some(chosen) {
    every other in result.offers + result.stacks {
      if other.cover.premium == chosen.cover.premium {
        chosen.bracket().high <= other.bracket().high
      }
    }
  }

  // The pool is never told to spend all its reserves on a premium, unless it accepts certain ruin.
  claim if result.cheapest is some(chosen) and @target < 1 { chosen.cover.premium < @reserves }

  uncovered = @assess(Cover(Offer { name: no_cover_name, contract: no_cover }), max_cells)
  var assessed = List<Assessment>()
  for offer in offers { assessed.push(@assess(Cover(offer), max_cells)) }

  var stacked = @assess_stacks(stacks, assessed, max_cells)
  cheapest = cheapest_passing(assessed + stacked, @target)
  prove every each in assessed { @is_bracket_for(each.cover.contracts, each.bracket()) }
  if cheapest is none { @refine_nearest(edit stacked, max_cells) }
  prove every each in stacked { @is_bracket_for(each.cover.contracts, each.bracket()) }
  Comparison { uncovered, offers: assessed, stacks: stacked, stack_count: stacks.size, cheapest }
}
