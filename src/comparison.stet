// Judges offers and stacks against the pool's target, and picks the cheapest that passes.
import ./amounts { Chance, Money }
import ./assessment { Assessment, assess, is_bracket_for, narrows, resume }
import ./bounds
import ./contract { Contract, Offer, no_cover }
import ./cover { Cover }
import ./grid { CellCount }
import ./pool { Pool }
import ./stacks { Stack, is_by_premium }

// The name of the row for the pool alone.
pub const no_cover_name = "(no cover)"

// `stacks` is in stack order, and leaves out those that cost more than `cheapest`. `stack_count`
// includes them.
pub data Comparison {
  uncovered: Assessment,
  offers: List<Assessment>,
  stacks: List<Assessment> = [],
  stack_count: Int = 0,
  cheapest: Assessment?,
}

// Whether only stacks are paused, and only those that would get no row on any finer grid.
pub spec fn Comparison.is_conclusive(self, target: Chance) -> Bool {
  not @uncovered.estimate.is_paused()
    and (if @cheapest is some(chosen) { not chosen.estimate.is_paused() })
    and (every offer in @offers { not offer.estimate.is_paused() })
    and every stack in @stacks {
      not stack.estimate.is_paused()
        or if @cheapest is some(chosen) {
          stack.bracket().low > target
            or (stack.cover.premium >= chosen.cover.premium and is_beaten(stack, [chosen]))
        } else {
          stack.bracket().low > target and is_beaten(stack, @stacks)
        }
    }
}

// Between equal premiums, it takes the lower pessimistic bound, and then the earlier one.
fn cheapest_passing(assessed: [Assessment], target: Chance) -> Assessment? {
  assessed
    .filter(each => each.bracket().verdict(target) is :passes)
    .min_by(each => (each.cover.premium, each.bracket().high))
}

// Whether one of these passes for less than `premium`.
spec fn undercuts(assessed: [Assessment], premium: Money, target: Chance) -> Bool {
  any each in assessed {
    each.bracket().high <= target and each.cover.premium < premium
  }
}

// Whether one of these has a pessimistic bound that no grid could bring the stack's down to.
spec fn is_beaten(stack: Assessment, others: [Assessment]) -> Bool {
  any other in others { other.bracket().high < stack.bracket().low }
}

// Whether one of those also passes, at the same premium.
spec fn loses_tie(stack: Assessment, others: [Assessment], target: Chance) -> Bool {
  any other in others {
    other.bracket().high < stack.bracket().low
      and other.bracket().high <= target
      and other.cover.premium == stack.cover.premium
  }
}

// Assesses the stacks in order, until one costs more than an offer or a stack that passes. Each is
// paused as soon as it fails, or is riskier than something that passes at the same premium.
fn assess_stacks(
  pool: Pool,
  stacks: [Stack],
  offers: [Assessment],
  max_cells: CellCount,
) -> List<Assessment> {
  proved require is_by_premium(stacks)
  claim result.size <= stacks.size and assess.calls.size == result.size
  claim every i, each in result { each.cover == stacks[i].cover }
  claim every each in result { is_bracket_for(pool, each.cover.contracts, each.bracket()) }
  claim before bounds.refine(_, _, target, limit) { target == pool.target and limit == max_cells }
  claim every each in result {
    not each.estimate.is_paused()
      or each.bracket().low > pool.target
      or loses_tie(each, offers, pool.target)
      or loses_tie(each, result, pool.target)
  }

  claim every i, stack in stacks {
    (i >= result.size)
      == (undercuts(offers, stack.cover.premium, pool.target)
        or undercuts(result, stack.cover.premium, pool.target))
  }

  var assessed = List<Assessment>()
  var best = cheapest_passing(offers, pool.target)
  for stack in stacks {
    invariant if best is some(rival) {
      rival.bracket().high <= pool.target and (offers.has(rival) or assessed.has(rival))
    }

    invariant every premium: Money {
      (best is some(rival) and rival.cover.premium < premium)
        == (undercuts(offers, premium, pool.target) or undercuts(assessed, premium, pool.target))
    }

    var ceiling = pool.target
    if best is some(rival) {
      if rival.cover.premium < stack.cover.premium { break }
      if rival.cover.premium == stack.cover.premium { ceiling = rival.bracket().high }
    }

    assessment = assess(pool, stack.cover, max_cells, ceiling)
    if assessment.bracket().high <= ceiling { best = assessment }
    assessed.push(assessment)
  }

  assessed
}

// If nothing passes, the stack with the lowest pessimistic bound gets a row. This resumes each
// stack that could still be that one. Taking the likeliest first rules most of the others out.
fn refine_nearest(pool: Pool, edit stacks: List<Assessment>, max_cells: CellCount) {
  claim stacks.size == (old stacks).size
  claim every i, stack in stacks { narrows(pool, stack, (old stacks)[i]) }
  claim every stack in stacks { not stack.estimate.is_paused() or is_beaten(stack, stacks) }
  claim before bounds.refine(_, _, target, limit) { target == pool.target and limit == max_cells }

  order = List.filled_by(stacks.size, at => at).sorted_by(at => stacks[at].bracket().high)
  var lowest = stacks.map(stack => stack.bracket().high).min() else return
  for done, at in order {
    invariant any stack in stacks { stack.bracket().high <= lowest }
    invariant every i in order[..done] {
      not stacks[i].estimate.is_paused() or stacks[i].bracket().low > lowest
    }

    stacks[at] = resume(pool, stacks[at], max_cells, lowest)
    lowest = min(lowest, stacks[at].bracket().high)
  }
}

pub fn compare(
  pool: Pool,
  offers: [Offer],
  max_cells: CellCount,
  stacks: [Stack] = [],
) -> Comparison {
  proved require is_by_premium(stacks)

  // Every offer is assessed.
  claim result.offers.size == offers.size
  claim every i, offer in offers {
    result.offers[i].cover.name == offer.name
      and result.offers[i].cover.contracts == [offer.contract]
  }

  // So is every stack, unless it costs more than the choice.
  claim result.stacks.size <= stacks.size and result.stack_count == stacks.size
  claim every i, each in result.stacks { each.cover == stacks[i].cover }
  claim every i, stack in stacks {
    (i >= result.stacks.size)
      == (result.cheapest is some(chosen) and chosen.cover.premium < stack.cover.premium)
  }

  // No time is spent on the others.
  claim assess.calls.size == 1 + offers.size + result.stacks.size

  // Each is judged on the bracket for its own contracts and premium, and so is the pool alone.
  claim every each in result.offers + result.stacks {
    is_bracket_for(pool, each.cover.contracts, each.bracket())
  }

  claim is_bracket_for(
    pool,
    [Contract { premium: 0, retention: 0, limit: 0, share: 0 }],
    result.uncovered.bracket(),
  )

  // Each is refined for the pool's own target, and as far as the limit that was given, unless
  // it's a stack that's sure to get no row.
  claim before bounds.refine(_, _, target, limit) { target == pool.target and limit == max_cells }
  claim result.is_conclusive(pool.target)

  // The choice is one of them, and its pessimistic bound meets the target.
  claim if result.cheapest is some(chosen) {
    (result.offers + result.stacks).has(chosen) and chosen.bracket().high <= pool.target
  }

  // If any offer's or stack's does, there's a choice, and it costs no more.
  claim every other in result.offers + result.stacks {
    if other.bracket().high <= pool.target {
      result.cheapest is some(chosen) and chosen.cover.premium <= other.cover.premium
    }
  }

  // No offer or stack at the same price has a lower pessimistic bound.
  claim if result.cheapest is some(chosen) {
    every other in result.offers + result.stacks {
      if other.cover.premium == chosen.cover.premium {
        chosen.bracket().high <= other.bracket().high
      }
    }
  }

  // The pool is never told to spend all its reserves on a premium, unless it accepts certain ruin.
  claim if result.cheapest is some(chosen) and pool.target < 1 {
    chosen.cover.premium < pool.reserves
  }

  uncovered = assess(pool, Cover(Offer { name: no_cover_name, contract: no_cover }), max_cells)
  var assessed = List<Assessment>()
  for offer in offers { assessed.push(assess(pool, Cover(offer), max_cells)) }

  var stacked = assess_stacks(pool, stacks, assessed, max_cells)
  cheapest = cheapest_passing(assessed + stacked, pool.target)
  prove every each in assessed { is_bracket_for(pool, each.cover.contracts, each.bracket()) }
  if cheapest is none { refine_nearest(pool, edit stacked, max_cells) }
  prove every each in stacked { is_bracket_for(pool, each.cover.contracts, each.bracket()) }
  Comparison { uncovered, offers: assessed, stacks: stacked, stack_count: stacks.size, cheapest }
}
