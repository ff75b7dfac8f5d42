// Compares the pool alone, every offer and their stacks, and gathers what the report needs.
import ./amounts { Chance }
import ./assessment { Assessment, assess, is_bracket_for }
import ./bounds
import ./choice { cheapest_passing }
import ./contract { Contract, Offer, no_cover }
import ./cover { Cover }
import ./grid { CellCount }
import ./pool { Pool }
import ./stacks { Stack, is_by_premium }
import ./triage { assess_stacks, may_stay_paused, refine_nearest }

// `stacks` is in stack order, and leaves out those that cost more than `cheapest`. `stack_count`
// includes them.
pub data Comparison {
  uncovered: Assessment,
  offers: List<Assessment>,
  stacks: List<Assessment> = [],
  stack_count: Int = 0,
  cheapest: Assessment?,
}

// Whether only stacks are paused, and only those that would get no row on any finer grid.
pub spec fn Comparison.is_conclusive(self, target: Chance) -> Bool {
  not @uncovered.estimate.is_paused()
    and (if @cheapest is some(chosen) { not chosen.estimate.is_paused() })
    and (every offer in @offers { not offer.estimate.is_paused() })
    and every stack in @stacks {
      if stack.estimate.is_paused() { may_stay_paused(stack, @stacks, @cheapest, target) }
    }
}

pub fn compare(
  pool: Pool,
  offers: [Offer],
  max_cells: CellCount,
  stacks: [Stack] = [],
) -> Comparison {
  proved require is_by_premium(stacks)

  // Every offer is assessed.
  claim result.offers.size == offers.size
  claim every i, offer in offers {
    result.offers[i].cover.name == offer.name
      and result.offers[i].cover.contracts == [offer.contract]
  }

  // So is every stack, unless it costs more than the choice.
  claim result.stacks.size <= stacks.size and result.stack_count == stacks.size
  claim every i, each in result.stacks { each.cover == stacks[i].cover }
  claim every i, stack in stacks {
    (i >= result.stacks.size)
      == (result.cheapest is some(chosen) and chosen.cover.premium < stack.cover.premium)
  }

  // No time is spent on the others.
  claim assess.calls.size == 1 + offers.size + result.stacks.size

  // Each is judged on the bracket for its own contracts and premium, and so is the pool alone.
  claim every each in result.offers + result.stacks {
    is_bracket_for(pool, each.cover.contracts, each.bracket())
  }

  claim is_bracket_for(
    pool,
    [Contract { premium: 0, retention: 0, limit: 0, share: 0 }],
    result.uncovered.bracket(),
  )

  // Each is refined for the pool's own target, and as far as the limit that was given, unless
  // it's a stack that's sure to get no row.
  claim before bounds.refine(_, _, target, limit) { target == pool.target and limit == max_cells }
  claim result.is_conclusive(pool.target)

  // The choice is one of them, and its pessimistic bound meets the target.
  claim if result.cheapest is some(chosen) {
    (result.offers + result.stacks).has(chosen) and chosen.bracket().high <= pool.target
  }

  // If any offer's or stack's does, there's a choice, and it costs no more.
  claim every other in result.offers + result.stacks {
    if other.bracket().high <= pool.target {
      result.cheapest is some(chosen) and chosen.cover.premium <= other.cover.premium
    }
  }

  // No offer or stack at the same price has a lower pessimistic bound.
  claim if result.cheapest is some(chosen) {
    every other in result.offers + result.stacks {
      if other.cover.premium == chosen.cover.premium {
        chosen.bracket().high <= other.bracket().high
      }
    }
  }

  // The pool is never told to spend all its reserves on a premium, unless it accepts certain ruin.
  claim if result.cheapest is some(chosen) and pool.target < 1 {
    chosen.cover.premium < pool.reserves
  }

  uncovered = assess(pool, Cover(no_cover), max_cells)
  var assessed = List<Assessment>()
  for offer in offers { assessed.push(assess(pool, Cover(offer), max_cells)) }

  var stacked = assess_stacks(pool, stacks, assessed, max_cells)
  cheapest = cheapest_passing(assessed + stacked, pool.target)
  prove every each in assessed { is_bracket_for(pool, each.cover.contracts, each.bracket()) }
  if cheapest is none { refine_nearest(pool, edit stacked, max_cells) }
  prove every each in stacked { is_bracket_for(pool, each.cover.contracts, each.bracket()) }
  Comparison { uncovered, offers: assessed, stacks: stacked, stack_count: stacks.size, cheapest }
}
