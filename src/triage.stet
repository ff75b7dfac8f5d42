// Decides which stacks are worth more work.
//
// A stack only gets a row if it's chosen, could still be chosen, or is the nearest when nothing
// passes. So one that costs more than something that passes isn't assessed at all, and any other is
// paused once it's sure to get no row.
import ./amounts { Chance, Money }
import ./assessment { Assessment, assess, is_bracket_for, narrows, resume }
import ./bounds
import ./choice { cheapest_passing }
import ./grid { CellCount }
import ./pool { Pool }
import ./stacks { Stack, is_by_premium }

// Whether no grid could bring the stack's pessimistic bound down to the other's.
spec fn is_beaten_by(stack: Assessment, other: Assessment) -> Bool {
  other.bracket().high < stack.bracket().low
}

// Whether one of the stacks is sure to come nearer to the target than this one.
spec fn cannot_be_nearest(stack: Assessment, stacks: [Assessment]) -> Bool {
  any other in stacks { is_beaten_by(stack, other) }
}

// Whether `other` passes, costs no more than the stack, and is sure to be safer.
spec fn loses_to(stack: Assessment, other: Assessment, target: Chance) -> Bool {
  other.bracket().high <= target
    and other.cover.premium <= stack.cover.premium
    and is_beaten_by(stack, other)
}

// The rule for pausing: whether no finer grid could get this stack a row.
pub spec fn may_stay_paused(
  stack: Assessment,
  stacks: [Assessment],
  cheapest: Assessment?,
  target: Chance,
) -> Bool {
  if cheapest is some(chosen) {
    stack.bracket().low > target or loses_to(stack, chosen, target)
  } else {
    stack.bracket().low > target and cannot_be_nearest(stack, stacks)
  }
}

// Whether one of these passes for less than `premium`.
spec fn undercuts(assessed: [Assessment], premium: Money, target: Chance) -> Bool {
  any each in assessed {
    each.bracket().high <= target and each.cover.premium < premium
  }
}

// Assesses the stacks in order, until one costs more than an offer or a stack that passes. Each is
// paused as soon as it fails, or is riskier than something that passes at the same premium.
pub fn assess_stacks(
  pool: Pool,
  stacks: [Stack],
  offers: [Assessment],
  max_cells: CellCount,
) -> List<Assessment> {
  proved require is_by_premium(stacks)
  claim result.size <= stacks.size and assess.calls.size == result.size
  claim every i, each in result { each.cover == stacks[i].cover }
  claim every each in result { is_bracket_for(pool, each.cover.contracts, each.bracket()) }
  claim before bounds.refine(_, _, target, limit) { target == pool.target and limit == max_cells }
  claim every each in result {
    if each.estimate.is_paused() {
      each.bracket().low > pool.target or any rival in offers + result {
        rival.cover.premium == each.cover.premium and loses_to(each, rival, pool.target)
      }
    }
  }

  claim every i, stack in stacks {
    (i >= result.size)
      == (undercuts(offers, stack.cover.premium, pool.target)
        or undercuts(result, stack.cover.premium, pool.target))
  }

  var assessed = List<Assessment>()
  var best = cheapest_passing(offers, pool.target)
  for stack in stacks {
    invariant if best is some(rival) {
      rival.bracket().high <= pool.target and (offers.has(rival) or assessed.has(rival))
    }

    invariant every premium: Money {
      (best is some(rival) and rival.cover.premium < premium)
        == (undercuts(offers, premium, pool.target) or undercuts(assessed, premium, pool.target))
    }

    var ceiling = pool.target
    if best is some(rival) {
      if rival.cover.premium < stack.cover.premium { break }
      if rival.cover.premium == stack.cover.premium { ceiling = rival.bracket().high }
    }

    assessment = assess(pool, stack.cover, max_cells, ceiling)
    if assessment.bracket().high <= ceiling { best = assessment }
    assessed.push(assessment)
  }

  assessed
}

// If nothing passes, the stack with the lowest pessimistic bound gets a row. This resumes each
// stack that could still be that one. Taking the likeliest first rules most of the others out.
pub fn refine_nearest(pool: Pool, edit stacks: List<Assessment>, max_cells: CellCount) {
  claim stacks.size == (old stacks).size
  claim every i, stack in stacks { narrows(pool, stack, (old stacks)[i]) }
  claim every stack in stacks {
    if stack.estimate.is_paused() { cannot_be_nearest(stack, stacks) }
  }

  claim before bounds.refine(_, _, target, limit) { target == pool.target and limit == max_cells }

  order = List.filled_by(stacks.size, at => at).sorted_by(at => stacks[at].bracket().high)
  var lowest = stacks.map(stack => stack.bracket().high).min() else return
  for done, at in order {
    invariant any stack in stacks { stack.bracket().high <= lowest }
    invariant every i in order[..done] {
      if stacks[i].estimate.is_paused() { stacks[i].bracket().low > lowest }
    }

    stacks[at] = resume(pool, stacks[at], max_cells, lowest)
    lowest = min(lowest, stacks[at].bracket().high)
  }
}
