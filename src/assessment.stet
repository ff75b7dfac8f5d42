// Brackets the pool's chance of exhausting its reserves under one cover.
import ./amounts { Chance }
import ./bounds { Bracket, Estimate, certain_ruin, is_bound_for }
import ./contract { Contract }
import ./cover { Cover }
import ./grid { CellCount, Funds, Outlook }
import ./pool { Pool }

pub data Assessment { cover: Cover, estimate: Estimate }

pub fn Assessment.bracket(self) -> Bracket { @estimate.bracket }

// Whether `chance` is a bound for what the pool retains under these contracts, on a grid made for
// the reserves less their premiums. If that leaves nothing, ruin is certain.
spec fn is_bound_under(
  pool: Pool,
  contracts: [Contract],
  chance: Chance,
  outlook: Outlook,
) -> Bool {
  cents = pool.reserves.units - contracts.sum(each => each.premium.units)
  if cents <= 0 {
    chance == 1
  } else {
    any Pool.retained_losses returned losses {
      pool.retains(losses, contracts) and is_bound_for(chance, losses, cents, outlook)
    }
  }
}

pub spec fn is_bracket_for(pool: Pool, contracts: [Contract], bracket: Bracket) -> Bool {
  is_bound_under(pool, contracts, bracket.low, :optimistic)
    and is_bound_under(pool, contracts, bracket.high, :pessimistic)
}

// Whether `later` is for the same cover as `earlier`, and each of its bounds is as it was or comes
// from a grid that gave a tighter one.
pub spec fn narrows(pool: Pool, later: Assessment, earlier: Assessment) -> Bool {
  (low, high) = (later.bracket().low, later.bracket().high)
  later.cover == earlier.cover
    and later.bracket().is_within(earlier.bracket())
    and (low == earlier.bracket().low
      or is_bound_under(pool, later.cover.contracts, low, :optimistic))
    and (high == earlier.bracket().high
      or is_bound_under(pool, later.cover.contracts, high, :pessimistic))
    and (earlier.estimate.is_paused() or later == earlier)
}

pub fn assess(
  pool: Pool,
  cover: Cover,
  max_cells: CellCount,
  ceiling: Chance? = none,
) -> Assessment {
  claim result.cover == cover
  claim is_bracket_for(pool, cover.contracts, result.bracket())
  claim if cover.premium >= pool.reserves { result.bracket().low == 1 }
  claim every bounds.refine returned estimate { result.estimate == estimate }
  claim if result.estimate.is_paused() { result.bracket().is_above(ceiling) }

  funds = Funds.of(pool.reserves - cover.premium)
    else return Assessment { cover, estimate: certain_ruin }
  estimate = bounds.refine(pool.retained_losses(cover), funds, pool.target, max_cells, ceiling)
  Assessment { cover, estimate }
}

// Goes on refining a paused assessment, unless it's above this ceiling too.
pub fn resume(pool: Pool, paused: Assessment, max_cells: CellCount, ceiling: Chance) -> Assessment {
  claim narrows(pool, result, paused)
  claim every bounds.refine returned estimate { result.estimate == estimate }
  claim if result.estimate.is_paused() { result.bracket().low > ceiling }

  if not paused.estimate.is_paused() or paused.bracket().low > ceiling { return paused }

  funds = Funds.of(pool.reserves - paused.cover.premium) else panic("it has had a grid")
  losses = pool.retained_losses(paused.cover)
  estimate = bounds.refine(losses, funds, pool.target, max_cells, ceiling, paused.estimate)
  Assessment { cover: paused.cover, estimate }
}
