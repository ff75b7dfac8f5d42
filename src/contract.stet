// Reinsurance contracts, and how one divides the cost of a flood.
import ./amounts { Money, Share }

// An excess-of-loss layer. For each flood, the reinsurer pays `share` of the cost above
// `retention`, counting at most `limit` of that excess.
pub data Contract { premium: Money, retention: Money, limit: Money, share: Share }

pub data Offer { name: Text, contract: Contract }

// The pool alone is judged as if it had bought this.
pub const no_cover = Offer {
  name: "(no cover)",
  contract: Contract { premium: 0, retention: 0, limit: 0, share: 0 },
}

// The members pay `deducted`, the pool `retained`, and its reinsurers `reinsured`.
pub data Split { deducted: Money = 0, retained: Money, reinsured: Money }

// What the contract promises for a flood, exactly, in billionths of a cent.
pub spec fn Contract.promised(self, cost: Money) -> Int {
  if cost <= @retention {
    0
  } else if cost.units >= @retention.units + @limit.units {
    @limit.units * @share.units
  } else {
    (cost.units - @retention.units) * @share.units
  }
}

// The reinsurer's share, in billionths, of the cent that takes a cost from `level` to one more.
pub fn Contract.share_at(self, level: Money) -> Int {
  claim never panics
  claim every next: Money {
    if next.units == level.units + 1 { result == @promised(next) - @promised(level) }
  }

  if level >= @retention and level - @retention < @limit { @share.units } else { 0 }
}

// The members pay the cost up to `deductible`. The layer stays where it is, so any of it that's
// below the deductible is already paid for, and isn't recovered again.
pub fn Contract.split(self, cost: Money, deductible: Money = 0) -> Split {
  claim never panics
  claim result.deducted == min(cost, deductible)
  claim result.deducted.units + result.retained.units + result.reinsured.units == cost.units

  // The reinsurer pays what it promised for the rest, and the pool bears any fraction of a cent.
  spec owed = @promised(cost) - @promised(min(cost, deductible))

  claim 0 <= owed - result.reinsured.units * 1_000_000_000 < 1_000_000_000

  // A deductible that doesn't reach the layer takes nothing off that promise.
  claim if deductible <= @retention {
    0 <= @promised(cost) - result.reinsured.units * 1_000_000_000 < 1_000_000_000
  }

  // The pool never counts on more than the limit, or on help with a part that's above the
  // deductible and outside the layer.
  claim result.reinsured <= @limit
  claim result.retained.units >= min(cost, @retention).units - deductible.units
  claim result.retained.units >= cost.units - max(deductible.units, @retention.units + @limit.units)

  deducted = min(cost, deductible)
  in_layer = @layer_below(cost) - @layer_below(deducted)
  reinsured = in_layer.mul_div(@share.units, 1_000_000_000, :floor) else never
  Split { deducted, retained: cost - deducted - reinsured, reinsured }
}

fn Contract.layer_below(self, level: Money) -> Money { min(max(level - @retention, 0), @limit) }
