// Reinsurance contracts, and how one divides the cost of a flood.
import ./amounts { Money, Share }

// An excess-of-loss layer. For each flood, the reinsurer pays `share` of the cost above
// `retention`, counting at most `limit` of that excess.
pub data Contract { premium: Money, retention: Money, limit: Money, share: Share }

pub const no_cover = Contract { premium: 0, retention: 0, limit: 0, share: 0 }

pub data Offer { name: Text, contract: Contract }

pub data Split { retained: Money, reinsured: Money }

// What the contract promises for a flood, exactly, in billionths of a cent.
pub spec fn Contract.promised(self, cost: Money) -> Int {
  if cost <= @retention {
    0
  } else if cost.units >= @retention.units + @limit.units {
    @limit.units * @share.units
  } else {
    (cost.units - @retention.units) * @share.units
  }
}

// The reinsurer's share, in billionths, of the cent that takes a cost from `level` to one more.
pub fn Contract.share_at(self, level: Money) -> Int {
  claim never panics
  claim every next: Money {
    if next.units == level.units + 1 { result == @promised(next) - @promised(level) }
  }

  if level >= @retention and level - @retention < @limit { @share.units } else { 0 }
}

pub fn Contract.split(self, cost: Money) -> Split {
  claim never panics
  claim result.retained.units + result.reinsured.units == cost.units

  // The reinsurer pays what it promised, and the pool bears any fraction of a cent.
  claim 0 <= @promised(cost) - result.reinsured.units * 1_000_000_000 < 1_000_000_000

  // The pool never counts on more than the limit, or on help with the part below its retention.
  claim result.reinsured <= @limit
  claim result.retained >= min(cost, @retention)

  in_layer = min(max(cost - @retention, 0), @limit)
  reinsured = in_layer.mul_div(@share.units, 1_000_000_000, :floor) else never
  Split { retained: cost - reinsured, reinsured }
}
