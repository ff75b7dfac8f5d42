// The cover that a pool buys: one offer, or several that pay for different parts of a flood's cost.
import ./amounts { Money }
import ./contract { Contract, Offer, Split }

pub spec fn total_share(contracts: [Contract], level: Money) -> Int {
  contracts.sum(each => each.share_at(level))
}

// Whether the contracts' shares add to at most 1 on every cent of any cost.
pub spec fn can_share(contracts: [Contract]) -> Bool {
  every level: Money { total_share(contracts, level) <= 1_000_000_000 }
}

// The contracts are in the order in which they were added, and so are the parts of the name.
pub type Cover {
  pub readonly name: Text,
  pub readonly premium: Money,
  pub readonly contracts: List<Contract>,
}
  claim @premium.units == @contracts.sum(each => each.premium.units)
  claim can_share(@contracts)

pub Cover is Equal

pub fn Cover.new(offer: Offer) -> Cover {
  claim result.name == offer.name and result.contracts == [offer.contract]

  Cover { name: offer.name, premium: offer.contract.premium, contracts: [offer.contract] }
}

proof fn shares_peak_at_a_retention(contracts: [Contract], level: Money) {
  require every each in contracts { total_share(contracts, each.retention) <= 1_000_000_000 }
  claim total_share(contracts, level) <= 1_000_000_000
  decreases level.units

  if contracts.all(each => each.retention != level) {
    if level > 0 {
      shares_peak_at_a_retention(contracts, level - 0.01)
      sum_le(contracts, each => each.share_at(level), each => each.share_at(level - 0.01))
    }
  }
}

fn Cover.has_room_at(self, level: Money, added: Contract) -> Bool {
  @contracts.sum(each => each.share_at(level)) + added.share_at(level) <= 1_000_000_000
}

pub fn Cover.has_room_for(self, added: Contract) -> Bool {
  claim result == can_share(@contracts + [added])

  // The total share only rises where a layer starts.
  spec all = @contracts + [added]
  prove if every each in all { total_share(all, each.retention) <= 1_000_000_000 } {
    every level: Money { total_share(all, level) <= 1_000_000_000 }
  } by {
    prove every level: Money { total_share(all, level) <= 1_000_000_000 } by {
      shares_peak_at_a_retention(all, level)
    }
  }

  @has_room_at(added.retention, added)
    and @contracts.all(each => @has_room_at(each.retention, added))
}

pub fn Cover.plus(self, offer: Offer) -> Cover {
  proved require can_share(@contracts + [offer.contract])
  claim result.name == "{@name} + {offer.name}"
  claim result.contracts == @contracts + [offer.contract]

  Cover {
    name: "{@name} + {offer.name}",
    premium: @premium + offer.contract.premium,
    contracts: @contracts + [offer.contract],
  }
}

// What the reinsurers pay for a flood, in cents, if each pays what it would alone.
pub spec fn recovered(contracts: [Contract], cost: Money, deductible: Money) -> Int {
  contracts.sum(each => each.split(cost, deductible).reinsured.units)
}

spec fn total_promised(contracts: [Contract], cost: Money) -> Int {
  contracts.sum(each => each.promised(cost))
}

proof fn one_more_cent(contracts: [Contract], cost: Money) {
  claim total_promised(contracts, cost)
    == if cost > 0 {
      total_promised(contracts, cost - 0.01) + total_share(contracts, cost - 0.01)
    } else {
      0
    }

  if not contracts.is_empty() { one_more_cent(contracts[..contracts.size - 1], cost) }
}

// What's promised for the part of a cost above `level` is no more than that part.
proof fn promises_fit_the_cost(contracts: [Contract], cost: Money, level: Money) {
  require can_share(contracts) and level <= cost
  claim total_promised(contracts, cost) - total_promised(contracts, level)
    <= (cost.units - level.units) * 1_000_000_000
  decreases cost.units

  one_more_cent(contracts, cost)
  if cost > level { promises_fit_the_cost(contracts, cost - 0.01, level) }
}

proof fn payments_fit_the_promises(contracts: [Contract], cost: Money, deductible: Money) {
  claim 0
    <= recovered(contracts, cost, deductible) * 1_000_000_000
    <= total_promised(contracts, cost) - total_promised(contracts, min(cost, deductible))

  if not contracts.is_empty() {
    payments_fit_the_promises(contracts[..contracts.size - 1], cost, deductible)
  }
}

pub fn Cover.split(self, cost: Money, deductible: Money = 0) -> Split {
  // No part of the cost is recovered twice, or else what's retained would fall below zero.
  claim never panics
  claim result.deducted == min(cost, deductible)
  claim result.reinsured.units == recovered(@contracts, cost, deductible)
  claim result.deducted.units + result.retained.units + result.reinsured.units == cost.units

  deducted = min(cost, deductible)
  proof promises_fit_the_cost(@contracts, cost, deducted)
  proof payments_fit_the_promises(@contracts, cost, deductible)
  reinsured = Money.units(@contracts.sum(each => each.split(cost, deductible).reinsured.units))
  Split { deducted, retained: cost - deducted - reinsured, reinsured }
}
