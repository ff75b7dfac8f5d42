// The cover that a pool buys: one offer, or several that pay for different parts of a flood's cost.
import ./amounts { Money }
import ./contract { Contract, Offer, Split }

// Whether the contracts' shares add to at most 1 on every cent of any cost.
pub spec fn can_share(contracts: [Contract]) -> Bool {
  every level: Money { contracts.sum(each => each.share_at(level)) <= 1_000_000_000 }
}

// The contracts are in the order in which they were added, and so are the parts of the name.
pub type Cover {
  pub readonly name: Text,
  pub readonly premium: Money,
  pub readonly contracts: List<Contract>,
}
  claim @premium.units == @contracts.sum(each => each.premium.units)
  claim can_share(@contracts)

pub Cover is Equal

pub fn Cover.new(offer: Offer) -> Cover {
  claim result.name == offer.name and result.contracts == [offer.contract]

  Cover { name: offer.name, premium: offer.contract.premium, contracts: [offer.contract] }
}

fn Cover.has_room_at(self, level: Money, added: Contract) -> Bool {
  @contracts.sum(each => each.share_at(level)) + added.share_at(level) <= 1_000_000_000
}

pub fn Cover.has_room_for(self, added: Contract) -> Bool {
  claim result == can_share(@contracts + [added])

  // The total share only rises where a layer starts.
  @has_room_at(added.retention, added)
    and @contracts.all(each => @has_room_at(each.retention, added))
}

pub fn Cover.plus(self, offer: Offer) -> Cover {
  proved require can_share(@contracts + [offer.contract])
  claim result.name == "{@name} + {offer.name}"
  claim result.contracts == @contracts + [offer.contract]

  Cover {
    name: "{@name} + {offer.name}",
    premium: @premium + offer.contract.premium,
    contracts: @contracts + [offer.contract],
  }
}

// What the reinsurers pay for a flood, in cents, if each pays what it would alone.
pub spec fn recovered(contracts: [Contract], cost: Money) -> Int {
  contracts.sum(each => each.split(cost).reinsured.units)
}

pub fn Cover.split(self, cost: Money) -> Split {
  // No part of the cost is recovered twice, or else what's retained would fall below zero.
  claim never panics
  claim result.reinsured.units == recovered(@contracts, cost)
  claim result.retained.units + result.reinsured.units == cost.units

  reinsured = Money.units(@contracts.sum(each => each.split(cost).reinsured.units))
  Split { retained: cost - reinsured, reinsured }
}
