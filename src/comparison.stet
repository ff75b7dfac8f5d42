// Judges each offer of cover against the pool's target, and picks the cheapest that passes.
import csv
import ./amounts { Chance, Money, Rate }
import ./bounds { Bracket }
import ./contract { Contract, no_cover }
import ./grid { CellCount, Cents, Funds }
import ./merging { Loss }

pub data Flood { rate: Rate, cost: Money }
pub Flood is csv.Csv

pub data Offer { name: Text, contract: Contract }

// `target` is the highest yearly chance of exhausting its reserves that the pool accepts.
pub data Pool { catalog: List<Flood>, reserves: Money, target: Chance }

// `step` is none if the premium alone exhausts the reserves, so that no grid was needed.
pub data Assessment { offer: Offer, bracket: Bracket, step: Cents? }

pub data Comparison { uncovered: Assessment, offers: List<Assessment>, cheapest: Assessment? }

fn Pool.retained_losses(self, contract: Contract) -> List<Loss> {
  // Every flood in the catalog is counted, at its own rate.
  claim result.size == @catalog.size
  claim every i, flood in @catalog {
    identical(result[i].rate, flood.rate)
      and result[i].amount.units + contract.split(flood.cost).reinsured.units == flood.cost.units
  }

  @catalog.map(flood => Loss { amount: contract.split(flood.cost).retained, rate: flood.rate })
}

fn Pool.assess(self, offer: Offer, max_cells: CellCount) -> Assessment {
  claim result.offer == offer
  claim if offer.contract.premium >= @reserves { result.bracket.low == 1 }

  funds = Funds.of(@reserves - offer.contract.premium)
    else return Assessment { offer, bracket: Bracket { low: 1, high: 1 }, step: none }

  estimate = bounds.refine(@retained_losses(offer.contract), funds, @target, max_cells)
  Assessment { offer, bracket: estimate.bracket, step: estimate.step }
}

// Between equal premiums, it takes the lower pessimistic bound, and then the earlier offer.
fn cheapest_passing(offers: [Assessment], target: Chance) -> Assessment? {
  offers
    .filter(each => each.bracket.verdict(target) is :passes)
    .min_by(each => (each.offer.contract.premium, each.bracket.high))
}

pub fn Pool.compare(self, offers: [Offer], max_cells: CellCount) -> Comparison {
  // Every offer is assessed.
  claim result.offers.size == offers.size
  claim every i, offer in offers { result.offers[i].offer == offer }

  // The choice is one of them, and its pessimistic bound meets the target.
  claim if result.cheapest is some(chosen) {
    result.offers.has(chosen) and chosen.bracket.high <= @target
  }

  // If any offer's does, there's a choice, and it costs no more.
  claim every other in result.offers {
    if other.bracket.high <= @target {
      result.cheapest is some(chosen)
        and chosen.offer.contract.premium <= other.offer.contract.premium
    }
  }

  // The pool is never told to spend all its reserves on a premium, unless it accepts certain ruin.
  claim if result.cheapest is some(chosen) and @target < 1 {
    chosen.offer.contract.premium < @reserves
  }

  uncovered = @assess(Offer { name: "(no cover)", contract: no_cover }, max_cells)
  var assessed = List<Assessment>()
  for offer in offers { assessed.push(@assess(offer, max_cells)) }

  cheapest = cheapest_passing(assessed, @target)
  Comparison { uncovered, offers: assessed, cheapest }
}
