// The pool, and what it retains of each flood.
import csv
import ./amounts { Chance, Money, Rate }
import ./contract { Contract }
import ./cover { Cover, recovered }
import ./merging { Loss }

pub data Flood { rate: Rate, cost: Money }
pub Flood is csv.Csv

// `target` is the highest yearly chance of exhausting its reserves that the pool accepts. Its
// members pay each flood's cost up to `deductible`.
pub data Pool { catalog: List<Flood>, reserves: Money, target: Chance, deductible: Money = 0 }

// Whether `losses` has the pool's part of every flood in the catalog, each at its own rate.
pub spec fn Pool.retains(self, losses: [Loss], contracts: [Contract]) -> Bool {
  losses.size == @catalog.size and every i, flood in @catalog {
    identical(losses[i].rate, flood.rate)
      and losses[i].amount.units + recovered(contracts, flood.cost, @deductible)
        == max(flood.cost.units - @deductible.units, 0)
  }
}

pub fn Pool.retained_losses(self, cover: Cover) -> List<Loss> {
  claim @retains(result, cover.contracts)

  @catalog.map(flood => Loss {
    amount: cover.split(flood.cost, @deductible).retained,
    rate: flood.rate,
  })
}
