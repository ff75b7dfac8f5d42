// Chooses among the offers and stacks that have been assessed.
import ./amounts { Chance }
import ./assessment { Assessment }

// Between equal premiums, it takes the lower pessimistic bound, and then the earlier one.
pub fn cheapest_passing(assessed: [Assessment], target: Chance) -> Assessment? {
  assessed
    .filter(each => each.bracket().verdict(target) is :passes)
    .min_by(each => (each.cover.premium, each.bracket().high))
}
