import ./contract { Contract }
import ./model { Quote, all_stacks, name_of, offers_of }

// Returns layers that only touch, so that any of them may be stacked.
fn tower(premiums: [Money]) -> List<Offer> {
  List.filled_by(premiums.size, at => Offer {
    name: "{at}",
    contract: Contract { premium: premiums[at], retention: Money.units(at), limit: 0.01, share: 1 },
  })
}

fn names(stacks: [Stack]) -> List<Text> { stacks.map(stack => stack.cover.name) }

test "stacks come by premium, then by size, and then in the file's order" {
  expect names(find_stacks(tower([0, 2, 1, 1]), 100, 3)) == [
    "0 + 2",
    "0 + 3",
    "0 + 1",
    "2 + 3",
    "0 + 2 + 3",
    "1 + 2",
    "1 + 3",
    "0 + 1 + 2",
    "0 + 1 + 3",
    "1 + 2 + 3",
  ]
}

test "there are no stacks of up to one offer, or among fewer than two" {
  expect find_stacks(tower([1, 1]), 100, 1).is_empty()
  expect find_stacks(each(tower([]), tower([1])), 100, 10).is_empty()
}

test "a stack's premiums add to less than the reserves, however large they are" {
  reserves: Money = each(100, Money.units(Int.max_value()))
  offers = tower([reserves - 1, 1, reserves, 0.99, Money.units(Int.max_value())])
  expect names(find_stacks(offers, reserves, 3)) == ["1 + 3", "0 + 3"]
}

// With so few values, layers often touch or overlap, and premiums tie or reach the reserves.
type Few = Int where 0 <= it <= 4
type Terms = List<(Few, Few, Few, Few)> where it.size <= 7
type Reserves = Int where 0 <= it <= 16

test "the stacks are the model's, in its order" (
  terms: Terms,
  reserves: Reserves,
  stack_size: StackSize,
) {
  quotes = terms.map(((premium, retention, limit, quarters)) => {
    Quote { premium, retention, limit, quarters }
  })

  offers = offers_of(quotes)
  stacks = find_stacks(offers, Money.units(reserves), stack_size)
  expect stacks.map(stack => stack.positions) == all_stacks(quotes, reserves, stack_size)
  for stack in stacks {
    expect stack.cover.name == name_of(stack.positions)
    expect stack.cover.contracts == stack.positions.map(at => offers[at].contract)
  }
}

test "there may be 10,000 stacks of all sizes together, but not one more" {
  // 39 cheap layers make 741 pairs and 9,139 triples. Each dear one only fits beside the free one.
  cheap: List<Money> = [0] + List.filled(38, 1)
  expect find_stacks(tower(cheap + List.filled(120, 99)), 100, 3).size == 10_000
  expect find_stacks(tower(cheap + List.filled(121, 99)), 100, 3) fails TooManyStacks {}
}

test "the search gives up early, however many stacks there would be" {
  expect find_stacks(tower(List.filled(each(40, 5000), 0)), 100, 10) fails TooManyStacks {}
}
