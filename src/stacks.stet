// Finds every set of offers that the pool could buy together.
part proofs/stacks

import ./amounts { Money }
import ./contract { Contract, Offer, no_cover }
import ./cover { Cover, can_share, total_share }

// The most offers that a stack may have. At 1, there are no stacks.
pub type StackSize = Int where 1 <= it <= 10

pub const most_stacks = 10_000

pub data TooManyStacks {}

// `positions` says where its offers are in the file, in ascending order.
pub data Stack { positions: List<Int>, cover: Cover }

// Whether these are the positions of one or more different offers, in the file's order.
spec fn is_selection(positions: [Int], offers: [Offer]) -> Bool {
  positions.size >= 1
    and (every at in positions { 0 <= at < offers.size })
    and every i in 1..positions.size { positions[i - 1] < positions[i] }
}

spec fn contracts_at(positions: [Int], offers: [Offer]) -> [Contract] {
  positions.map(at => offers.get(at)?.contract else no_cover.contract)
}

// Whether the pool may buy the offers at these positions together.
spec fn is_allowed(positions: [Int], offers: [Offer], reserves: Money) -> Bool {
  contracts = contracts_at(positions, offers)
  is_selection(positions, offers)
    and contracts.sum(each => each.premium.units) < reserves.units
    and can_share(contracts)
}

// Whether its cover has just the contracts of the offers at its positions.
spec fn Stack.is_from(self, offers: [Offer]) -> Bool {
  is_selection(@positions, offers) and @cover.contracts == contracts_at(@positions, offers)
}

spec fn lists(stacks: [Stack], positions: [Int]) -> Bool {
  any stack in stacks { stack.positions == positions }
}

// Whether `stacks` has every allowed set of `size` offers.
spec fn has_all(stacks: [Stack], size: Int, offers: [Offer], reserves: Money) -> Bool {
  every positions: List<Int> {
    if positions.size == size and is_allowed(positions, offers, reserves) {
      lists(stacks, positions)
    }
  }
}

// Whether `grown` has every allowed way to add an offer before `end` to `stack`.
spec fn has_additions(
  grown: [Stack],
  stack: Stack,
  end: Int,
  offers: [Offer],
  reserves: Money,
) -> Bool {
  every at in 0..end {
    if is_allowed(stack.positions + [at], offers, reserves) { lists(grown, stack.positions + [at]) }
  }
}

pub spec fn is_by_premium(stacks: [Stack]) -> Bool {
  every j in 0..stacks.size {
    every i in 0..j { stacks[i].cover.premium <= stacks[j].cover.premium }
  }
}

// Returns every way to add a later offer to one of `smaller`, or fails as soon as there are more
// than `room`.
fn grow(smaller: [Stack], offers: [Offer], reserves: Money, room: Int) -> List<Stack> {
  proved require room >= 0
  proved require every stack in smaller { stack.is_from(offers) }
  claim if succeeds { result.size <= room }
  claim if succeeds {
    every next in result {
      next.is_from(offers)
        and next.cover.premium < reserves
        and any stack in smaller { next.positions.size == stack.positions.size + 1 }
    }
  }

  claim if succeeds {
    every stack in smaller { has_additions(result, stack, offers.size, offers, reserves) }
  }

  var grown = List<Stack>()
  for done, stack in smaller {
    funds = reserves - stack.cover.premium
    for at in stack.positions[stack.positions.size - 1] + 1..offers.size {
      invariant every i in 0..done {
        has_additions(grown, smaller[i], offers.size, offers, reserves)
      }

      invariant has_additions(grown, stack, at, offers, reserves)

      proof one_more_offer(stack.positions, at, offers)
      offer = offers[at]
      if offer.contract.premium < funds and stack.cover.has_room_for(offer.contract) {
        if grown.size == room { fail TooManyStacks {} }
        grown.push(Stack { positions: stack.positions + [at], cover: stack.cover.plus(offer) })
      }
    }
  }

  grown
}

// Returns the stacks in stack order.
pub fn find_stacks(offers: [Offer], reserves: Money, stack_size: StackSize) -> List<Stack> {
  claim if succeeds { result.size <= 10_000 and is_by_premium(result) }

  // Each is an allowed set of 2 to `stack_size` offers, with just their contracts.
  claim if succeeds {
    every stack in result {
      2 <= stack.positions.size <= stack_size
        and stack.is_from(offers)
        and is_allowed(stack.positions, offers, reserves)
    }
  }

  // No such set is left out.
  claim if succeeds {
    every size in 2..=stack_size { has_all(result, size, offers, reserves) }
  }

  // Without its last offer, a stack is a smaller stack or a single offer. So only those are grown,
  // and the time that this takes doesn't depend on how many stacks there are beyond the limit.
  var latest =
    List.filled_by(offers.size, at => Stack { positions: [at], cover: Cover(offers[at]) })
  var stacks = List<Stack>()
  for size in 1..stack_size {
    invariant every stack in latest { stack.positions.size == size and stack.is_from(offers) }

    // Each round starts with every allowed set of its size, and so finds all of the next size.
    invariant has_all(latest, size, offers, reserves)

    spec smaller = latest
    latest = grow(latest, offers, reserves, most_stacks - stacks.size)
    proof growing_misses_none(smaller, latest, size, offers, reserves)
    stacks.extend(latest)
  }

  stacks.sort_by(stack => (stack.cover.premium, stack.positions.size, stack.positions[..]))
  stacks
}
