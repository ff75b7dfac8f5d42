// Finds every set of offers that the pool could buy together.
import ./amounts { Money }
import ./contract { Contract, Offer }
import ./cover { Cover, can_share }

// The most offers that a stack may have. At 1, there are no stacks.
pub type StackSize = Int where 1 <= it <= 10

pub const most_stacks = 10_000

pub data TooManyStacks {}

// `positions` says where its offers are in the file, in ascending order.
pub data Stack { positions: List<Int>, cover: Cover }

pub spec fn is_by_premium(stacks: [Stack]) -> Bool {
  every j in 0..stacks.size {
    every i in 0..j { stacks[i].cover.premium <= stacks[j].cover.premium }
  }
}

// Returns every way to add a later offer to one of `smaller`, or fails as soon as there are more
// than `room`.
fn grow(smaller: [Stack], offers: [Offer], reserves: Money, room: Int) -> List<Stack> {
  var grown = List<Stack>()
  for stack in smaller {
    funds = reserves - stack.cover.premium
    for at in stack.positions[stack.positions.size - 1] + 1..offers.size {
      offer = offers[at]
      if offer.contract.premium < funds and stack.cover.has_room_for(offer.contract) {
        if grown.size == room { fail TooManyStacks {} }
        grown.push(Stack { positions: stack.positions + [at], cover: stack.cover.plus(offer) })
      }
    }
  }

  grown
}

// Returns the stacks in stack order.
pub fn find_stacks(offers: [Offer], reserves: Money, stack_size: StackSize) -> List<Stack> {
  claim if succeeds { is_by_premium(result) }

  // Without its last offer, a stack is a smaller stack or a single offer. So only those are grown,
  // and the time that this takes doesn't depend on how many stacks there are beyond the limit.
  var latest =
    List.filled_by(offers.size, at => Stack { positions: [at], cover: Cover(offers[at]) })
  var stacks = List<Stack>()
  for _ in 1..stack_size {
    latest = grow(latest, offers, reserves, most_stacks - stacks.size)
    stacks.extend(latest)
  }

  stacks.sort_by(stack => (stack.cover.premium, stack.positions.size, stack.positions[..]))
  stacks
}
