// Why growing stacks by one later offer at a time finds all of them.
part of stacks

proof fn one_more_offer(positions: [Int], at: Int, offers: [Offer]) {
  require is_selection(positions, offers), 0 <= at < offers.size
  claim contracts_at(positions + [at], offers)
    == contracts_at(positions, offers) + [offers[at].contract]
  claim is_selection(positions + [at], offers) == (positions[positions.size - 1] < at)
}

proof fn one_less_offer(positions: [Int], offers: [Offer], reserves: Money) {
  require positions.size >= 2, is_allowed(positions, offers, reserves)
  claim is_allowed(positions[..positions.size - 1], offers, reserves)

  spec fewer = positions[..positions.size - 1]
  prove every level: Money {
    total_share(contracts_at(fewer, offers), level)
      <= total_share(contracts_at(positions, offers), level)
  }
}

proof fn growing_misses_none(
  smaller: [Stack],
  grown: [Stack],
  size: Int,
  offers: [Offer],
  reserves: Money,
) {
  require size >= 1, has_all(smaller, size, offers, reserves)
  require every stack in smaller { has_additions(grown, stack, offers.size, offers, reserves) }
  claim has_all(grown, size + 1, offers, reserves)

  prove every positions: List<Int> {
    if positions.size == size + 1 and is_allowed(positions, offers, reserves) {
      lists(grown, positions)
    }
  } by {
    one_less_offer(positions, offers, reserves)
    prove every stack in smaller {
      if stack.positions == positions[..size] { lists(grown, positions) }
    } by {
      spec at = positions[size]
      prove 0 <= at < offers.size and is_allowed(stack.positions + [at], offers, reserves)
    }
  }
}
