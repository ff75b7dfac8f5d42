const layer = Contract { premium: 10, retention: 100, limit: 400, share: 0.75 }

test "the pool keeps a flood that doesn't pass the retention" {
  cost: Money = each(0, 99.99, 100)
  expect layer.split(cost) == Split { retained: cost, reinsured: 0 }
}

test "the reinsurer pays its share of the layer, and nothing above it" {
  expect layer.split(300) == Split { retained: 150, reinsured: 150 }
  expect layer.split(500) == Split { retained: 200, reinsured: 300 }
  expect layer.split(900) == Split { retained: 600, reinsured: 300 }
}

test "a fraction of a cent stays with the pool" {
  expect layer.split(100.01) == Split { retained: 100.01, reinsured: 0 }
  expect layer.split(100.05) == Split { retained: 100.02, reinsured: 0.03 }
}

test "the largest amounts don't overflow" {
  most = Money.units(Int.max_value())
  whole = Contract { premium: 0, retention: 0.01, limit: most, share: 1 }
  expect whole.split(most) == Split { retained: 0.01, reinsured: most - 0.01 }
}

test "with no cover the pool keeps everything" (cost: Money) {
  expect no_cover.contract.split(cost) == Split { retained: cost, reinsured: 0 }
}

test "the members pay the deductible, and the retention is still measured from the bottom" {
  high = Contract { premium: 5000, retention: 110_000, limit: 290_000, share: 1 }
  expect high.split(400_000, 25_000)
    == Split { deducted: 25_000, retained: 85_000, reinsured: 290_000 }
  expect layer.split(300, 100) == Split { deducted: 100, retained: 50, reinsured: 150 }
}

test "the members pay the whole of a flood that doesn't pass the deductible" {
  cost: Money = each(0, 99.99, 300, 900)
  expect layer.split(cost, each(900, Money.units(Int.max_value())))
    == Split { deducted: cost, retained: 0, reinsured: 0 }
}

test "the part of a layer that the members pay isn't recovered again" {
  low = Contract { premium: 12_000, retention: 50_000, limit: 350_000, share: 1 }
  expect low.split(400_000, 60_000) == Split { deducted: 60_000, retained: 0, reinsured: 340_000 }

  // The top of the layer doesn't move, so the pool keeps all that's above it.
  expect layer.split(900, 300) == Split { deducted: 300, retained: 450, reinsured: 150 }
  expect layer.split(900, 600) == Split { deducted: 600, retained: 300, reinsured: 0 }
}
