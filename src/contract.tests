const layer = Contract { premium: 10, retention: 100, limit: 400, share: 0.75 }

test "the pool keeps a flood that doesn't pass the retention" {
  cost: Money = each(0, 99.99, 100)
  expect layer.split(cost) == Split { retained: cost, reinsured: 0 }
}

test "the reinsurer pays its share of the layer, and nothing above it" {
  expect layer.split(300) == Split { retained: 150, reinsured: 150 }
  expect layer.split(500) == Split { retained: 200, reinsured: 300 }
  expect layer.split(900) == Split { retained: 600, reinsured: 300 }
}

test "a fraction of a cent stays with the pool" {
  expect layer.split(100.01) == Split { retained: 100.01, reinsured: 0 }
  expect layer.split(100.05) == Split { retained: 100.02, reinsured: 0.03 }
}

test "the largest amounts don't overflow" {
  most = Money.units(Int.max_value())
  whole = Contract { premium: 0, retention: 0.01, limit: most, share: 1 }
  expect whole.split(most) == Split { retained: 0.01, reinsured: most - 0.01 }
}

test "with no cover the pool keeps everything" (cost: Money) {
  expect no_cover.split(cost) == Split { retained: cost, reinsured: 0 }
}
