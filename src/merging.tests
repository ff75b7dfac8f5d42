test "the rates of merged floods are rounded in the outlook's direction" {
  losses = List.filled(10, Loss { amount: 5, rate: 0.1 })
  [low] = arrivals(losses, Grid(100, 100), :optimistic) else panic("they share a jump")
  [high] = arrivals(losses, Grid(100, 100), :pessimistic) else panic("they share a jump")
  expect 1.0 - 1e-14 < low.rate < 1.0 and 1.0 < high.rate < 1.0 + 1e-14
}

test "merged rates enclose the exact sum of the rates as they were written" (
  thousandths: List<u32>,
) {
  losses = thousandths.map(rate => Loss { amount: 5, rate: F64(rate) / 1000.0 })
  exact = F64(thousandths.sum(rate => Int(rate)))
  outlook = each(Outlook.all)
  merged = arrivals(losses, Grid(100, 100), outlook).first()?.rate else 0.0

  // mul_add rounds only its answer, so that has the sign of the exact difference.
  excess = merged.mul_add(1000.0, -exact)
  outward = if outlook is :pessimistic { excess } else { -excess }
  expect 0.0 <= outward <= exact * F64(losses.size) * 1e-15
}

test "rates too small to change a sum still move it the right way" {
  // Rounding to nearest would lose each 1e-17, and count each 1.2e-16 as 2.2e-16.
  small: Rate = each(1e-17, 1.2e-16)
  var losses = List.filled(1001, Loss { amount: 5, rate: small })
  losses[0].rate = 1.5
  [low] = arrivals(losses, Grid(100, 100), :optimistic) else panic("they share a jump")
  [high] = arrivals(losses, Grid(100, 100), :pessimistic) else panic("they share a jump")
  expect low.rate - 1.5 < 1000.0 * small < high.rate - 1.5
}
