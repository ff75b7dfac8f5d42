// These tests call the real C code.

// Checks that both sides enclose a probability whose exact value is between `floor` and the next
// unit, and that they're at most `width` apart.
fn expect_encloses(below: Mass, above: Mass, floor: Mass, width: Int) {
  expect below <= floor < above
  expect above - below <= width
}

// The expected values here were worked out from Poisson's formula with 60-digit arithmetic.
test "two floods give the totals that Poisson's formula does, enclosed to 15 places" {
  arrivals = [Arrival { jump: 2, rate: 0.5 }, Arrival { jump: 3, rate: 0.25 }]
  below = Panjer.annual_totals(arrivals, 8, :below)
  above = Panjer.annual_totals(arrivals, 8, :above)
  expect below[1] == 0 and above[1] == 0

  exact = [
    (0, 472366552741014707),
    (2, 236183276370507353),
    (3, 118091638185253676),
    (4, 59045819092626838),
    (5, 59045819092626838),
    (6, 24602424621927849),
    (7, 14761454773156709),
  ]
  for (total, floor) in exact { expect_encloses(below[total], above[total], floor, 1000) }
}

test "5,000 floods a year are handled, though exp(-5000) underflows" {
  arrivals = [Arrival { jump: 1, rate: 5000.0 }]
  below = Panjer.annual_totals(arrivals, 20_000, :below)
  above = Panjer.annual_totals(arrivals, 20_000, :above)
  exact = [
    (0, 0),
    (4800, 99877332941325),
    (5000, 5641801804664022),
    (5200, 106766120217484),
    (19_999, 0),
  ]
  for (total, floor) in exact { expect_encloses(below[total], above[total], floor, 50_000) }
}

test "with no floods the total is certainly zero" {
  expect Panjer.annual_totals([], 3, each(Side.all)) == [certain, 0, 0]
}

test "a flood that jumps off the grid still takes its probability away" {
  arrivals = [Arrival { jump: each(2, Int.max_value()), rate: 0.75 }]
  below = Panjer.annual_totals(arrivals, 2, :below)
  above = Panjer.annual_totals(arrivals, 2, :above)
  expect_encloses(below[0], above[0], 472366552741014707, 1000)
  expect below[1] == 0 and above[1] == 0
}

test "the highest rate leaves nothing on the grid" {
  arrivals = [Arrival { jump: 1, rate: 1e30 }]
  expect Panjer.annual_totals(arrivals, 5000, :below).all(mass => mass == 0)
  expect Panjer.annual_totals(arrivals, 5000, :above).all(mass => mass == 1)
}

test "the two sides stay in order and close together" (floods: List<(u8, u16)>) {
  arrivals = floods
    .map(((jump, rate)) => Arrival { jump: Int(jump) + 1, rate: F64(rate) / 100.0 })
    .sorted_by(arrival => arrival.jump)
  below = Panjer.annual_totals(arrivals, 2000, :below)
  above = Panjer.annual_totals(arrivals, 2000, :above)
  expect below.sum() <= certain
  expect above.sum() - below.sum() <= certain / 1_000_000_000
  for total in 0..2000 { expect below[total] <= above[total] }
}
