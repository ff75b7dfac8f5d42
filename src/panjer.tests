// These tests call the real C code.
import ./model { total_chances }

// Checks that both sides enclose a probability whose exact value is between `floor` and the next
// unit, and that they're at most `width` apart.
fn expect_encloses(below: Mass, above: Mass, floor: Mass, width: Int) {
  expect below <= floor < above
  expect above - below <= width
}

// The expected values here were worked out from Poisson's formula with 60-digit arithmetic.
test "two floods give the totals that Poisson's formula does, enclosed to 15 places" {
  arrivals = [Arrival { jump: 2, rate: 0.5 }, Arrival { jump: 3, rate: 0.25 }]
  below = Panjer.annual_totals(arrivals, 8, :below)
  above = Panjer.annual_totals(arrivals, 8, :above)
  expect below[1] == 0 and above[1] == 0

  exact = [
    (0, 472366552741014707),
    (2, 236183276370507353),
    (3, 118091638185253676),
    (4, 59045819092626838),
    (5, 59045819092626838),
    (6, 24602424621927849),
    (7, 14761454773156709),
  ]
  for (total, floor) in exact { expect_encloses(below[total], above[total], floor, 1000) }
}

test "5,000 floods a year are handled, though exp(-5000) underflows" {
  arrivals = [Arrival { jump: 1, rate: 5000.0 }]
  below = Panjer.annual_totals(arrivals, 20_000, :below)
  above = Panjer.annual_totals(arrivals, 20_000, :above)
  exact = [
    (0, 0),
    (4800, 99877332941325),
    (5000, 5641801804664022),
    (5200, 106766120217484),
    (19_999, 0),
  ]
  for (total, floor) in exact { expect_encloses(below[total], above[total], floor, 50_000) }
}

test "a rare large flood reads back across the rescalings that a frequent small one causes" {
  arrivals = [Arrival { jump: 1, rate: 800.0 }, Arrival { jump: 5000, rate: 0.001 }]
  below = Panjer.annual_totals(arrivals, 5800, :below)
  above = Panjer.annual_totals(arrivals, 5800, :above)
  exact = [
    (0, 0),
    (620, 4614867),
    (700, 22018602115643),
    (800, 14089174200447388),
    (4999, 0),
    (5000, 0),
    (5620, 4614),
    (5700, 22018602115),
    (5799, 14089174200447),
  ]
  for (total, floor) in exact { expect_encloses(below[total], above[total], floor, 20_000) }
}

// The last rescaling is just short of the likeliest total, so the cells before it are far from
// negligible when the largest jump reads them.
test "a rescaling among the likely totals is right on both sides of it" {
  arrivals = [
    Arrival { jump: 2, rate: 400.0 },
    Arrival { jump: 7, rate: 317.0 },
    Arrival { jump: 3001, rate: 0.5 },
  ]
  below = Panjer.annual_totals(arrivals, 9500, :below)
  above = Panjer.annual_totals(arrivals, 9500, :above)
  exact = [
    (0, 0),
    (2600, 8924707451796),
    (2800, 457232058146480),
    (3019, 1848258256133020),
    (3200, 701899836768912),
    (5600, 4345876015367),
    (5800, 225624510210005),
    (6020, 924129128066510),
    (9021, 231032282016627),
    (9499, 391842775047),
  ]
  for (total, floor) in exact { expect_encloses(below[total], above[total], floor, 5000) }
}

type Rescalings = Int where 1 <= it <= 5
type ShortJump = Int where 2 <= it <= 9
type LongJump = Int where 10 <= it <= 2000

test "with several jumps and rescalings, every total has the model's chance" (
  rescalings: Rescalings,
  short_jump: ShortJump,
  short_tenths: u8,
  long_jump: LongJump,
  long_hundredths: u8,
) {
  // Each 256 ln 2 floods a year, or about 177.4, bring another rescaling. A total rate a little
  // above a multiple of that puts the last one among the likely totals.
  floods = [
    (1, 177.4 * F64(rescalings)),
    (Int(short_jump), 6.0 + F64(short_tenths) / 10.0),
    (Int(long_jump), 0.01 + F64(long_hundredths) / 100.0),
  ]
  arrivals = floods.map(((jump, rate)) => Arrival { jump, rate })
  below = Panjer.annual_totals(arrivals, 3500, :below)
  above = Panjer.annual_totals(arrivals, 3500, :above)
  for total, chance in total_chances(floods, 3500) {
    mass = chance * F64(certain)
    error = mass * 1e-10 + 1.0  // The model's own error, and rounding to a whole unit.
    expect below[total] <= above[total]
    expect mass - error <= F64(below[total]) and F64(above[total]) <= mass + error
  }
}

test "with no floods the total is certainly zero" {
  expect Panjer.annual_totals([], 3, each(Side.all)) == [certain, 0, 0]
}

test "a flood that jumps off the grid still takes its probability away" {
  arrivals = [Arrival { jump: each(2, Int.max_value()), rate: 0.75 }]
  below = Panjer.annual_totals(arrivals, 2, :below)
  above = Panjer.annual_totals(arrivals, 2, :above)
  expect_encloses(below[0], above[0], 472366552741014707, 1000)
  expect below[1] == 0 and above[1] == 0
}

test "the highest rate leaves nothing on the grid" {
  arrivals = [Arrival { jump: 1, rate: 1e30 }]
  expect Panjer.annual_totals(arrivals, 5000, :below).all(mass => mass == 0)
  expect Panjer.annual_totals(arrivals, 5000, :above).all(mass => mass == 1)
}

test "the two sides stay in order and close together" (floods: List<(u8, u16)>) {
  arrivals = floods
    .map(((jump, rate)) => Arrival { jump: Int(jump) + 1, rate: F64(rate) / 100.0 })
    .sorted_by(arrival => arrival.jump)
  below = Panjer.annual_totals(arrivals, 2000, :below)
  above = Panjer.annual_totals(arrivals, 2000, :above)
  expect below.sum() <= certain
  expect above.sum() - below.sum() <= certain / 1_000_000_000
  for total in 0..2000 { expect below[total] <= above[total] }
}
