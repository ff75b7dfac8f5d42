// Panjer's recursion for a compound Poisson total. panjer.c answers the port.
import ./grid { CellCount }

// A probability, in units of 10^-18.
pub const certain = 1_000_000_000_000_000_000
pub type Mass = Int where 0 <= it <= certain

// Floods that add `jump` cells to the year's total, `rate` times a year on average.
pub data Arrival { jump: Int, rate: F64 } where jump >= 1, 0.0 <= rate <= 1e30

// The side of the exact probabilities that the computed ones have to be on.
pub type Side = below | above

pub port Panjer {
  // Returns the probability of each annual total from 0 to `cells - 1`. The arrivals have to be in
  // order of their jumps. Floating-point error moves each answer only toward `side`.
  annual_totals(arrivals: [Arrival], cells: CellCount, side: Side) readonly -> List<Mass>
    require every i in 1..arrivals.size { arrivals[i - 1].jump <= arrivals[i].jump }
    guarded claim result.size == cells
}
