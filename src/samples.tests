// Inputs that the tests of several modules share.
import ./amounts { Money }
import ./pool { Flood }

// A few floods, as pairs of cents and hundredths of a yearly rate.
pub type Floods = List<(u8, u8)> where it.size <= 4

pub fn flood_of(cents: Int, hundredths: u8) -> Flood {
  Flood { rate: F64(hundredths) / 100.0, cost: Money.units(cents) }
}

pub fn catalog_of(floods: Floods) -> List<Flood> {
  floods.map(((cents, hundredths)) => flood_of(cents, hundredths))
}

pub type SmallAmount = Int where 1 <= it <= 400

// A limit on cells that allows more than one grid.
pub type ManyCells = Int where 2500 <= it <= 20_000
