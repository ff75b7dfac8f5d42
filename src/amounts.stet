// The kinds of number that the program deals in. Each range is checked once, as input is read.

pub type Money = Decimal(2) where it >= 0

// The fraction of a layer that a reinsurer pays.
pub type Share = Decimal(9) where 0 <= it <= 1
