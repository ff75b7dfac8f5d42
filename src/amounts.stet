// The kinds of number that the program deals in. Each range is checked once, as input is read.

pub type Money = Decimal(2) where it >= 0

// The fraction of a layer that a reinsurer pays.
pub type Share = Decimal(9) where 0 <= it <= 1

// How many times a year a flood happens, on average. The limit keeps the recursion's arithmetic
// finite.
pub type Rate = F64 where 0.0 <= it <= 1e12, "must be from 0 to 1e12"

// A probability. It's exact, so the bound that's printed is the one that meets the target or
// doesn't.
pub type Chance = Decimal(9) where 0 <= it <= 1
