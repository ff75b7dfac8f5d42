// The kinds of number that the program deals in. Each range is checked once, as input is read.

pub type SignedMoney = Decimal(2)
pub type Money = SignedMoney where it >= 0

pub fn is_digits(text: Str) -> Bool {
  not text.is_empty() and text.bytes.all(byte => byte.is_digit())
}

// Whether an amount is written with more than two decimal places. Money itself would read 250.000
// as 250, though that's how much of the world writes 250,000.
pub fn has_extra_places(written: Str) -> Bool {
  (_, some(places)) = written.trim().cut('.') else return false
  places.size > 2 and is_digits(places)
}

// The fraction of a layer that a reinsurer pays.
pub type Share = Decimal(9) where 0 <= it <= 1

// How many times a year a flood happens, on average. The limit keeps the recursion's arithmetic
// finite.
pub type Rate = F64 where 0.0 <= it <= 1e12, "must be from 0 to 1e12"

// Rate's own message, for a reader that refuses one itself. A `where` can't name a constant, so a
// test checks that the two agree.
pub const rate_out_of_range = "must be from 0 to 1e12"

// A probability. It's exact, so the bound that's printed is the one that meets the target or
// doesn't.
pub type Chance = Decimal(9) where 0 <= it <= 1
