// The exact quantities that a deal is written in.

// The currency is whichever the parties use.
pub type Money = Decimal(2)
pub type Price = Money where it >= 0, "can't be negative"

pub type Carats = Decimal(3)
pub type Weight = Carats where it > 0, "must be above 0"
pub type WeightLimit = Carats where it >= 0, "can't be negative"

pub type Percentage = Decimal(2)
pub type Percent = Percentage where it >= 0, "can't be negative"

// What the grid makes a stone worth. Nine places hold carats times a rate times a percentage with
// no rounding, so that a loss of exactly 10% is never taken for more.
pub type Value = Decimal(9)

// True if a count of any of these types' units isn't too large for it. That's up to about 9.2
// billion for a Value, and 92 quadrillion for Money.
pub spec fn fits(units: Int) -> Bool { units <= Int.max_value() }
