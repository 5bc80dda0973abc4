// The exact quantities that a deal is written in.

// The currency is whichever the parties use.
pub type Money = Decimal(2)
pub type Price = Money where it >= 0, "can't be negative"

pub type Carats = Decimal(3)
pub type Weight = Carats where it > 0, "must be above 0"
pub type WeightLimit = Carats where it >= 0, "can't be negative"
