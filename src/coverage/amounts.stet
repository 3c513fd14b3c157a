// Exact amounts of money.

pub type Amount = Decimal(2)
pub type Money = Amount where it >= 0, "can't be negative"
