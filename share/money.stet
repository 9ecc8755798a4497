// Amounts are exact, in dollars and cents.
pub type Money = Decimal(2)

pub const currency = "USD"

// What a planner may enter for one cleaning, or as one brand's stand-alone cost.
pub type Cost = Money where 0 <= it <= 1_000_000, "Enter a cost from 0 to 1,000,000."
