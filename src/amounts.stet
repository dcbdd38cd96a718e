// Amounts of stock, each in its item's own unit.

// What one entry may hold. Calculations use its `units`, which are thousandths.
pub type Quantity = Decimal(3) where 0 <= it <= 100_000_000
