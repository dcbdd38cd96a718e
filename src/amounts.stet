// Amounts of stock, each in its item's own unit. Calculations count whole thousandths of that unit.
import json

// What one entry may hold. Its `units` are thousandths.
pub type Quantity = Decimal(3) where 0 <= it <= 100_000_000

// A total in one item's books, which the quota on its entries keeps in range. It may be negative.
pub type Total = Decimal(3)

// Writes thousandths as an exact JSON number. A total may be too large for a Decimal.
pub fn figure(thousandths: i128) -> json.Number { decimal_number(thousandths, places: 3) }

pub fn rate_figure(billionths: i128) -> json.Number { decimal_number(billionths, places: 9) }

pub fn whole_figure(count: i128) -> json.Number {
  json.Number.of(count.text()) else panic("these are digits")
}

fn decimal_number(units: i128, places: Size) -> json.Number {
  digits = units.abs().text().pad_start(places + 1, '0')
  point = digits.size - places
  sign = if units < 0 { "-" } else { "" }
  json.Number.of("{sign}{digits[..point]}.{digits[point..]}") else panic("these are digits")
}

expect figure(0).json() == "0.000"
expect figure(-50).json() == "-0.050"
expect figure(12_345).json() == "12.345"
