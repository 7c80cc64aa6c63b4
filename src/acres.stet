// Acreage is exact, to the thousandth of an acre that a survey gives.
pub type Acres = Decimal(3)

// More than all the land on Earth. Holding a register to this keeps every sum in range.
pub const max_acres: Acres = 40_000_000_000

// The size of some real piece of land.
pub type Area = Acres where 0 < it <= max_acres

// Writes 1200.5 with no separators, so that it can be copied into a history.
pub fn number(acres: Acres) -> Text { acres.text().without_trailing_zeros() }

pub fn in_words(acres: Acres) -> Text {
  if acres == 1 { "1 acre" } else { "{number(acres)} acres" }
}

expect in_words(1) == "1 acre"
expect in_words(1200.5) == "1200.5 acres"
expect in_words(0) == "0 acres"
