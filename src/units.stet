// Every measurement is kept exactly, to a tenth of a foot or of a degree. Only the geometry works
// in floats.

pub type Tenths = Decimal(1)

// Writes 12.0 as "12" and 12.5 as "12.5".
pub fn brief(value: Tenths) -> Text { value.text().without_trailing_zeros() }

expect brief(120.0) == "120" and brief(-0.5) == "-0.5" and brief(0.0) == "0"
