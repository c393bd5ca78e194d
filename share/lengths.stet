// Lengths are exact decimals, so no rounding ever decides whether a panel fits.
pub type Meters = Decimal(3)

pub fn number(length: Meters) -> Text { length.text().without_trailing_zeros() }

pub fn with_unit(length: Meters) -> Text { "{number(length)} m" }

expect with_unit(9.5) == "9.5 m" and with_unit(10) == "10 m" and with_unit(0.025) == "0.025 m"
