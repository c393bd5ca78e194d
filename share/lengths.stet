// Lengths are exact decimals, so no rounding ever decides whether a panel fits.
pub type Meters = Decimal(3)

// The limit is far above any house's roof, and catches a length that's typed in centimeters.
pub type Length = Meters where 0 <= it <= 40, "Enter a length from 0 to 40 m."

// What's known of a measurement: its true value is from `low` to `high`, including both.
pub data Range { low: Length, high: Length } where low <= high, "Put the smaller length first."

pub fn Range.new(low: Length, high: Length) -> Range {
  require low <= high

  Range { low, high }
}

pub fn exactly(length: Length) -> Range { Range(length, length) }

pub fn Range.is_exact(self) -> Bool { @low == @high }
pub fn Range.has(self, length: Meters) -> Bool { @low <= length <= @high }
pub fn Range.spread(self) -> Meters { @high - @low }

pub fn Range.label(self) -> Text {
  if @is_exact() { with_unit(@low) } else { "{number(@low)}–{with_unit(@high)}" }
}

pub fn number(length: Meters) -> Text { length.text().without_trailing_zeros() }

pub fn with_unit(length: Meters) -> Text { "{number(length)} m" }

expect with_unit(9.5) == "9.5 m" and with_unit(10) == "10 m" and with_unit(0.025) == "0.025 m"
expect Range(9.5, 10).label() == "9.5–10 m" and exactly(0).label() == "0 m"
