// The units that the library works in. Both are exact, so that no rule depends on how floats round.

// A length, or a difference between two positions.
pub type Millimeters = Int

// An odometer reading in millimeters. The range is a million kilometers each way, which keeps a
// position times a drift in parts per million inside an Int.
pub type Position = Int where -1_000_000_000_000 <= it <= 1_000_000_000_000

// A quantity in a channel's own unit, which is usually the millimeter.
pub type Amount = Decimal(6)

// What a sensor measured. The range keeps every digit exact in a float, as files are read.
pub type Reading = Amount where -1_000_000_000 <= it <= 1_000_000_000

// Rounds to the nearest millimeter. Returns none for what isn't a position.
pub fn position_from_meters(meters: F64) -> Position? {
  Position.of(try (meters * 1000.0).round().to_int())
}

// Rounds to six places. Returns none for what isn't a reading.
pub fn reading_from_float(value: F64) -> Reading? {
  Reading.of(Amount.units(try (value * 1_000_000.0).round().to_int()))
}

pub fn meters_text(length: Millimeters) -> Text { Meters.units(length).text() }

pub fn amount_text(amount: Amount) -> Text { amount.text().without_trailing_zeros() }

type Meters = Decimal(3)

expect position_from_meters(12.3456) == 12_346
expect position_from_meters(2e9) is none
expect reading_from_float(1435.1) == 1435.1
expect reading_from_float(F64.nan()) is none
expect meters_text(-250) == "-0.250"
expect amount_text(1430.0) == "1430"
