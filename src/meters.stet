// Lengths as people write them, in meters, and as the program keeps them, in millimeters.

pub type Meters = Decimal(3)

// Returns the millimeters in a number of meters. Further places are rounded down, which for a
// depth is toward shallower water.
pub fn parse(text: Str) -> Int? {
  if Meters.read(text) is some(exact) { return exact.units }
  (whole, some(fraction)) = text.cut('.') else return none
  if fraction.size <= Meters.places or not fraction.bytes.all(b => b.is_digit()) { return none }

  // `read` takes trailing zeros, so what's cut off here is never zero.
  cut = try Meters.read("{whole}.{fraction.first_bytes(Meters.places)}")
  cut.units.checked_sub(if whole.starts_with("-") { 1 } else { 0 })
}

pub fn text(millimeters: Int) -> Text { Meters.units(millimeters).text().without_trailing_zeros() }

expect parse("12.3") == 12_300 and parse("-4") == -4000 and parse("1.5e3") == 1_500_000
expect parse("4.99999999999999999999") == 4999 and parse("5.00000000000000000000000") == 5000
expect parse("-0.0001") == -1 and parse("-1.2000") == -1200
expect parse(each("", "nan", "inf", "1,5", "1.5e17", "1.2345x", "1.2.3456")) is none
expect text(12_300) == "12.3" and text(-5) == "-0.005" and text(100_000) == "100"

test "a length reads back as it was written" (millimeters: Int) {
  expect parse(text(millimeters)) == millimeters
}
