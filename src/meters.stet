// Lengths as people write them, in meters, and as the program keeps them, in millimeters.

pub type Meters = Decimal(3)

// Returns the millimeters in a number of meters. Further places are rounded down, which for a
// depth is toward shallower water.
pub fn parse(text: Str) -> Int? { rounded_down<Meters>(text) }

// The seventh place is all that it takes to round to six, if halves go to the greater number.
type SevenPlaces = Decimal(7)

// The same for an x or a y, but that's first rounded to the nearest millionth of a meter, so that
// 40.3 is still itself after a float has made it 40.29999999999999716.
pub fn parse_position(text: Str) -> Int? {
  // A number that's too large for so many places is far from any place on Earth.
  fine = rounded_down<SevenPlaces>(text) else return parse(text)
  micrometers = fine.floor_div(10) + if fine.floor_mod(10) >= 5 { 1 } else { 0 }
  micrometers.floor_div(1000)
}

// Returns a number in the units of D's last place.
fn rounded_down<D: Decimal>(text: Str) -> Int? {
  if D.read(text) is some(exact) { return exact.units }
  end = text.bytes.find_where(b => b is 'e' | 'E') else text.size
  exponent = if end == text.size { 0 } else { try i32.of(try text[end + 1..].to_int()) }
  point = text[..end].find('.') else end - 1

  // The digits below that place become zeros, and `read` is left to judge the rest.
  var cut = copy text.bytes, further = end - point - 1 - exponent - D.places
  for at in reverse 0..end {
    if further <= 0 { break }
    if cut[at].is_digit() { (cut[at], further) = ('0', further - 1) }
  }

  // `read` takes trailing zeros, so what's cut off here is never zero.
  rounded = try D.read(try cut.utf8())
  rounded.units.checked_sub(if text.starts_with("-") { 1 } else { 0 })
}

pub fn text(millimeters: Int) -> Text { Meters.units(millimeters).text().without_trailing_zeros() }

expect parse("12.3") == 12_300 and parse("-4") == -4000 and parse("1.5e3") == 1_500_000
expect parse("4.99999999999999999999") == 4999 and parse("5.00000000000000000000000") == 5000
expect parse("-0.0001") == -1 and parse("-1.2000") == -1200
expect parse("1.234567e+01") == 12_345 and parse("-1e-9") == -1
expect parse(each("1.23456e", "1.23456e1e1", "1.23456e-9223372036854775808", "é.12345")) is none
expect parse(each("", "nan", "inf", "1,5", "1.5e17", "1.2345x", "1.2.3456")) is none
expect text(12_300) == "12.3" and text(-5) == "-0.005" and text(100_000) == "100"

test "a length reads back as it was written" (millimeters: Int) {
  expect parse(text(millimeters)) == millimeters
}

type Places = Int where 0 <= it <= 12

test "a number is rounded down to the millimeter, however it's written" (
  digits: i32,
  places: Places,
) {
  expected = (Int(digits) * 1000).floor_div(10.pow(places))
  sign = if digits < 0 { "-" } else { "" }
  padded = Int(digits).abs().zero_pad(13)
  expect parse("{sign}{padded[..13 - places]}.{padded[13 - places..]}") == expected
  expect parse("{digits}e-{places}") == expected
  expect parse("{sign}.{padded}E+{13 - places}") == expected
}
