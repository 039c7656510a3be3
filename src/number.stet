// Reading numbers and writing them for people.

// No instrument comes near these limits. They keep squares and quotients well inside an F64.
pub type Number = F64 where it == 0.0 or 1e-30 <= it.abs() <= 1e30

pub fn parse_number(text: Str) -> Number? { Number.of(try text.trim().to_float()) }

// Rounds to some significant digits, and leaves off trailing zeros.
pub fn rounded(x: F64, digits: Int) -> Text {
  require 1 <= digits <= 15

  if x == 0.0 { return "0" }
  (mantissa, exponent) = scientific(x, digits)
  if not -5 < exponent < 10 { return "{mantissa}e{exponent}" }
  ("{mantissa}e{exponent}".to_float() else panic("that's a number")).without_exponent()
}

// Returns the exponent, and a mantissa that's below 10 after rounding.
fn scientific(x: F64, digits: Int) -> (F64, Int) {
  require 1 <= digits <= 15

  exponent = x.abs().log10().floor().to_int() else panic("results are finite, and this isn't zero")
  mantissa = (x / F64(10).powi(exponent)).round_to(digits - 1)
  if mantissa.abs() >= 10.0 { (mantissa / 10.0, exponent + 1) } else { (mantissa, exponent) }
}

// Writes a number for a cell of the grid. It loses precision to fit, but never its magnitude.
pub fn to_width(x: F64, width: Int) -> Text {
  if x == 0.0 { return "0" }
  if x.abs() >= 0.001 {
    most_places = if x.abs() < 10.0 { 3 } else if x.abs() < 100.0 { 2 } else { 1 }
    for places in reverse 0..=most_places {
      fixed = x.to_fixed(places)
      text = fixed.trim_suffix(if x.abs() < 1000.0 { "" } else { ".0" })
      if text.size <= width and text.to_float() != 0.0 { return text }
    }
  }

  for digits in reverse 1..=3 {
    (mantissa, exponent) = scientific(x, digits)
    text = "{mantissa}e{exponent}"
    if text.size <= width { return text }
  }

  "#".repeat(max(width, 0))
}

expect parse_number(" 1.5E+03 ") == 1500.0 and parse_number("-.25") == -0.25
expect ["", "nan", "inf", "1e31", "1e-31", "1,5", "1 2"].all(text => parse_number(text) is none)
expect rounded(0.1 + 0.2, 6) == "0.3" and rounded(-1234567.0, 4) == "-1235000"
expect rounded(9.99996, 4) == "10" and rounded(1.2345e-9, 3) == "1.23e-9"

expect to_width(0.1, 5) == "0.100"
  and to_width(-0.123, 5) == "-0.12"
  and to_width(1234.0, 9) == "1234"

expect to_width(1234567.0, 5) == "1.2e6" and to_width(-0.002, 5) == "-2e-3"

test "a rounded number is close to the original" (x: Number) {
  shown = rounded(x, 6).to_float() else panic("it isn't a number")
  expect (shown - x).abs() <= x.abs() * 5.1e-6
}

test "a number fits its width, and keeps its sign and magnitude" (x: Number) {
  text = to_width(x, 5)
  expect text.size <= 5
  if text.to_float() is some(shown) { expect (shown - x).abs() <= x.abs() }
}
