// Exact decimal numbers. A scale from a spreadsheet, such as 1.52590218966964E-05, has more places
// than a fixed Decimal could hold beside a concentration in parts per billion.

import big

// An exponent is limited so that a few characters can't ask for a gigabyte of zeros.
const max_exponent = 999

// Its value is units / 10^places.
pub type Amount { units: big.Integer, pub readonly places: Size }

Amount is Equal  // This compares digits, so 1.0 differs from 1.

// The value times 10^places, which is whole if that's at least as many places as it has.
pub spec fn Amount.scaled_to(self, places: Int) -> Int {
  @units.value() * big.power(10, max(places - @places, 0))
}

// Reads a number such as 12, -0.25, .5 or 1.5e-3.
pub fn Amount.parse(text: Str) -> Amount? {
  lowered = text.lower_ascii()
  (number, exponent_text) = lowered.cut('e')
  exponent = try (exponent_text else "0").to_int()
  if not (-max_exponent <= exponent <= max_exponent) { return none }

  (whole, after_point) = number.cut('.')
  fraction = after_point else ""
  if not fraction.bytes.all(byte => byte.is_digit()) { return none }
  units = try big.Integer.parse_decimal("{whole}{fraction}")
  places = fraction.size - exponent
  if places >= 0 {
    Amount { units, places }
  } else {
    Amount { units: shifted(units, -places), places: 0 }
  }
}

fn shifted(units: big.Integer, places: Size) -> big.Integer {
  units.mul(big.Integer.from_int(10).pow(places))
}

pub fn Amount.is_zero(self) -> Bool { @units.is_zero() }

pub fn Amount.times(self, factor: Int) -> Amount {
  Amount { units: @units.mul_int(factor), places: @places }
}

pub fn Amount.plus(self, other: Amount) -> Amount {
  (fine, coarse) = if @places >= other.places { (self, other) } else { (other, self) }
  Amount {
    units: fine.units.add(shifted(coarse.units, fine.places - coarse.places)),
    places: fine.places,
  }
}

// Writes every digit, with no exponent and no zeros at the end of the fraction.
pub fn Amount.text(self) -> Text {
  sign = if @units.negative { "-" } else { "" }
  digits = @units.magnitude.decimal().pad_start(@places + 1, '0')
  if @places == 0 { return "{sign}{digits}" }
  point = digits.size - @places
  "{sign}{digits[..point]}.{digits[point..]}".without_trailing_zeros()
}
