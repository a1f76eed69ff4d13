fn amount(text: Str) -> Amount { Amount.parse(text) else panic("that's a number") }

test "the ways to write a number" {
  for (written, shown) in [
    ("12", "12"),
    ("100", "100"),
    ("+100.00", "100"),
    ("-0.250", "-0.25"),
    ("-.5", "-0.5"),
    ("5.", "5"),
    ("-0.0", "0"),
    ("1.5e3", "1500"),
    ("1.5E+1", "15"),
    ("1.52590218966964E-05", "0.0000152590218966964"),
  ] {
    expect amount(written).text() == shown
  }
}

test "what isn't a number is refused" {
  text =
    each("", "-", ".", ".-5", "1.2.3", "1,5", "1 000", "e5", "1e", "1e1000", "nan", "inf", "0x1")
  expect Amount.parse(text) is none
}

test "any text is read or refused without a panic" (text: Text) { _ = Amount.parse(text)?.text() }

test "arithmetic is exact" {
  expect amount("0.1").times(3).plus(amount("-0.3")).text() == "0"
  expect amount("1e20").times(65535).plus(amount("1e-20")).text()
    == "6553500000000000000000000.00000000000000000001"
}

type Fixed = Decimal(4)

test "it agrees with fixed-point arithmetic" (scale: i32, counts: u16, offset: i32) {
  (fixed_scale, fixed_offset) = (Fixed.units(scale), Fixed.units(Int(offset) * 100))
  sum = amount("{scale}e-4").times(counts).plus(amount("{offset}e-2"))
  expect sum.text() == (fixed_scale * Int(counts) + fixed_offset).text().without_trailing_zeros()
}
