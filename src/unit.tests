import big
import ./samples { unit_with }

// Returns a number's digits as a whole number, and how many of them follow the point.
fn exactly(number: Str) -> (big.Integer, Size) {
  (whole, fraction) = number.cut('.')
  digits = big.Integer.parse_decimal(whole + (fraction else "")) else panic("{number} is no figure")
  (digits, (fraction else "").size)
}

fn expect_rounded_down(rating: Rating) {
  unit = Unit { ..unit_with(""), rating_mva: rating }
  (digits, places) = exactly(rating.without_exponent())
  tenth = big.Integer.from_int(10).pow(places + 1)
  for percent in 0..=300 {
    (tenths, shown_places) = exactly(unit.mva_text(percent))
    short_by = digits.mul_int(percent).sub(tenths.mul(tenth))
    expect shown_places == 1 and short_by.sign() >= 0 and short_by.compare(tenth) < 0
  }
}

type Thousandths = Int where 1 <= it <= 10_000_000

test "an MVA is never above its load, nor a whole tenth below it" (
  rating: Rating,
  filed: Thousandths,
) {
  expect_rounded_down(F64.from_decimal(filed, -3))
  expect_rounded_down(rating)
}

test "an MVA is rounded down for a rating a hair from a tenth, or as small or large as can be" {
  rating = each(2.3, 4.1, 8.2, 0.1, 1.0 / 3.0, 0.1 / 3.0, 9999.9, 10_000.0)
  expect_rounded_down(rating)
  expect_rounded_down(rating.nextafter(0.0))
  expect_rounded_down(rating.nextafter(10_000.0))
  expect_rounded_down(F64.from_bits(1))
}
