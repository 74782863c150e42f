// The size of the property, and a share of it in acres. Nothing is rounded.
import big { Nat, NatDivision, power }
import ./fraction { Fraction, power_of_ten }

pub data Tract { acres: Fraction } where not acres.is_zero()

pub Tract is Shown, FromText {
  misfit = "must be a number above zero, such as 160 or 39.5"

  fn text(self) -> Text { figure(@acres) }

  fn read(text: Str) -> Tract? { Tract.parse(text) }
}

spec fn is_digits(text: [u8]) -> Bool {
  text.size > 0 and every c in text { '0' <= c <= '9' }
}

// Reads "160" or "39.50".
pub fn Tract.parse(text: Str) -> Tract? {
  // It's read just when it's digits, perhaps with a point between two of them, and isn't zero.
  spec ones = text.cut('.').0
  spec places = text.cut('.').1
  spec digits = value_of_digits(ones.bytes + (places else "").bytes, 10)
  claim (result is not none) == (is_digits(ones) and is_digits(places else "0") and digits > 0)
  claim if result is some(tract) {
    tract.acres.numerator.value() == digits
      and tract.acres.denominator.value() == power(10, (places else "").size)
  }

  // Unlike a percentage, a size needs a digit on each side of its point.
  (whole, after_point) = text.cut('.')
  if whole.is_empty() or after_point == "" { return none }
  acres = try fraction.parse_decimal(text)
  if acres.is_zero() { none } else { Tract { acres } }
}

// Whether the text is exactly that many acres: `above` over `below` of the tract.
pub spec fn Tract.is_part(self, text: [u8], above: Int, below: Int) -> Bool {
  area_above = above * @acres.numerator.value()
  area_below = below * @acres.denominator.value()
  if area_above == area_below { return text == "1 acre" }
  any number: Text {
    text == number.bytes + " acres" and is_figure(number, area_above, area_below)
  }
}

// Whether the text is a number such as "40", "1/3", "53 1/3" or "13.25" that equals `above` over
// `below`.
spec fn is_figure(text: [u8], above: Int, below: Int) -> Bool {
  fraction.spells(text, above, below)
    or is_mixed(text, above, below)
    or is_decimal(text, above, below)
}

spec fn is_mixed(text: [u8], above: Int, below: Int) -> Bool {
  any whole: Nat, rest: Text {
    text == decimal(whole.value()) + [' '] + rest.bytes
      and fraction.spells(rest, above - whole.value() * below, below)
  }
}

spec fn is_decimal(text: [u8], above: Int, below: Int) -> Bool {
  any whole: Nat, places: Text {
    scale = power(10, places.size)
    text == decimal(whole.value()) + ['.'] + places.bytes
      and is_digits(places)
      and (whole.value() * scale + value_of_digits(places, 10)) * below == above * scale
  }
}

// Returns that much of the tract, as in "13.25 acres".
pub fn Tract.part(self, share: Fraction) -> Text {
  claim @is_part(result, share.numerator.value(), share.denominator.value())

  area = share.times(@acres)
  proof area.numerator.equals_by_value(area.denominator)
  if area.is_one() { "1 acre" } else { "{figure(area)} acres" }
}

// Writes "40" or "13.25", or else "53 1/3" where a decimal would never end.
fn figure(number: Fraction) -> Text {
  claim is_figure(result, number.numerator.value(), number.denominator.value())

  NatDivision { quotient: whole, remainder } = divide(number.numerator, number.denominator)
  if remainder.is_zero() { return "{number}" }

  rest = Fraction { numerator: remainder, denominator: number.denominator }
  if digits_after_point(rest) is some(places) { return "{whole}.{places}" }
  if whole.is_zero() { "{rest}" } else { "{whole} {rest}" }
}

// Returns none if the decimal never ends.
fn digits_after_point(rest: Fraction) -> Text? {
  proved require 0 < rest.numerator.value() < rest.denominator.value()
  claim if result is some(digits) {
    is_digits(digits)
      and value_of_digits(digits, 10) * rest.denominator.value()
        == rest.numerator.value() * power(10, digits.size)
  }

  places = decimal_places(rest.in_lowest_terms().denominator)
  scaled = divide(rest.numerator.mul(power_of_ten(places)), rest.denominator)
  if not scaled.remainder.is_zero() { return none }
  padded(scaled.quotient, places)
}

// Returns how many places a fraction in lowest terms needs, if its decimal ends. Each place takes
// a 2 and a 5 out of the denominator.
fn decimal_places(denominator: Nat) -> Size {
  var rest = denominator, places: Size = 0
  loop {
    common = rest.gcd(Nat.from_u64(10))
    if common == Nat.from_u64(1) { return places }
    rest = divide(rest, common).quotient
    places += 1
  }
}

fn padded(number: Nat, width: Size) -> Text {
  proved require width > 0 and number.value() < power(10, width)
  claim result.size == width and is_digits(result)
  claim value_of_digits(result, 10) == number.value()

  digits = number.decimal()
  proof fits_in(number.value(), width)
  proof reads_back_after_zeros(number.value(), width - digits.size)
  proof counts_digits(number.value())
  digits.pad_start(width, '0')
}

proof fn counts_digits(number: Int) {
  require number >= 0
  claim decimal(number).char_count() == decimal(number).size

  if number >= 10 { counts_digits(number / 10) }
}

proof fn fits_in(number: Int, width: Int) {
  require width > 0 and 0 <= number < power(10, width)
  claim decimal(number).size <= width

  if number >= 10 { fits_in(number / 10, width - 1) }
}

proof fn reads_back_after_zeros(number: Int, zeros: Int) {
  require number >= 0
  claim value_of_digits(repeated_byte('0', zeros) + decimal(number), 10) == number

  if number >= 10 { reads_back_after_zeros(number / 10, zeros) } else { zeros_are_zero(zeros) }
}

proof fn zeros_are_zero(zeros: Int) {
  claim value_of_digits(repeated_byte('0', zeros), 10) == 0

  if zeros > 0 { zeros_are_zero(zeros - 1) }
}

fn divide(number: Nat, divisor: Nat) -> NatDivision {
  number.div_rem(divisor) else panic("neither a denominator nor its divisor is zero")
}
