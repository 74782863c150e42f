// The size of the property, and a share of it in acres. Nothing is rounded.
import big { Nat, NatDivision }
import ./fraction { Fraction }

pub data Tract { acres: Fraction } where not acres.is_zero()

pub Tract is Shown, FromText {
  misfit = "must be a number above zero, such as 160 or 39.5"

  fn text(self) -> Text { figure(@acres) }

  fn read(text: Str) -> Tract? { Tract.parse(text) }
}

// Reads "160" or "39.50".
pub fn Tract.parse(text: Str) -> Tract? {
  (whole, after_point) = text.cut('.')
  if whole.is_empty() or after_point == "" { return none }
  decimals = after_point else ""
  numerator = try fraction.parse_digits("{whole}{decimals}")
  if numerator.is_zero() { return none }
  Tract { acres: Fraction { numerator, denominator: power_of_ten(decimals.size) } }
}

// Returns that much of the tract, as in "13.25 acres".
pub fn Tract.part(self, share: Fraction) -> Text {
  area = share.times(@acres)
  if area.is_one() { "1 acre" } else { "{figure(area)} acres" }
}

// Writes "40" or "13.25", or else "53 1/3" where a decimal would never end.
fn figure(number: Fraction) -> Text {
  lowest = number.in_lowest_terms()
  below = lowest.denominator
  NatDivision { quotient: whole, remainder } = divide(lowest.numerator, below)
  if remainder.is_zero() { return "{whole}" }

  places = decimal_places(below)
  decimals = divide(remainder.mul(power_of_ten(places)), below)
  if decimals.remainder.is_zero() {
    return "{whole}.{decimals.quotient.decimal().pad_start(places, '0')}"
  }

  rest = Fraction { numerator: remainder, denominator: below }
  if whole.is_zero() { "{rest}" } else { "{whole} {rest}" }
}

// Returns how many places a fraction in lowest terms needs, if its decimal ends. Each place takes
// a 2 and a 5 out of the denominator.
fn decimal_places(denominator: Nat) -> Size {
  var rest = denominator, places: Size = 0
  loop {
    common = rest.gcd(Nat.from_u64(10))
    if common == Nat.from_u64(1) { return places }
    rest = divide(rest, common).quotient
    places += 1
  }
}

fn divide(number: Nat, divisor: Nat) -> NatDivision {
  number.div_rem(divisor) else panic("neither a denominator nor its divisor is zero")
}

fn power_of_ten(exponent: Size) -> Nat { Nat.from_u64(10).pow(exponent) }
