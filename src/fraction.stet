// Exact fractions of any size. A few generations of thirds and sevenths outgrow an Int.
import big { Nat }

pub data Fraction { numerator: Nat, denominator: Nat } where not denominator.is_zero()

pub fn Fraction.new(numerator: u64, denominator: u64) -> Fraction {
  require denominator > 0

  Fraction { numerator: Nat.from_u64(numerator), denominator: Nat.from_u64(denominator) }
}

pub fn Fraction.is_zero(self) -> Bool { @numerator.is_zero() }

pub fn Fraction.is_one(self) -> Bool { @numerator == @denominator }

pub spec fn Fraction.has_value_of(self, other: Fraction) -> Bool {
  @numerator.value() * other.denominator.value() == other.numerator.value() * @denominator.value()
}

pub spec fn Fraction.is_at_most(self, other: Fraction) -> Bool {
  @numerator.value() * other.denominator.value() <= other.numerator.value() * @denominator.value()
}

pub spec fn Fraction.is_product_of(self, a: Fraction, b: Fraction) -> Bool {
  @numerator.value() * a.denominator.value() * b.denominator.value()
    == a.numerator.value() * b.numerator.value() * @denominator.value()
}

// How many units the fraction comes to, of a property that's cut into `whole` of them.
pub spec fn Fraction.units_of(self, whole: Int) -> Int {
  @numerator.value() * whole / @denominator.value()
}

// Whether `units_of` is exact, with nothing rounded off.
pub spec fn Fraction.splits_no_unit(self, whole: Int) -> Bool {
  @units_of(whole) * @denominator.value() == @numerator.value() * whole
}

pub fn Fraction.times(self, other: Fraction) -> Fraction {
  claim result.is_product_of(self, other)

  Fraction {
    numerator: @numerator.mul(other.numerator),
    denominator: @denominator.mul(other.denominator),
  }
}

pub fn Fraction.in_lowest_terms(self) -> Fraction {
  claim result.has_value_of(self)

  divisor = @numerator.gcd(@denominator)
  Fraction {
    numerator: divide_exactly(@numerator, divisor),
    denominator: divide_exactly(@denominator, divisor),
  }
}

fn divide_exactly(number: Nat, divisor: Nat) -> Nat {
  claim result.value() * divisor.value() == number.value()

  division = number.div_rem(divisor) else panic("a denominator's divisor is never zero")
  if not division.remainder.is_zero() { panic("a common divisor leaves no remainder") }
  division.quotient
}

// Whether the text is a fraction such as "3/8", or a whole number, that equals `above` over
// `below`.
pub spec fn spells(text: [u8], above: Int, below: Int) -> Bool {
  any same: Fraction {
    text == same.spelling() and same.numerator.value() * below == above * same.denominator.value()
  }
}

spec fn Fraction.spelling(self) -> [u8] {
  above = decimal(@numerator.value())
  if @denominator.value() == 1 { above } else { above + ['/'] + decimal(@denominator.value()) }
}

Fraction is Shown {
  fn text(self) -> Text {
    claim spells(result, @numerator.value(), @denominator.value())

    lowest = @in_lowest_terms()
    if lowest.denominator == Nat.from_u64(1) { return "{lowest.numerator}" }
    "{lowest.numerator}/{lowest.denominator}"
  }
}

// Reads "3/8" or "37.5%".
pub fn Fraction.parse(text: Str) -> Fraction? {
  if text.strip_suffix("%") is some(percentage) { return parse_percentage(percentage) }
  (above, below) = text.cut('/')
  numerator = try parse_digits(above)
  denominator = try parse_digits(try below)
  if denominator.is_zero() { return none }
  Fraction { numerator, denominator }
}

fn parse_percentage(text: Str) -> Fraction? { (try parse_decimal(text)).times(Fraction(1, 100)) }

// Reads "160" or "37.5". The point needs a digit on only one side, so ".5" and "5." are read too.
pub fn parse_decimal(text: Str) -> Fraction? {
  (whole, after_point) = text.cut('.')
  decimals = after_point else ""
  Fraction {
    numerator: try parse_digits("{whole}{decimals}"),
    denominator: power_of_ten(decimals.size),
  }
}

fn parse_digits(text: Str) -> Nat? { Nat.parse_decimal(text, max_digits: text.size) }

pub fn power_of_ten(exponent: Size) -> Nat { Nat.from_u64(10).pow(exponent) }
