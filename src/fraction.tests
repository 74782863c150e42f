fn read_back(text: Str) -> Text? { Fraction.parse(text).map(fraction => "{fraction}") }

test read_back {
  "3/8"   => "3/8"
  "6/16"  => "3/8"
  "4/4"   => "1"
  "0/7"   => "0"
  "3/2"   => "3/2"
  "25%"   => "1/4"
  "37.5%" => "3/8"
  "33.3%" => "333/1000"
  ".5%"   => "1/200"
  "5.%"   => "1/20"
  "1/0"   => none
  "-1/2"  => none
  "1/2/3" => none
  "1921"  => none
  "%"     => none
  ""      => none
}

test "a fraction keeps every digit" {
  expect read_back("2/200000000000000000000000000000002") == "1/100000000000000000000000000000001"
}

test "a fraction prints in lowest terms" (numerator: u16, below: u16) {
  denominator = Int(below) + 1
  divisor = Int(numerator).gcd(denominator)
  above = Int(numerator) / divisor
  expected = if denominator == divisor { "{above}" } else { "{above}/{denominator / divisor}" }
  expect "{Fraction(numerator, u64(denominator))}" == expected
}
