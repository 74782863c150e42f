fn whole_tract(size: Str) -> Text? { Tract.parse(size).map(tract => tract.part(Fraction(1, 1))) }

test whole_tract {
  "160"    => "160 acres"
  "39.50"  => "39.5 acres"
  "0.5"    => "0.5 acres"
  "1200"   => "1200 acres"
  "100.00" => "100 acres"
  "007.05" => "7.05 acres"
  "1"      => "1 acre"
  "1.000"  => "1 acre"
  "0"      => none
  "00.00"  => none
  "1,200"  => none
  "1_200"  => none
  "forty"  => none
  ".5"     => none
  "5."     => none
  "."      => none
  "1.2.3"  => none
  "-5"     => none
  "+5"     => none
  "1.-5"   => none
  "1e3"    => none
  "1/2"    => none
  " 40"    => none
  "40 "    => none
  "٤٠"     => none
  ""       => none
}

fn part_of(size: Str, above: u64, below: u64) -> Text {
  (Tract.parse(size) else panic("not a size")).part(Fraction(above, below))
}

test part_of {
  "160", 1, 4  => "40 acres"
  "53", 1, 4   => "13.25 acres"
  "2", 2, 4    => "1 acre"
  "0.3", 1, 3  => "0.1 acres"
  "1", 1, 1024 => "0.0009765625 acres"
  "1", 1, 625  => "0.0016 acres"
  "160", 1, 3  => "53 1/3 acres"
  "160", 4, 6  => "106 2/3 acres"
  "39.5", 1, 3 => "13 1/6 acres"
  "1", 1, 3    => "1/3 acres"
}

test "acres keep every digit" {
  expect part_of("100000000000000000000000.000000000000000000000002", 1, 2)
    == "50000000000000000000000.000000000000000000000001 acres"
  expect part_of("1.000000000000000000000001", 1, 1) == "1.000000000000000000000001 acres"
}

// Works the figure out by long division. No decimal here that ends has more than 20 places.
fn by_hand(above: Int, below: Int) -> Text {
  if above == below { return "1 acre" }
  whole = above / below
  part = above % below
  if part == 0 { return "{whole} acres" }

  var digits = "", left = part
  for _ in 0..20 {
    digits.add("{left * 10 / below}")
    left = left * 10 % below
    if left == 0 { return "{whole}.{digits} acres" }
  }

  rest = "{part / part.gcd(below)}/{below / part.gcd(below)}"
  if whole == 0 { "{rest} acres" } else { "{whole} {rest} acres" }
}

test "a share's acres are what long division gives" (hundredths: u16, above: u8) {
  size = Int(hundredths) + 1
  written = "{size / 100}.{(size % 100).zero_pad(2)}"
  for below in 1..=128 {
    expect part_of(written, above, u64(below)) == by_hand(size * above, 100 * below)
  }
}
