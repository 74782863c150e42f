fn gift(to: Size, numerator: u64, denominator: u64, of: Basis) -> Gift {
  Gift { to, share: Share { fraction: Fraction(numerator, denominator), of } }
}

fn Ledger.shares(self) -> Text { @units.map(units => "{@fraction(units)}").join(" ") }

// Holders 0 and 1 have a half each, and 2 and 3 have nothing.
fn halves() -> Ledger {
  var ledger = Ledger(3)
  _ = ledger.give(0, [gift(1, 1, 2, :whole)])
  ledger
}

fn after(giver: Size, gifts: [Gift]) -> (Bool, Text) {
  var ledger = halves()
  is_applied = ledger.give(giver, gifts).is_applied
  (is_applied, ledger.shares())
}

test "a fraction of a holding isn't a fraction of the whole" {
  expect after(1, [gift(2, 1, 4, :holding)]) == (true, "1/2 3/8 1/8 0")
  expect after(1, [gift(2, 1, 4, :whole)]) == (true, "1/2 1/4 1/4 0")
}

test "gifts that are made at once are measured against the same holding" {
  expect after(1, [gift(2, 1, 3, :holding), gift(3, 2, 3, :holding)]) == (true, "1/2 0 1/6 1/3")
  expect after(1, [gift(2, 1, 7, :whole), gift(2, 1, 5, :holding)]) == (true, "1/2 9/35 17/70 0")
}

test "a giver can give all that they hold, and no more" {
  expect after(1, [gift(2, 1, 2, :whole)]) == (true, "1/2 0 1/2 0")
  expect after(1, [gift(2, 501, 1000, :whole)]) == (false, "1/2 1/2 0 0")
  expect after(1, [gift(2, 3, 2, :holding)]) == (false, "1/2 1/2 0 0")
  expect after(1, [gift(2, 1, 3, :whole), gift(3, 1, 3, :whole)]) == (false, "1/2 1/2 0 0")
}

test "a fraction of nothing is refused" {
  expect after(2, [gift(3, 1, 2, :holding)]) == (false, "1/2 1/2 0 0")
}

test "a giver may be among the recipients" {
  expect after(1, [gift(1, 1, 2, :holding), gift(2, 1, 2, :holding)]) == (true, "1/2 1/4 1/4 0")
}

test "shares stay exact past the size of an Int" {
  var ledger = Ledger(1)
  for _ in 0..50 { _ = ledger.give(0, [gift(1, 2, 3, :holding)]) }
  expect "{ledger.holding(0)}" == "1/717897987691852588770249"
}

fn after_reserving(numerator: u64, denominator: u64, of: Basis) -> (Bool, Text) {
  var ledger = halves()
  split = ledger.give_rest(1, 2, Share { fraction: Fraction(numerator, denominator), of })
  (split.rest is not none, ledger.shares())
}

test after_reserving {
  1, 3, :holding    => (true, "1/2 1/6 1/3 0")
  1, 3, :whole      => (true, "1/2 1/3 1/6 0")
  1, 2, :whole      => (true, "1/2 1/2 0 0")
  501, 1000, :whole => (false, "1/2 1/2 0 0")
  3, 2, :holding    => (false, "1/2 1/2 0 0")
}
