// Who holds how much. The property is cut into equal units, and they're cut finer whenever a
// transfer needs part of one, so every holding is a whole number of them.
import big { Nat }
import ./fraction { Fraction }

// What a fraction is a fraction of: the giver's holding, or the whole property.
pub type Basis = holding | whole

pub data Share { fraction: Fraction, of: Basis } where not fraction.is_zero()

pub data Gift { to: Size, share: Share }

// Holders are numbered, and `units` has an item for each.
pub type Ledger { pub readonly whole: Nat, pub readonly units: List<Nat> }
  // The shares always total one.
  claim @whole.value() > 0 and total(@units) == @whole.value()

pub spec fn total(units: [Nat]) -> Int { units.sum(each => each.value()) }

// What some gifts come to, once each unit is cut into `pieces`.
pub data Measure { pieces: Nat, amounts: List<Nat> }

pub data Outcome { is_applied: Bool, measure: Measure }

// Whether `amount` is exactly the share, where the giver has `held` units out of `whole`.
spec fn is_exactly(amount: Int, share: Share, held: Int, whole: Int) -> Bool {
  base = match share.of {
    :holding => held
    :whole => whole
  }

  amount * share.fraction.denominator.value() == base * share.fraction.numerator.value()
}

spec fn measures(measure: Measure, gifts: [Gift], held: Int, whole: Int) -> Bool {
  pieces = measure.pieces.value()
  pieces > 0 and measure.amounts.size == gifts.size and every i in 0..gifts.size {
    is_exactly(measure.amounts[i].value(), gifts[i].share, held * pieces, whole * pieces)
  }
}

pub spec fn received(holder: Int, gifts: [Gift], amounts: [Nat], count: Int) -> Int {
  claim result >= 0
  claim result == 0 or any gift in gifts { gift.to == holder }

  if count <= 0 or count > gifts.size or count > amounts.size { return 0 }
  last = if gifts[count - 1].to == holder { amounts[count - 1].value() } else { 0 }
  received(holder, gifts, amounts, count - 1) + last
}

// Holder 0 starts with everything, and the others with nothing.
pub fn Ledger.new(others: Size) -> Ledger {
  claim result.units.size == others + 1
  claim result.units[0] == result.whole
  claim every holder in 1..result.units.size { result.units[holder].value() == 0 }

  var units: List<Nat> = [Nat.from_u64(1)]
  for count in 0..others {
    invariant units.size == count + 1 and total(units) == 1

    units.push(Nat.zero())
  }

  Ledger { whole: Nat.from_u64(1), units }
}

pub fn Ledger.fraction(self, take units: Nat) -> Fraction {
  Fraction { numerator: units, denominator: @whole }
}

pub fn Ledger.holding(self, holder: Size) -> Fraction { @fraction(@units[holder]) }

// Makes all of the gifts at once, or none of them.
pub fn Ledger.give(edit self, giver: Size, gifts: [Gift]) -> Outcome {
  require giver < @units.size

  // Each gift is measured exactly, against the whole or against what the giver had before any.
  claim measures(result.measure, gifts, (old @units)[giver].value(), (old @whole).value())

  // They're refused just when the giver has nothing, or less than they come to.
  claim result.is_applied
    == (not (old @units)[giver].is_zero()
      and total(result.measure.amounts)
        <= (old @units)[giver].value() * result.measure.pieces.value())
  claim if not result.is_applied { identical(self, old self) }

  // Otherwise the giver loses them, their recipients gain them, and nothing else changes.
  claim @units.size == (old @units).size
  claim if result.is_applied {
    pieces = result.measure.pieces.value()
    amounts = result.measure.amounts
    @whole.value() == (old @whole).value() * pieces and every holder in 0..@units.size {
      @units[holder].value()
        == (old @units)[holder].value() * pieces
          - (if holder == giver { total(amounts) } else { 0 })
          + received(holder, gifts, amounts, gifts.size)
    }
  }

  // Only the giver's share can shrink, and only a recipient's can grow.
  claim every holder in 0..@units.size {
    before = (old @units)[holder].value() * @whole.value()
    after = @units[holder].value() * (old @whole).value()
    (after >= before or holder == giver)
      and (after <= before or any gift in gifts { gift.to == holder })
  }

  measure = measure_gifts(gifts, @units[giver], @whole)
  kept = @units[giver].mul(measure.pieces).checked_sub(add_up(measure.amounts))
  if @units[giver].is_zero() { return Outcome { is_applied: false, measure } }
  left = kept else return Outcome { is_applied: false, measure }

  @whole = @whole.mul(measure.pieces)
  multiply_all(edit @units, measure.pieces)
  @units[giver] = left
  hand_out(edit @units, gifts, measure.amounts)
  Outcome { is_applied: true, measure }
}

// `kept` is what a giver reserves, once each unit is cut into `pieces`. `rest` is what that leaves
// of their holding, and is none if they reserve more than they hold.
pub data Split { pieces: Nat, kept: Nat, rest: Nat? }

// Gives all that the giver holds but for the share that they reserve, or else nothing.
pub fn Ledger.give_rest(edit self, giver: Size, recipient: Size, reserved: Share) -> Split {
  require giver < @units.size, recipient != giver

  // What's kept is measured exactly, and they're refused just when it's more than they hold.
  spec pieces = result.pieces.value()
  spec held = (old @units)[giver].value() * pieces
  claim pieces > 0
  claim is_exactly(result.kept.value(), reserved, held, (old @whole).value() * pieces)
  claim (result.rest is none) == (result.kept.value() > held)
  claim if result.rest is none { identical(self, old self) }

  // Otherwise the giver has just that, the recipient gains the rest, and nothing else changes.
  claim @units.size == (old @units).size
  claim if result.rest is some(rest) {
    rest.value() == held - result.kept.value()
      and @whole.value() == (old @whole).value() * pieces
      and every holder in 0..@units.size {
        @units[holder].value()
          == (old @units)[holder].value() * pieces
            - (if holder == giver { rest.value() } else { 0 })
            + (if holder == recipient { rest.value() } else { 0 })
      }
  }

  measure = measure_gifts([Gift { to: giver, share: reserved }], @units[giver], @whole)
  kept = measure.amounts[0]
  rest = @units[giver].mul(measure.pieces).checked_sub(kept)
  if rest is some(passing) {
    @whole = @whole.mul(measure.pieces)
    multiply_all(edit @units, measure.pieces)
    @units[giver] = kept
    @units[recipient] = @units[recipient].add(passing)
  }

  Split { pieces: measure.pieces, kept, rest }
}

fn measure_gifts(gifts: [Gift], held: Nat, whole: Nat) -> Measure {
  claim measures(result, gifts, held.value(), whole.value())

  var pieces = Nat.from_u64(1), amounts = List<Nat>()
  for at, gift in gifts {
    invariant pieces.value() > 0 and amounts.size == at
    invariant every i in 0..at {
      is_exactly(
        amounts[i].value(),
        gifts[i].share,
        held.value() * pieces.value(),
        whole.value() * pieces.value(),
      )
    }

    fraction = gift.share.fraction
    base = match gift.share.of {
      :holding => held
      :whole => whole
    }

    product = base.mul(pieces).mul(fraction.numerator)
    if product.div_rem(fraction.denominator) is some(division) and division.remainder.is_zero() {
      amounts.push(division.quotient)
    } else {
      spec cut = pieces.value()
      spec finer = fraction.denominator.value()
      prove every i in 0..at {
        is_exactly(
          amounts[i].value() * finer,
          gifts[i].share,
          held.value() * (cut * finer),
          whole.value() * (cut * finer),
        )
      } by {
        stays_exact(amounts[i].value(), gifts[i].share, held.value(), whole.value(), cut, finer)
      }

      pieces = pieces.mul(fraction.denominator)
      multiply_all(edit amounts, fraction.denominator)
      amounts.push(product)
    }
  }

  Measure { pieces, amounts }
}

// Cutting the units finer doesn't change what an amount means.
proof fn stays_exact(amount: Int, share: Share, held: Int, whole: Int, pieces: Int, finer: Int) {
  require is_exactly(amount, share, held * pieces, whole * pieces)
  claim is_exactly(amount * finer, share, held * (pieces * finer), whole * (pieces * finer))
}

fn hand_out(edit units: List<Nat>, gifts: [Gift], amounts: [Nat]) {
  require amounts.size == gifts.size
  claim units.size == (old units).size and total(units) == total(old units) + total(amounts)
  claim every holder in 0..units.size {
    units[holder].value()
      == (old units)[holder].value() + received(holder, gifts, amounts, gifts.size)
  }

  for at, gift in gifts { units[gift.to] = units[gift.to].add(amounts[at]) }
}

fn multiply_all(edit numbers: List<Nat>, factor: Nat) {
  claim numbers.size == (old numbers).size
  claim every i in 0..numbers.size {
    numbers[i].value() == (old numbers)[i].value() * factor.value()
  }

  claim total(numbers) == total(old numbers) * factor.value()

  // Most transfers need no finer units, and then they shouldn't cost a visit to every holder.
  if factor.to_u64() == 1 { return }
  for at in 0..numbers.size {
    invariant every i in 0..at {
      numbers[i].value() == (old numbers)[i].value() * factor.value()
    }

    invariant total(numbers[..at]) == total((old numbers)[..at]) * factor.value()

    numbers[at] = numbers[at].mul(factor)
  }
}

pub fn add_up(numbers: [Nat]) -> Nat {
  claim result.value() == total(numbers)

  var sum = Nat.zero()
  for number in numbers { sum = sum.add(number) }

  sum
}
