// Shows that what a person starts with and receives, less what they give, is what the ledger has
// for them. Each amount is counted in the units of the last ledger, which are the finest.
import ./chart { Opening }
import ./fraction { Fraction }
import ./ledger { Ledger }
import ./title { Step, Title }

pub spec fn started_with(openings: [Opening], person: Int, whole: Int) -> Int {
  openings.sum(opening => if opening.person == person {
    opening.fraction.units_of(whole)
  } else {
    0
  })
}

// What the person receives by one of the step's transfers, less what they give by it.
pub spec fn gain(step: Step, position: Int, person: Int, whole: Int) -> Int {
  transfer = step.act.transfers.get(position) else return 0
  amount = step.amounts.get(position) else return 0
  received = if transfer.link.recipient == person { amount.units_of(whole) } else { 0 }
  given = if transfer.link.giver == person { amount.units_of(whole) } else { 0 }
  received - given
}

// The person's gain by the first `count` of the step's transfers.
pub spec fn gain_in_step(step: Step, count: Int, person: Int, whole: Int) -> Int {
  if count <= 0 { return 0 }
  gain_in_step(step, count - 1, person, whole) + gain(step, count - 1, person, whole)
}

// The person's gain by those of the first `count` steps that were applied.
pub spec fn gain_in_steps(steps: [Step], count: Int, person: Int, whole: Int) -> Int {
  if count <= 0 or count > steps.size { return 0 }
  step = steps[count - 1]
  gain_in_steps(steps, count - 1, person, whole)
    + if step.is_applied { gain_in_step(step, step.act.transfers.size, person, whole) } else { 0 }
}

pub spec fn is_counted_exactly(step: Step, whole: Int) -> Bool {
  step.amounts.size == step.act.transfers.size
    and every amount in step.amounts { amount.splits_no_unit(whole) }
}

pub proof fn balances(title: Title, person: Int) {
  require 1 <= person < title.ledger.units.size

  spec whole = title.ledger.whole.value()
  claim started_with(title.chart.openings, person, whole)
      + gain_in_steps(title.steps, title.steps.size, person, whole)
    == title.ledger.units[person].value()
  claim every opening in title.chart.openings {
    opening.person != person or opening.fraction.splits_no_unit(whole)
  }

  claim every step in title.steps { not step.is_applied or is_counted_exactly(step, whole) }

  steps_balance(title, title.steps.size, person, 1)
}

// The ledger after `count` steps has each unit cut into `scale` to make the last ledger's.
proof fn steps_balance(title: Title, count: Int, person: Int, scale: Int) {
  spec whole = title.ledger.whole.value()

  require 0 <= count <= title.steps.size, 1 <= person < title.history[count].units.size
  require scale > 0, whole == title.history[count].whole.value() * scale

  claim started_with(title.chart.openings, person, whole)
      + gain_in_steps(title.steps, count, person, whole)
    == title.history[count].units[person].value() * scale
  claim every opening in title.chart.openings {
    opening.person != person or opening.fraction.splits_no_unit(whole)
  }

  claim every at in 0..count {
    not title.steps[at].is_applied or is_counted_exactly(title.steps[at], whole)
  }

  if count == 0 {
    book = title.history[0]
    units = book.units[person].value()
    prove every opening in title.chart.openings {
      if opening.person == person {
        opening.fraction.splits_no_unit(whole) and opening.fraction.units_of(whole) == units * scale
      }
    } by {
      scales(opening.fraction, units, book.whole.value(), scale)
    }

    starts_once(title.chart.openings, person, whole, units * scale)
  } else if title.steps[count - 1].is_applied {
    step = title.steps[count - 1]
    before = title.history[count - 1]
    after = title.history[count]
    pieces = after.whole.value() / before.whole.value()
    step_balances(step, before, after, person, pieces, scale)
    steps_balance(title, count - 1, person, pieces * scale)
  } else {
    steps_balance(title, count - 1, person, scale)
  }
}

// A fraction that comes to whole units still does when they're cut finer.
proof fn scales(amount: Fraction, units: Int, whole: Int, scale: Int) {
  require scale > 0, whole > 0, units >= 0
  require units * amount.denominator.value() == amount.numerator.value() * whole
  claim amount.units_of(whole * scale) == units * scale and amount.splits_no_unit(whole * scale)
}

// Nobody is a first owner twice, so only one opening counts.
proof fn starts_once(openings: [Opening], person: Int, whole: Int, units: Int) {
  require every i in 0..openings.size {
    every j in i + 1..openings.size { openings[i].person != openings[j].person }
  }

  require every opening in openings {
    opening.person != person or opening.fraction.units_of(whole) == units
  }

  claim started_with(openings, person, whole)
    == if any opening in openings { opening.person == person } { units } else { 0 }
}

// An applied step, which cuts each unit into `pieces`, changes a share by just its transfers.
proof fn step_balances(
  step: Step,
  before: Ledger,
  after: Ledger,
  person: Int,
  pieces: Int,
  scale: Int,
) {
  require step.is_recorded(before, after), step.is_applied, step.act.has_one_source()
  require 0 <= person < after.units.size
  require scale > 0, after.whole.value() == before.whole.value() * pieces

  spec whole = after.whole.value() * scale
  claim is_counted_exactly(step, whole)
  claim before.units[person].value() * (pieces * scale)
      + gain_in_step(step, step.act.transfers.size, person, whole)
    == after.units[person].value() * scale

  prove every amount in step.amounts {
    amount.splits_no_unit(whole) and amount.units_of(whole) == amount.numerator.value() * scale
  } by {
    scales(amount, amount.numerator.value(), after.whole.value(), scale)
  }

  transfers_balance(step, step.amounts.size, person, whole, scale)
  lost = if person == step.act.giver { step.total.numerator.value() } else { 0 }
  kept = after.units[person].value() - step.given_to(person, step.amounts.size) + lost
  prove kept * before.whole.value() == before.units[person].value() * after.whole.value()
  prove kept == before.units[person].value() * pieces
}

proof fn transfers_balance(step: Step, count: Int, person: Int, whole: Int, scale: Int) {
  require step.act.has_one_source(), step.amounts.size == step.act.transfers.size
  require 0 <= count <= step.amounts.size
  require every amount in step.amounts {
    amount.units_of(whole) == amount.numerator.value() * scale
  }

  spec given = step.amounts[..count].sum(amount => amount.numerator.value())
  claim gain_in_step(step, count, person, whole)
    == (step.given_to(person, count) - if person == step.act.giver { given } else { 0 }) * scale

  if count > 0 { transfers_balance(step, count - 1, person, whole, scale) }
}
