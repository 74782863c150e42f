// Applies a chart's transfers, and keeps a record of what each one did.
import big { Nat }
import time { Date }
import ./chart { Chart, Transfer }
import ./fraction { Fraction }
import ./ledger { Gift, Ledger, Share }
import ./mistake { Mistake }
import ./schedule { Act, Doubt }

// What came of an act. `amounts` has one for each of its transfers, and `total` is their sum.
// Those and `held`, the giver's share beforehand, are fractions of the whole.
pub data Step {
  act: Act,
  is_applied: Bool,
  held: Fraction,
  amounts: List<Fraction>,
  total: Fraction,
  leaves_nothing: Bool,
}

// A doubt's acts are positions in `steps`. `future` has the transfers that are dated after today.
pub data Title {
  chart: Chart,
  ledger: Ledger,
  steps: List<Step>,
  doubts: List<Doubt>,
  future: List<Transfer>,
}

spec fn times_in(steps: [Step], transfer: Transfer) -> Int {
  steps.sum(step => step.act.transfers.count_of(transfer))
}

pub fn examine(take drawn: Chart, today: Date) -> Title {
  claim if succeeds { identical(result.chart, old drawn) }

  // Each of the chart's transfers is in just one step, or else is put off as dated after today.
  claim if succeeds {
    every transfer: Transfer {
      drawn_times = result.chart.transfers.count_of(transfer)
      is_future = transfer.date.first > today
      times_in(result.steps, transfer) == (if is_future { 0 } else { drawn_times })
        and result.future.count_of(transfer) == (if is_future { drawn_times } else { 0 })
    }
  }

  // A step has all that left one mention on one date, and follows none that's dated later.
  claim if succeeds {
    every step in result.steps { step.act.is_one_event() }
  }

  claim if succeeds {
    every i in 0..result.steps.size {
      every j in i + 1..result.steps.size {
        result.steps[i].act.is_apart_from(result.steps[j].act)
          and not (result.steps[j].act.date.last < result.steps[i].act.date.first)
      }
    }
  }

  past = drawn.transfers.filter(transfer => transfer.date.first <= today)
  acts = schedule.acts_in_order(drawn, past)
  future = drawn.transfers.filter(transfer => transfer.date.first > today)
  doubts = schedule.find_doubts(drawn, acts)
  var book = open_ledger(drawn), steps = List<Step>()
  spec scheduled = acts
  for at, act in take acts {
    invariant steps.size == at and every i in 0..at { identical(steps[i].act, scheduled[i]) }

    steps.push(apply(edit book, act))
  }

  prove every transfer: Transfer {
    times_in(steps, transfer) == schedule.times_in(scheduled, transfer)
  }

  Title { chart: drawn, ledger: book, steps, doubts, future }
}

fn open_ledger(drawn: Chart) -> Ledger {
  var book = Ledger(drawn.people.size - 1)
  gifts = drawn.openings.map(opening => {
    Gift { to: opening.person, share: Share { fraction: opening.fraction, of: :whole } }
  })

  if not book.give(chart.nobody, gifts).is_applied {
    fail Mistake(drawn.openings[0].place, "the first owners hold more than the whole between them")
  }

  book
}

fn apply(edit book: Ledger, take act: Act) -> Step {
  claim identical(result.act, old act)

  held = book.holding(act.giver)
  gifts = act.transfers.map(transfer => Gift { to: transfer.link.recipient, share: transfer.share })
  outcome = book.give(act.giver, gifts)
  denominator = held.denominator.mul(outcome.measure.pieces)
  Step {
    is_applied: outcome.is_applied,
    amounts: outcome.measure.amounts.map(numerator => Fraction { numerator, denominator }),
    total: Fraction { numerator: ledger.add_up(outcome.measure.amounts), denominator },
    leaves_nothing: book.units[act.giver].is_zero(),
    held,
    act,
  }
}

pub fn Title.name(self, person: Size) -> Str { @chart.people[person].name }

// `units` is out of the ledger's whole.
pub data Holding { person: Size, units: Nat }

pub data Holdings { owned: List<Holding> = [], unexplained: List<Holding> = [] }

spec fn units_in(holdings: [Holding]) -> Int { holdings.sum(holding => holding.units.value()) }

spec fn Title.is_living(self, person: Int) -> Bool {
  @chart.people.get(person) is some(found) and found.standing is :living
}

pub fn Title.holdings(self) -> Holdings {
  // The present owners' shares and the unexplained remainder add up to exactly one.
  claim units_in(result.owned) + units_in(result.unexplained) == @ledger.whole.value()

  // Only the named and living are present owners, and none of them is lost in the remainder.
  claim every holding in result.owned { @is_living(holding.person) }
  claim every holding in result.unexplained { not @is_living(holding.person) }

  var holdings = Holdings {}
  for person, units in @ledger.units {
    invariant units_in(holdings.owned) + units_in(holdings.unexplained)
      == ledger.total(@ledger.units[..person])

    if units.is_zero() { continue }
    if @chart.people[person].standing is :living {
      holdings.owned.push(Holding { person, units })
    } else {
      holdings.unexplained.push(Holding { person, units })
    }
  }

  holdings
}
