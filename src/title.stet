// Who holds one estate, with a record of what each transfer did to it.
import big { Nat }
import ./chart { Chart, Transfer }
import ./estate { Estate }
import ./fraction { Fraction }
import ./ledger { Gift, Ledger, Share }
import ./mistake { Mistake }
import ./schedule { Act }

// What came of an act in one estate. It has only the transfers that were tried there, which may be
// none. `amounts` has one for each of them, and `total` is their sum. `kept` is what the giver
// reserves, unless they give more than they hold anyway, and once it's applied `amounts` has only
// what passed. Those and `held`, the giver's share beforehand, are fractions of the whole.
pub data Step {
  act: Act,
  is_applied: Bool,
  held: Fraction,
  amounts: List<Fraction>,
  total: Fraction,
  kept: Fraction? = none,
  leaves_nothing: Bool,
}

pub fn Step.is_refused(self) -> Bool { not @is_applied and not @act.transfers.is_empty() }

// The numerator of what the first `count` of the step's transfers give to a person.
pub spec fn Step.given_to(self, person: Int, count: Int) -> Int {
  if count <= 0 or count > @act.transfers.size or count > @amounts.size { return 0 }
  is_theirs = @act.transfers[count - 1].link.recipient == person
  @given_to(person, count - 1) + (if is_theirs { @amounts[count - 1].numerator.value() } else { 0 })
}

// Whether the amount is just what the share says, of the giver's holding or of the whole.
spec fn Step.measures(self, amount: Fraction, share: Share) -> Bool {
  match share.of {
    :holding => amount.is_product_of(share.fraction, @held)
    :whole => amount.has_value_of(share.fraction)
  }
}

spec fn reserved_by(transfer: Transfer, which: Estate?) -> Share? {
  reservation = transfer.reservation else return none
  if reservation.estate is none or reservation.estate == which { reservation.share } else { none }
}

// Whether each amount is its transfer's share, and they're refused just when the giver holds
// nothing, or less than they come to. No reservation is ever passed over in applying them.
spec fn Step.is_judged_by_shares(self, which: Estate?) -> Bool {
  @amounts.size == @act.transfers.size
    and (every at, amount in @amounts { @measures(amount, @act.transfers[at].share) })
    and @is_applied == (@held.numerator.value() > 0 and @total.is_at_most(@held))
    and every transfer in @act.transfers { not @is_applied or reserved_by(transfer, which) is none }
}

// Whether one transfer gives just what's held, `kept` is what it reserves, and it's refused just
// when that's more.
spec fn Step.is_judged_by_reservation(self, kept: Fraction, which: Estate?) -> Bool {
  @act.transfers.size == 1
    and @held.numerator.value() > 0
    and @measures(@held, @act.transfers[0].share)
    and reserved_by(@act.transfers[0], which) is some(share)
    and @measures(kept, share)
    and @is_applied == kept.is_at_most(@held)
}

// Whether the step is a true record of how the ledger `before` became `after`.
pub spec fn Step.is_recorded(self, before: Ledger, after: Ledger) -> Bool {
  giver = @act.giver
  giver < before.units.size
    and after.units.size == before.units.size
    and @held.numerator == before.units[giver]
    and @held.denominator == before.whole
    and @amounts.size == @act.transfers.size
    and @total.numerator.value() == @amounts.sum(amount => amount.numerator.value())
    and (every amount in @amounts { amount.denominator == @total.denominator })
    and @leaves_nothing == (after.units[giver].value() == 0)
    and if @is_applied { @moves(before, after) } else { identical(after, before) }
}

// Whether that's also what the step's transfers say to do in the estate. An applied reservation
// leaves its giver exactly what's kept.
spec fn Step.leads(self, before: Ledger, after: Ledger, which: Estate?) -> Bool {
  @is_recorded(before, after) and match @kept {
    none => @is_judged_by_shares(which)
    some(kept) => {
      @is_judged_by_reservation(kept, which)
        and (not @is_applied
          or (kept.numerator == after.units[@act.giver] and kept.denominator == after.whole))
    }
  }
}

// Whether each person gains what's given to them, and only the giver loses, by the total.
spec fn Step.moves(self, before: Ledger, after: Ledger) -> Bool {
  after.units.size == before.units.size
    and after.whole.value() == @total.denominator.value()
    and after.whole.value() % before.whole.value() == 0
    and every person in 0..after.units.size {
      lost = if person == @act.giver { @total.numerator.value() } else { 0 }
      kept = after.units[person].value() - @given_to(person, @amounts.size) + lost
      kept * before.whole.value() == before.units[person].value() * after.whole.value()
    }
}

// `history` has the ledger before each step, and then after the last.
pub type Title {
  pub readonly chart: Frozen<Chart>,
  pub readonly estate: Estate?,
  pub readonly ledger: Ledger,
  pub readonly steps: List<Step>,
  pub readonly history: ProofOnly<List<Ledger>>,
}
  // A step's transfers are all its giver's, from one mention on one date.
  claim every step in @steps { step.act.has_one_source() }

  // A share that names one estate never moves the other.
  claim every step in @steps {
    every transfer in step.act.transfers { transfer.estate is none or transfer.estate == @estate }
  }

  // The ledger is what the steps leave, one after another, and nothing else has changed it.
  claim is_history(@history, @steps, @ledger, @estate)

  // It began with what the first owners are shown to hold.
  claim is_opened(@history[0], @chart.value) and @chart.has_distinct_openings()

spec fn is_opened(book: Ledger, drawn: Chart) -> Bool {
  book.units.size == drawn.people.size and every person in 1..book.units.size {
    units = book.units[person].value()
    (units == 0 or any opening in drawn.openings { opening.person == person })
      and every opening in drawn.openings {
        fraction = opening.fraction
        if opening.person == person {
          units * fraction.denominator.value() == fraction.numerator.value() * book.whole.value()
        }
      }
  }
}

spec fn is_history(history: [Ledger], steps: [Step], last: Ledger, which: Estate?) -> Bool {
  history.size == steps.size + 1
    and identical(history[steps.size], last)
    and every at, step in steps { step.leads(history[at], history[at + 1], which) }
}

pub fn Title.new(take drawn: Frozen<Chart>, which: Estate?) -> Title {
  proved require drawn.has_distinct_openings()
  claim if succeeds {
    identical(result.chart, old drawn) and result.estate == which and result.steps.is_empty()
  }

  book = open_ledger(drawn.value)
  Title { chart: drawn, estate: which, history: proof_only([book]), ledger: book, steps: [] }
}

pub fn Title.is_held_by(self, person: Size) -> Bool { not @ledger.units[person].is_zero() }

// A line is tried in the estate that its share names, or else in both. But where its giver holds
// only the other, it's tried only if its share is of the whole, or its reservation names this one.
spec fn is_tried(transfer: Transfer, which: Estate?, holds_only_other: Bool) -> Bool {
  if transfer.estate is some(named) { return which == named }
  not holds_only_other or transfer.share.of is :whole or transfer.reservation?.estate == which
}

// Whether the step is of that act, with just those of its transfers that are tried in the estate.
pub spec fn Step.is_of(self, act: Act, which: Estate?, holds_other: Bool) -> Bool {
  holds_only_other = holds_other and @held.numerator.value() == 0
  not @act.is_apart_from(act) and every transfer: Transfer {
    @act.transfers.count_of(transfer)
      == if is_tried(transfer, which, holds_only_other) {
        act.transfers.count_of(transfer)
      } else {
        0
      }
  }
}

// `holds_other` says whether the giver held any of the other estate before the act.
pub fn Title.add_step(edit self, act: Act, holds_other: Bool) {
  proved require act.is_one_event()
  claim identical(@chart, old @chart) and @estate == old @estate
  claim @steps.size == (old @steps).size + 1 and (old @steps).is_prefix_of(@steps)
  claim @steps[@steps.size - 1].is_of(act, @estate, holds_other)
  claim (old self).is_held_by(act.giver) == (@steps[@steps.size - 1].held.numerator.value() > 0)

  holds_only_other = holds_other and not @is_held_by(act.giver)
  transfers = act.transfers.filter(transfer => {
    estate.covers(transfer.estate, @estate)
      and not (holds_only_other and transfer.can_pass_over(@estate))
  })

  @steps.push(apply(edit @ledger, Act { ..act, transfers }, @estate))
  @history = proof_only(@history + [@ledger])
}

fn open_ledger(drawn: Chart) -> Ledger {
  proved require drawn.has_distinct_openings()
  claim if succeeds { is_opened(result, drawn) }

  var book = Ledger(drawn.people.size - 1)
  gifts = drawn.openings.map(opening => {
    Gift { to: opening.person, share: Share { fraction: opening.fraction, of: :whole } }
  })

  outcome = book.give(chart.nobody, gifts)
  if not outcome.is_applied {
    fail Mistake(drawn.openings[0].place, "the first owners hold more than the whole between them")
  }

  prove every at, gift in gifts {
    ledger.received(gift.to, gifts, outcome.measure.amounts, gifts.size)
      == outcome.measure.amounts[at].value()
  } by {
    receives_one_gift(gifts, outcome.measure.amounts, at, gifts.size)
  }

  prove every at, opening in drawn.openings {
    outcome.measure.amounts[at].value() * opening.fraction.denominator.value()
      == opening.fraction.numerator.value() * book.whole.value()
  }

  book
}

proof fn receives_one_gift(gifts: [Gift], amounts: [Nat], at: Int, count: Int) {
  require amounts.size == gifts.size, 0 <= at < gifts.size, 0 <= count <= gifts.size
  require every other, gift in gifts { other == at or gift.to != gifts[at].to }
  claim ledger.received(gifts[at].to, gifts, amounts, count)
    == if at < count { amounts[at].value() } else { 0 }
}

// Only a line that gives everything has a reservation. So beside any other line it gives too much,
// and that's judged before anything is reserved.
fn apply(edit book: Ledger, take act: Act, which: Estate?) -> Step {
  proved require act.has_one_source()
  claim identical(result.act, old act)
  claim result.leads(old book, book, which)

  held = book.holding(act.giver)
  if act.transfers is [transfer]
      and transfer.reserved_in(which) is some(reserved)
      and (if transfer.share.of is :whole { held.is_one() } else { not held.is_zero() }) {
    return apply_reservation(edit book, act, reserved)
  }

  step = apply_shares(edit book, act)
  prove every at, transfer in step.act.transfers {
    if step.is_applied and transfer.share.fraction.is_one() {
      step.act.transfers.size == 1 and (transfer.share.of is :holding or held.is_one())
    }
  } by {
    leaves_no_room(step, at)
  }

  step
}

// A transfer of everything fits in a holding only if it's alone, and is of no more than that.
proof fn leaves_no_room(step: Step, at: Int) {
  require 0 <= at < step.amounts.size, step.amounts.size == step.act.transfers.size
  require every i, amount in step.amounts {
    step.measures(amount, step.act.transfers[i].share)
      and amount.denominator == step.total.denominator
  }

  require step.total.numerator.value() == step.amounts.sum(amount => amount.numerator.value())
  require step.act.transfers[at].share.fraction.is_one()
  require 0 < step.held.numerator.value() <= step.held.denominator.value()
  require step.total.is_at_most(step.held)
  claim step.amounts.size == 1
    and (step.act.transfers[at].share.of is :holding or step.held.is_one())

  spec given = step.amounts[at]
  prove step.held.is_at_most(given)
  prove given.numerator.value() >= step.total.numerator.value()
  prove every amount in step.amounts { amount.numerator.value() > 0 }
  if step.act.transfers[at].share.of is :whole {
    prove given.numerator.value() == given.denominator.value()
    step.held.numerator.equals_by_value(step.held.denominator)
  }
}

fn apply_reservation(edit book: Ledger, take act: Act, reserved: Share) -> Step {
  proved require act.transfers.size == 1
  claim identical(result.act, old act) and result.is_recorded(old book, book)
  claim result.kept is some(kept)
    and result.measures(kept, reserved)
    and result.is_applied == kept.is_at_most(result.held)
    and (not result.is_applied
      or (kept.numerator == book.units[result.act.giver] and kept.denominator == book.whole))

  held = book.holding(act.giver)
  split = book.give_rest(act.giver, act.transfers[0].link.recipient, reserved)
  denominator = held.denominator.mul(split.pieces)
  total = if split.rest is some(numerator) { Fraction { numerator, denominator } } else { held }
  Step {
    is_applied: split.rest is not none,
    amounts: [total],
    total,
    kept: Fraction { numerator: split.kept, denominator },
    leaves_nothing: book.units[act.giver].is_zero(),
    held,
    act,
  }
}

fn apply_shares(edit book: Ledger, take act: Act) -> Step {
  claim identical(result.act, old act) and result.is_recorded(old book, book)
  claim result.kept is none
  claim every at, amount in result.amounts {
    result.measures(amount, result.act.transfers[at].share)
  }

  claim result.is_applied
    == (result.held.numerator.value() > 0 and result.total.is_at_most(result.held))

  held = book.holding(act.giver)
  gifts = act.transfers.map(transfer => Gift { to: transfer.link.recipient, share: transfer.share })
  outcome = book.give(act.giver, gifts)
  denominator = held.denominator.mul(outcome.measure.pieces)
  step = Step {
    is_applied: outcome.is_applied,
    amounts: outcome.measure.amounts.map(numerator => Fraction { numerator, denominator }),
    total: Fraction { numerator: ledger.add_up(outcome.measure.amounts), denominator },
    leaves_nothing: book.units[act.giver].is_zero(),
    held,
    act,
  }

  prove every person in 0..book.units.size {
    step.given_to(person, gifts.size)
      == ledger.received(person, gifts, outcome.measure.amounts, gifts.size)
  }

  step
}

pub fn Title.name(self, person: Size) -> Str { @chart.people[person].name }

// `units` is out of the ledger's whole.
pub data Holding { person: Size, units: Nat }

pub data Holdings { owned: List<Holding> = [], unexplained: List<Holding> = [] }

pub spec fn units_in(holdings: [Holding]) -> Int { holdings.sum(holding => holding.units.value()) }

pub spec fn Title.is_living(self, person: Int) -> Bool {
  @chart.people.get(person) is some(holder) and holder.standing is :living
}

pub spec fn Title.is_owner(self, person: Int) -> Bool {
  @is_living(person) and @ledger.units.get(person) is some(units) and units.value() > 0
}

spec fn Title.units_owned_by(self, person: Int) -> Int {
  if @is_owner(person) { @ledger.units[person].value() } else { 0 }
}

pub spec fn Title.owned_units(self) -> Int {
  range_list(0, @ledger.units.size).sum(person => @units_owned_by(person))
}

pub spec fn Title.is_from_ledger(self, holdings: [Holding]) -> Bool {
  every at, holding in holdings {
    @ledger.units.get(holding.person) == holding.units
      and holding.units.value() > 0
      and every other in 0..at { holdings[other].person < holding.person }
  }
}

pub spec fn Holdings.has(self, person: Int) -> Bool {
  (any holding in @owned { holding.person == person })
    or (any holding in @unexplained { holding.person == person })
}

pub fn Title.holdings(self) -> Holdings {
  // The present owners' shares and the unexplained remainder add up to exactly one.
  claim units_in(result.owned) + units_in(result.unexplained) == @ledger.whole.value()

  // Only the named and living are present owners, and none of them is lost in the remainder.
  claim every holding in result.owned { @is_living(holding.person) }
  claim every holding in result.unexplained { not @is_living(holding.person) }

  // Everyone who holds anything is there once, with just what the ledger has for them.
  claim @is_from_ledger(result.owned) and @is_from_ledger(result.unexplained)
  claim every person, units in @ledger.units { units.is_zero() or result.has(person) }
  claim units_in(result.owned) == @owned_units()
  claim result.owned.size == range_list(0, @ledger.units.size).count(person => @is_owner(person))

  var holdings = Holdings {}
  for person, units in @ledger.units {
    invariant units_in(holdings.owned) + units_in(holdings.unexplained)
      == ledger.total(@ledger.units[..person])
    invariant @is_from_ledger(holdings.owned) and @is_from_ledger(holdings.unexplained)
    invariant every holding in holdings.owned { holding.person < person }
    invariant every holding in holdings.unexplained { holding.person < person }
    invariant holdings.owned.size == range_list(0, person).count(done => @is_owner(done))
    invariant units_in(holdings.owned) == range_list(0, person).sum(done => @units_owned_by(done))
    invariant every done in 0..person { @ledger.units[done].is_zero() or holdings.has(done) }

    if units.is_zero() { continue }
    if @chart.people[person].standing is :living {
      holdings.owned.push(Holding { person, units })
    } else {
      holdings.unexplained.push(Holding { person, units })
    }
  }

  holdings
}
