// The transfers that lie behind one person's share.
import ./balance
import ./chart { Opening }
import ./title { Step, Title }

// A position in a title's steps, and one in that step's transfers.
pub data Entry { step: Size, transfer: Size }

pub data Chain { openings: List<Opening>, entries: List<Entry> }

// Whether none of the steps from `start` up to `end` leaves the person with nothing.
spec fn keeps_some(steps: [Step], person: Int, start: Int, end: Int) -> Bool {
  every at, step in steps {
    not (start <= at < end and step.is_applied and step.act.giver == person and step.leaves_nothing)
  }
}

// Whether the person is the owner, or else what they hold before the step at `start` is merged into
// the holding that one of the entries was given from.
spec fn is_drawn_on(steps: [Step], entries: [Entry], owner: Int, person: Int, start: Int) -> Bool {
  person == owner or any entry in entries {
    start <= entry.step < steps.size
      and steps[entry.step].act.giver == person
      and keeps_some(steps, person, start, entry.step)
  }
}

// Whether the entries have every transfer, from the step at `start` on, that the share rests on.
spec fn is_complete(steps: [Step], entries: [Entry], owner: Int, start: Int) -> Bool {
  every at, step in steps {
    every position, transfer in step.act.transfers {
      is_needed = is_drawn_on(steps, entries, owner, transfer.link.recipient, at + 1)
        or step.act.giver == owner
      if start <= at and step.is_applied and is_needed {
        any entry in entries { entry.step == at and entry.transfer == position }
      }
    }
  }
}

spec fn Entry.was_applied(self, steps: [Step]) -> Bool {
  @step < steps.size and steps[@step].is_applied and @transfer < steps[@step].act.transfers.size
}

spec fn Entry.is_before(self, other: Entry) -> Bool {
  @step < other.step or (@step == other.step and @transfer < other.transfer)
}

spec fn Entry.gain(self, steps: [Step], owner: Int, whole: Int) -> Int {
  if @step < steps.size { balance.gain(steps[@step], @transfer, owner, whole) } else { 0 }
}

spec fn gain_by(entries: [Entry], steps: [Step], owner: Int, whole: Int) -> Int {
  entries.sum(entry => entry.gain(steps, owner, whole))
}

// Whether what the chain shows the owner to start with and receive, less what it shows them to
// give, is exactly their share. It's counted in the ledger's units, none of which a row splits.
spec fn Chain.adds_up(self, title: Title, owner: Int) -> Bool {
  whole = title.ledger.whole.value()
  total =
    balance.started_with(@openings, owner, whole) + gain_by(@entries, title.steps, owner, whole)
  title.ledger.units.get(owner) is some(units)
    and total == units.value()
    and (every opening in @openings {
      opening.person != owner or opening.fraction.splits_no_unit(whole)
    })
    and every entry in @entries {
      entry.step < title.steps.size and balance.is_counted_exactly(title.steps[entry.step], whole)
    }
}

// Returns, in the order they were applied, every transfer to or from `owner`, and those by which
// what the owner received came down to them. Shares merge in a holder's hands, so a transfer rests
// on all that its giver had received since last holding nothing.
pub fn chain_behind(title: Title, owner: Size) -> Chain {
  require owner != chart.nobody, owner < title.ledger.units.size

  // The rows account for the share, from the top.
  claim result.adds_up(title, owner)

  // Nothing is missing that's needed to follow the share back to its first owners.
  claim is_complete(title.steps, result.entries, owner, 0)
  claim every opening in title.chart.openings {
    if is_drawn_on(title.steps, result.entries, owner, opening.person, 0) {
      result.openings.has(opening)
    }
  }

  // A chain has only transfers that were applied, once each and in order.
  claim every entry in result.entries { entry.was_applied(title.steps) }
  claim every i in 1..result.entries.size { result.entries[i - 1].is_before(result.entries[i]) }

  spec whole = title.ledger.whole.value()
  proof balance.balances(title, owner)
  var sources = Set.of([owner]), entries = List<Entry>()
  for at, step in reverse title.steps {
    invariant every entry in entries { entry.was_applied(title.steps) and entry.step >= at }
    invariant every i in 1..entries.size { entries[i].is_before(entries[i - 1]) }
    invariant every person: Size {
      if is_drawn_on(title.steps, entries, owner, person, at) { sources.has(person) }
    }

    invariant is_complete(title.steps, entries, owner, at)
    invariant balance.gain_in_steps(title.steps, at, owner, whole)
        + gain_by(entries, title.steps, owner, whole)
      == balance.gain_in_steps(title.steps, title.steps.size, owner, whole)

    if not step.is_applied { continue }
    giver = step.act.giver
    var is_source = false
    spec later = entries
    for position, transfer in reverse step.act.transfers {
      invariant later.is_prefix_of(entries) and is_source == (entries.size > later.size)
      invariant every i in later.size..entries.size {
        entries[i].step == at and position <= entries[i].transfer < step.act.transfers.size
      }

      invariant every i in 1..entries.size { entries[i].is_before(entries[i - 1]) }
      invariant balance.gain_in_step(step, position, owner, whole)
          + gain_by(entries, title.steps, owner, whole)
        == balance.gain_in_step(step, step.act.transfers.size, owner, whole)
          + gain_by(later, title.steps, owner, whole)
      invariant every done in position..step.act.transfers.size {
        if sources.has(step.act.transfers[done].link.recipient) or giver == owner {
          any entry in entries { entry.step == at and entry.transfer == done }
        }
      }

      if sources.has(transfer.link.recipient) or giver == owner {
        entry = Entry { step: at, transfer: position }
        proof gain_of_one_more(entries, entry, title.steps, owner, whole)
        entries.push(entry)
        is_source = true
      }
    }

    if is_source {
      _ = sources.add(giver)
    } else if step.leaves_nothing {
      _ = sources.swap_remove(giver)
    }
  }

  spec backward = entries
  entries.reverse()
  proof gain_in_any_order(entries, backward, title.steps, owner, whole)
  proof start_is_kept(title.chart.openings, sources, owner, whole)
  openings = title.chart.openings.filter(opening => sources.has(opening.person))
  prove balance.started_with(openings, owner, whole)
    == balance.started_with(title.chart.openings, owner, whole)
  prove gain_by(entries, title.steps, owner, whole)
    == balance.gain_in_steps(title.steps, title.steps.size, owner, whole)
  prove balance.started_with(openings, owner, whole) + gain_by(entries, title.steps, owner, whole)
    == title.ledger.units[owner].value()
  Chain { openings, entries }
}

proof fn gain_of_one_more(entries: [Entry], entry: Entry, steps: [Step], owner: Int, whole: Int) {
  claim gain_by(entries + [entry], steps, owner, whole)
    == gain_by(entries, steps, owner, whole) + entry.gain(steps, owner, whole)
}

proof fn gain_in_any_order(a: [Entry], b: [Entry], steps: [Step], owner: Int, whole: Int) {
  require is_permutation(a, b)
  claim gain_by(a, steps, owner, whole) == gain_by(b, steps, owner, whole)
}

proof fn start_is_kept(openings: [Opening], sources: Set<Size>, owner: Size, whole: Int) {
  require sources.has(owner)
  claim balance.started_with(openings.filter(opening => sources.has(opening.person)), owner, whole)
    == balance.started_with(openings, owner, whole)
}
