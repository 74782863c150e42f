// Judges each line by its labels. It's a transfer, or it's incomplete, or it only carries a name.
import ../chart { Chart, Flaw, Incomplete, Link, Reservation, Transfer }
import ../estate
import ../ledger { Basis }
import ../mistake { Mistake }
import ../wording/labels { Stop, Terms, read_label }
import ../wording/shares { Amount }
import ./diagram { Diagram, Line }
import ./fidelity {
  accounts_for, gives_estate, heeds_reservations, is_written_on, lists_notes_that_keep_back,
}
import ./own_lines { check_own_lines }

// What the labels along one line say between them. `amount_label` is the one with the amount, and
// `reservation_label` the one with the reservation.
data Reading { link: Link, terms: Terms, amount_label: Size?, reservation_label: Size? }

// A reservation that's on a line to the giver's own name is for another line that shares its label.
fn Reading.reservation(self) -> Reservation? {
  if @link.giver == @link.recipient { return none }
  amount = try @terms.reservation
  Reservation { share: try amount.share(), estate: amount.estate }
}

pub fn add_lines(edit chart: Chart, diagram: Diagram) {
  proved require chart.transfers.is_empty() and chart.incomplete.is_empty()
  claim chart.mentions == old chart.mentions
  claim if succeeds { heeds_reservations(chart, diagram) }
  claim if succeeds {
    every from: Size {
      every to: Size { accounts_for(chart, diagram.lines, from, to) }
    }
  }

  claim if succeeds {
    every transfer in chart.transfers { chart.has_right_people(transfer.link) }
  }

  claim if succeeds {
    every transfer in chart.transfers {
      any line in diagram.lines { is_written_on(transfer, line, diagram.labels) }
    }
  }

  claim if succeeds {
    every from: Size {
      every to: Size {
        lists_notes_that_keep_back(chart, diagram.lines, diagram.labels, from, to)
      }
    }
  }

  claim if succeeds {
    chart.declares_estates()
      and chart.names_estate == any label in diagram.labels { gives_estate(label) }
  }

  labels = diagram.labels.map(label => read_label(label))
  chart.names_estate = labels.any(terms => terms.names_estate())
  check_own_lines(chart, diagram, labels)
  readings = diagram.lines.map(line => read_line(chart, line, diagram, labels))
  reaches = find_reaches(readings)
  for at, reading in readings {
    invariant every from: Size {
      every to: Size { accounts_for(chart, diagram.lines[..at], from, to) }
    }

    invariant every from: Size {
      every to: Size {
        lists_notes_that_keep_back(chart, diagram.lines[..at], diagram.labels, from, to)
      }
    }

    // Each transfer so far has the people, the date and the share of its own line.
    invariant every transfer in chart.transfers {
      chart.has_right_people(transfer.link)
        and any line in diagram.lines { is_written_on(transfer, line, diagram.labels) }
    }

    invariant chart.declares_estates()

    link = reading.link
    terms = reading.terms

    // A line to the giver's own name only carries the name down the page, unless it has a share.
    is_own_share = reading.amount_label is some(label)
      and (reaches[label].lines == 1 or terms.amount?.is_each == true)
    if link.giver == link.recipient and not is_own_share { continue }

    flaws = flaws_of(reading, reaches)
    if flaws.is_empty() and terms.date is some(date) and terms.amount?.share() is some(share) {
      transfer = Transfer {
        link,
        date,
        share,
        estate: terms.amount?.estate,
        reservation: reading.reservation(),
        notes: terms.notes,
      }

      prove is_written_on(transfer, diagram.lines[at], diagram.labels)
      chart.transfers.push(transfer)
    } else {
      chart.incomplete.push(Incomplete { link, flaws })
    }
  }
}

fn read_line(chart: Chart, line: Line, diagram: Diagram, labels: [Terms]) -> Reading {
  claim if succeeds {
    result.link.from == line.from
      and result.link.to == line.to
      and chart.has_right_people(result.link)
  }

  claim if succeeds {
    every at in line.all_labels() { at < labels.size }
  }

  claim if succeeds and result.terms.date is not none {
    any at in line.all_labels() { at < labels.size and labels[at].date == result.terms.date }
  }

  claim if succeeds and result.terms.amount is not none {
    any at in line.own_labels {
      at < labels.size and labels[at].amount == result.terms.amount
    }
  }

  claim if succeeds {
    every stop: Stop {
      result.terms.stops.has(stop)
        == any at in line.all_labels() { at < labels.size and labels[at].stops.has(stop) }
    }
  }

  claim if succeeds and result.terms.reservation is not none {
    any at in line.own_labels {
      at < labels.size and labels[at].reservation == result.terms.reservation
    }
  }

  claim if succeeds {
    every at in line.own_labels {
      at < labels.size and (labels[at].reservation is none or result.terms.reservation is not none)
    }
  }

  // A label above a join of the giver's copies can still stop the deed, or date it.
  var terms = Terms {}
  for label in line.above_join {
    terms.add_stops(labels[label].stops)
    if labels[label].date is none { continue }
    terms.date = labels[label].date
    for note in labels[label].notes { terms.notes.push_unique(note) }
  }

  var amount_label: Size? = none, reservation_label: Size? = none
  for label in line.own_labels {
    place = diagram.labels[label].place
    if labels[label].date is some(date) {
      if terms.date is some(earlier) and earlier != date {
        fail Mistake(place, "this line is already dated {earlier}")
      }

      terms.date = date
    }

    if labels[label].amount is some(amount) {
      if terms.amount is not none { fail Mistake(place, "this line already has a share") }
      terms.amount = amount
      amount_label = label
    }

    if labels[label].reservation is some(reservation) {
      if terms.reservation is not none {
        fail Mistake(place, "this line already has a reservation")
      }

      terms.reservation = reservation
      reservation_label = label
    }

    terms.notes.extend(labels[label].notes)
    terms.add_stops(labels[label].stops)
  }

  label = amount_label else line.own_labels.last()
  link = Link {
    from: line.from,
    to: line.to,
    giver: chart.mentions[line.from].person,
    recipient: chart.mentions[line.to].person,
    place: label.map(at => diagram.labels[at].place) else chart.mentions[line.to].place,
  }

  Reading { link, terms, amount_label, reservation_label }
}

// The lines that pass one label. A label above a fork or below a join is on several.
data Reach { lines: Int = 0, lines_to_others: Int = 0, sources: Set<Size> = Set() }

// Returns the reach of each label that has a share or a reservation.
fn find_reaches(readings: [Reading]) -> Map<Size, Reach> {
  var reaches = Map<Size, Reach>()
  for reading in readings {
    if reading.amount_label is some(label) {
      reaches.get_or_insert(label, Reach {}).add(reading.link)
    }

    if reading.reservation_label is some(label) and reading.amount_label != label {
      reaches.get_or_insert(label, Reach {}).add(reading.link)
    }
  }

  reaches
}

fn Reach.add(edit self, link: Link) {
  @lines += 1
  if link.giver != link.recipient { @lines_to_others += 1 }
  _ = @sources.add(link.from)
}

// One share on several lines could be for each of them, or for them all together. Those come to
// the same thing only where several givers give all that they have to one recipient.
fn Reach.is_clear(self, amount: Amount) -> Bool {
  if amount.is_each { return true }
  is_forked = @sources.size < @lines
  is_all = amount.fraction.is_one() and amount.of == Basis.holding
  not is_forked and (@lines_to_others <= 1 or is_all)
}

fn flaws_of(reading: Reading, reaches: Map<Size, Reach>) -> List<Flaw> {
  claim result.has(:note(:keeps_back))
    == (reading.terms.stops.has(:keeps_back) and reading.link.giver != reading.link.recipient)
  claim if result.is_empty() and reading.link.giver != reading.link.recipient {
    (reading.terms.reservation is none or reading.terms.reservation?.of is not none)
      and not reading.terms.stops.has(:part_of_share)
      and (not reading.terms.stops.has(:about_estate) or reading.terms.amount?.estate is not none)
  }

  terms = reading.terms
  var flaws = List<Flaw>()
  if terms.date is none { flaws.push(:no_date) }
  if terms.amount is none { flaws.push(:no_share) }
  if terms.amount is some(amount) {
    if amount.of is none { flaws.push(:no_basis) }
    if reading.amount_label is some(label) and not reaches[label].is_clear(amount) {
      flaws.push(:no_each)
    }
  }

  if reading.link.giver == reading.link.recipient { return flaws }
  is_shared = reading.reservation_label is some(label) and reaches[label].lines_to_others > 1
  if terms.stops.has(:keeps_back) {
    flaws.push(:note(:keeps_back))
  } else if terms.reservation is some(kept) and (is_shared or not can_reserve(kept, terms.amount)) {
    flaws.push(:unclear_reservation)
  }

  if terms.stops.has(:about_estate) and terms.amount?.estate is none {
    flaws.push(:note(:about_estate))
  }

  if terms.stops.has(:part_of_share) and flaws.is_empty() { flaws.push(:note(:part_of_share)) }
  flaws
}

// Out of less than everything, what's reserved could come from the part that passes or from the
// part that stays.
fn can_reserve(kept: Amount, given: Amount?) -> Bool {
  amount = given else return false
  is_all = amount.of is not none and amount.fraction.is_one()
  is_moved = kept.estate is none or estate.covers(amount.estate, kept.estate)
  is_all and is_moved and kept.of is not none
}
