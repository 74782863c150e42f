// A line to the giver's own name keeps nothing from a buyer, whatever it says. So what's written
// only there, as on the seller's branch of a fork, would be lost, and the chart is refused. A line
// to anyone else is called a sale here.
import ../chart { Chart }
import ../mistake { Mistake }
import ../wording/labels { Terms }
import ./diagram { Diagram, Line }
import ./fidelity { is_on_sale }

const advice = "is on the giver's own line: put it on the buyer's line"

// Refuses the first label that would be lost. `labels` has the terms of the diagram's.
pub fn check_own_lines(chart: Chart, diagram: Diagram, labels: [Terms]) {
  claim if succeeds {
    every at, terms in labels {
      terms.reservation is none or is_on_sale(chart, at, diagram.lines)
    }
  }

  on_sales = labels_on_sales(chart, diagram.lines)
  reservation = first_lost_reservation(labels, on_sales)
  note = first_lost_estate_note(chart, diagram.lines, labels, on_sales)
  if reservation is some(at) and at <= (note else at) {
    fail Mistake(diagram.labels[at].place, "this reservation {advice}")
  }

  if note is some(at) {
    fail Mistake(diagram.labels[at].place, "this note about surface or minerals {advice}")
  }
}

fn is_sale(chart: Chart, line: Line) -> Bool {
  chart.mentions[line.from].person != chart.mentions[line.to].person
}

fn labels_on_sales(chart: Chart, lines: [Line]) -> Set<Size> {
  claim every at in result { is_on_sale(chart, at, lines) }

  var on_sales = Set<Size>()
  for line in lines {
    if is_sale(chart, line) { on_sales.extend(line.own_labels) }
  }

  on_sales
}

// A reservation is lost unless it's on a sale.
fn first_lost_reservation(labels: [Terms], on_sales: Set<Size>) -> Size? {
  for at, terms in labels {
    if terms.reservation is not none and not on_sales.has(at) { return at }
  }

  none
}

// A note such as "retains the minerals" is lost beside a sale of both estates, unless it's on some
// sale itself, or stops one from above a join.
fn first_lost_estate_note(
  chart: Chart,
  lines: [Line],
  labels: [Terms],
  on_sales: Set<Size>,
) -> Size? {
  if not labels.any(terms => terms.stops.has(:about_estate)) { return none }
  beside_sales_of_both = labels_beside_sales_of_both(chart, lines, labels)
  above_sales_of_no_estate = labels_above_sales_of_no_estate(chart, lines, labels)
  for at, terms in labels {
    is_heeded = on_sales.has(at) or above_sales_of_no_estate.has(at)
    if terms.stops.has(:about_estate) and beside_sales_of_both.has(at) and not is_heeded {
      return at
    }
  }

  none
}

// Returns the labels on every line that leaves the same name as a sale which names no estate, in
// its share or its reservation.
fn labels_beside_sales_of_both(chart: Chart, lines: [Line], labels: [Terms]) -> Set<Size> {
  var sellers = Set<Size>(), beside = Set<Size>()
  for line in lines {
    if is_sale(chart, line) and not line.own_labels.any(at => labels[at].names_estate()) {
      _ = sellers.add(line.from)
    }
  }

  for line in lines {
    if sellers.has(line.from) { beside.extend(line.above_join + line.own_labels) }
  }

  beside
}

// Returns the labels above the join of each sale whose share names no estate. A note there about an
// estate stops that sale.
fn labels_above_sales_of_no_estate(chart: Chart, lines: [Line], labels: [Terms]) -> Set<Size> {
  var above = Set<Size>()
  for line in lines {
    if is_sale(chart, line) and line.own_labels.all(at => labels[at].amount?.estate is none) {
      above.extend(line.above_join)
    }
  }

  above
}
