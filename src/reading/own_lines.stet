// Refuses what would be lost on a line to the giver's own name.
import ../chart { Chart }
import ../mistake { Mistake }
import ../wording/labels { Terms }
import ./diagram { Diagram }
import ./fidelity { is_on_sale }

// A line to the giver's own name keeps nothing from a buyer, whatever it says. So what's written
// only there, as on the seller's branch of a fork, would be lost.
pub fn check_own_lines(chart: Chart, diagram: Diagram, labels: [Terms]) {
  claim if succeeds {
    every at, terms in labels {
      terms.reservation is none or is_on_sale(chart, at, diagram.lines)
    }
  }

  // `heeded` has the labels on lines to other people, and `stopping` those above a join of copies
  // where a note about an estate would stop such a line.
  var heeded = Set<Size>(), stopping = Set<Size>(), sellers_of_both = Set<Size>()
  for line in diagram.lines {
    invariant every at in heeded { is_on_sale(chart, at, diagram.lines) }

    if chart.mentions[line.from].person == chart.mentions[line.to].person { continue }
    heeded.extend(line.own_labels)
    if line.own_labels.any(at => labels[at].amount?.estate is not none) { continue }
    stopping.extend(line.above_join)
    if not line.own_labels.any(at => labels[at].names_estate()) {
      _ = sellers_of_both.add(line.from)
    }
  }

  var beside_sale = Set<Size>()
  for line in diagram.lines {
    if sellers_of_both.has(line.from) { beside_sale.extend(line.above_join + line.own_labels) }
  }

  advice = "is on the giver's own line: put it on the buyer's line"
  for at, terms in labels {
    if heeded.has(at) { continue }
    place = diagram.labels[at].place
    if terms.reservation is not none { fail Mistake(place, "this reservation {advice}") }
    if terms.stops.has(:about_estate) and beside_sale.has(at) and not stopping.has(at) {
      fail Mistake(place, "this note about surface or minerals {advice}")
    }
  }
}
