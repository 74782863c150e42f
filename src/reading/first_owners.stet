// Who the first owners are, and what each starts with.
import ../chart { Chart, Opening }
import ../fraction { Fraction }
import ../mistake { Mistake }
import ../wording/names { Caption }
import ./diagram { Diagram }

pub fn add_openings(edit chart: Chart, diagram: Diagram, captions: [Caption]) {
  proved require chart.openings.is_empty()
  claim chart.has_distinct_openings()

  reached = Set.of(diagram.lines.map(line => line.to))
  var first_owners = Set<Size>()
  for at, mention in chart.mentions {
    invariant every opening in chart.openings { first_owners.has(opening.person) }

    fraction = captions[at].holds else continue
    if reached.has(at) or not first_owners.add(mention.person) {
      fail Mistake(mention.place, "\"holds\" goes once on a first owner, whom no line leads to")
    }

    chart.openings.push(Opening { person: mention.person, fraction, place: mention.place })
  }

  if not chart.openings.is_empty() { return }
  head = chart.mentions[0]
  if chart.mentions.get(1)?.place.line == head.place.line {
    fail Mistake(head.place, "several names head the chart, so say what each has: [Ada, holds 1/2]")
  }

  chart.openings.push(Opening { person: head.person, fraction: Fraction(1, 1), place: head.place })
}
