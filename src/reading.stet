// Reads a drawing into a chart. Its steps are in src/reading.
import ./chart { Chart, Person }
import ./mistake { Mistake, Place }
import ./reading/copies
import ./reading/diagram { Diagram, as_drawn }
import ./reading/fidelity {
  accounts_for, gives_estate, heeds_reservations, is_written_on, lists_notes_that_keep_back,
}
import ./reading/first_owners { add_openings }
import ./reading/judging { add_lines }
import ./reading/people { add_people }
import ./tracing
import ./wording/names { read_caption }
import ./wording/row_breaks { check_row_breaks }

pub fn read_chart(text: Str) -> Chart {
  claim if succeeds { result.has_distinct_openings() and result.declares_estates() }

  // It's read as it was drawn first, to find who is who and any mistake that a join would hide.
  drawing = tracing.trace_lines(text)
  chart = read_diagram(as_drawn(drawing))
  redrawn = copies.redraw(drawing, chart.mentions.map(mention => mention.person)) else return chart
  read_diagram(redrawn)
}

fn read_diagram(diagram: Diagram) -> Chart {
  // No line is dropped, repeated or made up.
  claim if succeeds {
    every from: Size {
      every to: Size { accounts_for(result, diagram.lines, from, to) }
    }
  }

  // A transfer goes from the person at the top of its line to the one at the bottom.
  claim if succeeds {
    every transfer in result.transfers { result.has_right_people(transfer.link) }
  }

  // No date, fraction, basis, estate or reservation is assumed. Each was read from a label on the
  // transfer's own line. If that leads to someone else, no reservation on it is ignored, and it has
  // no note that may keep something back or be part of its share, nor one about an estate unless
  // its share names one. A date or a note may be above a join of the giver's copies.
  claim if succeeds {
    every transfer in result.transfers {
      any line in diagram.lines { is_written_on(transfer, line, diagram.labels) }
    }
  }

  // Every reservation is on such a line, so none is ignored anywhere.
  claim if succeeds { heeds_reservations(result, diagram) }

  // A line to someone else whose note may keep something back is always listed for it, and no
  // other line is.
  claim if succeeds {
    every from: Size {
      every to: Size {
        lists_notes_that_keep_back(result, diagram.lines, diagram.labels, from, to)
      }
    }
  }

  // The estates are told apart just when a share or a reservation names one, on any line.
  claim if succeeds {
    result.declares_estates()
      and result.names_estate == any label in diagram.labels { gives_estate(label) }
  }

  // A death counts for the person, at whichever of their mentions it's written.
  claim if succeeds {
    every at, name in diagram.names {
      if read_caption(name) returns caption and caption.has_died { result.is_no_owner(at) }
    }
  }

  // Nobody is a first owner twice.
  claim if succeeds { result.has_distinct_openings() }

  if diagram.names.is_empty() {
    fail Mistake(Place { line: 1, column: 1 }, "there's no name here, such as [Ada Miller]")
  }

  captions = diagram.names.map(name => read_caption(name))
  top = diagram.names[0].place
  var chart = Chart { people: [Person { name: "", standing: :nobody, place: top }] }
  add_people(edit chart, diagram, captions)
  add_openings(edit chart, diagram, captions)

  // A break across a join is found as the chart was drawn, when one line has the rows on both
  // sides.
  for line in diagram.lines {
    check_row_breaks(line.own_labels.map(label => diagram.labels[label]))
  }

  add_lines(edit chart, diagram)
  chart
}
