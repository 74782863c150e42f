// The names and lines that a chart is read from. They're those of the drawing, or else those that
// copies.stet has redrawn.
import ../page { Phrase }
import ../tracing { Drawing }

// A line from one name to another. Only its `own_labels` can give its share or its reservation.
//
// If its giver's name was drawn in at a join, `above_join` has the labels that its copies passed on
// their way there. Those are the own labels of the lines that carry the name down, and all that
// they can do to this one is date it, add notes or stop it.
pub data Line { from: Size, to: Size, own_labels: List<Size>, above_join: List<Size> = [] }

// The labels that can date the line or stop it.
pub spec fn Line.all_labels(self) -> [Size] { @above_join + @own_labels }

// Names are in reading order, and lines are in the order of `from`.
pub data Diagram { names: List<Phrase>, labels: List<Phrase>, lines: List<Line> }

// Has a line for each route, and no name that isn't drawn.
pub fn as_drawn(drawing: Drawing) -> Diagram {
  Diagram {
    names: drawing.names,
    labels: drawing.labels,
    lines: drawing.routes.map(route => {
      Line { from: route.from, to: route.to, own_labels: route.labels }
    }),
  }
}
