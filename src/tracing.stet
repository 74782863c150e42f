// Follows the lines of a drawing down the page, from name to name.
import ./mistake { Mistake, Place }
import ./page { Phrase, Row, Stroke }

// One way down from a name to the next, with the labels and the joins that it passes. Routes that
// end by the same stroke have the same `foot`.
pub data Route { from: Size, to: Size, labels: List<Size>, joins: List<Place>, foot: Size }

// Names are in reading order, so every route has `from < to`. Routes are in the order of `from`.
pub data Drawing { names: List<Phrase>, labels: List<Phrase>, routes: List<Route> }

pub fn trace_lines(text: Str) -> Drawing {
  rows = page.read_rows(text)
  names = rows.flat_map(row => row.names)
  var web = Web {}
  for index, row in rows { web.add_names(index, row) }
  for index, row in rows { web.add_strokes(index, row) }
  for index, row in rows { web.link_rows(index, row) }
  for index, row in rows { web.check_ends(index, row) }
  for node in web.nodes[names.size..] { node.check_flow() }

  var labels = List<Phrase>()
  for index, row in rows {
    for label in row.labels {
      web.nodes[web.cells[(index, labeled_column(row, label))].node].labels.push(labels.size)
      labels.push(label)
    }
  }

  var routes = List<Route>()
  for from in 0..names.size {
    for first in web.nodes[from].below { routes.append(web.follow(from, first)) }
  }

  Drawing { names, labels, routes }
}

// A name, a whole horizontal bar, or a single stroke of any other kind.
data Node {
  place: Place,
  is_name: Bool = false,
  above: List<Size> = [],
  below: List<Size> = [],
  labels: List<Size> = [],
}

// A cell of a name has no stroke.
data Cell { node: Size, stroke: Stroke?, joins_up: Bool = false, joins_down: Bool = false }

// The index of a row, and a column.
type Position = (Int, Int)

// The names are the first nodes, so a name's number is also its node's.
data Web { nodes: List<Node> = [], cells: Map<Position, Cell> = Map() }

fn Web.add_names(edit self, index: Int, row: Row) {
  for name in row.names {
    cell = Cell { node: @nodes.size, stroke: none }
    for column in name.place.column..name.end { @cells[(index, column)] = cell }
    @nodes.push(Node { place: name.place, is_name: true })
  }
}

fn Web.add_strokes(edit self, index: Int, row: Row) {
  for column, stroke in row.strokes {
    if sideways_neighbor(row, column, -1) is some(left) {
      @cells[(index, column)] = Cell { node: @cells[(index, left)].node, stroke }
    } else {
      @cells[(index, column)] = Cell { node: @nodes.size, stroke }
      @nodes.push(Node { place: Place { line: row.line, column } })
    }
  }
}

// Returns the column of the stroke that this one joins, to the left for -1 or the right for 1.
// In `-|-` the bar passes behind the vertical line.
fn sideways_neighbor(row: Row, column: Int, side: Int) -> Int? {
  stroke = row.strokes[column]
  next = try row.strokes.get(column + side)
  if stroke is :horizontal and next is :vertical {
    return if row.strokes.get(column + 2 * side) == :horizontal { column + 2 * side } else { none }
  }

  (left, right) = if side < 0 { (next, stroke) } else { (stroke, next) }
  if left.right is :absent or right.left is :absent { none } else { column + side }
}

// Two cells in neighboring rows are joined if either points at the other, or if they make a bend,
// as a / does over a \.
fn Web.link_rows(edit self, index: Int, row: Row) {
  for column, stroke in row.strokes {
    @link((index - 1, column + stroke.lean), (index, column))
    @link((index, column), (index + 1, column - stroke.lean))
    under = @cells.get((index + 1, column))?.stroke
    if under?.lean == -stroke.lean { @link((index, column), (index + 1, column)) }
  }
}

fn Web.link(edit self, top: Position, bottom: Position) {
  upper = @cells.get(top) else return
  lower = @cells.get(bottom) else return
  if upper.stroke?.down == :absent or lower.stroke?.up == :absent { return }
  @nodes[upper.node].below.push_unique(lower.node)
  @nodes[lower.node].above.push_unique(upper.node)
  @cells[top].joins_down = true
  @cells[bottom].joins_up = true
}

// A loose end is usually a line that's one column off, so it's refused and not ignored.
fn Web.check_ends(self, index: Int, row: Row) {
  for column, stroke in row.strokes {
    cell = @cells[(index, column)]
    place = Place { line: row.line, column }
    sides = [
      ("above it", stroke.up, cell.joins_up),
      ("below it", stroke.down, cell.joins_down),
      ("on its left", stroke.left, sideways_neighbor(row, column, -1) is not none),
      ("on its right", stroke.right, sideways_neighbor(row, column, 1) is not none),
    ]
    for (side, arm, is_joined) in sides {
      if arm is :required and not is_joined {
        fail Mistake(place, "this line joins nothing {side}")
      }
    }

    if stroke is :plus and not cell.joins_up and not cell.joins_down {
      fail Mistake(place, "this + joins nothing above or below it")
    }
  }
}

fn Node.check_flow(self) {
  if @above.is_empty() { fail Mistake(@place, "no line comes down into this one") }
  if @below.is_empty() { fail Mistake(@place, "no line goes on down from this one") }
  if @above.size > 1 and @below.size > 1 {
    fail Mistake(@place, "lines both join and fork here, so it's unclear who gives to whom")
  }
}

// Returns the column of the line that a label is written beside.
fn labeled_column(row: Row, label: Phrase) -> Int {
  start = label.place.column
  left = line_beside(row, start - 1, start - 2)
  right = line_beside(row, label.end, label.end + 1)
  if left is not none and right is not none {
    fail Mistake(label.place, "this label is between two lines: leave two spaces beside the other")
  }

  (left else right)
    else fail Mistake(label.place, "this label needs to be within one space of a |, / or \\")
}

fn line_beside(row: Row, near: Int, far: Int) -> Int? {
  column = if row.strokes.has(near) { near } else { far }
  stroke = try row.strokes.get(column)
  if stroke is :vertical | :slash | :backslash { column } else { none }
}

// A node that a route is about to reach from `last`, with how many joins it has passed.
data Visit { at: Size, last: Size, labels: List<Size> = [], joins: Size = 0 }

// Returns every route that leaves the name `from` by the node `first`.
fn Web.follow(self, from: Size, first: Size) -> List<Route> {
  var routes = List<Route>(), seen = Set<Size>(), joins = List<Place>()
  var pending: List<Visit> = [Visit { at: first, last: from }]
  while pending.pop() is some(visit) {
    node = @nodes[visit.at]
    joins.truncate(visit.joins)
    if node.is_name {
      routes.push(Route { from, to: visit.at, labels: visit.labels, joins, foot: visit.last })
      continue
    }

    if not seen.add(visit.at) {
      fail Mistake(node.place, "a line forks and rejoins here with no name in between")
    }

    if node.above.size > 1 { joins.push(node.place) }
    for at in reverse node.below {
      pending.push(Visit {
        at,
        last: visit.at,
        labels: visit.labels + node.labels,
        joins: joins.size,
      })
    }
  }

  routes
}
