import random
import ./sketch { Label, Sketch }

// Describes each route, or the mistake that stops the tracing.
fn traced(rows: [Str]) -> Text {
  drawing = trace_lines(rows.join("\n")) catch mistake {
    return "{mistake.place}: {mistake.message}"
  }

  drawing.routes
    .map(route => {
      labels = route.labels.map(label => " {drawing.labels[label].text}").join("")
      "{drawing.names[route.from].text}>{drawing.names[route.to].text}{labels}"
    })
    .join(", ")
}

fn routes_in(drawing: Str) -> Text { traced(drawing.lines()) }

test "a label above a fork is on each branch, and one below it is on its own" {
  plain = """
        [A]
         | t
      +--+--+
    l |     | r
      v     v
     [B]   [C]
    """
  boxed = """
        [A]
         │ t
      ┌──┴──╮
    l │     │ r
     [B]   [C]
    """
  slanted = """
        [A]
         | t
      l / \\ r
       /   |
     [B]  [C]
    """
  expect routes_in(each(plain, boxed, slanted)) == "A>B t l, A>C t r"
}

test "lines rejoin" {
  drawing = """
    [A]   [B]  [C]
     | a   |b  /
     +--+--+  /
        |    /
        +---+
        | t
       [D]
    """
  expect routes_in(drawing) == "A>D a t, B>D b t, C>D t"
}

test "a bar passes behind a line that it crosses" {
  drawing = """
     [A] [B]
    a |   |
      +---|---+
          |b  |
         [C] [D]
    """
  expect routes_in(drawing) == "A>D a, B>C b"
}

test "a join and then a fork leads from each name to each" {
  drawing = """
    [A] [B]
     └─┬─┘
     ┌─┼───┐
    [C]|  [E]
      [D]
    """
  expect routes_in(drawing) == "A>C, A>D, A>E, B>C, B>D, B>E"
}

test "two lines between the same names are two routes" {
  expect traced(["  [Ada]", "x |   | y", "  [Ben]"]) == "Ada>Ben x, Ada>Ben y"
}

test "names that only touch aren't joined" { expect traced(["[A]", "[B]"]) == "" }

test "a loose end is refused" {
  expect traced(["[A]", " |", "", "[B]"]) == "2:2: this line joins nothing below it"
  expect traced(["[A]", "   |", "  [B]"]) == "2:4: this line joins nothing above it"
  expect traced(["[A]", " +--", "[B]"]) == "2:4: this line joins nothing on its right"
  expect traced(["[A]", " |--+", "[B][C]"]) == "2:3: this line joins nothing on its left"
  expect traced(["[A]", " +--+", "[B]"]) == "2:5: this + joins nothing above or below it"
  expect traced(["+---+", "[A][B]"]) == "1:1: no line comes down into this one"
  expect traced(["[A][B]", "+---+"]) == "2:1: no line goes on down from this one"
}

test "a drawing with two meanings is refused" {
  expect traced(["[A][B]", "+---+", "[C][D]"])
    == "2:1: lines both join and fork here, so it's unclear who gives to whom"
  expect traced(["[A]", " |", "/ \\", "\\ /", " |", "[B]"])
    == "5:2: a line forks and rejoins here with no name in between"
  expect traced(["[Ada]", "| x |", "[Ben]"])
    == "2:3: this label is between two lines: leave two spaces beside the other"
  expect traced(["[A]", " |  x", "[B]"])
    == "2:5: this label needs to be within one space of a |, / or \\"
}

table Tile | text: Str {
  blank    | "   "
  name     | "[A]"
  line     | " | "
  label    | " |x"
  branch   | " +-"
  merge    | "-+ "
  bar      | "---"
}

test "every small drawing is refused, or has each of its labels on a route down" {
  rows = [
    ["[A][B]", "[Ada] "][each(0..2)],
    each(Tile.all).text + each(Tile.all).text,
    each(Tile.all).text + each(Tile.all).text,
    "[C][D]",
  ]
  drawing = trace_lines(rows.join("\n")) catch _ { return }
  expect drawing.routes.all(route => route.from < route.to)
  for label in 0..drawing.labels.size {
    expect drawing.routes.any(route => route.labels.has(label))
  }
}

test "the routes of a drawing are just the lines that were drawn, with their labels" (seed: u64) {
  var rng = random.new(seed)
  sketch = Sketch(edit rng)
  drawing = trace_lines(sketch.draw())
  var drawn = List<(Size, Size, List<Place>)>()
  for at, line in sketch.lines {
    labels = sketch.labels_on(at).filter(written => written.label != Label {})
    drawn.push((line.from, line.to, labels.map(written => written.place)))
  }

  expect drawing.routes.map(route => {
    (route.from, route.to, route.labels.map(label => drawing.labels[label].place))
  }) == drawn.sorted_by(line => line.0)
}
