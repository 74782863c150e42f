// Tests the printed report on generated charts, mostly against the plain model in model.tests.
import random
import ./fixtures { today }
import ./joined_sketch
import ./mistake { Place }
import ./model { Cells, Summary, whole }
import ./reading
import ./sketch { Sketch }

// Returns the report's sections, each as a list of its rows.
fn report_on(drawing: Str, tract: Tract? = none) -> List<List<Text>> {
  found = findings.examine(reading.read_chart(drawing), today)
  var bytes = List<u8>()
  write(found, gaps.find_gaps(found), tract, piece => bytes.extend(piece))
  bytes.utf8_lossy().split_text("\n\n").map(section => section.lines().map(row => Text(row)))
}

fn cells(row: Str) -> Cells {
  row.split_text("  ").filter(cell => not cell.is_blank()).map(cell => Text(cell.trim()))
}

// Returns the first sketch from `make` that isn't to be refused.
fn readable(make: fn() -> Sketch) -> Sketch {
  loop {
    made = make()
    if model.stray_label(made) is none { return made }
  }
}

fn expect_model_agrees(sketch: Sketch) {
  sections = report_on(sketch.draw())
  tables = model.count_tables(sketch)
  headings = sections[tables][1..].chunks(2).map(rows => Text(rows[0].trim()))
  certain = headings.filter(heading => not heading.starts_with("Uncertain order"))
  printed = Summary {
    owners: sections[..tables].map(rows => (rows[0], rows[1..].map(row => cells(row)))),
    gaps: certain.sorted(),
    chains: sections[tables + 1..]
      .map(rows => (rows[0], rows[1..].map(row => cells(row)).sorted()))
      .sorted(),
  }

  var allowed = model.summaries(sketch, by_lines: true)
  if certain.size == headings.size {
    expect Set.of(allowed).keys() == [printed]
  } else {
    if allowed.is_empty() { allowed = model.summaries(sketch, by_lines: false) }
    expect allowed.has(printed)
  }
}

test "the owners, gaps and chains that are printed for a drawn chart are a plain model's" (
  seed: u64,
) {
  var rng = random.new(seed)
  for _ in 0..30 { expect_model_agrees(readable(() => Sketch(edit rng))) }
}

// Draws a chart that has reservations, and usually names the surface or the minerals.
fn sketch_with_terms(edit rng: random.Rng) -> Sketch {
  var made = Sketch(edit rng)
  has_estates = rng.chance(0.8)
  made.add_terms(edit rng, has_estates)
  made
}

test "a chart with reservations, surface and minerals is reported as the model has it" (seed: u64) {
  set_time_limit(120s)
  var rng = random.new(seed)
  for _ in 0..200 {
    expect_model_agrees(readable(() => sketch_with_terms(edit rng)))
  }
}

fn refused_at(drawing: Str) -> Place? {
  _ = reading.read_chart(drawing) catch mistake { return mistake.place }
  none
}

test "a chart is refused at the first label that would keep something back unseen" (seed: u64) {
  var rng = random.new(seed)
  for _ in 0..60 {
    var made = sketch_with_terms(edit rng)
    if rng.chance(0.5) and not made.lines.is_empty() {
      made.lines[rng.below(made.lines.size)].label.note = :mineral
    }

    expect refused_at(made.draw()) == model.stray_label(made)
  }
}

test "copies that join above a share are reported as if their name were drawn there" (seed: u64) {
  var rng = random.new(seed)
  for _ in 0..20 {
    (joined, drawn) = joined_sketch.draw_both_ways(edit rng)
    expect refused_at(joined) == refused_at(drawn)
    if refused_at(drawn) is none { expect report_on(joined) == report_on(drawn) }
  }
}

fn units_in(text: Str) -> Int {
  (above, below) = text.cut('/')
  number = above.to_int() else panic("not a fraction")
  whole / ((below else "1").to_int() else panic("not a fraction")) * number
}

// Follows a printed chain from the top, as an examiner would, with nothing else to go by.
fn expect_chain_adds_up(heading: Str, rows: [Cells]) {
  words = heading.trim_prefix("Chain behind the ").trim_prefix("unexplained ")
  (share, some(rest)) = words.cut(' ') else panic("no owner")
  owner = rest
    .trim_prefix("of ")
    .trim_prefix("left with ")
    .trim_suffix(" (surface)")
    .trim_suffix(" (minerals)")

  var shown = Map<Text, Int>()
  for at, row in rows {
    units = units_in(row[2])
    (giver, recipient) = match row[1].cut_text(" -> ") {
      (from, some(to)) => (from, to)
      (first_owner, none) => ("", first_owner)
    }

    // Nobody gives what the chain hasn't shown them to get, and the rows are in date order.
    if row[0] != "start" {
      shown.get_or_insert(giver, 0) -= units
      expect shown[giver] >= 0
      dates = rows[..at].map(above => above[0]).filter(date => date != "start")
      expect dates.all(date => date <= row[0] or date.starts_with(row[0]))
    }

    shown.get_or_insert(recipient, 0) += units
  }

  expect shown.get(owner) == units_in(share)
}

test "each printed chain accounts for the share above it" (seed: u64) {
  var rng = random.new(seed)
  for at in 0..60 {
    made = readable(() => if at < 30 { Sketch(edit rng) } else { sketch_with_terms(edit rng) })
    for section in report_on(made.draw())[model.count_tables(made) + 1..] {
      expect_chain_adds_up(section[0], section[1..].map(row => cells(row)))
    }
  }
}

// Reads "40 acres", "13.25 acres" or "53 1/3 acres" back, as a number of hundredths of an acre
// that are each cut into the model's units.
fn area_in(cell: Str) -> i128 {
  acre = i128(whole) * 100
  if cell == "1 acre" { return acre }
  figure = cell.strip_suffix(" acres") else panic("not in acres")

  var area: i128 = 0
  for word in figure.words() {
    (above, below) = match (word.cut('/'), word.cut('.')) {
      ((top, some(bottom)), _) => (Text(top), Text(bottom))
      (_, (ones, some(places))) => ("{ones}{places}", "1" + "0".repeat(places.size))
      else => (Text(word), "1")
    }

    scaled = acre * (above.to_int() else panic("not a number"))
    divisor = i128(below.to_int() else panic("not a number"))
    expect scaled % divisor == 0
    area += scaled / divisor
  }

  area
}

test "a tract adds each row's exact acres to the tables of owners, and changes nothing else" (
  seed: u64,
) {
  var rng = random.new(seed)
  for _ in 0..30 {
    made = readable(() => sketch_with_terms(edit rng))
    hundredths = 1 + rng.below(100_000)
    plain = report_on(made.draw())
    measured =
      report_on(made.draw(), Tract.parse("{hundredths / 100}.{(hundredths % 100).zero_pad(2)}"))
    tables = model.count_tables(made)
    expect measured[tables..] == plain[tables..]

    for at, rows in plain[..tables] {
      expect measured[at].size == rows.size and measured[at][0] == rows[0]
      width = rows[1..].map(row => row.size).max() else panic("there's always a total")
      for line in 1..rows.size {
        area = cells(measured[at][line])[2]
        expect measured[at][line] == "{rows[line].pad_end(width)}  {area}"
        expect area_in(area) == i128(units_in(cells(rows[line])[1])) * hundredths
      }
    }
  }
}
