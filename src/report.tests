// Compares the printed report with a plain model of README.md and NOTES.md. The model reads a
// sketch and not its drawing, and uses none of the program's code.
import random
import ./fixtures { today }
import ./mistake { Place }
import ./sketch { Label, Estate, Line, Portion, Sketch }

// Returns the report's sections, each as a list of its rows.
fn report_on(drawing: Str, tract: Tract? = none) -> List<List<Text>> {
  found = findings.examine(chart.read_chart(drawing), today)
  var bytes = List<u8>()
  write(found, gaps.find_gaps(found), tract, piece => bytes.extend(piece))
  bytes.utf8_lossy().split_text("\n\n").map(section => section.lines().map(row => Text(row)))
}

fn positions(count: Int) -> List<Size> { List.filled_by(count, at => at) }

type Cells = List<Text>

fn cells(row: Str) -> Cells {
  row.split_text("  ").filter(cell => not cell.is_blank()).map(cell => Text(cell.trim()))
}

// A sketch has at most twelve lines, all in sixths, so no unit is ever split.
const whole = 6.pow(13)

fn fraction(units: Int) -> Text {
  divisor = units.gcd(whole)
  if divisor == whole { "{units / whole}" } else { "{units / divisor}/{whole / divisor}" }
}

// A person goes by the position of the first name that's drawn for them.
fn Sketch.person(self, name: Int) -> Int {
  text = @names[name].plain_text()
  if text == "?" { return name }
  @names.find_where(other => other.plain_text() == text) else panic("it matches itself")
}

fn Sketch.is_owner(self, person: Int) -> Bool {
  @names[person].text != "?"
    and not any at, name in @names { name.has_died and @person(at) == person }
}

// Whether `lower` is that name itself, or is carried down from it.
fn Sketch.continues(self, upper: Int, lower: Int) -> Bool {
  upper == lower or @lines.any(line => {
    line.from == upper and @person(line.to) == @person(upper) and @continues(line.to, lower)
  })
}

fn Sketch.is_to_other(self, line: Line) -> Bool { @person(line.from) != @person(line.to) }

fn Sketch.names_estate(self, line: Size) -> Bool {
  @labels_on(line)
    .any(((label, _)) => (label.portion?.estate else label.reserved?.estate) is not none)
}

fn Sketch.has_estates(self) -> Bool {
  any at in 0..@lines.size { @names_estate(at) }
}

// The model always follows both estates. Where the chart names neither, it reports just the first.
fn Sketch.reported_estates(self) -> List<Estate> {
  if @has_estates() { [:surface, :minerals] } else { [:surface] }
}

fn Sketch.heading(self, text: Str, estate: Estate) -> Text {
  if @has_estates() { "{text} ({estate.name})" } else { text }
}

fn gap(heading: Str, place: Place) -> Text { "{heading}, at {place}" }

// Whether a line's label is on another line too. Its `level` is its position in `labels_on`.
fn shares_label(line: Line, other: Line, level: Int) -> Bool {
  [other.from == line.from, other == line, other.to == line.to][level]
}

fn Sketch.date_on(self, line: Size) -> Text? {
  @labels_on(line).filter_map(((label, _)) => label.date).first()
}

// Returns the other line that's the same deed, as it's from the same person on the same date, and
// joins this one above their share. No more than two lines of a sketch ever join.
fn Sketch.twin(self, at: Size) -> Size? {
  line = @lines[at]
  if @names[line.to].above.portion is none { return none }
  for index, other in @lines {
    is_copy = other.to == line.to and @person(other.from) == @person(line.from)
    if index != at and is_copy and @date_on(index) == @date_on(at) { return index }
  }

  none
}

// Returns the first label that would keep something from a buyer, but isn't on a buyer's line.
fn Sketch.stray_label(self) -> Place? { @first_stray(false) else @first_stray(true) }

// With `joins_twins`, the lines above their join lead to the giver's own name.
fn Sketch.first_stray(self, joins_twins: Bool) -> Place? {
  var strays = List<Place>()
  for at, line in @lines {
    for level, (label, start) in @labels_on(at) {
      var is_on_sale = false, stops_twin = false, sells_both = false
      for index, other in @lines {
        if not @is_to_other(other) { continue }
        is_shared = shares_label(line, other, level)
        if joins_twins and level < 2 and @twin(index) is not none {
          if is_shared and @names[other.to].above.portion?.estate is none { stops_twin = true }
        } else {
          if is_shared { is_on_sale = true }
          if other.from == line.from and not @names_estate(index) { sells_both = true }
        }
      }

      is_lost_note = label.note?.names_estate == true and sells_both and not stops_twin
      if not is_on_sale and (label.reserved is not none or is_lost_note) { strays.push(start) }
    }
  }

  strays.min_by(place => (place.line, place.column))
}

// Returns the first sketch from `make` that isn't to be refused.
fn readable(make: fn() -> Sketch) -> Sketch {
  loop {
    made = make()
    if made.stray_label() is none { return made }
  }
}

data Gift { to: Int, portion: Portion, reserved: Portion?, place: Place, notes: List<Text> }

// The gifts that leave one drawn name on one date. Below a join of twins there's just one, which
// follows whatever left either of the two `copies`.
data Deed { from: Int, copies: List<Int>, date: Text, gifts: List<Gift> }

// What the lines say, before any is applied.
data Reading { deeds: List<Deed> = [], gaps: List<Text> = [] }

fn Sketch.read_lines(self) -> Reading {
  var reading = Reading {}
  for at, line in @lines {
    twin = @twin(at)
    if twin is some(other) and @lines[other].from < line.from { continue }
    var portion: Portion? = none, place = sketch.name_place(line.to)
    var sharing: List<Line> = [line], reserved: Portion? = none, reserving = List<Line>()
    for level, (label, start) in @labels_on(at) {
      if twin is not none and level < 2 { continue }
      if portion is none and label != Label {} { place = start }
      passing = positions(@lines.size)
        .filter(index => shares_label(line, @lines[index], level))
        .filter(index => index == at or @twin(index) is none)
        .map(index => @lines[index])
      if label.portion is not none {
        portion = label.portion
        sharing = passing
      }

      if label.reserved is not none and @is_to_other(line) {
        reserved = label.reserved
        reserving = passing
      }
    }

    is_its_own = portion is some(stated) and (stated.is_each or sharing.size == 1)
    if @person(line.from) == @person(line.to) and not is_its_own { continue }

    // Below a join, "all" is clear, and so is a share that only one other person could be giving.
    is_clear_join = sharing.all(other => other.to == line.to)
      and ((portion?.sixths == 6 and portion?.of == :holding)
        or sharing.count(other => @is_to_other(other)) == 1)
    (some(day), some(share)) = (@date_on(at), portion) else {
      reading.gaps.push(gap("Incomplete line", place))
      continue
    }

    labels = @labels_on(at).map(((label, _)) => label)
    above = if twin is some(other) {
      labels[..2] + @labels_on(other)[..2].map(((label, _)) => label)
    } else {
      []
    }

    below = if twin is none { labels[..] } else { labels[2..] }
    notes = (above + below).filter_map(label => label.note)
    is_noted = @is_to_other(line) and notes.any(note => {
      note.keeps_back or note.may_be_share or (note.names_estate and share.estate is none)
    })

    is_reserved = reserved is some(kept)
      and (share.sixths != 6
        or kept.of is :bare
        or (kept.estate is some(estate) and share.estate is some(moved) and estate != moved)
        or reserving.count(other => @is_to_other(other)) > 1)
    if share.of is :bare or not (is_its_own or is_clear_join) or is_noted or is_reserved {
      reading.gaps.push(gap("Incomplete line", place))
    } else if day > "2027" {
      reading.gaps.push(gap("Dated after today", place))
    } else {
      dated = Set.of(above.filter(label => label.date is not none).filter_map(label => label.note))
      words = (dated.keys() + below.filter_map(label => label.note)).map(note => Text(note.words))
      copies: List<Int> = if twin is some(other) { [line.from, @lines[other].from] } else { [] }
      reading.add(line.from, copies, day, Gift {
        to: line.to,
        portion: share,
        reserved,
        place,
        notes: words,
      })
    }
  }

  reading
}

fn Reading.add(edit self, from: Int, copies: [Int], date: Str, gift: Gift) {
  if copies.is_empty()
      and edit @deeds.first_where(
        deed => deed.from == from and deed.copies.is_empty() and deed.date == date
      ) is some(deed) {
    deed.gifts.push(gift)
  } else {
    @deeds.push(Deed { from, copies, date, gifts: [gift] })
  }
}

fn Sketch.first_holdings(self) -> List<Int> {
  var held = List.filled(@names.size, 0)
  for at, name in @names { held[@person(at)] += whole / 6 * (name.holds_sixths else 0) }
  if held.sum() == 0 { held[0] = whole }
  held
}

fn Sketch.printed_name(self, name: Int) -> Text {
  text = @names[@person(name)].text
  if text == "?" { "? (at {sketch.name_place(name)})" } else { text }
}

// Lines that share a label can print the same cells, so a row also has the names at its line's
// ends.
type ChainRow = (Cells, Int, Int)

// The rows that lie behind what someone holds now, and those of their own chain. That has all that
// they've ever started with, received or given, and what lay behind each thing that they received.
data History { behind: List<ChainRow> = [], chain: List<ChainRow> = [] }

fn union(a: [ChainRow], b: [ChainRow]) -> List<ChainRow> { Set.of(a + b).keys().sorted() }

// `held` has each person's units of one estate, and `refused` has the heading and place of each
// deed that couldn't be applied to it.
data Book { held: List<Int>, histories: List<History>, refused: List<Text> = [] }

// There's a book for the surface, and then one for the minerals.
data State { is_done: List<Bool>, books: List<Book> }

fn Sketch.start(self, deeds: [Deed]) -> State {
  held = @first_holdings()
  var histories = held.map(_ => History {})
  for at, name in @names {
    has_whole = at == 0 and @names.all(other => other.holds_sixths is none)
    if name.holds_sixths is none and not has_whole { continue }
    share = fraction(held[@person(at)])
    row: Cells = ["start", @printed_name(at), share, "first owner", "at {sketch.name_place(at)}"]
    histories[@person(at)] = History { behind: [(row, at, at)], chain: [(row, at, at)] }
  }

  State { is_done: deeds.map(_ => false), books: List.filled(2, Book { held, histories }) }
}

fn Sketch.apply(self, edit state: State, deed: Deed) {
  had = state.books.map(book => book.held[@person(deed.from)])
  for at, estate in Estate.all {
    has_only_other = had[at] == 0 and had[1 - at] > 0
    gifts = deed.gifts.filter(gift => match gift.portion.estate {
      some(named) => named == estate
      none => not has_only_other or gift.portion.of is :whole or gift.reserved?.estate == estate
    })

    if not gifts.is_empty() {
      @apply_to(edit state.books[at], estate, Deed { ..deed, gifts })
    }
  }
}

fn measure(portion: Portion, had: Int) -> Int {
  (if portion.of is :whole { whole } else { had }) / 6 * portion.sixths
}

fn Sketch.apply_to(self, edit book: Book, estate: Estate, deed: Deed) {
  giver = @person(deed.from)
  had = book.held[giver]
  amounts = deed.gifts.map(gift => measure(gift.portion, had))
  kept: List<Int?> = deed.gifts.map(gift => {
    portion = try gift.reserved
    if (portion.estate else estate) == estate { measure(portion, had) } else { none }
  })

  if had == 0 or amounts.sum() > had or kept.any(units => (units else 0) > had) {
    heading = if had == 0 { "Break in the chain" } else { "More than the giver holds" }
    book.refused.push(gap(@heading(heading, estate), deed.gifts[0].place))
    book.refused.sort()
    return
  }

  behind = copy book.histories[giver].behind
  for at, gift in deed.gifts {
    recipient = @person(gift.to)
    passed = amounts[at] - (kept[at] else 0)
    book.held[giver] -= passed
    book.held[recipient] += passed

    portion = if gift.portion.sixths == 6 {
      "all"
    } else {
      fraction(whole / 6 * gift.portion.sixths)
    }

    base = if gift.portion.of is :whole { "the whole" } else { "a holding of {fraction(had)}" }
    reserving = kept[at].map(units => ", reserving {fraction(units)} of the whole") else ""
    parties = "{@printed_name(giver)} -> {@printed_name(recipient)}"
    row: Cells = [
      deed.date,
      parties,
      fraction(passed),
      "{portion} of {base}{reserving}",
      (["at {gift.place}"] + gift.notes).join(", "),
    ]
    traced = behind + [(row, deed.from, gift.to)]
    book.histories[recipient].behind = union(book.histories[recipient].behind, traced)
    book.histories[recipient].chain = union(book.histories[recipient].chain, traced)
    book.histories[giver].chain = union(book.histories[giver].chain, [(row, deed.from, gift.to)])
  }

  if book.held[giver] == 0 { book.histories[giver].behind.clear() }
}

// Two dates overlap just when one starts with the other.
fn Sketch.must_precede(self, a: Deed, b: Deed, by_lines: Bool) -> Bool {
  if not a.date.starts_with(b.date) and not b.date.starts_with(a.date) { return a.date < b.date }
  by_lines and (b.copies + [b.from]).any(from => {
    a.gifts.any(gift => @continues(gift.to, from))
      or (a.copies.is_empty()
        and (a.from != from or not b.copies.is_empty())
        and @continues(a.from, from))
  })
}

// Returns how each order that keeps to the dates would end, and to the lines too if `by_lines`.
fn Sketch.endings(self, deeds: [Deed], by_lines: Bool) -> Set<State> {
  var states = Set.of([@start(deeds)])
  for _ in deeds {
    var next = Set<State>()
    for state in states {
      for at, deed in deeds {
        is_waiting = any other, earlier in deeds {
          not state.is_done[other] and @must_precede(earlier, deed, by_lines)
        }

        if state.is_done[at] or is_waiting { continue }
        var after = copy state
        after.is_done[at] = true
        @apply(edit after, deed)
        _ = next.add(after)
      }
    }

    states = next
  }

  states
}

// A heading, and the rows below it.
type Section = (Text, List<Cells>)

// The owners' tables, the headings of all gaps but an uncertain order, and the chains. The gaps,
// the chains and each chain's rows are sorted.
data Summary { owners: List<Section> = [], gaps: List<Text>, chains: List<Section> = [] }

fn Sketch.summary(self, reading: Reading, ending: State) -> Summary {
  var summary = Summary { gaps: reading.gaps }
  for at in 0..@names.size {
    person = @person(at)
    has_line = @lines.any(line => @person(line.from) == person or @person(line.to) == person)
    if not has_line and @first_holdings()[person] == 0 {
      summary.gaps.push(gap("Unconnected name", sketch.name_place(at)))
    }
  }

  for estate in @reported_estates() { @summarize(edit summary, ending.books[Int(estate)], estate) }
  summary.gaps.sort()
  summary.chains.sort()
  summary
}

fn Sketch.summarize(self, edit summary: Summary, book: Book, estate: Estate) {
  held = book.held
  unexplained = @heading("Unexplained share", estate)
  summary.gaps.extend(book.refused)
  if held.sum() < whole { summary.gaps.push(gap(unexplained, sketch.name_place(0))) }

  var owners = List<Int>()
  for at, units in held {
    if units == 0 { continue }
    var heading = "Chain behind the {fraction(units)} of {@printed_name(at)}"
    if @is_owner(at) {
      owners.push(at)
    } else {
      summary.gaps.push(gap(unexplained, sketch.name_place(at)))
      heading = "Chain behind the unexplained {fraction(units)} left with {@printed_name(at)}"
    }

    summary.chains.push((@heading(heading, estate), book.histories[at].chain.map(row => row.0)))
  }

  owners.sort_by(person => -held[person])
  var rows = owners.map(person => row_of(@names[person].text, held[person]))
  remainder = whole - owners.sum(person => held[person])
  if remainder > 0 { rows.push(row_of("(unexplained)", remainder)) }
  summary.owners.push((@heading("Present owners", estate), rows + [row_of("(total)", whole)]))
}

fn row_of(name: Str, units: Int) -> Cells { [name, fraction(units)] }

fn expect_model_agrees(sketch: Sketch) {
  sections = report_on(sketch.draw())
  tables = sketch.reported_estates().size
  headings = sections[tables][1..].chunks(2).map(rows => Text(rows[0].trim()))
  certain = headings.filter(heading => not heading.starts_with("Uncertain order"))
  printed = Summary {
    owners: sections[..tables].map(rows => (rows[0], rows[1..].map(row => cells(row)))),
    gaps: certain.sorted(),
    chains: sections[tables + 1..]
      .map(rows => (rows[0], rows[1..].map(row => cells(row)).sorted()))
      .sorted(),
  }

  reading = sketch.read_lines()
  var endings = sketch.endings(reading.deeds, by_lines: true)
  if certain.size == headings.size {
    expect Set.of(endings.map(ending => sketch.summary(reading, ending))).keys() == [printed]
  } else {
    if endings.is_empty() { endings = sketch.endings(reading.deeds, by_lines: false) }
    expect endings.map(ending => sketch.summary(reading, ending)).has(printed)
  }
}

test "the owners, gaps and chains that are printed for a drawn chart are a plain model's" (
  seed: u64,
) {
  var rng = random.new(seed)
  for _ in 0..30 { expect_model_agrees(readable(() => Sketch(edit rng))) }
}

// Draws a chart that has reservations, and usually names the surface or the minerals.
fn sketch_with_terms(edit rng: random.Rng) -> Sketch {
  var made = Sketch(edit rng)
  has_estates = rng.chance(0.8)
  made.add_terms(edit rng, has_estates)
  made
}

test "so are those of a chart with reservations, surface and minerals" (seed: u64) {
  set_time_limit(120s)
  var rng = random.new(seed)
  for _ in 0..200 {
    expect_model_agrees(readable(() => sketch_with_terms(edit rng)))
  }
}

fn refused_at(drawing: Str) -> Place? {
  _ = chart.read_chart(drawing) catch mistake { return mistake.place }
  none
}

test "a chart is refused at the first label that would keep something back unseen" (seed: u64) {
  var rng = random.new(seed)
  for _ in 0..60 {
    var made = sketch_with_terms(edit rng)
    if rng.chance(0.5) and not made.lines.is_empty() {
      made.lines[rng.below(made.lines.size)].label.note = :mineral
    }

    expect refused_at(made.draw()) == made.stray_label()
  }
}

fn any_of(edit rng: random.Rng, choices: [Str]) -> Text { choices[rng.below(choices.size)] }

fn any_date(edit rng: random.Rng) -> Text {
  any_of(edit rng, ["1921", "1921", "1921-03", "1921-08", "1921-08-02", "1930"])
}

fn any_share(edit rng: random.Rng) -> Text {
  any_of(edit rng, ["all", "1/2 of share", "1/3 of share", "1/8 of whole", "all in surface", "1/2"])
    + any_of(edit rng, ["", "", " each", ", reserving 1/4 of share", " (except a way)"])
}

fn columns(cells: [Text]) -> Text { cells.map(cell => cell.pad_end(60)).join("") }

fn bar(lines: Int) -> Text { List.filled(lines, "+").join("-".repeat(59)) }

// Several copies of Ben each buy, may sell some, and join. Returns the rows down to the join.
fn copies_that_join(edit rng: random.Rng) -> List<Text> {
  copies = positions(rng.between(2, 3))
  [
    columns(copies.map(at => "[Owner {at}, holds 1/4]")),
    columns(copies.map(_ => "| {any_date(edit rng)}, all")),
    columns(copies.map(_ => "[Ben]")),
    columns(copies.map(_ => "+---+")),
    columns(copies.map(_ => "|   | {any_date(edit rng)}, 1/5 of share")),
    columns(copies.map(_ => "|  [Dan]")),
    bar(copies.size),
  ]
}

// Another giver may join the line, which may then fork. Each recipient goes on to sell.
fn deeds_below(edit rng: random.Rng) -> List<Text> {
  var rows = List<Text>()
  if rng.chance(0.3) { rows.extend([columns(["|", "[Eve, holds 1/4]"]), bar(2)]) }
  branches = positions(rng.between(1, 3))
  is_on_trunk = rng.chance(0.5)
  labels = branches.map(at => {
    if at > 0 and rng.chance(0.3) { "" } else { "{any_date(edit rng)}, {any_share(edit rng)}" }
  })

  rows + [
    if is_on_trunk { "| {labels[0]}" } else { "|" },
    bar(branches.size),
    columns(labels.map(label => if is_on_trunk { "|" } else { "| {label}" })),
    columns(branches.map(_ => any_of(edit rng, ["[Ben]", "[Cora]", "[Cora]", "[Dan]"]))),
    columns(branches.map(_ => "| {any_date(edit rng)}, 1/2 of share")),
    columns(branches.map(_ => "[Fay]")),
  ]
}

test "copies that join above a share are reported as if their name were drawn there" (seed: u64) {
  var rng = random.new(seed)
  for _ in 0..20 {
    (above, below) = (copies_that_join(edit rng), deeds_below(edit rng))
    (joined, drawn) = ((above + ["|"] + below).join("\n"), (above + ["[Ben]"] + below).join("\n"))
    expect refused_at(joined) == refused_at(drawn)
    if refused_at(drawn) is none { expect report_on(joined) == report_on(drawn) }
  }
}

fn units_in(text: Str) -> Int {
  (above, below) = text.cut('/')
  number = above.to_int() else panic("not a fraction")
  whole / ((below else "1").to_int() else panic("not a fraction")) * number
}

// Follows a printed chain from the top, as an examiner would, with nothing else to go by.
fn expect_chain_adds_up(heading: Str, rows: [Cells]) {
  words = heading.trim_prefix("Chain behind the ").trim_prefix("unexplained ")
  (share, some(rest)) = words.cut(' ') else panic("no owner")
  owner = rest
    .trim_prefix("of ")
    .trim_prefix("left with ")
    .trim_suffix(" (surface)")
    .trim_suffix(" (minerals)")

  var shown = Map<Text, Int>()
  for at, row in rows {
    units = units_in(row[2])
    (giver, recipient) = match row[1].cut_text(" -> ") {
      (from, some(to)) => (from, to)
      (first_owner, none) => ("", first_owner)
    }

    // Nobody gives what the chain hasn't shown them to get, and the rows are in date order.
    if row[0] != "start" {
      shown.get_or_insert(giver, 0) -= units
      expect shown[giver] >= 0
      dates = rows[..at].map(above => above[0]).filter(date => date != "start")
      expect dates.all(date => date <= row[0] or date.starts_with(row[0]))
    }

    shown.get_or_insert(recipient, 0) += units
  }

  expect shown.get(owner) == units_in(share)
}

test "each printed chain accounts for the share above it" (seed: u64) {
  var rng = random.new(seed)
  for at in 0..60 {
    made = readable(() => if at < 30 { Sketch(edit rng) } else { sketch_with_terms(edit rng) })
    for section in report_on(made.draw())[made.reported_estates().size + 1..] {
      expect_chain_adds_up(section[0], section[1..].map(row => cells(row)))
    }
  }
}

// Reads "40 acres", "13.25 acres" or "53 1/3 acres" back, as a number of hundredths of an acre
// that are each cut into the model's units.
fn area_in(cell: Str) -> i128 {
  acre = i128(whole) * 100
  if cell == "1 acre" { return acre }
  figure = cell.strip_suffix(" acres") else panic("not in acres")

  var area: i128 = 0
  for word in figure.words() {
    (above, below) = match (word.cut('/'), word.cut('.')) {
      ((top, some(bottom)), _) => (Text(top), Text(bottom))
      (_, (ones, some(places))) => ("{ones}{places}", "1" + "0".repeat(places.size))
      else => (Text(word), "1")
    }

    scaled = acre * (above.to_int() else panic("not a number"))
    divisor = i128(below.to_int() else panic("not a number"))
    expect scaled % divisor == 0
    area += scaled / divisor
  }

  area
}

test "a tract adds each row's exact acres to the tables of owners, and changes nothing else" (
  seed: u64,
) {
  var rng = random.new(seed)
  for _ in 0..30 {
    made = readable(() => sketch_with_terms(edit rng))
    hundredths = 1 + rng.below(100_000)
    plain = report_on(made.draw())
    measured =
      report_on(made.draw(), Tract.parse("{hundredths / 100}.{(hundredths % 100).zero_pad(2)}"))
    tables = made.reported_estates().size
    expect measured[tables..] == plain[tables..]

    for at, rows in plain[..tables] {
      expect measured[at].size == rows.size and measured[at][0] == rows[0]
      width = rows[1..].map(row => row.size).max() else panic("there's always a total")
      for line in 1..rows.size {
        area = cells(measured[at][line])[2]
        expect measured[at][line] == "{rows[line].pad_end(width)}  {area}"
        expect area_in(area) == i128(units_in(cells(rows[line])[1])) * hundredths
      }
    }
  }
}
