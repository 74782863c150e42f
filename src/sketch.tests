// Makes up small charts for tests, and draws them with forks, joins, crossings and carried names.
import random
import ./mistake { Place }

// What a fraction says that it's of. A bare one doesn't say.
pub table Base | words: Str {
  holding      | " of share"
  whole        | " of whole"
  bare         | ""
}

// The model has a type of its own for this, so that it shares nothing with the program.
pub type Estate = surface | minerals

pub data Portion { sixths: Int, of: Base, estate: Estate? = none, is_each: Bool = false }

pub table Note | words: Str       | keeps_back: Bool | names_estate: Bool | may_be_share: Bool {
  exception    | "(Except mill)"  | true             | false              | false
  retention    | "retains a way"  | true             | false              | false
  acreage      | "(more or less)" | false            | false              | false
  lease        | "deed to lessee" | false            | false              | false
  mineral      | "Mineral deed"   | false            | true               | false
  kin          | "Half brother"   | false            | false              | true
  aside        | "(north half)"   | false            | false              | false
}

pub data Label {
  date: Text? = none,
  portion: Portion? = none,
  reserved: Portion? = none,
  note: Note? = none,
}

// A drawn name. `above` is on all the lines that join into it, and `below` on all that fork from
// it.
pub data Name {
  text: Text,
  has_died: Bool = false,
  holds_sixths: Int? = none,
  above: Label = Label {},
  below: Label = Label {},
}

// What's left of a name to tell who it is.
pub fn Name.plain_text(self) -> Text { @text.lower_ascii().replace(".", "") }

pub data Line { from: Size, to: Size, label: Label = Label {} }

pub data Sketch { names: List<Name>, lines: List<Line>, is_boxed: Bool }

const people: List<Text> = ["Ada", "Ada", "Ada", "ADA", "Ben", "Ben", "Ben.", "Cora", "Cora", "?"]

const dates: List<Text> = [
  "1919", "1920", "1921", "1921-03", "1921-03-05", "1921", "1921-08", "1922",
]

// Dates mostly rise down the page, or few givers would have anything to give yet.
fn date_near(edit rng: random.Rng, name: Int) -> Text {
  if rng.chance(0.03) { return "2999" }
  at = if rng.chance(0.2) { rng.below(dates.size) } else { name + rng.below(3) }
  dates[min(at, dates.size - 1)]
}

pub fn Sketch.new(edit rng: random.Rng) -> Sketch {
  names = List.filled_by(rng.between(3, 7), _ => {
    Name { text: people[rng.below(people.size)], has_died: rng.chance(0.08) }
  })

  var lines = List<Line>()
  for to in 1..names.size {
    for _ in 0..[0, 1, 1, 1, 2, 2, 2][rng.below(7)] {
      _ = lines.push_unique(Line { from: rng.below(to), to })
    }
  }

  // A line's position is also its lane, so this decides which ones cross.
  rng.shuffle(edit lines)
  var sketch = Sketch { names, lines, is_boxed: rng.chance(0.5) }
  sketch.add_first_owners(edit rng)
  sketch.add_labels(edit rng)
  sketch
}

fn Sketch.add_first_owners(edit self, edit rng: random.Rng) {
  var left = 6, owners = Set<Text>()
  for at, edit name in @names {
    if left == 0 or @lines.any(line => line.to == at) or rng.chance(0.3) { continue }
    if not owners.add(name.plain_text()) { continue }
    sixths = rng.between(1, left)
    name.holds_sixths = sixths
    left -= sixths
  }
}

// No line gets two dates or two shares, but a few get none.
fn Sketch.add_labels(edit self, edit rng: random.Rng) {
  for at in 0..@names.size {
    if @lines.any(line => line.from == at) {
      @names[at].below = fill_in(edit rng, at, [], date_chance: 0.3, portion_chance: 0.15)
    }

    forks = @lines.filter(line => line.to == at).map(line => @names[line.from].below)
    if not forks.is_empty() {
      @names[at].above = fill_in(edit rng, at - 1, forks, date_chance: 0.2, portion_chance: 0.2)
    }
  }

  for edit line in @lines {
    is_carry = @names[line.from].text == @names[line.to].text
    chance = if is_carry { 0.2 } else { 0.96 }
    shared = [@names[line.from].below, @names[line.to].above]
    line.label = fill_in(edit rng, line.from, shared, date_chance: chance, portion_chance: chance)
  }
}

// Returns a label that says only what the others leave unsaid.
fn fill_in(
  edit rng: random.Rng,
  name: Int,
  others: [Label],
  date_chance: F64,
  portion_chance: F64,
) -> Label {
  var label = Label {}
  if others.all(other => other.date is none) and rng.chance(date_chance) {
    label.date = date_near(edit rng, name)
  }

  if others.all(other => other.portion is none) and rng.chance(portion_chance) {
    label.portion = any_portion(edit rng)
  }

  if rng.chance(0.04) { label.note = Note.all[rng.below(Note.all.size)] }
  label
}

fn any_portion(edit rng: random.Rng) -> Portion {
  of = if rng.chance(0.04) { Base.bare } else if rng.chance(0.3) { :whole } else { :holding }
  sixths = if of is :whole {
    rng.between(1, 2)
  } else {
    [1, 2, 2, 3, 3, 3, 6, 6, 6, 7][rng.below(10)]
  }

  Portion { sixths, of, is_each: rng.chance(0.5) }
}

// Gives some lines a reservation, though none gets two. With `has_estates`, some shares and
// reservations name the surface or the minerals.
pub fn Sketch.add_terms(edit self, edit rng: random.Rng, has_estates: Bool) {
  estate_chance = if has_estates { 0.4 } else { 0.0 }
  for edit name in @names {
    name.above.vary_portion(edit rng, estate_chance)
    name.below.vary_portion(edit rng, estate_chance)
  }

  for at in 0..@lines.size {
    @lines[at].label.vary_portion(edit rng, estate_chance)
    Line { from, to, .. } = @lines[at]
    is_all = @labels_on(at).any(written => written.label.portion?.sixths == 6)
    if not rng.chance(if is_all { 0.6 } else { 0.05 }) { continue }

    var reserved = any_portion(edit rng)
    if rng.chance(estate_chance) { reserved.estate = Estate.all[rng.below(2)] }
    var next = copy self
    match rng.below(6) {
      0 => next.names[from].below.reserved = reserved
      1 => next.names[to].above.reserved = reserved
      else => next.lines[at].label.reserved = reserved
    }

    if every line in 0..@lines.size { next.reservations_on(line) <= 1 } { self = next }
  }
}

fn Sketch.reservations_on(self, line: Size) -> Int {
  @labels_on(line).count(written => written.label.reserved is not none)
}

// Only a line that gives everything can reserve, so this makes more of those.
fn Label.vary_portion(edit self, edit rng: random.Rng, estate_chance: F64) {
  edit portion = @portion else return
  if rng.chance(0.3) { portion.sixths = 6 }
  if rng.chance(estate_chance) { portion.estate = Estate.all[rng.below(2)] }
}

fn Portion.text(self) -> Text {
  share = if @sixths == 6 and @of is :holding { "all" } else { "{@sixths}/6{@of.words}" }
  estate = @estate.map(named => " in {named.name}") else ""
  "{share}{estate}{if @is_each { " each" } else { "" }}"
}

fn Label.text(self) -> Text {
  var parts = List<Text>()
  if @date is some(date) { parts.push(date) }
  if @portion is some(portion) { parts.push(portion.text()) }
  if @reserved is some(portion) { parts.push("reserving {portion.text()}") }
  if @note is some(note) { parts.push(note.words) }
  parts.join(", ")
}

fn Name.caption(self) -> Text {
  holds = @holds_sixths.map(sixths => ", holds {sixths}/6") else ""
  "[{@text}{holds}{if @has_died { ", died 1920" } else { "" }}]"
}

// Names go down the left, and each line runs down a lane of its own on their right. Every name has
// these six rows, whether or not it needs them all.
type Row = join | above | name | below | fork | lanes

const trunk = 2

fn lane(line: Int) -> Int { 108 * (line + 1) }

fn place(name: Int, row: Row, column: Int) -> Place {
  Place { line: 6 * name + Int(row) + 1, column }
}

pub fn name_place(name: Int) -> Place { place(name, :name, 1) }

// A label, which may be blank, and where it starts. No two have the same place.
pub data Written { label: Label, place: Place }

// Returns the three labels that a line passes, from the top down.
pub fn Sketch.labels_on(self, at: Size) -> List<Written> {
  @labels_above_join(at) + [@label_below_join(at)]
}

// Returns the label above the fork that a line leaves by, and the one on its own lane.
pub fn Sketch.labels_above_join(self, at: Size) -> List<Written> {
  line = @lines[at]
  [
    Written { label: @names[line.from].below, place: place(line.from, :below, trunk + 2) },
    Written { label: line.label, place: place(line.from, :lanes, lane(at) + 2) },
  ]
}

// Returns the label that a line shares with any other that leads to the same name.
pub fn Sketch.label_below_join(self, at: Size) -> Written {
  to = @lines[at].to
  Written { label: @names[to].above, place: place(to, :above, trunk + 2) }
}

data Canvas { rows: List<List<Char>> }

fn Canvas.write(edit self, start: Place, text: Str) {
  edit row = @rows[start.line - 1]
  for offset, character in text.char_list() {
    row.grow_to(start.column + offset, ' ')
    row[start.column + offset - 1] = character
  }
}

// Draws a bar from the trunk to the lanes. `corners` has its left end, its tee and its right end.
fn Canvas.bar(edit self, name: Int, row: Row, lanes: [Int], corners: [Str]) {
  last = lanes.last() else return
  @write(place(name, row, trunk), corners[0] + "─".repeat(last - trunk))
  for column in lanes {
    @write(place(name, row, column), corners[if column < last { 1 } else { 2 }])
  }
}

pub fn Sketch.draw(self) -> Text {
  var canvas = Canvas { rows: List.filled(6 * @names.size, List<Char>()) }
  for at, name in @names {
    canvas.write(name_place(at), name.caption())
    var arriving = List<Int>(), leaving = List<Int>()
    for index, line in @lines {
      if line.to == at { arriving.push(lane(index)) }
      if line.from == at { leaving.push(lane(index)) }
    }

    canvas.bar(at, :join, arriving, ["┌", "┴", "┘"])
    canvas.bar(at, :fork, leaving, ["└", "┬", "┐"])
    if not arriving.is_empty() { canvas.write(place(at, :above, trunk), "│") }
    if not leaving.is_empty() { canvas.write(place(at, :below, trunk), "│") }
  }

  // The lanes go over the bars, which leaves a crossing wherever they don't meet.
  for index, line in @lines {
    for row in place(line.from, :lanes, 1).line..place(line.to, :join, 1).line {
      canvas.write(Place { line: row, column: lane(index) }, "│")
    }

    for written in @labels_on(index) { canvas.write(written.place, written.label.text()) }
  }

  var text = ""
  for row in canvas.rows {
    for character in row {
      text.push_char(if @is_boxed { character } else { plain(character) })
    }

    text.push('\n')
  }

  text
}

table plain(character: Char) -> Char {
  '│'                                    => '|'
  '─'                                    => '-'
  '┌' or '┴' or '┘' or '└' or '┬' or '┐' => '+'
  else                                   => character
}
