// A plain model of README.md and NOTES.md, which report.tests compares with the printed report. It
// reads a sketch and not its drawing, and uses none of the program's code.
import ./mistake { Place }
import ./sketch { Estate, Label, Line, Note, Portion, Sketch, Written }

pub type Cells = List<Text>

// A sketch has at most twelve lines, all in sixths, so no unit is ever split.
pub const whole = 6.pow(13)

fn fraction(units: Int) -> Text {
  divisor = units.gcd(whole)
  if divisor == whole { "{units / whole}" } else { "{units / divisor}/{whole / divisor}" }
}

// A person goes by the position of the first name that's drawn for them.
fn Sketch.person(self, name: Int) -> Int {
  text = @names[name].plain_text()
  if text == "?" { return name }
  @names.find_where(other => other.plain_text() == text) else panic("it matches itself")
}

fn Sketch.is_owner(self, person: Int) -> Bool {
  @names[person].text != "?"
    and not any at, name in @names { name.has_died and @person(at) == person }
}

// Whether `lower` is that name itself, or is carried down from it.
fn Sketch.continues(self, upper: Int, lower: Int) -> Bool {
  upper == lower or @lines.any(line => {
    line.from == upper and @person(line.to) == @person(upper) and @continues(line.to, lower)
  })
}

fn Sketch.is_to_other(self, line: Line) -> Bool { @person(line.from) != @person(line.to) }

fn names_estate(labels: [Written]) -> Bool {
  labels.any(
    written => (written.label.portion?.estate else written.label.reserved?.estate) is not none
  )
}

fn Sketch.has_estates(self) -> Bool {
  any at in 0..@lines.size { names_estate(@labels_on(at)) }
}

// The model always follows both estates. Where the chart names neither, it reports just the first.
fn Sketch.reported_estates(self) -> List<Estate> {
  if @has_estates() { [:surface, :minerals] } else { [:surface] }
}

pub fn count_tables(made: Sketch) -> Size { made.reported_estates().size }

fn Sketch.heading(self, text: Str, estate: Estate) -> Text {
  if @has_estates() { "{text} ({estate.name})" } else { text }
}

fn gap(heading: Str, place: Place) -> Text { "{heading}, at {place}" }

fn Sketch.date_on(self, line: Size) -> Text? {
  @labels_on(line).filter_map(written => written.label.date).first()
}

// Returns the other line that's the same deed, as it's from the same person on the same date, and
// joins this one above their share. No more than two lines of a sketch ever join.
fn Sketch.twin(self, at: Size) -> Size? {
  line = @lines[at]
  if @names[line.to].above.portion is none { return none }
  for index, other in @lines {
    is_copy = other.to == line.to and @person(other.from) == @person(line.from)
    if index != at and is_copy and @date_on(index) == @date_on(at) { return index }
  }

  none
}

// A line as it's judged. Twins make a single course, which leaves both of their `copies`. Its `own`
// label is then just the one below their join, and the rest are `above_join`.
data Course {
  line: Line,
  date: Text?,
  own: List<Written>,
  above_join: List<Written> = [],
  copies: List<Int> = [],
}

fn Course.portion(self) -> Portion? { @own.filter_map(written => written.label.portion).first() }

// A gap or a chain points to the share, or else to the last label, or else to the recipient.
fn Course.place(self) -> Place {
  shown = @own.first_where(written => written.label.portion is not none)
    else @own.last_where(written => written.label != Label {})
  shown?.place else sketch.name_place(@line.to)
}

// Above a join, only the notes of a label that has the date are printed, and each just once.
fn Course.printed_notes(self) -> List<Text> {
  dated = @above_join.filter(written => written.label.date is not none)
  (Set.of(notes_in(dated)).keys() + notes_in(@own)).map(note => Text(note.words))
}

fn notes_in(labels: [Written]) -> List<Note> { labels.filter_map(written => written.label.note) }

fn Sketch.courses_as_drawn(self) -> List<Course> {
  List.filled_by(@lines.size, at => {
    Course { line: @lines[at], date: @date_on(at), own: @labels_on(at) }
  })
}

fn Sketch.courses_with_twins_joined(self) -> List<Course> {
  var courses = List<Course>()
  for at, course in @courses_as_drawn() {
    twin = @twin(at) else {
      courses.push(course)
      continue
    }

    if @lines[twin].from < course.line.from { continue }
    courses.push(Course {
      ..course,
      own: [@label_below_join(at)],
      above_join: @labels_above_join(at) + @labels_above_join(twin),
      copies: [course.line.from, @lines[twin].from],
    })
  }

  courses
}

// Returns the label at which the chart is refused: one that would keep something from a buyer, but
// isn't on a buyer's line. It takes two looks, since neither finds all that the other does. Only as
// drawn is a twin a sale from its own name, which strands a note about an estate beside it. Only
// once twins are joined is a reservation above their join off the buyer's line. What's stray as
// drawn is refused first, even if it's further down.
pub fn stray_label(made: Sketch) -> Place? {
  made.first_stray(made.courses_as_drawn()) else made.first_stray(made.courses_with_twins_joined())
}

fn Sketch.first_stray(self, courses: [Course]) -> Place? {
  sales = courses.filter(course => @is_to_other(course.line))
  var strays = List<Place>()
  for at, line in @lines {
    sells_both = sales.any(sale => {
      sale.copies.is_empty() and sale.line.from == line.from and not names_estate(sale.own)
    })

    for written in @labels_on(at) {
      if sales.any(sale => sale.own.has(written)) { continue }
      stops_twins =
        sales.any(sale => sale.above_join.has(written) and sale.portion()?.estate is none)
      is_lost_note = written.label.note?.names_estate == true and sells_both and not stops_twins
      if written.label.reserved is not none or is_lost_note { strays.push(written.place) }
    }
  }

  strays.min_by(place => (place.line, place.column))
}

data Gift { to: Int, portion: Portion, reserved: Portion?, place: Place, notes: List<Text> }

// The gifts that leave one drawn name on one date. Below a join of twins there's just one, which
// follows whatever left either of the two `copies`.
data Deed { from: Int, copies: List<Int>, date: Text, gifts: List<Gift> }

// What the lines say, before any is applied.
data Reading { deeds: List<Deed> = [], gaps: List<Text> = [] }

fn Sketch.read_lines(self) -> Reading {
  var reading = Reading {}
  courses = @courses_with_twins_joined()
  for course in courses {
    if not @is_to_other(course.line) and not has_share_to_itself(course, courses) { continue }
    if course.date is some(day) and @gift_on(course, courses) is some(gift) {
      if day > "2027" {
        reading.gaps.push(gap("Dated after today", gift.place))
      } else {
        reading.add(course, day, gift)
      }
    } else {
      reading.gaps.push(gap("Incomplete line", course.place()))
    }
  }

  reading
}

// Returns the lines of the courses that pass the label on this one that `is_wanted`.
fn lines_sharing(course: Course, courses: [Course], is_wanted: fn(Label) -> Bool) -> List<Line> {
  shared_label = course.own.first_where(written => is_wanted(written.label)) else return []
  courses.filter(other => other.own.has(shared_label)).map(other => other.line)
}

fn has_share_to_itself(course: Course, courses: [Course]) -> Bool {
  course.portion()?.is_each == true
    or lines_sharing(course, courses, label => label.portion is not none).size == 1
}

// Returns none if something other than its date leaves the course incomplete.
fn Sketch.gift_on(self, course: Course, courses: [Course]) -> Gift? {
  portion = try course.portion()
  if portion.of is :bare { return none }
  if not has_share_to_itself(course, courses) and not @is_clear_join(course, portion, courses) {
    return none
  }

  gift = Gift {
    to: course.line.to,
    portion,
    reserved: none,
    place: course.place(),
    notes: course.printed_notes(),
  }

  if not @is_to_other(course.line) { return gift }
  if notes_in(course.above_join + course.own).any(note => stops(note, portion)) { return none }
  reserved = course.own.filter_map(written => written.label.reserved).first() else return gift
  reserving = lines_sharing(course, courses, label => label.reserved is not none)
  is_shared = reserving.count(line => @is_to_other(line)) > 1
  if is_shared or not can_reserve(reserved, portion) { none } else { Gift { ..gift, reserved } }
}

// Below a join, "all" is clear, and so is a share that only one other person could be giving.
fn Sketch.is_clear_join(self, course: Course, portion: Portion, courses: [Course]) -> Bool {
  sharing = lines_sharing(course, courses, label => label.portion is not none)
  is_all = portion.sixths == 6 and portion.of is :holding
  sharing.all(line => line.to == course.line.to)
    and (is_all or sharing.count(line => @is_to_other(line)) == 1)
}

fn stops(note: Note, portion: Portion) -> Bool {
  note.keeps_back or note.may_be_share or (note.names_estate and portion.estate is none)
}

fn can_reserve(kept: Portion, given: Portion) -> Bool {
  is_moved = kept.estate is none or given.estate is none or kept.estate == given.estate
  given.sixths == 6 and kept.of is not :bare and is_moved
}

fn Reading.add(edit self, course: Course, date: Str, gift: Gift) {
  from = course.line.from
  if course.copies.is_empty()
      and edit @deeds.first_where(
        deed => deed.from == from and deed.copies.is_empty() and deed.date == date
      ) is some(deed) {
    deed.gifts.push(gift)
  } else {
    @deeds.push(Deed { from, copies: course.copies, date, gifts: [gift] })
  }
}

fn Sketch.first_holdings(self) -> List<Int> {
  var held = List.filled(@names.size, 0)
  for at, name in @names { held[@person(at)] += whole / 6 * (name.holds_sixths else 0) }
  if held.sum() == 0 { held[0] = whole }
  held
}

fn Sketch.printed_name(self, name: Int) -> Text {
  text = @names[@person(name)].text
  if text == "?" { "? (at {sketch.name_place(name)})" } else { text }
}

// Lines that share a label can print the same cells, so a row also has the names at its line's
// ends.
type ChainRow = (Cells, Int, Int)

// The rows that lie behind what someone holds now, and those of their own chain. That has all that
// they've ever started with, received or given, and what lay behind each thing that they received.
data History { behind: List<ChainRow> = [], chain: List<ChainRow> = [] }

fn union(a: [ChainRow], b: [ChainRow]) -> List<ChainRow> { Set.of(a + b).keys().sorted() }

// `held` has each person's units of one estate, and `refused` has the heading and place of each
// deed that couldn't be applied to it.
data Book { held: List<Int>, histories: List<History>, refused: List<Text> = [] }

// There's a book for the surface, and then one for the minerals.
data State { is_done: List<Bool>, books: List<Book> }

fn Sketch.start(self, deeds: [Deed]) -> State {
  held = @first_holdings()
  var histories = held.map(_ => History {})
  for at, name in @names {
    has_whole = at == 0 and @names.all(other => other.holds_sixths is none)
    if name.holds_sixths is none and not has_whole { continue }
    share = fraction(held[@person(at)])
    row: Cells = ["start", @printed_name(at), share, "first owner", "at {sketch.name_place(at)}"]
    histories[@person(at)] = History { behind: [(row, at, at)], chain: [(row, at, at)] }
  }

  State { is_done: deeds.map(_ => false), books: List.filled(2, Book { held, histories }) }
}

fn Sketch.apply(self, edit state: State, deed: Deed) {
  had = state.books.map(book => book.held[@person(deed.from)])
  for at, estate in Estate.all {
    has_only_other = had[at] == 0 and had[1 - at] > 0
    gifts = deed.gifts.filter(gift => match gift.portion.estate {
      some(named) => named == estate
      none => not has_only_other or gift.portion.of is :whole or gift.reserved?.estate == estate
    })

    if not gifts.is_empty() {
      @apply_to(edit state.books[at], estate, Deed { ..deed, gifts })
    }
  }
}

fn measure(portion: Portion, had: Int) -> Int {
  (if portion.of is :whole { whole } else { had }) / 6 * portion.sixths
}

fn Sketch.apply_to(self, edit book: Book, estate: Estate, deed: Deed) {
  giver = @person(deed.from)
  had = book.held[giver]
  amounts = deed.gifts.map(gift => measure(gift.portion, had))
  kept: List<Int?> = deed.gifts.map(gift => {
    portion = try gift.reserved
    if (portion.estate else estate) == estate { measure(portion, had) } else { none }
  })

  if had == 0 or amounts.sum() > had or kept.any(units => (units else 0) > had) {
    heading = if had == 0 { "Break in the chain" } else { "More than the giver holds" }
    book.refused.push(gap(@heading(heading, estate), deed.gifts[0].place))
    book.refused.sort()
    return
  }

  behind = copy book.histories[giver].behind
  for at, gift in deed.gifts {
    recipient = @person(gift.to)
    passed = amounts[at] - (kept[at] else 0)
    book.held[giver] -= passed
    book.held[recipient] += passed

    portion = if gift.portion.sixths == 6 {
      "all"
    } else {
      fraction(whole / 6 * gift.portion.sixths)
    }

    base = if gift.portion.of is :whole { "the whole" } else { "a holding of {fraction(had)}" }
    reserving = kept[at].map(units => ", reserving {fraction(units)} of the whole") else ""
    parties = "{@printed_name(giver)} -> {@printed_name(recipient)}"
    row: Cells = [
      deed.date,
      parties,
      fraction(passed),
      "{portion} of {base}{reserving}",
      (["at {gift.place}"] + gift.notes).join(", "),
    ]
    traced = behind + [(row, deed.from, gift.to)]
    book.histories[recipient].behind = union(book.histories[recipient].behind, traced)
    book.histories[recipient].chain = union(book.histories[recipient].chain, traced)
    book.histories[giver].chain = union(book.histories[giver].chain, [(row, deed.from, gift.to)])
  }

  if book.held[giver] == 0 { book.histories[giver].behind.clear() }
}

// Two dates overlap just when one starts with the other.
fn Sketch.must_precede(self, a: Deed, b: Deed, by_lines: Bool) -> Bool {
  if not a.date.starts_with(b.date) and not b.date.starts_with(a.date) { return a.date < b.date }
  by_lines and (b.copies + [b.from]).any(from => {
    a.gifts.any(gift => @continues(gift.to, from))
      or (a.copies.is_empty()
        and (a.from != from or not b.copies.is_empty())
        and @continues(a.from, from))
  })
}

// Returns how each order that keeps to the dates would end, and to the lines too if `by_lines`.
fn Sketch.endings(self, deeds: [Deed], by_lines: Bool) -> Set<State> {
  var states = Set.of([@start(deeds)])
  for _ in deeds {
    var next = Set<State>()
    for state in states {
      for at, deed in deeds {
        is_waiting = any other, earlier in deeds {
          not state.is_done[other] and @must_precede(earlier, deed, by_lines)
        }

        if state.is_done[at] or is_waiting { continue }
        var after = copy state
        after.is_done[at] = true
        @apply(edit after, deed)
        _ = next.add(after)
      }
    }

    states = next
  }

  states
}

// A heading, and the rows below it.
pub type Section = (Text, List<Cells>)

// The owners' tables, the headings of all gaps but an uncertain order, and the chains. The gaps,
// the chains and each chain's rows are sorted.
pub data Summary { owners: List<Section> = [], gaps: List<Text>, chains: List<Section> = [] }

fn Sketch.summary(self, reading: Reading, ending: State) -> Summary {
  var summary = Summary { gaps: reading.gaps }
  for at in 0..@names.size {
    person = @person(at)
    has_line = @lines.any(line => @person(line.from) == person or @person(line.to) == person)
    if not has_line and @first_holdings()[person] == 0 {
      summary.gaps.push(gap("Unconnected name", sketch.name_place(at)))
    }
  }

  for estate in @reported_estates() { @summarize(edit summary, ending.books[Int(estate)], estate) }
  summary.gaps.sort()
  summary.chains.sort()
  summary
}

fn Sketch.summarize(self, edit summary: Summary, book: Book, estate: Estate) {
  held = book.held
  unexplained = @heading("Unexplained share", estate)
  summary.gaps.extend(book.refused)
  if held.sum() < whole { summary.gaps.push(gap(unexplained, sketch.name_place(0))) }

  var owners = List<Int>()
  for at, units in held {
    if units == 0 { continue }
    var heading = "Chain behind the {fraction(units)} of {@printed_name(at)}"
    if @is_owner(at) {
      owners.push(at)
    } else {
      summary.gaps.push(gap(unexplained, sketch.name_place(at)))
      heading = "Chain behind the unexplained {fraction(units)} left with {@printed_name(at)}"
    }

    summary.chains.push((@heading(heading, estate), book.histories[at].chain.map(row => row.0)))
  }

  owners.sort_by(person => -held[person])
  var rows = owners.map(person => row_of(@names[person].text, held[person]))
  remainder = whole - owners.sum(person => held[person])
  if remainder > 0 { rows.push(row_of("(unexplained)", remainder)) }
  summary.owners.push((@heading("Present owners", estate), rows + [row_of("(total)", whole)]))
}

fn row_of(name: Str, units: Int) -> Cells { [name, fraction(units)] }

// Returns what would be reported after each order that keeps to the dates, and to the lines too if
// `by_lines`.
pub fn summaries(made: Sketch, by_lines: Bool) -> List<Summary> {
  reading = made.read_lines()
  made.endings(reading.deeds, by_lines).map(ending => made.summary(reading, ending))
}
