// Sorts the characters of a drawing into strokes, names and labels.
import unicode
import ./mistake { Mistake, Place }

// Whether a stroke has to join something on one of its sides.
pub type Arm = absent | optional | required

// `lean` is how many columns to the right a stroke's top points. Its foot points the other way.
pub table Stroke | drawn: Str | up: Arm   | down: Arm | left: Arm | right: Arm | lean: Int {
  vertical       | "|│v▼"     | :required | :required | :absent   | :absent    | 0
  slash          | "/"        | :required | :required | :absent   | :absent    | 1
  backslash      | "\\"       | :required | :required | :absent   | :absent    | -1
  horizontal     | "-─"       | :absent   | :absent   | :required | :required  | 0
  plus           | "+"        | :optional | :optional | :optional | :optional  | 0
  top_left       | "┌╭"       | :absent   | :required | :absent   | :required  | 0
  top_right      | "┐╮"       | :absent   | :required | :required | :absent    | 0
  bottom_left    | "└╰"       | :required | :absent   | :absent   | :required  | 0
  bottom_right   | "┘╯"       | :required | :absent   | :required | :absent    | 0
  tee_down       | "┬"        | :absent   | :required | :required | :required  | 0
  tee_up         | "┴"        | :required | :absent   | :required | :required  | 0
  tee_right      | "├"        | :required | :required | :absent   | :required  | 0
  tee_left       | "┤"        | :required | :required | :required | :absent    | 0
  cross          | "┼"        | :required | :required | :required | :required  | 0
}

const strokes_by_character: Map<Char, Stroke> = Map.of_pairs(
  Stroke.all.flat_map(stroke => stroke.drawn.char_list().map(character => (character, stroke)))
)

// A name or a label. `end` is the column just after it. A name's text leaves out its brackets.
pub data Phrase { text: Text, place: Place, end: Int }

pub data Row {
  line: Int,
  strokes: Map<Int, Stroke> = Map(),  // by column, from left to right
  names: List<Phrase> = [],
  labels: List<Phrase> = [],
}

// A comment gets no row, so lines pass through it.
pub fn read_rows(drawing: Str) -> List<Row> {
  var rows = List<Row>()
  for index, text in drawing.trim_prefix("\u{feff}").lines() {
    if not text.trim_start().starts_with("#") { rows.push(read_row(Line(index + 1, text))) }
  }

  rows
}

// `columns` has the column of each character, and then the one after the last.
type Line { number: Int, characters: List<Char>, columns: List<Int> }

fn Line.new(number: Int, text: Str) -> Line {
  characters = text.trim_end().char_list()
  var columns: List<Int> = [1], column = 1
  for character in characters {
    place = Place { line: number, column }
    if character == '\t' {
      fail Mistake(place, "a tab has no fixed width, so draw with spaces")
    }

    if character.is_unsafe_to_print() { fail Mistake(place, "a control character can't be drawn") }
    column += unicode.char_width(character)
    columns.push(column)
  }

  Line { number, characters, columns }
}

fn read_row(line: Line) -> Row {
  var row = Row { line: line.number }, at = 0
  while line.characters.get(at) is some(character) {
    if character.is_space() {
      at += 1
    } else if character == '[' {
      end = line.find_closing(at, ']') + 1
      row.names.push(line.phrase(at, end, line.text(at + 1, end - 1)))
      at = end
    } else if strokes_by_character.get(character) is some(stroke)
        and (character != 'v' or line.is_line_work(at)) {
      row.strokes[line.columns[at]] = stroke
      at += 1
    } else {
      end = line.end_of_label(at)
      row.labels.push(line.phrase(at, end, line.text(at, end)))
      at = end
    }
  }

  row
}

fn Line.place(self, at: Int) -> Place { Place { line: @number, column: @columns[at] } }

// Leaves out what can't be seen, such as a soft hyphen that came with pasted text.
fn Line.text(self, start: Int, end: Int) -> Text {
  var text = ""
  for character in @characters[start..end] {
    if not unicode.is_default_ignorable(character) { text.push_char(character) }
  }

  text
}

fn Line.phrase(self, start: Int, end: Int, text: Str) -> Phrase {
  Phrase { text: unicode.words(text).join(" "), place: @place(start), end: @columns[end] }
}

fn Line.find_closing(self, start: Int, closing: Char) -> Int {
  opening = @characters[start]
  for at in start + 1..@characters.size {
    if @characters[at] == closing { return at }
    if @characters[at] == opening { break }
  }

  fail Mistake(@place(start), "this {opening} isn't closed by a {closing} on its row")
}

// Whether the word that starts here is made only of strokes.
fn Line.is_line_work(self, start: Int) -> Bool {
  for character in @characters[start..] {
    if character.is_space() { break }
    if not strokes_by_character.has(character) { return false }
  }

  true
}

// A label runs until two spaces, a name or a line. Nothing ends it inside parentheses.
fn Line.end_of_label(self, start: Int) -> Int {
  var at = start
  while @characters.get(at) is some(character) and not interrupts_label(character) {
    if character.is_space() and @is_blank_or_drawn(at + 1) { break }
    at = if character == '(' { @find_closing(at, ')') + 1 } else { at + 1 }
  }

  at
}

fn Line.is_blank_or_drawn(self, at: Int) -> Bool {
  character = @characters.get(at) else return true
  interrupts_label(character) or @is_line_work(at)
}

// The other strokes can be part of a date, a fraction or a word.
fn interrupts_label(character: Char) -> Bool {
  character == '[' or (strokes_by_character.has(character) and character is not '-' | '/' | 'v')
}
