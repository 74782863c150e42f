// What the tests of several modules share.
import time { Date }
import unicode
import ./mistake { Place }
import ./page { Phrase }

pub const today = Date { year: 2027, month: 1, day: 8 }

// Puts a letter in upper case where `capitals` has its bit set.
pub fn in_mixed_case(text: Str, capitals: u16) -> Text {
  var mixed = ""
  for at, letter in text.char_list() {
    is_upper = (Int(capitals) >> (at % 16)) % 2 == 1
    mixed.push_char(if is_upper { unicode.upper_char(letter) } else { letter })
  }

  mixed
}

// A name or a label whose place doesn't matter.
pub fn phrase(text: Str) -> Phrase { Phrase { text, place: Place { line: 1, column: 1 }, end: 1 } }
