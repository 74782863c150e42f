// A label, or what's between a name's brackets, is a list of parts with commas between them. A part
// is understood whole or not at all, so that "excepting 1/4 of whole" can't pass for a transfer of
// 1/4. This splits them up, and has the ways of looking at their words.
import unicode
import ../mistake { Mistake }
import ../page { Phrase }

// `asides` are in parentheses, and `pieces` has the text before each of them and after the last.
pub data Part { pieces: List<Text> = [""], asides: List<Text> = [] }

// Returns the part as it was written.
pub fn Part.text(self) -> Text {
  var text = @pieces[0]
  for at, aside in @asides { text.add("{aside}{@pieces[at + 1]}") }
  text.trim()
}

// Returns the words that are left when what's in parentheses is taken out.
pub fn Part.words(self) -> List<Text> { @pieces.join("").words().map(word => Text(word)) }

pub fn Part.only_asides(self) -> Part { Part { pieces: @pieces.map(_ => ""), asides: @asides } }

// Returns the runs of letters outside parentheses, with `gap` in place of each pair.
pub fn Part.outside_runs(self, gap: Str = " ") -> List<Text> {
  letter_runs(@pieces.join(gap)).filter(run => not run.is_empty())
}

pub fn split_parts(phrase: Phrase) -> List<Part> {
  var parts: List<Part> = [Part {}], is_aside = false
  for character in phrase.text.chars {
    if character == ',' and not is_aside {
      parts.push(Part {})
      continue
    }

    edit part = parts[parts.size - 1]
    if character == '(' and not is_aside {
      is_aside = true
      part.asides.push("")
      part.pieces.push("")
    }

    edit texts = if is_aside { part.asides } else { part.pieces }
    texts[texts.size - 1].push_char(character)
    if character == ')' { is_aside = false }
  }

  if is_aside { fail Mistake(phrase.place, "this has a ( that isn't closed") }
  parts
}

// Returns them in lower case. Accents are joined to their letters first, so that none ends a run.
pub fn letter_runs(text: Str) -> List<Text> {
  unicode
    .split_where(unicode.nfc(text), character => not unicode.is_letter(character))
    .map(run => unicode.lower(run))
}

// A fraction that's a single character counts too.
pub fn has_number(text: Str) -> Bool {
  text.char_list().any(character => unicode.category(character) is :decimal_number | :other_number)
}

pub fn plainly(words: [Text]) -> List<Text> {
  words.map(word => straighten_apostrophes(unicode.lower(word)))
}

pub fn straighten_apostrophes(text: Str) -> Text {
  text.replace("\u{2018}", "'").replace("\u{2019}", "'").replace("\u{2bc}", "'")
}
