// What one label says: a date, a share, a reservation and any notes.
import ../mistake { Mistake, Place }
import ../page { Phrase }
import ../period { Period }
import ./dates { cut_date, leads_with_month_or_acres, starts_with_year }
import ./parts { Part, has_number, letter_runs, split_parts }
import ./shares {
  Amount, check_asides, estate_words, is_fraction_of_fraction, is_share_word,
  read_share_or_reservation,
}

const reserving_words: List<Text> = [
  "except", "excepting", "excepted", "excluding", "reserve", "reserves", "reserving", "reserved",
  "reservation", "retains", "retaining", "retained", "less", "minus", "but",
]

// The ways in which a note can stop a line to someone else.
pub type Stop =
  | keeps_back     // It may keep something back.
  | about_estate   // It's about surface or minerals, which matters if the share names neither.
  | part_of_share  // It may be the rest of a share that has wrapped.

// `stops` has each way in which the notes can stop a line, once.
pub data Terms {
  date: Period? = none,
  amount: Amount? = none,
  reservation: Amount? = none,
  notes: List<Text> = [],
  stops: List<Stop> = [],
}

pub fn Terms.names_estate(self) -> Bool {
  @amount?.estate is not none or @reservation?.estate is not none
}

pub fn Terms.add_stops(edit self, stops: [Stop]) {
  claim every stop: Stop {
    @stops.has(stop) == ((old @stops).has(stop) or stops.has(stop))
  }

  for stop in stops { _ = @stops.push_unique(stop) }
}

pub fn read_label(label: Phrase) -> Terms {
  var terms = Terms {}
  for part in split_parts(label) { terms.add_part(part, label.place) }
  terms
}

// A part may begin with a date. The rest of it is a share, a reservation or a note.
fn Terms.add_part(edit self, part: Part, place: Place) {
  all_words = part.words()

  // Read as a year and a note, "1921 June" would lose its month, and "1200 acres" would be a date.
  if starts_with_year(all_words) and leads_with_month_or_acres(part) {
    fail unread_number(all_words, place)
  }

  (date, words) = cut_date(all_words)
  if date is not none {
    if @date is not none { fail Mistake(place, "this label has two dates") }
    @date = date
  }

  if read_share_or_reservation(words) is some((role, amount)) {
    edit slot = if role is :share { @amount } else { @reservation }
    if slot is not none { fail Mistake(place, "this label has two {role.name}s") }
    check_asides(part, amount.fraction, place)
    slot = amount
    @add_note([], part.only_asides())
  } else if words.any(word => has_number(word)) {
    fail unread_number(words, place)
  } else {
    @add_note(words, part)
  }
}

// The refusal of words that have a number, but aren't a date or a share.
fn unread_number(words: [Text], place: Place) -> Mistake {
  text = words.join(" ")
  if is_fraction_of_fraction(words) {
    return Mistake(place, "\"{text}\" is a fraction of a fraction: write one fraction")
  }

  Mistake(
    place,
    "\"{text}\" isn't a date such as 1921-03-04 or a share such as 1/2 of share: "
      + "put commas between the parts of a label, and any other number in parentheses",
  )
}

// `words` are those of the note that follow any date. It's printed with its parentheses last.
fn Terms.add_note(edit self, words: [Text], note: Part) {
  if words.is_empty() and note.asides.is_empty() { return }
  @notes.push("{words.join(" ")} {note.asides.join("")}".trim())
  @add_stops(stops_in(note))
}

// A note is judged as it was written, since moving its parentheses can run two words together.
fn stops_in(note: Part) -> List<Stop> {
  runs = letter_runs(note.text())
  Stop.all.filter(stop => match stop {
    :keeps_back => may_keep_back(runs)
    :about_estate => runs.any(word => estate_words.has(word))
    :part_of_share => note.outside_runs().any(word => is_share_word(word))
  })
}

fn may_keep_back(words: [Text]) -> Bool {
  any at, word in words {
    reserving_words.has(word) and words[..at + 1].last_items(3) != ["more", "or", "less"]
  }
}
