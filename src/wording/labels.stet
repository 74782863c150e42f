// What one label says: a date, a share, a reservation and any notes.
import ../mistake { Mistake }
import ../page { Phrase }
import ../period { Period }
import ./dates { cut_date, leads_with_month_or_acres, starts_with_year }
import ./parts { has_number, letter_runs, split_parts }
import ./shares {
  Amount, check_asides, estate_words, is_fraction_of_fraction, is_share_word, read_amount,
  read_reservation,
}

const reserving_words: List<Text> = [
  "except", "excepting", "excepted", "excluding", "reserve", "reserves", "reserving", "reserved",
  "reservation", "retains", "retaining", "retained", "less", "minus", "but",
]

// The ways in which a note can stop a line to someone else.
pub type Stop =
  | keeps_back     // It may keep something back.
  | about_estate   // It's about surface or minerals, which matters if the share names neither.
  | part_of_share  // It may be the rest of a share that has wrapped.

// `stops` has each way in which the notes can stop a line, once.
pub data Terms {
  date: Period? = none,
  amount: Amount? = none,
  reservation: Amount? = none,
  notes: List<Text> = [],
  stops: List<Stop> = [],
}

pub fn Terms.names_estate(self) -> Bool {
  @amount?.estate is not none or @reservation?.estate is not none
}

pub fn Terms.add_stops(edit self, stops: [Stop]) {
  for stop in stops { _ = @stops.push_unique(stop) }
}

pub fn read_label(label: Phrase) -> Terms {
  var terms = Terms {}
  for part in split_parts(label) {
    all_words = part.words()
    is_false_year = starts_with_year(all_words) and leads_with_month_or_acres(part)
    (date, words) = if is_false_year { (none, all_words[..]) } else { cut_date(all_words) }
    if date is not none {
      if terms.date is not none { fail Mistake(label.place, "this label has two dates") }
      terms.date = date
    }

    aside = part.asides.join("")
    var note = words.join(" "), written = part.text()
    if read_amount(words) is some(amount) {
      if terms.amount is not none { fail Mistake(label.place, "this label has two shares") }
      check_asides(part, amount.fraction, label.place)
      terms.amount = amount
      note = ""
      written = aside
    } else if read_reservation(words) is some(reservation) {
      if terms.reservation is not none {
        fail Mistake(label.place, "this label has two reservations")
      }

      check_asides(part, reservation.fraction, label.place)
      terms.reservation = reservation
      note = ""
      written = aside
    } else if has_number(note) {
      if is_fraction_of_fraction(words) {
        fail Mistake(label.place, "\"{note}\" is a fraction of a fraction: write one fraction")
      }

      fail Mistake(
        label.place,
        "\"{note}\" isn't a date such as 1921-03-04 or a share such as 1/2 of share: "
          + "put commas between the parts of a label, and any other number in parentheses",
      )
    } else if part.outside_runs().any(word => is_share_word(word)) {
      terms.add_stops([:part_of_share])
    }

    note = "{note} {aside}".trim()
    if note.is_empty() { continue }
    terms.notes.push(note)

    // The note has had its parentheses moved to the end, which can run two words together.
    runs = letter_runs(written)
    if may_keep_back(runs) { terms.add_stops([:keeps_back]) }
    if runs.any(word => estate_words.has(word)) { terms.add_stops([:about_estate]) }
  }

  terms
}

fn may_keep_back(words: [Text]) -> Bool {
  any at, word in words {
    reserving_words.has(word) and words[..at + 1].last_items(3) != ["more", "or", "less"]
  }
}
