// Reads what's written in a label or between a name's brackets.
import unicode
import ./fraction { Fraction }
import ./mistake { Mistake }
import ./page { Phrase }
import ./period { Period }
import ./wording/dates { cut_date, leads_with_month_or_acres, starts_with_year }
import ./wording/parts {
  Part, has_number, letter_runs, plainly, split_parts, straighten_apostrophes,
}
import ./wording/shares {
  Amount, check_asides, counts, estate_words, is_fraction_of_fraction, is_share_word, possessives,
  read_amount, read_basis, read_holding, read_reservation,
}

// The ways in which a note can stop a line to someone else.
pub type Stop =
  | keeps_back     // It may keep something back.
  | about_estate   // It's about surface or minerals, which matters if the share names neither.
  | part_of_share  // It may be the rest of a share that has wrapped.

// `stops` has each way in which the notes can stop a line, once.
pub data Terms {
  date: Period? = none,
  amount: Amount? = none,
  reservation: Amount? = none,
  notes: List<Text> = [],
  stops: List<Stop> = [],
}

pub fn Terms.names_estate(self) -> Bool {
  @amount?.estate is not none or @reservation?.estate is not none
}

pub fn Terms.add_stops(edit self, stops: [Stop]) {
  for stop in stops { _ = @stops.push_unique(stop) }
}

pub fn read_label(label: Phrase) -> Terms {
  var terms = Terms {}
  for part in split_parts(label) {
    is_false_year = starts_with_year(part) and leads_with_month_or_acres(part)
    (date, words) = if is_false_year { (none, part.words[..]) } else { cut_date(part.words) }
    if date is not none {
      if terms.date is not none { fail Mistake(label.place, "this label has two dates") }
      terms.date = date
    }

    aside = part.asides.join("")
    var note = words.join(" "), written = part.text
    if read_amount(words) is some(amount) {
      if terms.amount is not none { fail Mistake(label.place, "this label has two shares") }
      check_asides(part, amount.fraction, label.place)
      terms.amount = amount
      note = ""
      written = aside
    } else if read_reservation(words) is some(reservation) {
      if terms.reservation is not none {
        fail Mistake(label.place, "this label has two reservations")
      }

      check_asides(part, reservation.fraction, label.place)
      terms.reservation = reservation
      note = ""
      written = aside
    } else if has_number(note) {
      if is_fraction_of_fraction(words) {
        fail Mistake(label.place, "\"{note}\" is a fraction of a fraction: write one fraction")
      }

      fail Mistake(
        label.place,
        "\"{note}\" isn't a date such as 1921-03-04 or a share such as 1/2 of share: "
          + "put commas between the parts of a label, and any other number in parentheses",
      )
    } else if part.outside_runs().any(word => is_share_word(word)) {
      terms.add_stops([:part_of_share])
    }

    note = "{note} {aside}".trim()
    if note.is_empty() { continue }
    terms.notes.push(note)

    // The note has had its parentheses moved to the end, which can run two words together.
    runs = letter_runs(written)
    if may_keep_back(runs) { terms.add_stops([:keeps_back]) }
    if runs.any(word => estate_words.has(word)) { terms.add_stops([:about_estate]) }
  }

  terms
}

const reserving_words: List<Text> = [
  "except", "excepting", "excepted", "excluding", "reserve", "reserves", "reserving", "reserved",
  "reservation", "retains", "retaining", "retained", "less", "minus", "but",
]

fn may_keep_back(words: [Text]) -> Bool {
  any at, word in words {
    reserving_words.has(word) and words[..at + 1].last_items(3) != ["more", "or", "less"]
  }
}

// Each row is a label of its own, so "half of" over "the whole" would pass for a note and all of
// the whole. `labels` are those of one line, from the top down.
pub fn check_row_breaks(labels: [Phrase]) {
  if labels.size < 2 { return }
  telling = labels.filter(label => not is_neutral(label))
  refuse_breaks(telling, (upper, lower) => {
    runs_on(upper.words, lower.words) or hides_estate(upper.words, lower.words, labels)
  })

  refuse_breaks(telling.filter(label => not is_only_marks(label)), (upper, lower) => {
    starts_with_year(upper) and upper.outside_runs().is_empty() and leads_with_month_or_acres(lower)
  })
}

// `is_broken` gets the last part of a label, and the first part of one on the next row.
fn refuse_breaks(labels: [Phrase], is_broken: fn(Part, Part) -> Bool fails Mistake) {
  rows = labels.chunks_by(label => label.place.line)
  for at in 1..rows.size {
    for upper in rows[at - 1] {
      for lower in rows[at] {
        above = split_parts(upper)
        if is_broken(above[above.size - 1], split_parts(lower)[0]) {
          fail Mistake(
            lower.place,
            "this seems to go on from the row above: "
              + "keep a share or a date on one row, and put a comma between it and a note",
          )
        }
      }
    }
  }
}

fn is_only_marks(label: Phrase) -> Bool {
  split_parts(label) is [part] and part.outside_runs().is_empty() and not starts_with_year(part)
}

// These don't show whether a row runs on into the next, so it's the word beyond them that tells.
const neutral_words: List<Text> = ["the", "said", "undivided", "a", "an", "one", "property"]

fn telling_words(written: [Text]) -> List<Text> {
  plainly(written).filter(word => not neutral_words.has(word))
}

fn is_neutral(label: Phrase) -> Bool {
  split_parts(label) is [part] and telling_words(part.words).is_empty()
}

const joining_words: List<Text> = ["of", "but", "except", "excepting", "less", "reserving"]

const tens: List<Text> = [
  "twenty", "thirty", "forty", "fifty", "sixty", "seventy", "eighty", "ninety",
]

const before_a_share: List<Text> = joining_words + possessives + counts + tens
const before_a_date: List<Text> = ["before", "after", "about", "circa"]

// Whether the words that end one row and those that begin the next look like a single part, though
// one of them would be taken for a share or a date by itself.
fn runs_on(upper: [Text], lower: [Text]) -> Bool {
  last = telling_words(upper).last() else return false
  next = telling_words(lower).first() else return false
  is_unfinished = plainly(upper).last() != "property"  // as in "sale of the property"
    and (before_a_share.has(last) or ["-", "'s", "s'"].any(end => last.ends_with(end)))
  is_continuation =
    (joining_words.has(next) or read_basis(next) == :holding) and read_reservation(lower) is none

  (is_unfinished and read_amount(lower) is not none)
    or (is_continuation and ends_in_share(upper))
    or (before_a_date.has(last) and cut_date(lower).0 is not none)
}

// Whether a share or a reservation goes on with "in minerals" or "and the surface". As a note, that
// would stop the line, but not if the line's share already names an estate.
fn hides_estate(upper: [Text], lower: [Text], labels: [Phrase]) -> Bool {
  words = telling_words(lower)
  words is ["in" | "and", ..]
    and (words.size == 1 or estate_words.has(words[1]))
    and ends_in_share(upper)
    and labels.any(label => read_label(label).amount?.estate is not none)
}

// Whether the words are a line's share or a reservation, with or without a date before it.
fn ends_in_share(words: [Text]) -> Bool {
  (_, rest) = cut_date(words)
  read_amount(rest) is not none or read_reservation(rest) is not none
}

pub data Caption { name: Text, holds: Fraction? = none, has_died: Bool = false }

pub fn read_caption(phrase: Phrase) -> Caption {
  parts = split_parts(phrase)
  var caption = Caption { name: parts[0].text }, afterthought: Text? = none
  if caption.name.is_empty() {
    fail Mistake(phrase.place, "write a name here, or ? if it's unknown")
  }

  for part in parts[1..] {
    if part.text.is_empty() { continue }
    match unicode.lower(part.words.first() else "") {
      "holds" => {
        if caption.holds is not none { fail Mistake(phrase.place, "this says \"holds\" twice") }
        fraction = read_holding(part.words[1..])
          else fail Mistake(phrase.place, "\"holds\" needs a fraction of the whole, such as 1/2")
        check_asides(part, fraction, phrase.place)
        caption.holds = fraction
      }
      "died" | "died." | "deceased" | "deceased." => caption.has_died = true
      else => {
        if part.words.any(word => has_number(word)) {
          fail Mistake(
            phrase.place,
            "\"{part.text}\" isn't like \"holds 1/2\" or \"died 1921\": "
              + "if it's part of the name, put it in parentheses",
          )
        }

        if caption.has_died or caption.holds is not none { afterthought = part.text }
        caption.name += ", {part.text}"
      }
    }
  }

  // Left in the name, or passed over in another part, one of these would silently make a living
  // owner of someone who has died, or start a first owner with the wrong share.
  in_name = letter_runs(caption.name)
  for word in letter_runs(phrase.text) {
    is_recorded = match word {
      "holds" => caption.holds is not none
      "died" | "deceased" => caption.has_died
      else => continue
    }

    if in_name.has(word) or not is_recorded {
      fail Mistake(phrase.place, "put a comma between a name and \"{word}\"")
    }
  }

  // In "Ben, died 1930, intestate", the last part would make the dead man someone other than Ben.
  if afterthought is some(text) {
    fail Mistake(
      phrase.place,
      "if \"{text}\" is part of the name, put it with the name: "
        + "if it's a remark, put it in parentheses with no comma before it",
    )
  }

  caption
}

// Two names are the same person just when their keys are equal. A full stop that stood alone would
// leave a stray space or comma behind, so those go with it.
pub fn name_key(name: Str) -> Text {
  parts = straighten_apostrophes(name)
    .replace(".", "")
    .split_text(", ")
    .map(part => unicode.words(part).join(" "))
  unicode.name_key(parts.filter(part => not part.is_empty()).join(", "))
}
