// Refuses a share or a date that's broken across rows. Each row is a label of its own, so "half of"
// over "the whole" would pass for a note and all of the whole.
import ../mistake { Mistake }
import ../page { Phrase }
import ./dates { cut_date, leads_with_month_or_acres, starts_with_year }
import ./labels { read_label }
import ./parts { Part, plainly, split_parts }
import ./shares {
  counts, estate_words, possessives, read_amount, read_basis, read_reservation,
  read_share_or_reservation,
}

// These don't show whether a row runs on into the next, so it's the word beyond them that tells.
const neutral_words: List<Text> = ["the", "said", "undivided", "a", "an", "one", "property"]

const joining_words: List<Text> = ["of", "but", "except", "excepting", "less", "reserving"]

const tens: List<Text> = [
  "twenty", "thirty", "forty", "fifty", "sixty", "seventy", "eighty", "ninety",
]

const before_a_share: List<Text> = joining_words + possessives + counts + tens

const before_a_date: List<Text> = ["before", "after", "about", "circa"]

// `labels` are those of one line, from the top down.
pub fn check_row_breaks(labels: [Phrase]) {
  if labels.size < 2 { return }
  telling = labels.filter(label => not is_neutral(label))
  refuse_breaks(telling, (upper, lower) => {
    (above, below) = (upper.words(), lower.words())
    runs_on(above, below) or hides_estate(above, below, labels)
  })

  refuse_breaks(telling.filter(label => not is_only_marks(label)), (upper, lower) => {
    starts_with_year(upper.words())
      and upper.outside_runs().is_empty()
      and leads_with_month_or_acres(lower)
  })
}

// `is_broken` gets the last part of a label, and the first part of one on the next row.
fn refuse_breaks(labels: [Phrase], is_broken: fn(Part, Part) -> Bool fails Mistake) {
  rows = labels.chunks_by(label => label.place.line)
  for at in 1..rows.size {
    for upper in rows[at - 1] {
      for lower in rows[at] {
        above = split_parts(upper)
        if is_broken(above[above.size - 1], split_parts(lower)[0]) {
          fail Mistake(
            lower.place,
            "this seems to go on from the row above: "
              + "keep a share or a date on one row, and put a comma between it and a note",
          )
        }
      }
    }
  }
}

fn is_only_marks(label: Phrase) -> Bool {
  split_parts(label) is [part]
    and part.outside_runs().is_empty()
    and not starts_with_year(part.words())
}

fn telling_words(written: [Text]) -> List<Text> {
  plainly(written).filter(word => not neutral_words.has(word))
}

fn is_neutral(label: Phrase) -> Bool {
  split_parts(label) is [part] and telling_words(part.words()).is_empty()
}

// Whether the words that end one row and those that begin the next look like a single part, though
// one of them would be taken for a share or a date by itself.
fn runs_on(upper: [Text], lower: [Text]) -> Bool {
  last = telling_words(upper).last() else return false
  next = telling_words(lower).first() else return false
  is_unfinished = plainly(upper).last() != "property"  // as in "sale of the property"
    and (before_a_share.has(last) or ["-", "'s", "s'"].any(end => last.ends_with(end)))
  is_continuation =
    (joining_words.has(next) or read_basis(next) == :holding) and read_reservation(lower) is none

  (is_unfinished and read_amount(lower) is not none)
    or (is_continuation and states_amount(upper))
    or (before_a_date.has(last) and cut_date(lower).0 is not none)
}

// Whether a share or a reservation goes on with "in minerals" or "and the surface". As a note, that
// would stop the line, but not if the line's share already names an estate.
fn hides_estate(upper: [Text], lower: [Text], labels: [Phrase]) -> Bool {
  words = telling_words(lower)
  words is ["in" | "and", ..]
    and (words.size == 1 or estate_words.has(words[1]))
    and states_amount(upper)
    and labels.any(label => read_label(label).amount?.estate is not none)
}

// Whether all of the words, after any date, are a share or a reservation.
fn states_amount(words: [Text]) -> Bool { read_share_or_reservation(cut_date(words).1) is not none }
