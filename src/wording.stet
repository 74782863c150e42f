// Reads what's written in a label or between a name's brackets. Both are lists of parts, with
// commas between them. A part is understood whole or not at all, so that "excepting 1/4 of whole"
// can't pass for a transfer of 1/4.
import unicode
import ./estate { Estate }
import ./fraction { Fraction }
import ./ledger { Basis, Share }
import ./mistake { Mistake, Place }
import ./page { Phrase }
import ./period { Period }

// A share as it's written. `of` is none if it doesn't say what it's a fraction of.
pub data Amount { fraction: Fraction, of: Basis?, estate: Estate? = none, is_each: Bool = false }

pub fn Amount.share(self) -> Share? { Share { fraction: @fraction, of: try @of } }

// The ways in which a note can stop a line to someone else.
pub type Stop =
  | keeps_back     // It may keep something back.
  | about_estate   // It's about surface or minerals, which matters if the share names neither.
  | part_of_share  // It may be the rest of a share that has wrapped.

// `stops` has each way in which the notes can stop a line, once.
pub data Terms {
  date: Period? = none,
  amount: Amount? = none,
  reservation: Amount? = none,
  notes: List<Text> = [],
  stops: List<Stop> = [],
}

pub fn Terms.names_estate(self) -> Bool {
  @amount?.estate is not none or @reservation?.estate is not none
}

pub fn Terms.add_stops(edit self, stops: [Stop]) {
  for stop in stops { _ = @stops.push_unique(stop) }
}

pub fn read_label(label: Phrase) -> Terms {
  var terms = Terms {}
  for part in split_parts(label) {
    is_false_year = part.starts_with_year() and part.leads_with_month_or_acres()
    (date, words) = if is_false_year { (none, part.words[..]) } else { cut_date(part.words) }
    if date is not none {
      if terms.date is not none { fail Mistake(label.place, "this label has two dates") }
      terms.date = date
    }

    aside = part.asides.join("")
    var note = words.join(" "), written = part.text
    if read_amount(words) is some(amount) {
      if terms.amount is not none { fail Mistake(label.place, "this label has two shares") }
      part.check_asides(amount.fraction, label.place)
      terms.amount = amount
      note = ""
      written = aside
    } else if read_reservation(words) is some(reservation) {
      if terms.reservation is not none {
        fail Mistake(label.place, "this label has two reservations")
      }

      part.check_asides(reservation.fraction, label.place)
      terms.reservation = reservation
      note = ""
      written = aside
    } else if has_number(note) {
      if is_fraction_of_fraction(words) {
        fail Mistake(label.place, "\"{note}\" is a fraction of a fraction: write one fraction")
      }

      fail Mistake(
        label.place,
        "\"{note}\" isn't a date such as 1921-03-04 or a share such as 1/2 of share: "
          + "put commas between the parts of a label, and any other number in parentheses",
      )
    } else if part.outside_runs().any(word => is_share_word(word)) {
      terms.add_stops([:part_of_share])
    }

    note = "{note} {aside}".trim()
    if note.is_empty() { continue }
    terms.notes.push(note)

    // The note has had its parentheses moved to the end, which can run two words together.
    runs = letter_runs(written)
    if may_keep_back(runs) { terms.add_stops([:keeps_back]) }
    if runs.any(word => estate_words.has(word)) { terms.add_stops([:about_estate]) }
  }

  terms
}

const reserving_words: List<Text> = [
  "except", "excepting", "excepted", "excluding", "reserve", "reserves", "reserving", "reserved",
  "reservation", "retains", "retaining", "retained", "less", "minus", "but",
]

const estate_words: List<Text> = ["mineral", "minerals", "surface"]

fn is_share_word(word: Str) -> Bool {
  word is "all" | "half" | "halves" | "percent"
    or (denominator_named(word.trim_suffix("s")) is some(below) and below > 2)
}

fn may_keep_back(words: [Text]) -> Bool {
  any at, word in words {
    reserving_words.has(word) and words[..at + 1].last_items(3) != ["more", "or", "less"]
  }
}

// Returns the date that the words begin with, if any, and the rest of them.
fn cut_date(words: [Text]) -> (Period?, [Text]) {
  if words.first() is some(first) and Period.parse(first) is some(date) {
    (date, words[1..])
  } else {
    (none, words)
  }
}

const months: List<Text> = [
  "january", "february", "march", "april", "may", "june", "july", "august", "september", "october",
  "november", "december",
]

const months_and_acres: List<Text> =
  months + months.map(month => Text(month[..3])) + ["sept", "acre", "acres"]

fn Part.starts_with_year(self) -> Bool {
  @words.first() is some(word) and word.size == 4 and Period.parse(word) is not none
}

// After a bare year, such a word shows that it's only part of a date, or an acreage. Parentheses
// are passed over, whether they split that word or run it into the next.
fn Part.leads_with_month_or_acres(self) -> Bool {
  [@outside_runs(""), @outside_runs(" ")].any(
    runs => runs.first() is some(run) and months_and_acres.has(run)
  )
}

// Each row is a label of its own, so "half of" over "the whole" would pass for a note and all of
// the whole. `labels` are those of one line, from the top down.
pub fn check_row_breaks(labels: [Phrase]) {
  if labels.size < 2 { return }
  telling = labels.filter(label => not is_neutral(label))
  refuse_breaks(telling, (upper, lower) => {
    runs_on(upper.words, lower.words) or hides_estate(upper.words, lower.words, labels)
  })

  refuse_breaks(telling.filter(label => not is_only_marks(label)), (upper, lower) => {
    upper.starts_with_year()
      and upper.outside_runs().is_empty()
      and lower.leads_with_month_or_acres()
  })
}

// `is_broken` gets the last part of a label, and the first part of one on the next row.
fn refuse_breaks(labels: [Phrase], is_broken: fn(Part, Part) -> Bool fails Mistake) {
  rows = labels.chunks_by(label => label.place.line)
  for at in 1..rows.size {
    for upper in rows[at - 1] {
      for lower in rows[at] {
        above = split_parts(upper)
        if is_broken(above[above.size - 1], split_parts(lower)[0]) {
          fail Mistake(
            lower.place,
            "this seems to go on from the row above: "
              + "keep a share or a date on one row, and put a comma between it and a note",
          )
        }
      }
    }
  }
}

fn is_only_marks(label: Phrase) -> Bool {
  split_parts(label) is [part] and part.outside_runs().is_empty() and not part.starts_with_year()
}

// These don't show whether a row runs on into the next, so it's the word beyond them that tells.
const neutral_words: List<Text> = ["the", "said", "undivided", "a", "an", "one", "property"]

fn telling_words(written: [Text]) -> List<Text> {
  plainly(written).filter(word => not neutral_words.has(word))
}

fn is_neutral(label: Phrase) -> Bool {
  split_parts(label) is [part] and telling_words(part.words).is_empty()
}

const joining_words: List<Text> = ["of", "but", "except", "excepting", "less", "reserving"]

const tens: List<Text> = [
  "twenty", "thirty", "forty", "fifty", "sixty", "seventy", "eighty", "ninety",
]

const before_a_share: List<Text> = joining_words + possessives + counts + tens
const before_a_date: List<Text> = ["before", "after", "about", "circa"]

// Whether the words that end one row and those that begin the next look like a single part, though
// one of them would be taken for a share or a date by itself.
fn runs_on(upper: [Text], lower: [Text]) -> Bool {
  last = telling_words(upper).last() else return false
  next = telling_words(lower).first() else return false
  is_unfinished = plainly(upper).last() != "property"  // as in "sale of the property"
    and (before_a_share.has(last) or ["-", "'s", "s'"].any(end => last.ends_with(end)))
  is_continuation =
    (joining_words.has(next) or read_basis(next) == :holding) and read_reservation(lower) is none

  (is_unfinished and read_amount(lower) is not none)
    or (is_continuation and ends_in_share(upper))
    or (before_a_date.has(last) and cut_date(lower).0 is not none)
}

// Whether a share or a reservation goes on with "in minerals" or "and the surface". As a note, that
// would stop the line, but not if the line's share already names an estate.
fn hides_estate(upper: [Text], lower: [Text], labels: [Phrase]) -> Bool {
  words = telling_words(lower)
  words is ["in" | "and", ..]
    and (words.size == 1 or estate_words.has(words[1]))
    and ends_in_share(upper)
    and labels.any(label => read_label(label).amount?.estate is not none)
}

// Whether the words are a line's share or a reservation, with or without a date before it.
fn ends_in_share(words: [Text]) -> Bool {
  (_, rest) = cut_date(words)
  read_amount(rest) is not none or read_reservation(rest) is not none
}

pub data Caption { name: Text, holds: Fraction? = none, has_died: Bool = false }

pub fn read_caption(phrase: Phrase) -> Caption {
  parts = split_parts(phrase)
  var caption = Caption { name: parts[0].text }, afterthought: Text? = none
  if caption.name.is_empty() {
    fail Mistake(phrase.place, "write a name here, or ? if it's unknown")
  }

  for part in parts[1..] {
    if part.text.is_empty() { continue }
    match unicode.lower(part.words.first() else "") {
      "holds" => {
        if caption.holds is not none { fail Mistake(phrase.place, "this says \"holds\" twice") }
        fraction = read_holding(part.words[1..])
          else fail Mistake(phrase.place, "\"holds\" needs a fraction of the whole, such as 1/2")
        part.check_asides(fraction, phrase.place)
        caption.holds = fraction
      }
      "died" | "died." | "deceased" | "deceased." => caption.has_died = true
      else => {
        if part.words.any(word => has_number(word)) {
          fail Mistake(
            phrase.place,
            "\"{part.text}\" isn't like \"holds 1/2\" or \"died 1921\": "
              + "if it's part of the name, put it in parentheses",
          )
        }

        if caption.has_died or caption.holds is not none { afterthought = part.text }
        caption.name += ", {part.text}"
      }
    }
  }

  // Left in the name, or passed over in another part, one of these would silently make a living
  // owner of someone who has died, or start a first owner with the wrong share.
  in_name = letter_runs(caption.name)
  for word in letter_runs(phrase.text) {
    is_recorded = match word {
      "holds" => caption.holds is not none
      "died" | "deceased" => caption.has_died
      else => continue
    }

    if in_name.has(word) or not is_recorded {
      fail Mistake(phrase.place, "put a comma between a name and \"{word}\"")
    }
  }

  // In "Ben, died 1930, intestate", the last part would make the dead man someone other than Ben.
  if afterthought is some(text) {
    fail Mistake(
      phrase.place,
      "if \"{text}\" is part of the name, put it with the name: "
        + "if it's a remark, put it in parentheses with no comma before it",
    )
  }

  caption
}

// Two names are the same person just when their keys are equal. A full stop that stood alone would
// leave a stray space or comma behind, so those go with it.
pub fn name_key(name: Str) -> Text {
  parts = straighten_apostrophes(name)
    .replace(".", "")
    .split_text(", ")
    .map(part => unicode.words(part).join(" "))
  unicode.name_key(parts.filter(part => not part.is_empty()).join(", "))
}

// Returns them in lower case. Accents are joined to their letters first, so that none ends a run.
fn letter_runs(text: Str) -> List<Text> {
  unicode
    .split_where(unicode.nfc(text), character => not unicode.is_letter(character))
    .map(run => unicode.lower(run))
}

fn read_holding(words: [Text]) -> Fraction? {
  if words.size == 1 and unicode.lower(words[0]) == "all" { return Fraction(1, 1) }
  amount = try read_amount(words)
  if amount.of == :holding or amount.estate is not none or amount.is_each { return none }
  amount.fraction
}

// `asides` are in parentheses. `pieces` has the text before each of them and after the last, and
// `words` are those of the pieces run together.
data Part { text: Text, words: List<Text>, asides: List<Text>, pieces: List<Text> }

// Returns the runs of letters outside parentheses, with `gap` in place of each pair.
fn Part.outside_runs(self, gap: Str = " ") -> List<Text> {
  letter_runs(@pieces.join(gap)).filter(run => not run.is_empty())
}

// A share is read without what's in parentheses, so any before its last word could change its
// meaning unseen, as in "half (of her share) of the whole". `fraction` is what it was read as.
fn Part.check_asides(self, fraction: Fraction, place: Place) {
  last = @pieces.find_last_where(piece => not piece.is_blank()) else panic("a share has words")
  for at, aside in @asides[..last] {
    repeated = unicode.nfkc(aside[1..aside.size - 1]).replace("\u{2044}", "/")  // ½ becomes 1/2.
    is_repeat = is_fraction(unicode.lower(repeated).trim(), fraction)
    if not is_repeat or not ends_at_fraction(@pieces[..at + 1].join(""), fraction) {
      fail Mistake(
        place,
        "\"{@text}\" has parentheses before its last word: "
          + "write one fraction, and put any note after it",
      )
    }
  }
}

// Whether the start of a part, such as "1921 reserving an undivided half", stops just after the
// fraction.
fn ends_at_fraction(start: Str, fraction: Fraction) -> Bool {
  written = plainly(start.words().map(word => Text(word)))
  (_, words) = cut_date(written)
  words.last() is some(last)
    and not filler_words.has(last)
    and is_fraction(bare_text(words), fraction)
}

fn is_fraction(text: Str, fraction: Fraction) -> Bool {
  read_quantity(text)?.in_lowest_terms() == fraction.in_lowest_terms()
}

fn is_fraction_of_fraction(words: [Text]) -> Bool {
  bare_text(plainly(words)).split_text(" of ").count(text => read_quantity(text) is not none) > 1
}

// Leaves out filler words, and the word that begins a reservation or a holding.
fn bare_text(words: [Text]) -> Text {
  text = words.filter(word => not filler_words.has(word)).join(" ")
  text.trim_prefix("reserving ").trim_prefix("holds ")
}

fn split_parts(phrase: Phrase) -> List<Part> {
  var parts = List<Part>(), written = "", is_aside = false
  var asides = List<Text>(), pieces: List<Text> = [""]
  for character in "{phrase.text},".chars {
    if character == ',' and not is_aside {
      parts.push(Part {
        text: written.trim(),
        words: pieces.join("").words().map(word => Text(word)),
        asides,
        pieces,
      })

      written = ""
      pieces = [""]
      asides = []
      continue
    }

    written.push_char(character)
    if character == '(' and not is_aside {
      is_aside = true
      asides.push("")
      pieces.push("")
    }

    edit open = if is_aside { asides[asides.size - 1] } else { pieces[pieces.size - 1] }
    open.push_char(character)
    if character == ')' { is_aside = false }
  }

  if is_aside { fail Mistake(phrase.place, "this has a ( that isn't closed") }
  parts
}

// A fraction that's a single character counts too.
fn has_number(text: Str) -> Bool {
  text.char_list().any(character => unicode.category(character) is :decimal_number | :other_number)
}

const possessives: List<Text> = ["his", "her", "their", "its", "seller's", "giver's", "grantor's"]
const filler_words: List<Text> = ["the", "undivided"] + possessives

fn straighten_apostrophes(text: Str) -> Text {
  text.replace("\u{2018}", "'").replace("\u{2019}", "'").replace("\u{2bc}", "'")
}

fn plainly(words: [Text]) -> List<Text> {
  words.map(word => straighten_apostrophes(unicode.lower(word)))
}

fn read_reservation(words: [Text]) -> Amount? {
  if unicode.lower(try words.first()) == "reserving" { read_amount(words[1..]) } else { none }
}

fn read_amount(written: [Text]) -> Amount? {
  (lowered, estate) = cut_estate(plainly(written))
  var words = lowered.filter(word => not filler_words.has(word))
  is_each = words.last() == "each"
  if is_each { _ = words.pop() }
  var amount = try read_bare_amount(words.join(" "))
  amount.is_each = is_each
  amount.estate = estate

  // "Her whole property" may be just what she holds, though "her half of the whole" is clear.
  basis_words = lowered[(lowered.find("of") else 0)..]
  if amount.of == :whole and basis_words.any(word => possessives.has(word)) { amount.of = none }
  amount
}

// Takes out an estate that ends the words, as in "all in the minerals", or that only "each"
// follows.
fn cut_estate(take words: List<Text>) -> (List<Text>, Estate?) {
  at = words.find("in") else return (words, none)
  ending = words[at + 1..].join(" ")
  named = Estate.from_name(ending.trim_prefix("the ").trim_suffix(" each"))
  if named is none or words[..at].has("each") { return (words, none) }
  words.remove_range(at, if words.last() == "each" { words.size - 1 } else { words.size })
  (words, named)
}

// Reads a share that has no filler words, no estate and no "each".
fn read_bare_amount(text: Str) -> Amount? {
  if text == "all" { return Amount { fraction: Fraction(1, 1), of: :holding } }
  if read_basis(text) == :whole { return Amount { fraction: Fraction(1, 1), of: :whole } }

  (quantity, basis) = text.cut_text(" of ")
  fraction = try read_quantity(quantity)
  if fraction.is_zero() { return none }
  Amount { fraction, of: if basis is some(named) { try read_basis(named) } else { none } }
}

table read_basis(text: Str) -> Basis? {
  "share" or "holding" or "interest" => :holding
  "whole" or "whole property"        => :whole
  else                               => none
}

const counts: List<Text> = ["one", "two", "three", "four", "five", "six", "seven", "eight", "nine"]

table denominator_named(word: Str) -> u64? {
  "half"                => 2
  "third"               => 3
  "quarter" or "fourth" => 4
  "fifth"               => 5
  "sixth"               => 6
  "seventh"             => 7
  "eighth"              => 8
  "ninth"               => 9
  "tenth"               => 10
  else                  => none
}

// Reads "3/8", "25%", "all", "half", "a quarter" or "two-thirds".
fn read_quantity(text: Str) -> Fraction? {
  if text == "all" { return Fraction(1, 1) }
  match text.split_in(ascii_set(" -")).list() {
    [word] | ["a" | "an", word] => {
      Fraction.parse(word) else denominator_named(word).map(below => Fraction(1, below))
    }
    [count, word] => {
      Fraction(u64(try counts.find(count) + 1), try denominator_named(word.trim_suffix("s")))
    }
    else => none
  }
}
