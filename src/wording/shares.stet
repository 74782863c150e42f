// The grammar of a share, which is also that of a reservation and of a first owner's holding.
import unicode
import ../estate { Estate }
import ../fraction { Fraction }
import ../ledger { Basis, Share }
import ../mistake { Mistake, Place }
import ./dates { cut_date }
import ./parts { Part, plainly }

pub const possessives: List<Text> = [
  "his", "her", "their", "its", "seller's", "giver's", "grantor's",
]

const filler_words: List<Text> = ["the", "undivided"] + possessives

pub const counts: List<Text> = [
  "one", "two", "three", "four", "five", "six", "seven", "eight", "nine",
]

pub const estate_words: List<Text> = ["mineral", "minerals", "surface"]

pub table read_basis(text: Str) -> Basis? {
  "share" or "holding" or "interest" => :holding
  "whole" or "whole property"        => :whole
  else                               => none
}

table denominator_named(word: Str) -> u64? {
  "half"                => 2
  "third"               => 3
  "quarter" or "fourth" => 4
  "fifth"               => 5
  "sixth"               => 6
  "seventh"             => 7
  "eighth"              => 8
  "ninth"               => 9
  "tenth"               => 10
  else                  => none
}

pub fn is_share_word(word: Str) -> Bool {
  word is "all" | "half" | "halves" | "percent"
    or (denominator_named(word.trim_suffix("s")) is some(below) and below > 2)
}

// A share as it's written. `of` is none if it doesn't say what it's a fraction of.
pub data Amount { fraction: Fraction, of: Basis?, estate: Estate? = none, is_each: Bool = false }

pub fn Amount.share(self) -> Share? { Share { fraction: @fraction, of: try @of } }

// What an amount on a label is for.
pub type Role = share | reservation

pub fn read_share_or_reservation(words: [Text]) -> (Role, Amount)? {
  if read_amount(words) is some(amount) { return (:share, amount) }
  (:reservation, try read_reservation(words))
}

pub fn read_amount(written: [Text]) -> Amount? {
  (lowered, estate) = cut_estate(plainly(written))
  var words = lowered.filter(word => not filler_words.has(word))
  is_each = words.last() == "each"
  if is_each { _ = words.pop() }
  var amount = try read_bare_amount(words.join(" "))
  amount.is_each = is_each
  amount.estate = estate

  // "Her whole property" may be just what she holds, though "her half of the whole" is clear.
  basis_words = lowered[(lowered.find("of") else 0)..]
  if amount.of == :whole and basis_words.any(word => possessives.has(word)) { amount.of = none }
  amount
}

pub fn read_reservation(words: [Text]) -> Amount? {
  if unicode.lower(try words.first()) == "reserving" { read_amount(words[1..]) } else { none }
}

pub fn read_holding(words: [Text]) -> Fraction? {
  if words.size == 1 and unicode.lower(words[0]) == "all" { return Fraction(1, 1) }
  amount = try read_amount(words)
  if amount.of == :holding or amount.estate is not none or amount.is_each { return none }
  amount.fraction
}

// Takes out an estate that ends the words, as in "all in the minerals", or that only "each"
// follows.
fn cut_estate(take words: List<Text>) -> (List<Text>, Estate?) {
  at = words.find("in") else return (words, none)
  ending = words[at + 1..].join(" ")
  named = Estate.from_name(ending.trim_prefix("the ").trim_suffix(" each"))
  if named is none or words[..at].has("each") { return (words, none) }
  words.remove_range(at, if words.last() == "each" { words.size - 1 } else { words.size })
  (words, named)
}

// Reads a share that has no filler words, no estate and no "each".
fn read_bare_amount(text: Str) -> Amount? {
  if text == "all" { return Amount { fraction: Fraction(1, 1), of: :holding } }
  if read_basis(text) == :whole { return Amount { fraction: Fraction(1, 1), of: :whole } }

  (quantity, basis) = text.cut_text(" of ")
  fraction = try read_quantity(quantity)
  if fraction.is_zero() { return none }
  Amount { fraction, of: if basis is some(named) { try read_basis(named) } else { none } }
}

// Reads "3/8", "25%", "all", "half", "a quarter" or "two-thirds".
fn read_quantity(text: Str) -> Fraction? {
  if text == "all" { return Fraction(1, 1) }
  match text.split_in(ascii_set(" -")).list() {
    [word] | ["a" | "an", word] => {
      Fraction.parse(word) else denominator_named(word).map(below => Fraction(1, below))
    }
    [count, word] => {
      Fraction(u64(try counts.find(count) + 1), try denominator_named(word.trim_suffix("s")))
    }
    else => none
  }
}

// A share is read without what's in parentheses, so any before its last word could change its
// meaning unseen, as in "half (of her share) of the whole". `fraction` is what it was read as.
pub fn check_asides(part: Part, fraction: Fraction, place: Place) {
  last = part.pieces.find_last_where(piece => not piece.is_blank()) else panic("a share has words")
  for at, aside in part.asides[..last] {
    repeated = unicode.nfkc(aside[1..aside.size - 1]).replace("\u{2044}", "/")  // ½ becomes 1/2.
    is_repeat = is_fraction(unicode.lower(repeated).trim(), fraction)
    if not is_repeat or not ends_at_fraction(part.pieces[..at + 1].join(""), fraction) {
      fail Mistake(
        place,
        "\"{part.text()}\" has parentheses before its last word: "
          + "write one fraction, and put any note after it",
      )
    }
  }
}

// Whether the start of a part, such as "1921 reserving an undivided half", stops just after the
// fraction.
fn ends_at_fraction(start: Str, fraction: Fraction) -> Bool {
  written = plainly(start.words().map(word => Text(word)))
  (_, words) = cut_date(written)
  words.last() is some(last)
    and not filler_words.has(last)
    and is_fraction(bare_text(words), fraction)
}

fn is_fraction(text: Str, fraction: Fraction) -> Bool {
  read_quantity(text)?.in_lowest_terms() == fraction.in_lowest_terms()
}

pub fn is_fraction_of_fraction(words: [Text]) -> Bool {
  bare_text(plainly(words)).split_text(" of ").count(text => read_quantity(text) is not none) > 1
}

// Leaves out filler words, and the word that begins a reservation or a holding.
fn bare_text(words: [Text]) -> Text {
  text = words.filter(word => not filler_words.has(word)).join(" ")
  text.trim_prefix("reserving ").trim_prefix("holds ")
}
