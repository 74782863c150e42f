import ../fixtures { phrase }

fn describe(amount: Amount) -> Text {
  named = amount.estate.map(which => " {which.name}") else ""
  "{amount.fraction} {amount.of?.name else "?"}{named}{if amount.is_each { " each" } else { "" }}"
}

// Describes a label's date, share and notes, or gives the start of the message that refuses it.
fn label(text: Str) -> Text {
  terms = read_label(phrase(text)) catch mistake { return mistake.message.cut_text(" such as").0 }
  date = terms.date.map(period => "{period}") else "-"
  amount = terms.amount.map(amount => describe(amount))
  "{date}; {amount else "-"}; {terms.notes.join("+")}"
}

test label {
  "1921-03-04, 1/2 of share"            => "1921-03-04; 1/2 holding; "
  "1921 deed, 1/2 of whole"             => "1921; 1/2 whole; deed"
  "half of the seller's share"          => "-; 1/2 holding; "
  "A quarter of the whole property"     => "-; 1/4 whole; "
  "two-thirds of her interest"          => "-; 2/3 holding; "
  "an undivided 12.5% of the whole"     => "-; 1/8 whole; "
  "1921-03 all"                         => "1921-03; 1 holding; "
  "all of his share"                    => "-; 1 holding; "
  "all of the whole"                    => "-; 1 whole; "
  "the whole property"                  => "-; 1 whole; "
  "1/3 of share each"                   => "-; 1/3 holding each; "
  "1/2"                                 => "-; 1/2 ?; "
  "half of her whole property"          => "-; 1/2 ?; "
  "her whole"                           => "-; 1 ?; "
  "her half of the whole"               => "-; 1/2 whole; "
  "deed (Book 1234, p. 5), 1930"        => "1930; -; deed (Book 1234, p. 5)"
  "1930 (recorded 1931), all (by will)" => "1930; 1 holding; (recorded 1931)+(by will)"
  "all of the north field"              => "-; -; all of the north field"
  "all but half of share"               => "-; -; all but half of share"
  "half of Ben's share"                 => "-; -; half of Ben's share"
  "1921, 1922"                          => "this label has two dates"
  "all, half of share"                  => "this label has two shares"
  "excepting 1/4 of whole"              => "\"excepting 1/4 of whole\" isn't a date"
  "Book 1234"                           => "\"Book 1234\" isn't a date"
  "before 1921"                         => "\"before 1921\" isn't a date"
  "1921-02-30"                          => "\"1921-02-30\" isn't a date"
  "1/0 of share"                        => "\"1/0 of share\" isn't a date"
  "0/2 of share"                        => "\"0/2 of share\" isn't a date"
  "1 1/2 of share"                      => "\"1 1/2 of share\" isn't a date"
}

test "a share can end with an estate, before any each" (is_upper: Bool) {
  name = each("surface", "minerals")
  suffix = each("", " each")
  for (wording, meaning) in [
    ("all", "1 holding"),
    ("the whole property", "1 whole"),
    ("her half of the whole", "1/2 whole"),
    ("half of her whole", "1/2 ?"),
    ("25%", "1/4 ?"),
  ] {
    for article in ["", "the "] {
      text = "{wording} in {article}{name}{suffix}"
      typed = if is_upper { text.upper_ascii() } else { text }
      expect label(typed) == "-; {meaning} {name}{suffix}; "
      expect reserved("reserving {typed}") == "{meaning} {name}{suffix}; false; -; -; "
    }
  }
}

test "anything else about an estate is a note" {
  text = each(
    "in minerals",
    "all in",
    "all minerals",
    "all in mineral",
    "all in her minerals",
    "all each in minerals",
    "all in minerals each each",
    "all in surface and minerals",
    "all in surface in minerals",
    "all in minerals of the whole",
  )
  expect label(text) == "-; -; {text}"
}

// Describes a label's reservation and whether a note may keep something back, and then the rest.
fn reserved(text: Str) -> Text {
  terms = read_label(phrase(text)) catch _ { return label(text) }
  kept = terms.reservation.map(amount => describe(amount)) else "-"
  "{kept}; {terms.stops.has(:keeps_back)}; {label(text)}"
}

test reserved {
  "reserving 1/4 of whole"              => "1/4 whole; false; -; -; "
  "all, RESERVING a third of his share" => "1/3 holding; false; -; 1 holding; "
  "1921 reserving all (p. 9)"           => "1 holding; false; 1921; -; (p. 9)"
  "reserving all (except the mill)"     => "1 holding; true; -; -; (except the mill)"
  "reserving half"                      => "1/2 ?; false; -; -; "
  "reserving half of her whole"         => "1/2 ?; false; -; -; "
  "reserving a way"                     => "-; true; -; -; reserving a way"
  "not reserving all"                   => "-; true; -; -; not reserving all"
  "reserving"                           => "-; true; -; -; reserving"
  "reserving 0/4 of whole"              => "\"reserving 0/4 of whole\" isn't a date"
  "reserving all, reserving all"        => "this label has two reservations"
}

test "a share is of the whole only where that whole is nobody's own" (
  is_upper: Bool,
  is_each: Bool,
) {
  possessive = each("his", "her", "their", "its", "seller's", "the giver's", "the grantor\u{2019}s")
  suffix = if is_each { " each" } else { "" }
  for (quantity, fraction) in [
    ("half of ", "1/2"),
    ("25% of ", "1/4"),
    ("all of ", "1"),
    ("", "1"),
  ] {
    for (wording, basis) in [
      ("{quantity}{possessive} whole", "?"),
      ("{quantity}{possessive} whole property", "?"),
      ("{quantity}{possessive} undivided whole", "?"),
      ("{quantity}the whole {possessive} property", "?"),
      ("{possessive} {quantity}{possessive} whole", "?"),
      ("{quantity}the whole", "whole"),
      ("{quantity}the undivided whole property", "whole"),
      ("{possessive} {quantity}the whole", if quantity == "" { "?" } else { "whole" }),
    ] {
      text = "{wording}{suffix}"
      expect label(if is_upper { text.upper_ascii() } else { text })
        == "-; {fraction} {basis}{suffix}; "
    }
  }

  expect label("half of {possessive} share{suffix}") == "-; 1/2 holding{suffix}; "
}

test "a fraction of a fraction is to be written as one" {
  text = each("", "1921 ", "reserving ")
    + each("1/2 of 1/2", "Two thirds of her 1/8", "25% of a half")
    + each("", " of whole", " of her share in minerals")
  expect label(text).ends_with("is a fraction of a fraction: write one fraction")
}

test "a fraction can be written in words, down to tenths" {
  (word, below) = each(
    ("fourths", 4),
    ("fifths", 5),
    ("sixths", 6),
    ("sevenths", 7),
    ("eighths", 8),
    ("ninths", 9),
    ("tenths", 10),
  )
  expect label("three {word} of whole") == label("3/{below} of whole")
}

test "a number that isn't understood is refused, whatever its characters" {
  number = each("1/2", "\u{bd}", "\u{2153}", "\u{ff11}/\u{ff12}", "\u{b9}\u{2044}\u{2082}")
  expect label("all, less {number}") == "\"less {number}\" isn't a date"
  expect label("all (less {number})") == "-; 1 holding; (less {number})"
}
