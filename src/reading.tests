import ./chart { Flaw, Link, Reservation, Standing }
import ./estate { Estate }
import ./fixtures { in_mixed_case }
import ./ledger { Share }
import ./period { Period }

// Describes a chart's openings, transfers and incomplete lines, or the mistake that refuses it.
fn summary(rows: [Str]) -> Text {
  chart = read_chart(rows.join("\n")) catch mistake { return "{mistake.place}: {mistake.message}" }
  openings = chart.openings.map(opening => "{chart.people[opening.person].name} {opening.fraction}")
  transfers = chart.transfers.map(transfer => {
    kept = transfer.reservation.map(it => " keeps {describe(it.share, it.estate)}") else ""
    "{chart.ends(transfer.link)} {transfer.date} {describe(transfer.share, transfer.estate)}{kept}"
  })

  incomplete = chart.incomplete.map(line => {
    "{chart.ends(line.link)} listed for {line.flaws.map(flaw => name_of(flaw)).join(" ")}"
  })

  (openings + transfers + incomplete).join("; ")
}

fn name_of(flaw: Flaw) -> Text {
  if flaw is :note(stop) { stop.name } else { "{flaw}" }
}

fn describe(share: Share, named: Estate?) -> Text {
  estate.heading("{share.fraction} {share.of.name}", named)
}

fn Chart.ends(self, link: Link) -> Text {
  "{@people[link.giver].name}>{@people[link.recipient].name}"
}

fn one_line(label: Str) -> Text { summary(["[A]", " | {label}", "[B]"]) }

test one_line {
  "1921, 1/2 of share" => "A 1; A>B 1921 1/2 holding"
  "1921, 1/2 of whole" => "A 1; A>B 1921 1/2 whole"
  "1921, 1/2"          => "A 1; A>B listed for no_basis"
  "1921, only son"     => "A 1; A>B listed for no_share"
  "all"                => "A 1; A>B listed for no_date"
  ""                   => "A 1; A>B listed for no_date no_share"
}

const words_that_keep_back: List<Text> = [
  "except", "excepting", "excepted", "excluding", "reserve", "reserves", "reserving", "reserved",
  "reservation", "retains", "retaining", "retained", "less", "minus", "but",
]

test "a word that keeps something back stops its line, wherever it is in a note" (capitals: u16) {
  word = in_mixed_case(words_that_keep_back[each(0..words_that_keep_back.size)], capitals)
  for label in [
    "1921, all, {word}",
    "1921 {word} the mill, all",
    "deed {word}: the mill, 1921, all",
    "1921, all ({word} 1/2)",
    "1921 (p. 9, 2{word}2), all",
    "1921, all, deed\u{2014}{word}'s",
    "1921, all, {word}(the mill)and barn",
    "1921, all (more or less) ({word})",
    "1921, all, {word} an acre more or less",
    "1921, all, more or, {word}",
    "1921, all, furthermore or {word}",
    "1921, all, {word[..2]}\u{ad}{word[2..]}",
  ] {
    expect one_line(label) == "A 1; A>B listed for keeps_back"
  }
}

test "no other note stops a line" (capitals: u16) {
  word = words_that_keep_back[each(0..words_that_keep_back.size)]
  for note in [
    "un{word}",
    "{word}ly",
    "e\u{301}{word}",
    "\u{416}{word}",
    "an acre more or less",
    "(80 acres, more-or-less)",
    "mortgage",
    "for life",
    "mineralogy",
    "subsurface",
    "oil rights",
  ] {
    expect one_line("1921, all, {in_mixed_case(note, capitals)}") == "A 1; A>B 1921 1 holding"
  }
}

test "a note about surface or minerals stops a line whose share names no estate" (capitals: u16) {
  word = in_mixed_case(each("mineral", "minerals", "surface"), capitals)
  for label in [
    "1921, all, {word} rights",
    "1921 {word} deed, all",
    "1921, all ({word})",
    "1921, all, non-{word}",
    "1921, all, {word}(p. 9)only",
  ] {
    expect one_line(label) == "A 1; A>B listed for about_estate"
    expect summary(["[A]", " | {label}", "[A]"]) == "A 1; A>A 1921 1 holding"
  }

  expect one_line("all of the {word}, less a well")
    == "A 1; A>B listed for no_date no_share keeps_back about_estate"
  expect fork("1921 {word} deed", "all", "all")
    == "A 1; A>B listed for about_estate; A>C listed for about_estate"
}

const words_of_a_share: List<Text> = [
  "all", "half", "halves", "percent", "third", "thirds", "quarter", "quarters", "fourth", "fourths",
  "fifth", "fifths", "sixth", "sixths", "seventh", "sevenths", "eighth", "eighths", "ninth",
  "ninths", "tenth", "tenths",
]

test "a word of a share stops its line, wherever it is outside a note's parentheses" (
  capitals: u16,
) {
  word = in_mixed_case(words_of_a_share[each(0..words_of_a_share.size)], capitals)
  for label in [
    "1921, the whole, {word} brother",
    "1921 deed of one-{word}, the whole",
    "\"{word}\": see will, 1921, the whole",
    "1921, the whole, deed (p. 9) {word}'s",
    "1921, the whole, north(p. 9){word}(p. 10)only",
  ] {
    expect one_line(label) == "A 1; A>B listed for part_of_share"
    expect summary(["[A]", " | {label}", "[A]"]) == "A 1; A>A 1921 1 whole"
  }

  for note in ["(north {word} of Lot 7)", "deed (p. 9, {word})", "sm{word}", "{word}ord"] {
    expect one_line("1921, all, {note}") == "A 1; A>B 1921 1 holding"
  }

  expect fork("1921, {word} brother", "all", "all")
    == "A 1; A>B listed for part_of_share; A>C listed for part_of_share"
}

test "a word of a share is never listed beside another complaint" {
  expect one_line("all, half brother") == "A 1; A>B listed for no_date"
  expect one_line("1921, half brother") == "A 1; A>B listed for no_share"
  expect one_line("1921, all, less a half") == "A 1; A>B listed for keeps_back"
  expect one_line("1921, all, half the minerals") == "A 1; A>B listed for about_estate"
  expect reserving("all", "half, to a half brother") == "listed for unclear_reservation"
}

// Draws one line with the rows down its left. `opposite` is on its right, beside the top row.
fn down_the_left(rows: [Text], opposite: Str) -> List<Text> {
  var drawing: List<Text> = ["[A]".pad_start(63)]
  for at, row in rows {
    drawing.push("{row.pad_start(60)} | {if at == 0 { opposite } else { "" }}")
  }

  drawing + ["[B]".pad_start(63)]
}

// Returns the terms of each transfer, and none if the chart is refused.
fn transferred(drawing: [Text]) -> List<(Period, Share, Estate?, Reservation?)> {
  chart = read_chart(drawing.join("\n")) catch _ { return [] }
  chart.transfers.map(
    transfer => (transfer.date, transfer.share, transfer.estate, transfer.reservation)
  )
}

// Starts a new row after each space or hyphen whose bit is set in `breaks`.
fn wrapped(text: Str, breaks: Int) -> List<Text> {
  var rows: List<Text> = [""], bits = breaks
  for character in text.chars {
    rows[rows.size - 1].push_char(character)
    if character is not ' ' | '-' { continue }
    if bits % 2 == 1 { rows.push("") }
    bits /= 2
  }

  rows.map(row => Text(row.trim()))
}

fn expect_wrapping_is_harmless(text: Str, opposite: Str, breaks: Int) {
  on_one_row = transferred(down_the_left([text], opposite))
  on_several = transferred(down_the_left(wrapped(text, breaks), opposite))
  expect on_several.is_empty() or on_several == on_one_row
}

test "breaking a share across rows never makes it another share" (breaks: u16, is_upper: Bool) {
  lead = each("", "all but ", "all except ", "reserving ", "half of ", "two-thirds of ")
  quantity =
    each("half", "a quarter", "one third", "three fourths", "one twenty-fifth", "1/2", "all")
  for base in [
    "",
    " of share",
    " of the whole",
    " of the undivided whole property",
    " of the said whole property",
    " of her whole property",
    " of Ben's whole property",
    " of the heirs\u{2019} whole",
    " of the whole interest",
    " of the whole property of Ada",
    " of the north field",
    " of (see p.9) the whole",
    " of the whole less the mill",
    " in minerals",
    " of the whole in the surface",
    " of share in surface and minerals",
  ] {
    text = "{lead}{quantity}{base}"
    expect_wrapping_is_harmless(
      if is_upper { text.upper_ascii() } else { text },
      "1921",
      Int(breaks),
    )
  }
}

test "a break after any other word never makes a share another share" (breaks: u16) {
  lead = each("all", "an undivided one-half", "a third", "two fifths", "ten percent")
  for link in ["save", "interest in", "of her entire", "of Ada's remaining", "out of", "and then"] {
    for rest in ["1/4 of whole", "half of the whole property", "all in minerals"] {
      expect_wrapping_is_harmless("{lead} {link} {rest}", "1921", Int(breaks))
    }
  }
}

test "breaking a reservation across rows never makes it another" (breaks: u16) {
  given = each("all", "all in surface", "the whole in minerals")
  for kept in ["all", "half of share", "1/4 of the whole", "half of her whole", "all of the mill"] {
    for named in ["", " in minerals", " in the surface", " in minerals and the surface"] {
      expect_wrapping_is_harmless("reserving {kept}{named}", "1921, {given}", Int(breaks))
    }
  }
}

test "breaking a date across rows never makes it another date" {
  text = each("", "before ", "on or after ", "about ", "circa ") + each("1921", "1921-03-04")
  expect_wrapping_is_harmless(text, "all", each(0..32))
}

const months_and_acres: List<Text> = [
  "january", "february", "march", "april", "may", "june", "july", "august", "september", "october",
  "november", "december", "jan", "feb", "mar", "apr", "jun", "jul", "aug", "sep", "sept", "oct",
  "nov", "dec", "acre", "acres",
]

fn month_or_acres(at: Int, capitals: u16, has_stop: Bool) -> Text {
  in_mixed_case(months_and_acres[at], capitals) + if has_stop { "." } else { "" }
}

test "a year that runs on into a month or acres is refused, on one row or on several" (
  capitals: u16,
  has_stop: Bool,
  breaks: u8,
) {
  word = month_or_acres(each(0..months_and_acres.size), capitals, has_stop)
  for text in ["1921 {word}", "1200 {word} deed", "will, 1921 {word}, deed", "1921 (p.9) {word}"] {
    expect read_chart(down_the_left([text], "all").join("\n")) fails Mistake { .. }
    expect read_chart(down_the_left(wrapped(text, Int(breaks)), "all").join("\n")) fails Mistake {
      ..,
    }
  }
}

test "no marks hide a year's next word" (at: u8, first: u8, second: u8, breaks: u8) {
  marks =
    "!\"$%&'*.:;<=>?@^_`~\u{a7}\u{ab}\u{2013}\u{2014}\u{2019}\u{201c}\u{2020}\u{2026}".char_list()
  (before, after) = (marks[Int(first) % marks.size], marks[Int(second) % marks.size])
  word = months_and_acres[Int(at) % months_and_acres.size]
  for lead in ["", "* (p.9) ", "{before}", "{before} "] {
    for tail in ["{after}", "{after} deed", "{after}deed", "/July", "-July", "(p.9)deed"] {
      text = "1921 {lead}{word}{tail}"
      expect read_chart(down_the_left([text], "all").join("\n")) fails Mistake { .. }
      expect read_chart(down_the_left(wrapped(text, Int(breaks)), "all").join("\n")) fails Mistake {
        ..,
      }
    }
  }

  for rest in ["?, {word}:", "deed: {word}", "mid-{word}", "({word}:deed)", "*{word}ford:"] {
    expect transferred(down_the_left(wrapped("1921 {rest}", Int(breaks)), "all")).size == 1
  }
}

test "anywhere else, a month or acres is just a note" (capitals: u16, has_stop: Bool, breaks: u8) {
  word = month_or_acres(each(0..months_and_acres.size), capitals, has_stop)
  for (date, rest) in [
    ("1921", ", {word}"),
    ("1921", " ({word})"),
    ("1921", " deed {word}"),
    ("1921", " {word.trim_suffix(".")}ford"),
    ("1921-03", " {word}"),
    ("1921-03-04", " {word}"),
  ] {
    var rows = wrapped(rest, Int(breaks))
    rows[0] = "{date} {rows[0]}".trim()
    expect summary(down_the_left(rows, "all").map(row => row[..])) == "A 1; A>B {date} 1 holding"
  }
}

test "a date, a share and a note can each have a row, in any order" {
  var rows: List<Text> = [
    "1921",
    each("all", "the whole property", "her half of the whole"),
    each(
      "deed",
      "Exhibit A",
      "the will of Ada",
      "sale of the property",
      "(half brother)",
      "(Book 3)",
      "gift, of record, one of,",
    ),
  ]
  expected = transferred(down_the_left(rows[..2], ""))
  rows.swap(0, each(0..3))
  rows.swap(1, each(1..3))
  expect expected.size == 1 and transferred(down_the_left(rows, "")) == expected
}

fn fork(trunk: Str, left: Str, right: Str) -> Text {
  summary(["[A]", " | {trunk}", " +---+", " |   | {right}", " |  [C]", " | {left}", "[B]"])
}

test fork {
  "1921", "1/3 of share", "all"     => "A 1; A>B 1921 1/3 holding; A>C 1921 1 holding"
  "1921, 1/3 of share each", "", "" => "A 1; A>B 1921 1/3 holding; A>C 1921 1/3 holding"
  "1921, all", "", ""               => "A 1; A>B listed for no_each; A>C listed for no_each"
  "1921", "", "1/2 of share"        => "A 1; A>C 1921 1/2 holding; A>B listed for no_share"
  "1921", "1921, all", "1922"       => "4:8: this line is already dated 1921"
  "1921, all", "1/2 of share", ""   => "6:4: this line already has a share"
}

fn join(trunk: Str, recipient: Str) -> Text {
  summary(["[A, holds 1/2] [B, holds 1/2]", " +--------------+", " | {trunk}", "[{recipient}]"])
    .trim_prefix("A 1/2; B 1/2; ")
}

test join {
  "1921, all", "C"               => "A>C 1921 1 holding; B>C 1921 1 holding"
  "1921, the whole", "C"         => "A>C listed for no_each; B>C listed for no_each"
  "1921, 1/4 of whole", "C"      => "A>C listed for no_each; B>C listed for no_each"
  "1921, 1/4 of whole each", "C" => "A>C 1921 1/4 whole; B>C 1921 1/4 whole"
  "1921, 1/4 of whole", "A"      => "B>A 1921 1/4 whole"
}

// Two copies of A join, each with a label of its own, and lead down to B.
fn copies(left: Str, right: Str, trunk: Str) -> Text {
  summary(["[A]", " | {left}", " |  [A]", " |   | {right}", " +---+", " | {trunk}", "[B]"])
    .trim_prefix("A 1; ")
    .cut_text(" is on").0
}

test copies {
  "", "", "1921, 1/2 of share"                 => "A>B 1921 1/2 holding"
  "1921", "1921", "1/2 of share"               => "A>B 1921 1/2 holding"
  "1921", "", "1921, all"                      => "A>B 1921 1 holding"
  "", "", "all"                                => "A>B listed for no_date"
  "1921", "1922", "all"                        => "A>B 1921 1 holding; A>B 1922 1 holding"
  "1921", "", "all"                            => "A>B 1921 1 holding; A>B listed for no_date"
  "all", "all", "1921"                         => "A>B 1921 1 holding; A>B 1921 1 holding"
  "retains the rest", "", "1921, all"          => "A>B listed for keeps_back"
  "", "mineral deed", "1921, all"              => "A>B listed for about_estate"
  "", "mineral deed", "1921, all in minerals"  => "A>B 1921 1 holding (minerals)"
  "", "half brother", "1921, all"              => "A>B listed for part_of_share"
  "", "", "1921, all, reserving half of share" => "A>B 1921 1 holding keeps 1/2 holding"
  "", "reserving half of share", "1921, all"   => "4:8: this reservation"
  "", "1922", "1921, all"                      => "6:4: this line is already dated 1922"
}

test "a row above a join of copies still can't run on into the share" {
  expect copies("", "half of", "the whole, 1921").starts_with("6:4: this seems to go on")
}

test "two lines from one drawn name that join above a share are one deed" {
  (name, giver) = each(("[Ada]", "Ada"), ("[?]", "? (at 1:1)"))
  expect summary([name, "| |", "+-+", "| 1921, 1/2 of share{each("", " each")}", "[B]"])
    == "{giver} 1; {giver}>B 1921 1/2 holding"
}

test "copies are one giver, whoever joins between them and however many dates they have" {
  stairs: List<Str> = [
    "[A, holds 1/2] [B, holds 1/2]",
    " +--------------+",
    " |",
    " |             [A]",
    " +--------------+",
    " | 1921, 1/3 of share each",
    "[C]",
  ]
  expect summary(stairs) == "A 1/2; B 1/2; B>C 1921 1/3 holding; A>C 1921 1/3 holding"
  expect summary([
    "[A, holds all] [A]     [A]",
    " | 1921         | 1930  | 1930",
    " +--------------+-------+",
    " | all",
    "[B]",
  ]) == "A 1; A>B 1921 1 holding; A>B 1930 1 holding"
}

test "a line to the giver's own name is a transfer only if it has a share" {
  expect summary(["[Ada  Hale]", " | keeps the rest", "[ada hale]"]) == "Ada Hale 1"
  expect summary(["[A]", " | 1921, all", "[A]"]) == "A 1; A>A 1921 1 holding"
}

test "a line to the giver's own name is never listed for keeping something back" {
  expect summary(["[A]", " | retains the rest", "[A]"]) == "A 1"
  expect summary(["[A]", " | 1921, all, retained", "[A]"]) == "A 1; A>A 1921 1 holding"
  expect summary(["[A]", " | all, retained", "[A]"]) == "A 1; A>A listed for no_date"
  expect join("1921, all (less the mill)", "A") == "B>A listed for keeps_back"
}

test "keeping something back comes after what a line lacks in its date and share" {
  expect fork("1/2, reserving a way", "", "")
    == "A 1; A>B listed for no_date no_basis no_each keeps_back; A>C listed for no_date no_basis no_each keeps_back"
}

fn reserving(given: Str, kept: Str) -> Text {
  one_line("1921, {given}, reserving {kept}").trim_prefix("A 1; A>B ")
}

test reserving {
  "all", "1/2 of share"           => "1921 1 holding keeps 1/2 holding"
  "100% of whole", "1/4 of whole" => "1921 1 whole keeps 1/4 whole"
  "all", "1/2"                    => "listed for unclear_reservation"
  "1/2 of share", "1/4 of share"  => "listed for unclear_reservation"
  "3/2 of share", "1/2 of share"  => "listed for unclear_reservation"
  "her whole", "1/2 of share"     => "listed for no_basis unclear_reservation"
  "deed", "1/2 of share"          => "listed for no_share unclear_reservation"
  "all, less a way", "1/2"        => "listed for keeps_back"
  "all, less a way", "all"        => "listed for keeps_back"
}

test "a reservation can name only an estate that its line moves" {
  expect reserving("all", "all in surface") == "1921 1 holding keeps 1 holding (surface)"
  expect reserving("all in surface", "all") == "1921 1 holding (surface) keeps 1 holding"
  expect reserving("all in surface", "all in surface")
    == "1921 1 holding (surface) keeps 1 holding (surface)"
  expect reserving("all in surface", "all in minerals") == "listed for unclear_reservation"
  expect reserving("all", "1/2 in minerals") == "listed for unclear_reservation"
}

test "only a line's own share lets a note about surface or minerals through" {
  expect one_line("1921 mineral deed, all in minerals") == "A 1; A>B 1921 1 holding (minerals)"
  expect reserving("all", "all in minerals (p. 9)") == "1921 1 holding keeps 1 holding (minerals)"
  expect reserving("all", "all in minerals, surface deed") == "listed for about_estate"
  expect fork("1921 mineral deed", "all in minerals", "all")
    == "A 1; A>B 1921 1 holding (minerals); A>C listed for about_estate"
}

test "a reservation can be on only one line to someone else" {
  kept = each("reserving 1/2 of share", "reserving 1/2 of share each")
  expect fork("1921, {kept}", "all", "all")
    == "A 1; A>B listed for unclear_reservation; A>C listed for unclear_reservation"
  expect join("1921, all, {kept}", "C")
    == "A>C listed for unclear_reservation; B>C listed for unclear_reservation"
  expect join("1921, all, {kept}", "A") == "B>A 1921 1 holding keeps 1/2 holding"
  expect fork("1921, all each", kept, "")
    == "A 1; A>B 1921 1 holding keeps 1/2 holding; A>C 1921 1 holding"
}

const on_own_line = "is on the giver's own line: put it on the buyer's line"

test "a reservation that's only on lines to the giver's own name is refused" {
  kept = each("reserving 1/2 of share", "reserving 1/2")
  refusal = "2:4: this reservation {on_own_line}"
  expect summary(["[A]", " | {kept}", "[A]"]) == refusal
  expect summary(["[A]", " | 1921, all, {kept}", "[A]"]) == refusal
  expect summary(["[A]", " | {kept}", " +--+", "[A][A]"]) == refusal
}

// A fork leads down to A's own name, and to B.
fn beside_sale(trunk: Str, own: Str, sale: Str) -> Text {
  summary(["[A]", " | 1921 {trunk}", " +---+", " |   | {sale}", " |  [B]", " | {own}", "[A]"])
    .trim_prefix("A 1; A>B ")
    .trim_suffix(" {on_own_line}")
}

test beside_sale {
  "", "reserving all in minerals", "all in surface"      => "6:4: this reservation"
  "reserving half of share", "", "all"                   => "1921 1 holding keeps 1/2 holding"
  "", "retains the rest", "half of share"                => "1921 1/2 holding"
  "", "(Surface only)", "half of share"                  => "6:4: this note about surface or minerals"
  "", "keeps minerals", ""                               => "6:4: this note about surface or minerals"
  "", "keeps minerals", "all in surface"                 => "1921 1 holding (surface)"
  "", "keeps minerals", "all, reserving all in minerals" => "1921 1 holding keeps 1 holding (minerals)"
  "mineral deed", "", "all"                              => "listed for about_estate"
}

test "the first label that would be lost is refused, and as a reservation if it's both" {
  (kept, note) = ("reserving half of share", "keeps minerals")
  expect beside_sale("", "{note}\n | {kept}", "all") == "6:4: this note about surface or minerals"
  expect beside_sale("", "{kept}\n | {note}", "all") == "6:4: this reservation"
  expect beside_sale("", "{note}, {kept}", "all") == "6:4: this reservation"
}

fn two_rows(upper: Str, lower: Str) -> Text {
  summary(["[A]", " | 1921, {upper}", " | {lower}", "[B]"]).trim_prefix("A 1; A>B ").cut(',').0
}

const runs_over = "3:4: this seems to go on from the row above: keep a share or a date on one row"

test "a reservation can have a row to itself, but can't run over two" {
  expect two_rows("all", "reserving 1/2 of share") == "1921 1 holding keeps 1/2 holding"
  expect two_rows("reserving 1/2 of share", "all") == "1921 1 holding keeps 1/2 holding"
  expect two_rows("all, reserving all", "reserving all")
    == "3:4: this line already has a reservation"
  expect two_rows("all", "reserving a way") == runs_over
  expect two_rows("all, reserving", "1/2 of share") == runs_over
  expect two_rows("all, reserving all", "of the north field") == runs_over
  expect two_rows("all, reserving 1/2 of whole", "interest") == runs_over
}

test "an estate on the row below its share is never passed over" {
  expect two_rows("all", "in minerals") == "listed for about_estate"
  expect two_rows("all, reserving all", "in minerals") == "listed for about_estate"
  expect two_rows("all in surface, reserving all", "in the minerals") == runs_over
  expect two_rows("all in surface, reserving all", "in the") == runs_over
  expect two_rows("all in surface", "and minerals") == runs_over
  expect two_rows("all in minerals", "mineral deed") == "1921 1 holding (minerals)"
}

test "each ? is someone else" {
  expect summary(["[?]", " | 1921, all", "[?]"])
    == "? (at 1:1) 1; ? (at 1:1)>? (at 3:1) 1921 1 holding"
}

test "a death counts wherever it's written" {
  chart = read_chart("[A]\n |\n[A, died 1921]\n |\n[A]")
  expect chart.people.map(person => person.standing) == [Standing.nobody, :dead]
}

test "the first owners have to be clear" {
  expect summary(["[A, holds 1/3] [B]"]) == "A 1/3"
  expect summary(["# nothing"]) == "1:1: there's no name here, such as [Ada Miller]"
  expect summary(["[A] [B]"])
    == "1:1: several names head the chart, so say what each has: [Ada, holds 1/2]"
  misplaced = "3:1: \"holds\" goes once on a first owner, whom no line leads to"
  expect summary(["[A]", " |", "[B, holds 1/2]"]) == misplaced
  expect summary(["[A, holds 1/2]", "", "[A, holds 1/2]"]) == misplaced
}

// Draws Ben O'Hara, and then the caption. Returns the standing of each person that they come to.
fn standings_with(caption: Str) -> List<Standing> {
  read_chart("[Ben O'Hara]\n[{caption}]").people[1..].map(person => person.standing)
}

test "how a name was typed doesn't change who it is, or whether they've died" (position: u8) {
  invisible = each("", "\u{ad}", "\u{200b}", "\u{200d}", "\u{2060}", "\u{fe0f}", "\u{feff}")
  name = "Ben O{each("'", "\u{2018}", "\u{2019}", "\u{2bc}")}Hara"
  for (caption, standings) in [
    (name, List.filled(1, Standing.living)),
    ("{name}, deceased", [:dead]),
    ("? heirs of {name}", [:living, :unnamed]),
  ] {
    var typed = ""
    for at, character in caption.char_list() {
      if at == Int(position) % caption.char_count() { typed.add(invisible) }
      typed.push_char(character)
    }

    expect standings_with(typed) == standings
  }
}

// Returns the people that two captions come to, one drawn above the other.
fn people_in(upper: Str, lower: Str) -> List<(Text, Standing)> {
  read_chart("[{upper}]\n[{lower}]").people[1..].map(person => (person.name, person.standing))
}

// Puts a full stop after each character whose bit is set in `stops`.
fn with_stops(name: Str, stops: u32) -> Text {
  var typed = ""
  for at, character in name.char_list() {
    typed.push_char(character)
    if (Int(stops) >> at) % 2 == 1 { typed.push('.') }
  }

  typed
}

test "full stops never change who a name is, and it keeps those it's first drawn with" (
  upper_stops: u32,
  lower_stops: u32,
) {
  name = each("J Hale", "J R Hale, Jr", "Acme, Inc,", "Rene\u{301}e (b 1890, Ohio)")
  upper = with_stops(name, upper_stops)
  lower = with_stops(name, lower_stops)
  alone = read_chart("[{upper}]").people[1].name
  expect alone.count(".") == upper.count(".")
  expect people_in(upper, lower) == [(alone, Standing.living)]
  expect people_in(upper, "{lower}, died 1930") == [(alone, Standing.dead)]
}

test "other near matches are two people" {
  (upper, lower) = each(
    ("Ben", "Ben, dec'd"),
    ("J. Hale", "John Hale"),
    ("J. Hale", "J.Hale"),
    ("Ben Hale", "Ben, Hale"),
    ("?", "?."),
  )
  expect people_in(upper, lower).size == 2
}

test "nothing that follows a death or a holding makes someone else of a name" {
  fact = each("died 1930", "deceased", "holds 1/2")
  extras = ["", ",", ", intestate", ", (Ohio)", " (Ohio)"]
  rest = extras[each(0..extras.size)] + each("", ", holds 1/2", ", died") + extras[each(0..2)]
  caption = "Ben O'Hara{extras[each(0..2)]}, {fact}{rest}"
  standings = standings_with(caption) catch _ {
    is_twice = caption.count("holds") == 2
    expect is_twice or rest.contains(", intestate") or rest.contains(", (Ohio)")
    return
  }

  has_died = caption.contains("died") or caption.contains("deceased")
  expect standings == [if has_died { Standing.dead } else { :living }]
}
