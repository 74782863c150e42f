import ./findings
import ./fixtures { today }
import ./reading

fn gaps_in(rows: [Str]) -> List<Text> {
  found = findings.examine(reading.read_chart(rows.join("\n")), today)
  find_gaps(found)
    .map(gap => "{gap.place} {estate.heading(gap.kind.name, gap.estate)}: {gap.detail}")
}

test "a complete chart has no gaps" {
  expect gaps_in(["[A, died 1920]", " | 1921, all", "[B]"]).is_empty()
  expect gaps_in(["[A]"]).is_empty()
}

test "a transfer of too much is flagged, and so is what depends on it" {
  expect gaps_in([
    "[A]",
    " | 1921, 1/2 of share",
    "[B]",
    " | 1930, 3/4 of whole",
    "[C]",
    " | 1940, all",
    "[D]",
  ])
    == [
      "4:4 overdrawn: 1930: B gives 3/4 of the whole to C, but holds only 1/2. Not applied.",
      "6:4 no_title: 1940: C gives to D, but holds nothing then. Not applied.",
    ]
}

test "a fork that gives too much is flagged as a whole" {
  expect gaps_in(["[A]", " | 1921, 2/3 of share each", " +--+", "[B][C]"]) == [
    "2:4 overdrawn: 1921: A gives 2/3 of the whole to B and 2/3 of the whole to C, "
      + "which is 4/3 in all, but holds only 1. Not applied.",
  ]
}

test "each branch of a fork that gives too much is flagged with its own amount" {
  expect gaps_in(["[A]", " | 1921", " +------+", " | all  | 1/4 of whole", "[B]    [C]"]) == [
    "4:4 overdrawn: 1921: A gives 1 of the whole to B and 1/4 of the whole to C, "
      + "which is 5/4 in all, but holds only 1. Not applied.",
  ]
}

test "a line with no share passes nothing to an heir" {
  expect gaps_in(["[A]", " | 1921, only child", "[B]"])
    == ["2:4 incomplete: A to B states no share, such as \"all\" or \"1/2 of share\". Not applied."]
}

test "a line that can't be applied says why" {
  expect gaps_in(["[A]", " | 1/2", "[B]", " | 2921, all", "[C]"]) == [
    "2:4 incomplete: A to B has no date, and doesn't say whether its fraction is \"of share\" or "
      + "\"of whole\". Not applied.",
    "4:4 future: B to C is dated 2921. Not applied.",
  ]
}

test "an order that the chart doesn't settle is flagged" {
  expect gaps_in(["[A]", " | 1921, all", "[B]", "[B]", " | 1921, all", "[C]"]) == [
    "5:4 doubtful: What B has to give may depend on whether this (1921) came after the transfer "
      + "at 2:4 (1921). Taken as after.",
  ]
}

test "an order that only a third transfer's date decides is flagged" {
  expect gaps_in([
    "[A, holds 1/2] [Z, holds 1/2]",
    " | 1921, half of share",
    "[B]",
    " | 1921-03, half of share",
    "[C]",
    "[Z]",
    " | 1921-08, all",
    "[A]",
  ])
    == [
      "7:4 doubtful: What A has to give may depend on whether this (1921-08) came after the transfer "
        + "at 2:4 (1921). Taken as after.",
    ]
}

test "a year or a month that has begun is tried now, even below a future transfer" {
  date = each("2027", "2027-01")
  expect gaps_in(["[A]", " | 2027-01-20, all", "[B]", " | {date}, all", "[C]"]) == [
    "2:4 future: A to B is dated 2027-01-20. Not applied.",
    "4:4 no_title: {date}: B gives to C, but holds nothing then. Not applied.",
  ]
}

test "each unexplained share and unconnected name is a gap" {
  expect gaps_in(["[A, holds 1/2, died]", " | 1921, 1/3 of share", "[?]  [B]"]) == [
    "1:1 unexplained: No first owner is shown for 1/2 of the whole.",
    "1:1 unexplained: A has died, and nothing applied passes on 1/3 of the whole. No heir is assumed.",
    "3:1 unexplained: Someone who isn't named is left with 1/6 of the whole.",
    "3:6 unconnected: No line leads to or from B.",
  ]
}

test "a share above a fork is never split evenly" {
  complaint = "has one share for several lines, without \"each\". Not applied."
  expect gaps_in(["[A]", " | 1921, all", " +--+", "[B][C]"])
    == ["2:4 incomplete: A to B {complaint}", "2:4 incomplete: A to C {complaint}"]
}

test "a note about surface or minerals is a line's last complaint" {
  expect gaps_in(["[A]", " | 1950, all (except the minerals)", "[B]"]) == [
    "2:4 incomplete: A to B has a note that may keep something back, and has a note about "
      + "surface or minerals. Not applied.",
  ]
}

// A holds half, and one line leaves A.
fn refusal_of(label: Str) -> Text { gaps_in(["[A, holds 1/2]", " | 1925, {label}", "[B]"])[1] }

test "giving too much is judged before reserving too much" {
  ending = "but holds only 1/2. Not applied."
  expect refusal_of("all, reserving 3/2 of share")
    == "2:4 overdrawn: 1925: A reserves 3/4 of the whole, {ending}"
  expect refusal_of("whole, reserving {each("1/2", "3/4")} of whole")
    == "2:4 overdrawn: 1925: A gives 1 of the whole to B, {ending}"
}

test "what's reserved on one branch doesn't make room for another" {
  expect gaps_in([
    "[A]",
    " | 1921",
    " +---------------+",
    " | 1/4 of whole  | all, reserving 1/2 of whole",
    "[B]             [C]",
  ])
    == [
      "4:4 overdrawn: 1921: A gives 1/4 of the whole to B and 1 of the whole to C, "
        + "which is 5/4 in all, but holds only 1. Not applied.",
    ]
}

test "a reservation by someone who holds nothing is a break" {
  expect gaps_in(["[A]", "[B]", " | 1921, all, reserving all", "[C]"])
    == ["3:4 no_title: 1921: B gives to C, but holds nothing then. Not applied."]
}

test "a refused fork has only that estate's branches, and is at the first of them" {
  expect gaps_in([
    "[A]",
    " | 1921",
    " +-----------------+------------------+",
    " | all in surface  | all in minerals  | half of share in minerals",
    "[B]               [C]                [D]",
  ])
    == [
      "4:22 overdrawn (minerals): 1921: A gives 1 of the whole to C and 1/2 of the whole to D, "
        + "which is 3/2 in all, but holds only 1. Not applied.",
    ]
}

test "only a refusal or an unexplained share is listed for each estate" {
  expect gaps_in([
    "[A, holds 1/2, died]  [E]",
    " | 1921, whole",
    "[B]",
    " | 2999, all in surface",
    "[C]",
    " | all",
    "[D]",
  ]).map(gap => Text(gap.cut_text(": ").0))
    == [
      "1:1 unexplained (surface)",
      "1:1 unexplained (surface)",
      "1:1 unexplained (minerals)",
      "1:1 unexplained (minerals)",
      "1:23 unconnected",
      "2:4 overdrawn (surface)",
      "2:4 overdrawn (minerals)",
      "4:4 future",
      "6:4 incomplete",
    ]
}

// B has been given only the surface, or only the minerals, and one line leaves B.
fn after_only(held: Str, label: Str) -> Text {
  gaps = gaps_in(["[A]", " | 1921, all in {held}", "[B]", " | {label}", "[C]"])
  gaps.map(gap => Text(gap.cut_text(": ").0)).join(", ")
}

test after_only {
  "surface", "1930, all"                            => ""
  "minerals", "1930, half of share"                 => ""
  "surface", "1930, 1/4 of whole in surface"        => ""
  "surface", "1930, all, reserving 1/4 of whole"    => ""
  "surface", "1930, all, reserving all in surface"  => ""
  "surface", "1930, 1/4 of whole"                   => "4:4 no_title (minerals)"
  "minerals", "1930, all in surface"                => "4:4 no_title (surface)"
  "surface", "1930, all, reserving all in minerals" => "4:4 no_title (minerals)"
  "surface", "1930, 3/2 of share"                   => "4:4 overdrawn (surface)"
  "surface", "1920, all"                            => "4:4 no_title (surface), 4:4 no_title (minerals)"
}

test "a branch that passes over an estate is left out of its fork's break there" {
  expect gaps_in([
    "[A]",
    " | 1921, all in surface",
    "[B]",
    " | 1930",
    " +----------------+",
    " | half of share  | 1/4 of whole",
    "[C]              [D]",
  ]) == ["6:21 no_title (minerals): 1930: B gives to D, but holds nothing then. Not applied."]
}
