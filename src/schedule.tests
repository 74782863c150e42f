// Lists each act's giver and recipients in order, and then the people whose order is in doubt.
fn order(rows: [Str]) -> Text {
  drawn = chart.read_chart(rows.join("\n"))
  acts = acts_in_order(drawn.transfers)
  steps = acts.map(act => {
    recipients = act.transfers.map(transfer => drawn.people[transfer.link.recipient].name)
    "{drawn.people[act.giver].name}>{recipients.join("")}"
  })

  doubts = find_doubts(drawn, acts).map(doubt => "{drawn.people[doubt.person].name}?")
  (steps + doubts).join(" ")
}

fn in_a_line(first: Str, second: Str) -> Text {
  order(["[A]", " | {first}, all", "[B]", " | {second}, all", "[C]"])
}

test in_a_line {
  "1921", "1930"             => "A>B B>C"
  "1930", "1921"             => "B>C A>B"
  "1921-06-01", "1921-06-01" => "A>B B>C"
  "1921-06-01", "1921"       => "A>B B>C"
  "1921", "1921-06-01"       => "A>B B>C"
  "1921-06-01", "1921-05"    => "B>C A>B"
}

fn in_a_fork(left: Str, right: Str) -> Text {
  order(["[A]", " +---+", " |   | {right}, all", " |  [C]", " | {left}, all", "[B]"])
}

test in_a_fork {
  "1921", "1921"       => "A>BC"
  "1921", "1930"       => "A>B A>C"
  "1930", "1921"       => "A>C A>B"
  "1921-06-01", "1921" => "A>C A>B A?"
}

fn drawn_apart(first: Str, second: Str) -> Text {
  order(["[A]", " | 1921, all", "[B]", "", "[{first}]", " | 1921, all", "[{second}]"])
}

test drawn_apart {
  "B", "C" => "A>B B>C B?"
  "A", "C" => "A>B A>C A?"
  "C", "A" => "A>B C>A A?"
  "C", "B" => "A>B C>B"
  "C", "D" => "A>B C>D"
}

test "a share that goes round and back in one day is in no doubt" {
  line = " | 1921-06-01, all"
  expect order(["[A]", line, "[B]", line, "[C]", line, "[A]", line, "[D]"]) == "A>B B>C C>A A>D"
}

test "an older line between two givers doesn't settle their order" {
  expect order([
    "[A]",
    " +---+",
    " |   | 1921, all",
    " |  [C]",
    " | 1900, half of share",
    "[B]",
    " | 1921, all",
    "[A]",
  ]) == "A>B A>C B>A A?"
}

test "a line that carries a name down settles the order of what they give" {
  expect order(["[A]", " +---+", " |   | 1921, half of share", "[A] [B]", " | 1921, all", "[C]"])
    == "A>B A>C"
}
