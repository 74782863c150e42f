// Makes up charts in which copies of one name join. A sketch never has more than two lines in a
// join, or a join that leads to a fork, so these are drawn another way.
import random

// Returns the same chart twice. The second has the name drawn once more, just below the join.
pub fn draw_both_ways(edit rng: random.Rng) -> (Text, Text) {
  (above, below) = (copies_that_join(edit rng), deeds_below(edit rng))
  ((above + ["|"] + below).join("\n"), (above + ["[Ben]"] + below).join("\n"))
}

fn any_of(edit rng: random.Rng, choices: [Str]) -> Text { choices[rng.below(choices.size)] }

fn any_date(edit rng: random.Rng) -> Text {
  any_of(edit rng, ["1921", "1921", "1921-03", "1921-08", "1921-08-02", "1930"])
}

fn any_share(edit rng: random.Rng) -> Text {
  any_of(edit rng, ["all", "1/2 of share", "1/3 of share", "1/8 of whole", "all in surface", "1/2"])
    + any_of(edit rng, ["", "", " each", ", reserving 1/4 of share", " (except a way)"])
}

fn columns(cells: [Text]) -> Text { cells.map(cell => cell.pad_end(60)).join("") }

fn bar(lines: Int) -> Text { List.filled(lines, "+").join("-".repeat(59)) }

// Several copies of Ben each buy, may sell some, and join. Returns the rows down to the join.
fn copies_that_join(edit rng: random.Rng) -> List<Text> {
  copies = List.filled_by(rng.between(2, 3), at => at)
  [
    columns(copies.map(at => "[Owner {at}, holds 1/4]")),
    columns(copies.map(_ => "| {any_date(edit rng)}, all")),
    columns(copies.map(_ => "[Ben]")),
    columns(copies.map(_ => "+---+")),
    columns(copies.map(_ => "|   | {any_date(edit rng)}, 1/5 of share")),
    columns(copies.map(_ => "|  [Dan]")),
    bar(copies.size),
  ]
}

// Another giver may join the line, which may then fork. Each recipient goes on to sell.
fn deeds_below(edit rng: random.Rng) -> List<Text> {
  var rows = List<Text>()
  if rng.chance(0.3) { rows.extend([columns(["|", "[Eve, holds 1/4]"]), bar(2)]) }
  branches = List.filled_by(rng.between(1, 3), at => at)
  is_on_trunk = rng.chance(0.5)
  labels = branches.map(at => {
    if at > 0 and rng.chance(0.3) { "" } else { "{any_date(edit rng)}, {any_share(edit rng)}" }
  })

  rows + [
    if is_on_trunk { "| {labels[0]}" } else { "|" },
    bar(branches.size),
    columns(labels.map(label => if is_on_trunk { "|" } else { "| {label}" })),
    columns(branches.map(_ => any_of(edit rng, ["[Ben]", "[Cora]", "[Cora]", "[Dan]"]))),
    columns(branches.map(_ => "| {any_date(edit rng)}, 1/2 of share")),
    columns(branches.map(_ => "[Fay]")),
  ]
}
