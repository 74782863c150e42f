import ./findings
import ./fixtures { today }
import ./reading

// Draws deeds such as "A>B all" a year apart, below first owners A and Z, and describes the chain.
fn chain_of(owner: Str, deeds: [Str]) -> Text {
  var drawing = "[A, holds 1/2] [Z, holds 1/2]\n"
  for at, deed in deeds {
    drawing.add("[{deed[..1]}]\n | {1900 + at}, {deed[4..]}\n[{deed[2..3]}]\n")
  }

  title = findings.examine(reading.read_chart(drawing), today).titles[0]
  person = title.chart.people.find_where(each => each.name == owner) else panic("no such owner")
  chain = chain_behind(title, person)
  links = chain.entries.map(entry => title.steps[entry.step].act.transfers[entry.transfer].link)
  (
    chain.openings.map(opening => Text(title.name(opening.person)))
      + links.map(link => "{title.name(link.giver)}>{title.name(link.recipient)}")
  ).join(" ")
}

test "a chain goes back to the first owners, and leaves out other branches" {
  deeds = ["A>B half of share", "A>C all", "Z>B all", "B>D half of share"]
  expect chain_of("C", deeds) == "A A>C"
  expect chain_of("D", deeds) == "A Z A>B Z>B B>D"
}

test "a chain shows what its owner has sold" {
  expect chain_of("B", ["A>B all", "B>C half of share"]) == "A A>B B>C"
  expect chain_of("Z", ["A>B all"]) == "Z"
}

test "a share that's bought back keeps its whole history" {
  expect chain_of("B", ["A>B all", "B>C all", "C>B all"]) == "A A>B B>C C>B"
}

test "a chain keeps what its owner had before selling out, and traces it back" {
  expect chain_of("B", ["A>B all", "B>C all", "Z>B all"]) == "A Z A>B B>C Z>B"
  expect chain_of("B", ["A>D all", "D>B all", "B>C all", "Z>B all"]) == "A Z A>D D>B B>C Z>B"
}

test "a chain leaves out what a giver received later, or had already sold" {
  expect chain_of("C", ["A>B all", "B>C all", "Z>B all"]) == "A A>B B>C"
  expect chain_of("D", ["A>B all", "B>C all", "Z>B all", "B>D all"]) == "Z Z>B B>D"
}

test "a refused transfer is in no chain" {
  expect chain_of("B", ["A>B all", "Z>B the whole", "B>C the whole"]) == "A A>B"
}
