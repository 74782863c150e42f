import ./findings
import ./fixtures { today }
import ./ledger { Basis }
import ./reading

// Lists the present owners, the unexplained shares, and the givers whose acts were refused.
fn outcome(rows: [Str]) -> Text {
  title = findings.examine(reading.read_chart(rows.join("\n")), today).titles[0]
  holdings = title.holdings()
  refused = title.steps.filter(step => not step.is_applied)
  (
    holdings.owned.map(holding => title.describe(holding))
      + holdings.unexplained.map(holding => "({title.describe(holding)})")
      + refused.map(step => "{title.chart.people[step.act.giver].name}!")
  ).join(", ")
}

fn Title.describe(self, holding: Holding) -> Text {
  "{@chart.people[holding.person].name} {@ledger.fraction(holding.units)}".trim()
}

fn resold(label: Str) -> Text {
  outcome(["[A]", " | 1921, 1/2 of share", "[B]", " | {label}", "[C]"])
}

test resold {
  "1930, 1/4 of share" => "A 1/2, B 3/8, C 1/8"
  "1930, 1/4 of whole" => "A 1/2, B 1/4, C 1/4"
  "1930, 1/2 of whole" => "A 1/2, C 1/2"
  "1930, 3/4 of whole" => "A 1/2, B 1/2, B!"
  "1930, the whole"    => "A 1/2, B 1/2, B!"
  "1920, all"          => "A 1/2, B 1/2, B!"
  "1930, 1/4"          => "A 1/2, B 1/2"
  "2027-01-08, all"    => "A 1/2, C 1/2"
  "2027, all"          => "A 1/2, C 1/2"
  "2027-01-09, all"    => "A 1/2, B 1/2"
  "9999, all"          => "A 1/2, B 1/2"
}

fn reserved(given: Str, kept: Str) -> Text { resold("1930, {given}, reserving {kept}") }

test reserved {
  "all", "1/4 of share"       => "A 1/2, B 1/8, C 3/8"
  "all", "1/4 of whole"       => "A 1/2, B 1/4, C 1/4"
  "all", "all"                => "A 1/2, B 1/2"
  "all", "3/4 of whole"       => "A 1/2, B 1/2, B!"
  "the whole", "1/2 of whole" => "A 1/2, B 1/2, B!"
}

test "what's left with the dead passes to no heir" {
  expect outcome(["[A, died 1920]", " | 1921 will, 2/3 of share", "[B]"]) == "B 2/3, (A 1/3)"
  expect outcome(["[A, died 1920]", " | 1921, only child", "[B]"]) == "(A 1)"
}

test "the unexplained remainder makes the shares up to one" {
  expect outcome(["[A, holds 1/3]", " | 1921, half of share", "[?]"])
    == "A 1/6, (2/3), (? (at 3:1) 1/6)"
}

test "the first owners can't hold more than the whole" {
  expect outcome(["[A, holds 1/2] [B, holds 2/3]"]) fails Mistake { .. }
}

type Name = a | b | c
type Twelfths = Int where 1 <= it <= 13
type Year = Int where 1920 <= it <= 1924
data Branch { to: Name, twelfths: Twelfths, of: Basis }
type Branches = List<Branch> where 1 <= it.size <= 3
data Deed { year: Year, from: Name, branches: Branches }
type Deeds = List<Deed> where it.size <= 12

// Draws each deed as a fork of its own, in the order given.
fn draw(deeds: [Deed]) -> List<Text> {
  var rows: List<Text> = ["[a, holds 1/2] [b, holds 1/3]"]
  for deed in deeds {
    cells = deed.branches.map(branch => {
      basis = if branch.of is :whole { "whole" } else { "share" }
      "| {branch.twelfths}/12 of {basis}".pad_end(20)
    })

    rows.extend([
      "",
      "[{deed.from.name}]",
      "| {deed.year}",
      cells.map(_ => "+").join("-".repeat(19)),
      cells.join(""),
      deed.branches.map(branch => "[{branch.to.name}]".pad_end(20)).join(""),
    ])
  }

  rows
}

// The model counts in units so fine that a dozen deeds in twelfths never split one.
test "a drawn history agrees with a plain model" (deeds: Deeds) {
  whole = 12.pow(13)
  var held = [whole / 2, whole / 3, 0], refused = List<Text>()
  for year in 1920..=1924 {
    for deed in deeds.filter(each => each.year == year) {
      had = held[Int(deed.from)]
      var after = held
      for branch in deed.branches {
        amount = (if branch.of is :whole { whole } else { had }) / 12 * branch.twelfths
        after[Int(deed.from)] -= amount
        after[Int(branch.to)] += amount
      }

      asked =
        deed.branches.sum(branch => branch.twelfths * if branch.of is :whole { whole } else { had })
      if had == 0 or asked > 12 * had { refused.push("{deed.from.name}!") } else { held = after }
    }
  }

  owners = Name.all
    .filter(name => held[Int(name)] > 0)
    .map(name => { "{name.name} {Fraction(u64(held[Int(name)]), u64(whole))}" })
  expect outcome(draw(deeds).map(row => row[..])) == (owners + ["(1/6)"] + refused).join(", ")
}
