import random
import ./chart { Link, Mention, Opening, Person }
import ./fraction { Fraction }
import ./ledger { Share }
import ./mistake { Place }
import ./title

// Lists each act's giver and recipients in order, and then the people whose order is in doubt.
fn order(rows: [Str]) -> Text {
  drawn = chart.read_chart(rows.join("\n"))
  acts = acts_in_order(drawn, drawn.transfers)
  steps = acts.map(act => {
    recipients = act.transfers.map(transfer => drawn.people[transfer.link.recipient].name)
    "{drawn.people[act.giver].name}>{recipients.join("")}"
  })

  doubts = find_doubts(drawn, acts).map(doubt => "{drawn.people[doubt.person].name}?")
  (steps + doubts).join(" ")
}

fn in_a_line(first: Str, second: Str) -> Text {
  order(["[A]", " | {first}, all", "[B]", " | {second}, all", "[C]"])
}

test in_a_line {
  "1921", "1930"             => "A>B B>C"
  "1930", "1921"             => "B>C A>B"
  "1921-06-01", "1921-06-01" => "A>B B>C"
  "1921-06-01", "1921"       => "A>B B>C"
  "1921", "1921-06-01"       => "A>B B>C"
  "1921-06-01", "1921-05"    => "B>C A>B"
}

fn in_a_fork(left: Str, right: Str) -> Text {
  order(["[A]", " +---+", " |   | {right}, all", " |  [C]", " | {left}, all", "[B]"])
}

test in_a_fork {
  "1921", "1921"       => "A>BC"
  "1921", "1930"       => "A>B A>C"
  "1930", "1921"       => "A>C A>B"
  "1921-06-01", "1921" => "A>C A>B A?"
}

fn drawn_apart(first: Str, second: Str) -> Text {
  order(["[A]", " | 1921, all", "[B]", "", "[{first}]", " | 1921, all", "[{second}]"])
}

test drawn_apart {
  "B", "C" => "A>B B>C B?"
  "A", "C" => "A>B A>C A?"
  "C", "A" => "A>B C>A A?"
  "C", "B" => "A>B C>B"
  "C", "D" => "A>B C>D"
}

test "a share that goes round and back in one day is in no doubt" {
  line = " | 1921-06-01, all"
  expect order(["[A]", line, "[B]", line, "[C]", line, "[A]", line, "[D]"]) == "A>B B>C C>A A>D"
}

test "an older line between two givers doesn't settle their order" {
  expect order([
    "[A]",
    " +---+",
    " |   | 1921, all",
    " |  [C]",
    " | 1900, half of share",
    "[B]",
    " | 1921, all",
    "[A]",
  ]) == "A>B A>C B>A A?"
}

test "a line that carries a name down settles the order of what they give" {
  expect order(["[A]", " +---+", " |   | 1921, half of share", "[A] [B]", " | 1921, all", "[C]"])
    == "A>B A>C"
}

// A gives to B, and then from further down to C, who gives to D.
fn carried_and_resold(to_b: Str, to_d: Str) -> Text {
  order([
    "[A]",
    " +---+",
    " |   | {to_b}, half of share",
    "[A] [B]",
    " | 1921, half of share",
    "[C]",
    " | {to_d}, all",
    "[D]",
  ])
}

test carried_and_resold {
  "1921-08", "1921"       => "A>B A>C C>D"
  "1921-08", "1921-08-01" => "A>B A>C C>D"
  "1921-08", "1920"       => "C>D A>B A>C"
  "1922", "1921"          => "A>C C>D A>B"
  "1921-08", "1921-03"    => "A>C C>D A>B A?"
}

test "a resale that's too early in any order doesn't hurry a carried name" {
  expect order([
    "[Z]",
    " | 1921-06, all",
    "[A]",
    " +---+",
    " |   | 1921-08, half of share",
    "[A] [B]",
    " | 1921, all",
    "[C]",
    " | 1921-03, all",
    "[D]",
  ]) == "C>D Z>A A>B A>C C?"
}

const dates: List<Text> = ["1921", "1921", "1921", "1921-03", "1921-03-05", "1921-08", "1922"]

// Three people are drawn seven times between them, and one or two lines lead to each lower name.
fn tangled_chart(edit rng: random.Rng) -> Chart {
  place = Place { line: 1, column: 1 }
  var drawn = Chart {
    people: List.filled(4, Person { name: "", standing: :living, place }),
    mentions: List.filled_by(7, _ => Mention { person: rng.between(1, 3), place }),
    openings: [Opening { person: 1, fraction: Fraction(1, 1), place }],
  }

  for to in 1..7 {
    for _ in 0..rng.between(1, 2) { _ = drawn.mentions[rng.below(to)].leads_to.push_unique(to) }
  }

  share = Share { fraction: Fraction(1, 2), of: :holding }
  for from, mention in drawn.mentions {
    for to in mention.leads_to {
      link = Link { from, to, giver: mention.person, recipient: drawn.mentions[to].person, place }
      if link.giver == link.recipient and rng.chance(0.8) { continue }
      date = Period.parse(dates[rng.below(dates.size)]) else panic("not a date")
      drawn.transfers.push(Transfer { link, date, share, notes: [] })
    }
  }

  drawn
}

// Whether `lower` is that mention itself, or the same name carried down from it.
fn Chart.continues(self, upper: Size, lower: Size) -> Bool {
  upper == lower or @mentions[upper].leads_to.any(next => {
    @mentions[next].person == @mentions[upper].person and @continues(next, lower)
  })
}

fn Chart.leads_into(self, a: Act, b: Act) -> Bool {
  a.date.overlaps(b.date) and a.transfers.any(transfer => @continues(transfer.link.to, b.mention))
}

fn Chart.leaves_above(self, a: Act, b: Act) -> Bool {
  a.date.overlaps(b.date) and a.mention != b.mention and @continues(a.mention, b.mention)
}

// Whether any order of the acts keeps to both their dates and `precedes`.
fn dates_allow(acts: [Act], precedes: fn(Act, Act) -> Bool) -> Bool {
  var left = copy acts
  while left.find_where(b => not left.any(a => a.date.last < b.date.first or precedes(a, b)))
      is some(next) {
    _ = left.remove(next)
  }

  left.is_empty()
}

test "transfers follow the lines wherever their dates allow it" (seed: u64) {
  var rng = random.new(seed)
  for _ in 0..50 {
    drawn = tangled_chart(edit rng)
    found = title.examine(drawn, Date { year: 2027, month: 1, day: 8 })
    acts = found.steps.map(step => step.act)
    expect acts.sum(act => act.transfers.size) == drawn.transfers.size

    allows_arrivals = dates_allow(acts, (a, b) => drawn.leads_into(a, b))
    allows_all = dates_allow(acts, (a, b) => drawn.leads_into(a, b) or drawn.leaves_above(a, b))
    for i, a in acts {
      for j, b in acts {
        is_settled =
          (allows_arrivals and drawn.leads_into(a, b)) or (allows_all and drawn.leaves_above(a, b))
        if is_settled or a.date.last < b.date.first {
          expect i < j
          expect not found.doubts.any(doubt => doubt.earlier == i and doubt.later == j)
        }
      }
    }
  }
}
