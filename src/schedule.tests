import random
import ./chart { Link, Mention, Opening, Person }
import ./findings
import ./fixtures { today }
import ./fraction { Fraction }
import ./ledger { Share }
import ./mistake { Place }
import ./reading

// Lists each act's giver and recipients in order, and then the people whose order is in doubt.
fn order(rows: [Str]) -> Text {
  drawn = reading.read_chart(rows.join("\n"))
  acts = acts_in_order(drawn, drawn.transfers)
  steps = acts.map(act => {
    recipients = act.transfers.map(transfer => drawn.people[transfer.link.recipient].name)
    "{drawn.people[act.giver].name}>{recipients.join("")}"
  })

  doubts = find_doubts(drawn, acts).map(doubt => "{drawn.people[doubt.person].name}?")
  (steps + doubts).join(" ")
}

fn in_a_line(first: Str, second: Str) -> Text {
  order(["[A]", " | {first}, all", "[B]", " | {second}, all", "[C]"])
}

test in_a_line {
  "1921", "1930"             => "A>B B>C"
  "1930", "1921"             => "B>C A>B"
  "1921-06-01", "1921-06-01" => "A>B B>C"
  "1921-06-01", "1921"       => "A>B B>C"
  "1921", "1921-06-01"       => "A>B B>C"
  "1921-06-01", "1921-05"    => "B>C A>B"
}

fn in_a_fork(left: Str, right: Str) -> Text {
  order(["[A]", " +---+", " |   | {right}, all", " |  [C]", " | {left}, all", "[B]"])
}

test in_a_fork {
  "1921", "1921"       => "A>BC"
  "1921", "1930"       => "A>B A>C"
  "1930", "1921"       => "A>C A>B"
  "1921-06-01", "1921" => "A>C A>B A?"
}

fn drawn_apart(first: Str, second: Str) -> Text {
  order(["[A]", " | 1921, all", "[B]", "", "[{first}]", " | 1921, all", "[{second}]"])
}

test drawn_apart {
  "B", "C" => "A>B B>C B?"
  "A", "C" => "A>B A>C A?"
  "C", "A" => "A>B C>A A?"
  "C", "B" => "A>B C>B"
  "C", "D" => "A>B C>D"
}

test "a share that goes round and back in one day is in no doubt" {
  line = " | 1921-06-01, all"
  expect order(["[A]", line, "[B]", line, "[C]", line, "[A]", line, "[D]"]) == "A>B B>C C>A A>D"
}

test "an older line between two givers doesn't settle their order" {
  expect order([
    "[A]",
    " +---+",
    " |   | 1921, all",
    " |  [C]",
    " | 1900, half of share",
    "[B]",
    " | 1921, all",
    "[A]",
  ]) == "A>B A>C B>A A?"
}

test "a line that carries a name down settles the order of what they give" {
  expect order(["[A]", " +---+", " |   | 1921, half of share", "[A] [B]", " | 1921, all", "[C]"])
    == "A>B A>C"
}

// A gives to B in 1921, a line goes on to C, and C gives to A in 1921.
fn round_by(label: Str) -> Text {
  order(["[A]", " | 1921, half of share", "[B]", " | {label}", "[C]", " | 1921, all", "[A]"])
}

// The middle line settles the order of the other two only if it comes between them.
test round_by {
  "1921, all"       => "A>B B>C C>A"
  "1921-06-01, all" => "A>B B>C C>A"
  "1900, all"       => "B>C A>B C>A A?"
  "1950, all"       => "A>B C>A B>C A?"
  "all"             => "A>B C>A A?"
}

// A gives to B and C, who both give to D. D gives back to A in 1921-05, and A gives in 1921-09.
fn round_two_ways(from_b: Str, from_c: Str) -> Text {
  order([
    "[A]",
    " | 1921, half of share each",
    " +----------------+",
    "[B]              [C]",
    " |                | {from_c}, all",
    " | {from_b}, all   |",
    " +----------------+",
    " |",
    "[D]",
    " | 1921-05, all",
    "[A]",
    " | 1921-09, all",
    "[E]",
  ])
}

// Either way round settles the order of A's gifts, if it reaches D in time.
test round_two_ways {
  "1921-03", "1921-08" => "A>BC B>D D>A C>D A>E"
  "1921-08", "1921-03" => "A>BC C>D D>A B>D A>E"
  "1921-08", "1921-08" => "A>BC D>A B>D C>D A>E A? A?"
}

test "a run of lines that comes too late settles nothing, though a name is carried" {
  expect order([
    "[A]",
    " | 1921, half of share",
    "[B]",
    " | 1921-08, all",
    "[C]",
    " |",
    "[C]",
    " | 1921-05, all",
    "[D]",
    " | 1921-09, all",
    "[A]",
  ]) == "A>B C>D B>C D>A A?"
}

// A gives to B, and then from further down to C, who gives to D.
fn carried_and_resold(to_b: Str, to_d: Str) -> Text {
  order([
    "[A]",
    " +---+",
    " |   | {to_b}, half of share",
    "[A] [B]",
    " | 1921, half of share",
    "[C]",
    " | {to_d}, all",
    "[D]",
  ])
}

test carried_and_resold {
  "1921-08", "1921"       => "A>B A>C C>D"
  "1921-08", "1921-08-01" => "A>B A>C C>D"
  "1921-08", "1920"       => "C>D A>B A>C"
  "1922", "1921"          => "A>C C>D A>B"
  "1921-08", "1921-03"    => "A>C C>D A>B A?"
}

test "a resale that's too early in any order doesn't hurry a carried name" {
  expect order([
    "[Z]",
    " | 1921-06, all",
    "[A]",
    " +---+",
    " |   | 1921-08, half of share",
    "[A] [B]",
    " | 1921, all",
    "[C]",
    " | 1921-03, all",
    "[D]",
  ]) == "C>D Z>A A>B A>C C?"
}

// A gives to B, C and D in turn, and is carried down after each.
fn carried_twice(to_b: Str, to_c: Str, to_d: Str) -> Text {
  order([
    "[A]",
    " +---+",
    " |   | {to_b}, half of share",
    "[A] [B]",
    " |",
    " +---+",
    " |   | {to_c}, half of share",
    "[A] [C]",
    " | {to_d}, half of share",
    "[D]",
  ])
}

test carried_twice {
  "1921-03", "1921", "1921-08"    => "A>B A>C A>D"
  "1921-08", "1921", "1921-03"    => "A>D A>B A>C A?"
  "1921-08", "1921-05", "1921-03" => "A>D A>C A>B"
  "1922", "1921", "1920"          => "A>D A>C A>B"
}

const dates: List<Text> = ["1921", "1921", "1921", "1921-03", "1921-03-05", "1921-08", "1922"]

// Three people are drawn seven times between them, and one or two lines lead to each lower name.
fn tangled_chart(edit rng: random.Rng) -> Chart {
  place = Place { line: 1, column: 1 }
  var drawn = Chart {
    people: List.filled(4, Person { name: "", standing: :living, place }),
    mentions: List.filled_by(7, _ => Mention { person: rng.between(1, 3), place }),
    openings: [1, 2, 3].map(person => Opening {
      person,
      fraction: Fraction(u64(person), 6),
      place,
    }),
  }

  for to in 1..7 {
    for _ in 0..rng.between(1, 2) { _ = drawn.mentions[rng.below(to)].leads_to.push_unique(to) }
  }

  share = Share { fraction: Fraction(1, 2), of: :holding }
  for from, mention in drawn.mentions {
    for to in mention.leads_to {
      link = Link { from, to, giver: mention.person, recipient: drawn.mentions[to].person, place }
      if link.giver == link.recipient and rng.chance(0.8) { continue }
      date = Period.parse(dates[rng.below(dates.size)]) else panic("not a date")
      drawn.transfers.push(Transfer { link, date, share, notes: [] })
    }
  }

  drawn
}

// Whether `lower` is that mention itself, or the same name carried down from it.
fn Chart.continues(self, upper: Size, lower: Size) -> Bool {
  upper == lower or @mentions[upper].leads_to.any(next => {
    @mentions[next].person == @mentions[upper].person and @continues(next, lower)
  })
}

fn Chart.leads_into(self, a: Act, b: Act) -> Bool {
  a.date.overlaps(b.date) and a.transfers.any(transfer => @continues(transfer.link.to, b.mention))
}

fn Chart.leaves_above(self, a: Act, b: Act) -> Bool {
  a.date.overlaps(b.date) and a.mention != b.mention and @continues(a.mention, b.mention)
}

// Whether any order of the acts keeps to both their dates and `precedes`.
fn dates_allow(acts: [Act], precedes: fn(Act, Act) -> Bool) -> Bool {
  var left = copy acts
  while left.find_where(b => not left.any(a => a.date.last < b.date.first or precedes(a, b)))
      is some(next) {
    _ = left.remove(next)
  }

  left.is_empty()
}

test "transfers follow the lines wherever their dates allow it" (seed: u64) {
  var rng = random.new(seed)
  for _ in 0..50 {
    drawn = tangled_chart(edit rng)
    found = findings.examine(drawn, today)
    acts = found.acts
    expect acts.sum(act => act.transfers.size) == drawn.transfers.size

    allows_arrivals = dates_allow(acts, (a, b) => drawn.leads_into(a, b))
    allows_all = dates_allow(acts, (a, b) => drawn.leads_into(a, b) or drawn.leaves_above(a, b))
    for i, a in acts {
      for j, b in acts {
        is_settled =
          (allows_arrivals and drawn.leads_into(a, b)) or (allows_all and drawn.leaves_above(a, b))
        if is_settled or a.date.last < b.date.first {
          expect i < j
          expect not found.doubts.any(doubt => doubt.earlier == i and doubt.later == j)
        }
      }
    }
  }
}

// Every holding is a whole number of these, since there are at most twelve halvings of a sixth.
const whole = 6 * 2.pow(12)

type Held = [Int; 4]

fn after_halves(take held: Held, act: Act) -> Held {
  half = held[act.giver] / 2
  if act.transfers.size > 2 { return held }
  for transfer in act.transfers {
    held[act.giver] -= half
    held[transfer.link.recipient] += half
  }

  held
}

// Returns who holds what at the end of each order that keeps to both the dates and `precedes`.
fn every_outcome(acts: [Act], precedes: fn(Act, Act) -> Bool) -> Set<Held> {
  waits_for = acts.map(b => {
    List.filled_by(acts.size, at => acts[at].date.last < b.date.first or precedes(acts[at], b))
  })

  start: Held = [0, whole / 6, whole / 3, whole / 2]
  var states = Set.of([(List.filled(acts.size, false), start)])
  for _ in acts {
    var next = Set<(List<Bool>, Held)>()
    for (done, held) in states {
      for at, act in acts {
        if done[at] or any other in 0..acts.size { waits_for[at][other] and not done[other] } {
          continue
        }

        var now_done = copy done
        now_done[at] = true
        _ = next.add((now_done, after_halves(held, act)))
      }
    }

    states = next
  }

  Set.of(states.map(state => state.1))
}

// It expects an outcome too, so a chart whose dates and lines allow no order has to list a doubt.
test "where no order is uncertain, every order that's allowed gives the same owners" (seed: u64) {
  var rng = random.new(seed)
  for _ in 0..200 {
    drawn = tangled_chart(edit rng)
    found = findings.examine(drawn, today)
    if not found.doubts.is_empty() { continue }

    acts = found.acts
    outcomes = every_outcome(acts, (a, b) => drawn.leads_into(a, b) or drawn.leaves_above(a, b))
    expect outcomes.size == 1
    for held in outcomes {
      for person, units in held {
        expect "{found.titles[0].ledger.holding(person)}" == "{Fraction(u64(units), u64(whole))}"
      }
    }
  }
}

// Whether a run of acts, each drawn as following the one before, leads from `first` to `last`.
fn Chart.runs_through(self, acts: [Act], first: Size, last: Size) -> Bool {
  a = acts[first]
  first == last or any next in first + 1..=last {
    b = acts[next]
    (a.transfers.any(transfer => @continues(transfer.link.to, b.mention))
        or (a.mention != b.mention and @continues(a.mention, b.mention)))
      and @runs_through(acts, next, last)
  }
}

test "an order is uncertain only if it could matter, and no dates or run of lines settle it" (
  seed: u64,
) {
  var rng = random.new(seed)
  for _ in 0..50 {
    drawn = tangled_chart(edit rng)
    acts = acts_in_order(drawn, drawn.transfers)
    for doubt in find_doubts(drawn, acts) {
      both = [acts[doubt.earlier], acts[doubt.later]]
      expect doubt.earlier < doubt.later and both[1].date.first <= both[0].date.last
      expect not drawn.runs_through(acts, doubt.earlier, doubt.later)
      expect both.any(act => act.giver == doubt.person)
      expect both.all(act => {
        act.giver == doubt.person
          or act.transfers.any(transfer => transfer.link.recipient == doubt.person)
      })
    }
  }
}

test "the lines settle an order just where a run of acts leads from one to the other" (seed: u64) {
  var rng = random.new(seed)
  for _ in 0..50 {
    drawn = tangled_chart(edit rng)
    acts = acts_in_order(drawn, drawn.transfers)
    junctions = junctions_of(drawn, acts)
    for later in 0..acts.size {
      for earlier in 0..later {
        expect lines_settle(acts, junctions, earlier, later)
          == drawn.runs_through(acts, earlier, later)
      }
    }
  }
}
