// The order in which transfers are applied.
import sorted { SortedSet }
import time { Date }
import ./chart { Chart, Transfer }
import ./period { Period }

// The transfers that leave one mention of a name on one date, which happen at once.
// `day` is the day within its date that it's taken to happen on.
pub data Act { mention: Size, giver: Size, date: Period, day: Date, transfers: List<Transfer> }
  where date.first <= day <= date.last

pub fn acts_in_order(drawn: Chart, transfers: [Transfer]) -> List<Act> {
  // Nothing is applied after something that's dated later.
  claim every i in 0..result.size {
    every j in i + 1..result.size { not (result[j].date.last < result[i].date.first) }
  }

  var acts = gather_acts(transfers)
  junctions = junctions_of(drawn, acts)

  // What leads into a name outranks what left it further up. So the first round waits only for
  // arrivals, and the second waits for departures too, as far as that keeps those in order.
  first_days = acts.map(act => act.date.first)
  choose_days(edit acts, junctions, first_days)
  deadlines = find_deadlines(acts, junctions)
  choose_days(edit acts, junctions, deadlines)
  acts.sorted_by(act => act.day)
}

// Returns the acts in reading order, which the sort keeps for those on the same day. Lines only run
// down the page, so an act then follows those that lead to it.
fn gather_acts(transfers: [Transfer]) -> List<Act> {
  var acts = Map<(Size, Period), Act>()
  for transfer in transfers {
    link = transfer.link
    date = transfer.date
    act = Act { mention: link.from, giver: link.giver, date, day: date.first, transfers: [] }
    acts.get_or_insert((link.from, date), act).transfers.push(transfer)
  }

  acts.values()
}

// The acts that reach and leave one mention, and the mentions that its name is carried between.
data Junction {
  arriving: List<Size> = [],
  leaving: List<Size> = [],
  carried_from: List<Size> = [],
  carried_to: List<Size> = [],
}

fn junctions_of(drawn: Chart, acts: [Act]) -> List<Junction> {
  var junctions =
    List.filled_by(drawn.mentions.size, at => Junction { carried_to: drawn.carried_to(at) })
  for at in 0..drawn.mentions.size {
    for lower in drawn.carried_to(at) { junctions[lower].carried_from.push(at) }
  }

  for index, act in acts {
    junctions[act.mention].leaving.push(index)
    for transfer in act.transfers { junctions[transfer.link.to].arriving.push(index) }
  }

  junctions
}

// A sale in "1921" follows the purchase on 1921-06-01 that's drawn above it. If the seller's name
// was carried down, it also follows what left that name further up, unless it would then miss its
// deadline.
fn choose_days(edit acts: [Act], junctions: [Junction], deadlines: [Date]) {
  var arrivals = CarriedDays {}, departures = CarriedDays {}
  for mention, junction in junctions {
    var arrived = arrivals.collect(mention), departed = departures.collect(mention)
    for index in junction.arriving { _ = arrived.add(acts[index].day) }
    for index in junction.leaving {
      date = acts[index].date
      acts[index].day = max(
        latest_between(arrived, date.first, date.last),
        latest_between(departed, date.first, deadlines[index]),
      )
    }

    for index in junction.leaving { _ = departed.add(acts[index].day) }
    arrivals.carry(arrived, junction.carried_to)
    departures.carry(departed, junction.carried_to)
  }
}

// Returns the last day on which each act still comes before what its recipients go on to give,
// leaving out whatever its `day` is already too late for.
fn find_deadlines(acts: [Act], junctions: [Junction]) -> List<Date> {
  var deadlines = acts.map(act => act.date.last), below = CarriedDays {}
  for mention, junction in reverse junctions {
    var due = below.collect(mention)
    for index in junction.leaving { _ = due.add(deadlines[index]) }
    for index in junction.arriving {
      soonest = due.iter().at_least(acts[index].day).first() else continue
      deadlines[index] = min(deadlines[index], soonest)
    }

    below.carry(due, junction.carried_from)
  }

  deadlines
}

// Returns `first` if none of the days is between it and `last`.
fn latest_between(days: SortedSet<Date>, first: Date, last: Date) -> Date {
  days.iter().at_least(first).at_most(last).descending().first() else first
}

// The days that have been carried along with a name, to mentions that are still to be visited.
data CarriedDays { by_mention: Map<Size, SortedSet<Date>> = Map() }

fn CarriedDays.collect(edit self, mention: Size) -> SortedSet<Date> {
  @by_mention.swap_remove(mention) else SortedSet.new()
}

// The last mention gets the set itself, so a name that's carried a long way costs no copies.
fn CarriedDays.carry(edit self, take days: SortedSet<Date>, mentions: [Size]) {
  last = mentions.last() else return
  for mention in mentions[..mentions.size - 1] { @merge(mention, days) }
  @merge(last, days)
}

fn CarriedDays.merge(edit self, mention: Size, take days: SortedSet<Date>) {
  edit known = @by_mention.get_or_insert(mention, SortedSet.new())
  if known.size() < days.size() { swap(edit known, edit days) }
  known.add_all(days)
}

// Two acts whose order can change what `person` has to give, though neither their dates nor the
// lines between them settle it.
pub data Doubt { person: Size, earlier: Size, later: Size }

// A person's last act of giving, and the acts that have given to them since.
data Recent { gave: Size? = none, received: List<Size> = [] }

pub fn find_doubts(drawn: Chart, acts: [Act]) -> List<Doubt> {
  var recent = List.filled(drawn.people.size, Recent {}), pairs = Map<(Size, Size), Size>()
  for later, act in acts {
    before = replace(edit recent[act.giver], Recent { gave: later })
    if before.gave is some(earlier) { pairs[(earlier, later)] = act.giver }
    for earlier in before.received { pairs[(earlier, later)] = act.giver }
    for transfer in act.transfers {
      person = transfer.link.recipient
      if person == act.giver { continue }
      if recent[person].gave is some(earlier) { pairs[(earlier, later)] = person }
      recent[person].received.push(later)
    }
  }

  junctions = junctions_of(drawn, acts)
  var doubts = List<Doubt>()
  for (earlier, later), person in pairs {
    if acts[earlier].date.overlaps(acts[later].date)
        and not lines_settle(acts, junctions, earlier, later) {
      doubts.push(Doubt { person, earlier, later })
    }
  }

  doubts
}

// Whether a run of acts leads from `earlier` to `later`, each of which is both drawn and scheduled
// after the one before. A line that's applied at some other time, or never, settles nothing.
fn lines_settle(acts: [Act], junctions: [Junction], earlier: Size, later: Size) -> Bool {
  goal = acts[later].mention

  // Each of these has a mention, and the last act on the way to it.
  var pending = junctions[acts[earlier].mention].carried_to.map(lower => (lower, earlier))
  var soonest = Map<Size, Size>()
  for transfer in acts[earlier].transfers { pending.push((transfer.link.to, earlier)) }
  while pending.pop() is some((mention, last)) {
    if mention == goal { return true }
    if mention > goal or (soonest.get(mention) is some(known) and known <= last) { continue }
    soonest[mention] = last
    for next in junctions[mention].leaving {
      if not (last < next < later) { continue }
      for transfer in acts[next].transfers { pending.push((transfer.link.to, next)) }
    }

    for lower in junctions[mention].carried_to { pending.push((lower, last)) }
  }

  false
}
