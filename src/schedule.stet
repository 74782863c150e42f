// The order in which transfers are applied.
import sorted { SortedMap, SortedSet }
import time { Date }
import ./chart { Chart, Transfer }
import ./period { Period }

// The transfers that leave one mention of a name on one date, which happen at once.
// `day` is the day within its date that it's taken to happen on.
pub data Act { mention: Size, giver: Size, date: Period, day: Date, transfers: List<Transfer> }
  where date.first <= day <= date.last

pub spec fn Act.is_one_event(self) -> Bool { @transfers.size > 0 and @has_one_source() }

// Whether all of the act's transfers are its giver's, from its mention on its date.
pub spec fn Act.has_one_source(self) -> Bool {
  every transfer in @transfers {
    transfer.link.from == @mention and transfer.link.giver == @giver and transfer.date == @date
  }
}

pub spec fn Act.is_apart_from(self, other: Act) -> Bool {
  @mention != other.mention or @giver != other.giver or @date != other.date
}

pub spec fn times_in(acts: [Act], transfer: Transfer) -> Int {
  acts.sum(act => act.transfers.count_of(transfer))
}

pub fn acts_in_order(drawn: Chart, transfers: [Transfer]) -> List<Act> {
  // No transfer is lost, repeated or made up.
  claim every transfer: Transfer { times_in(result, transfer) == transfers.count_of(transfer) }

  // Transfers happen at once just when they leave one mention on one date.
  claim every act in result { act.is_one_event() }
  claim every i in 0..result.size {
    every j in i + 1..result.size { result[i].is_apart_from(result[j]) }
  }

  // Nothing is applied after something that's dated later.
  claim every i in 0..result.size {
    every j in i + 1..result.size { not (result[j].date.last < result[i].date.first) }
  }

  var acts = gather_acts(transfers)
  junctions = junctions_of(drawn, acts)

  // What leads into a name outranks what left it further up. So the first round waits only for
  // arrivals, and the second waits for departures too, as far as that keeps those in order.
  first_days = acts.map(act => act.date.first)
  choose_days(edit acts, junctions, first_days)
  deadlines = find_deadlines(acts, junctions)
  choose_days(edit acts, junctions, deadlines)
  acts.sorted_by(act => act.day)
}

// Returns the acts in reading order, which the sort keeps for those on the same day. Lines only run
// down the page, so an act then follows those that lead to it.
fn gather_acts(transfers: [Transfer]) -> List<Act> {
  claim every transfer: Transfer { times_in(result, transfer) == transfers.count_of(transfer) }
  claim every act in result { act.is_one_event() }
  claim every i in 0..result.size {
    every j in i + 1..result.size { result[i].is_apart_from(result[j]) }
  }

  groups = transfers.group_by(transfer => (transfer.link.from, transfer.link.giver, transfer.date))
  acts = groups.map(((mention, giver, date), group) => {
    Act { mention, giver, date, day: date.first, transfers: group }
  })

  prove every each: Transfer { times_in(acts, each) == transfers.count_of(each) } by {
    sum_by_groups(
      transfers,
      transfer => (transfer.link.from, transfer.link.giver, transfer.date),
      groups,
      transfer => Int(identical(transfer, each)),
    )
    prove transfers.count_of(each) == transfers.sum(transfer => Int(identical(transfer, each)))
    prove every act in acts {
      act.transfers.count_of(each) == act.transfers.sum(transfer => Int(identical(transfer, each)))
    }
  }

  acts
}

// The acts that reach and leave one mention, and the mentions that its name is carried between.
data Junction {
  arriving: List<Size> = [],
  leaving: List<Size> = [],
  carried_from: List<Size> = [],
  carried_to: List<Size> = [],
}

fn junctions_of(drawn: Chart, acts: [Act]) -> List<Junction> {
  var junctions =
    List.filled_by(drawn.mentions.size, at => Junction { carried_to: drawn.carried_to(at) })
  for at in 0..drawn.mentions.size {
    for lower in drawn.carried_to(at) { junctions[lower].carried_from.push(at) }
  }

  for index, act in acts {
    junctions[act.mention].leaving.push(index)
    for transfer in act.transfers { junctions[transfer.link.to].arriving.push(index) }
  }

  junctions
}

// A sale in "1921" follows the purchase on 1921-06-01 that's drawn above it. If the seller's name
// was carried down, it also follows what left that name further up, unless it would then miss its
// deadline.
fn choose_days(edit acts: [Act], junctions: [Junction], deadlines: [Date]) {
  claim differ_only_in_days(acts, old acts)

  var arrivals = Carried<Date> {}, departures = Carried<Date> {}
  for mention, junction in junctions {
    var arrived = arrivals.collect(mention), departed = departures.collect(mention)
    for index in junction.arriving { _ = arrived.add(acts[index].day) }
    for index in junction.leaving {
      date = acts[index].date
      acts[index].day = max(
        latest_between(arrived, date.first, date.last),
        latest_between(departed, date.first, deadlines[index]),
      )
    }

    for index in junction.leaving { _ = departed.add(acts[index].day) }
    arrivals.carry(arrived, junction.carried_to)
    departures.carry(departed, junction.carried_to)
  }
}

spec fn differ_only_in_days(acts: [Act], others: [Act]) -> Bool {
  acts.size == others.size and every i in 0..acts.size {
    acts[i].mention == others[i].mention
      and acts[i].giver == others[i].giver
      and acts[i].date == others[i].date
      and identical(acts[i].transfers, others[i].transfers)
  }
}

// Returns the last day on which each act still comes before what its recipients go on to give,
// leaving out whatever its `day` is already too late for.
fn find_deadlines(acts: [Act], junctions: [Junction]) -> List<Date> {
  var deadlines = acts.map(act => act.date.last), below = Carried<Date> {}
  for mention, junction in reverse junctions {
    var due = below.collect(mention)
    for index in junction.leaving { _ = due.add(deadlines[index]) }
    for index in junction.arriving {
      soonest = due.iter().at_least(acts[index].day).first() else continue
      deadlines[index] = min(deadlines[index], soonest)
    }

    below.carry(due, junction.carried_from)
  }

  deadlines
}

// Returns `first` if none of the days is between it and `last`.
fn latest_between(days: SortedSet<Date>, first: Date, last: Date) -> Date {
  days.iter().at_least(first).at_most(last).descending().first() else first
}

// The days or acts that have been carried along with a name, to mentions that are still to be
// visited.
data Carried<T: Key + Ordered + Copy + Owned> { by_mention: Map<Size, SortedSet<T>> = Map() }

fn Carried.collect(edit self, mention: Size) -> SortedSet<T> {
  @by_mention.swap_remove(mention) else SortedSet.new()
}

// The last mention gets the set itself, so a name that's carried a long way costs no copies.
fn Carried.carry(edit self, take items: SortedSet<T>, mentions: [Size]) {
  last = mentions.last() else return
  for mention in mentions[..mentions.size - 1] { @merge(mention, items) }
  @merge(last, items)
}

fn Carried.merge(edit self, mention: Size, take items: SortedSet<T>) {
  edit known = @by_mention.get_or_insert(mention, SortedSet.new())
  if known.size() < items.size() { swap(edit known, edit items) }
  known.add_all(items)
}

// Two acts whose order can change what `person` has to give, though neither their dates nor the
// lines between them settle it.
pub data Doubt { person: Size, earlier: Size, later: Size }

// A person's last act of giving, and the acts that have given to them since.
data Recent { gave: Size? = none, received: List<Size> = [] }

pub fn find_doubts(drawn: Chart, acts: [Act]) -> List<Doubt> {
  var recent = List.filled(drawn.people.size, Recent {}), pairs = Map<(Size, Size), Size>()
  for later, act in acts {
    before = replace(edit recent[act.giver], Recent { gave: later })
    if before.gave is some(earlier) { pairs[(earlier, later)] = act.giver }
    for earlier in before.received { pairs[(earlier, later)] = act.giver }
    for transfer in act.transfers {
      person = transfer.link.recipient
      if person == act.giver { continue }
      if recent[person].gave is some(earlier) { pairs[(earlier, later)] = person }
      recent[person].received.push(later)
    }
  }

  junctions = junctions_of(drawn, acts)
  for (earlier, later) in find_clashes(acts, junctions) {
    _ = pairs.get_or_insert((earlier, later), acts[earlier].giver)
  }

  var doubts = List<Doubt>()
  for (earlier, later), person in pairs {
    if acts[earlier].date.overlaps(acts[later].date)
        and not lines_settle(acts, junctions, earlier, later) {
      doubts.push(Doubt { person, earlier, later })
    }
  }

  doubts
}

// Where the dates won't let every act follow the lines, an act goes ahead of one that's drawn as
// coming first, though their dates overlap. Returns each such act, with the first that it passed.
fn find_clashes(acts: [Act], junctions: [Junction]) -> List<(Size, Size)> {
  is_suspect = follows_lower_act(acts)
  var clashes = List<(Size, Size)>(), carried = Carried<Size> {}
  for mention, junction in junctions {
    var above = carried.collect(mention)
    for index in junction.arriving {
      if is_suspect[index] { _ = above.add(index) }
    }

    for earlier in junction.leaving {
      date = acts[earlier].date
      for later in above.iter().greater_than(earlier) {
        if acts[later].day.year > date.last.year { break }  // No date spans two years.
        if acts[later].date.overlaps(date) {
          clashes.push((earlier, later))
          break
        }
      }
    }

    for index in junction.leaving {
      if is_suspect[index] { _ = above.add(index) }
    }

    carried.carry(above, junction.carried_to)
  }

  clashes
}

// Whether each act comes after one that's drawn lower, and whose date overlaps its own. No other
// can have been passed, so most charts have no act to carry down in search of a clash.
fn follows_lower_act(acts: [Act]) -> List<Bool> {
  var lowest_by_last_day = SortedMap<Date, Size>.new(), follows = List<Bool>()
  for act in acts {
    overlapping = lowest_by_last_day.iter().at_least(act.date.first)
    follows.push(overlapping.any((_, mention) => mention > act.mention))
    edit lowest = lowest_by_last_day.get_or_insert(act.date.last, 0)
    lowest = max(lowest, act.mention)
  }

  follows
}

// Whether a run of acts leads from `earlier` to `later`, each of which is both drawn and scheduled
// after the one before. A line that's applied at some other time, or never, settles nothing.
fn lines_settle(acts: [Act], junctions: [Junction], earlier: Size, later: Size) -> Bool {
  goal = acts[later].mention

  // Each of these has a mention, and the last act on the way to it.
  var pending = junctions[acts[earlier].mention].carried_to.map(lower => (lower, earlier))
  var soonest = Map<Size, Size>()
  for transfer in acts[earlier].transfers { pending.push((transfer.link.to, earlier)) }
  while pending.pop() is some((mention, last)) {
    if mention == goal { return true }
    if mention > goal or (soonest.get(mention) is some(known) and known <= last) { continue }
    soonest[mention] = last
    for next in junctions[mention].leaving {
      if not (last < next < later) { continue }
      for transfer in acts[next].transfers { pending.push((transfer.link.to, next)) }
    }

    for lower in junctions[mention].carried_to { pending.push((lower, last)) }
  }

  false
}
