// The order in which transfers are applied.
import time { Date }
import ./chart { Chart, Transfer }
import ./period { Period }

// The transfers that leave one mention of a name on one date, which happen at once.
// `day` is the day within its date that it's taken to happen on.
pub data Act { mention: Size, giver: Size, date: Period, day: Date, transfers: List<Transfer> }
  where date.first <= day <= date.last

pub fn acts_in_order(transfers: [Transfer]) -> List<Act> {
  // Nothing is applied after something that's dated later.
  claim every i in 0..result.size {
    every j in i + 1..result.size { not (result[j].date.last < result[i].date.first) }
  }

  gather_acts(transfers).sorted_by(act => act.day)
}

// Returns the acts in reading order, which the sort keeps for those on the same day. Lines only run
// down the page, so an act then follows those that lead to it.
fn gather_acts(transfers: [Transfer]) -> List<Act> {
  var acts = Map<(Size, Period), Act>(), arrivals = Map<Size, List<Date>>()
  for transfer in transfers {
    link = transfer.link
    date = transfer.date

    // A sale in "1921" follows the purchase on 1921-06-01 that's drawn above it.
    day = arrivals.get_or_insert(link.from, [])
        .filter(each => date.first <= each <= date.last)
        .max()
      else date.first
    arrivals.get_or_insert(link.to, []).push(day)
    act = Act { mention: link.from, giver: link.giver, date, day, transfers: [] }
    acts.get_or_insert((link.from, date), act).transfers.push(transfer)
  }

  acts.values()
}

// Two acts whose order can change what `person` has to give, though neither their dates nor the
// lines between them settle it.
pub data Doubt { person: Size, earlier: Size, later: Size }

// A person's last act of giving, and the acts that have given to them since.
data Recent { gave: Size? = none, received: List<Size> = [] }

pub fn find_doubts(drawn: Chart, acts: [Act]) -> List<Doubt> {
  var recent = List.filled(drawn.people.size, Recent {}), pairs = Map<(Size, Size), Size>()
  for later, act in acts {
    before = replace(edit recent[act.giver], Recent { gave: later })
    if before.gave is some(earlier) { pairs[(earlier, later)] = act.giver }
    for earlier in before.received { pairs[(earlier, later)] = act.giver }
    for transfer in act.transfers {
      person = transfer.link.recipient
      if person == act.giver { continue }
      if recent[person].gave is some(earlier) { pairs[(earlier, later)] = person }
      recent[person].received.push(later)
    }
  }

  var doubts = List<Doubt>()
  for (earlier, later), person in pairs {
    if acts[earlier].date.overlaps(acts[later].date)
        and not leads_down_to(drawn, acts[earlier], acts[later].mention) {
      doubts.push(Doubt { person, earlier, later })
    }
  }

  doubts
}

// Whether `goal` is drawn below the act, by way of one of its own lines or one that carries its
// giver's name down. The giver's other lines may be of any date, so they show nothing.
fn leads_down_to(drawn: Chart, act: Act, goal: Size) -> Bool {
  carried =
    drawn.mentions[act.mention].leads_to.filter(next => drawn.mentions[next].person == act.giver)
  var pending = act.transfers.map(transfer => transfer.link.to) + carried, seen = Set<Size>()
  while pending.pop() is some(mention) {
    if mention == goal { return true }
    if mention < goal and seen.add(mention) { pending.extend(drawn.mentions[mention].leads_to) }
  }

  false
}
