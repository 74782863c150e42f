// Everything that an examiner still has to clear up, in words.
import ./chart { Flaw, Incomplete, Link, Transfer }
import ./estate { Estate }
import ./findings { Findings }
import ./mistake { Place }
import ./schedule { Act, Doubt }
import ./title { Holding, Step, Title }

pub table Kind | heading: Str {
  overdrawn    | "More than the giver holds"
  no_title     | "Break in the chain"
  incomplete   | "Incomplete line"
  future       | "Dated after today"
  doubtful     | "Uncertain order"
  unconnected  | "Unconnected name"
  unexplained  | "Unexplained share"
}

// `estate` is none for a gap that's listed once.
pub data Gap { kind: Kind, estate: Estate? = none, place: Place, detail: Text }

spec fn lists(gaps: [Gap], kind: Kind, which: Estate?, place: Place) -> Bool {
  any gap in gaps {
    gap.kind == kind and gap.estate == which and gap.place == place
  }
}

spec fn lists_unexplained(gaps: [Gap], title: Title) -> Bool {
  every person, units in title.ledger.units {
    units.value() == 0
      or title.is_living(person)
      or (title.chart.people.get(person) is some(holder)
        and lists(gaps, :unexplained, title.estate, holder.place))
  }
}

spec fn refusal_kind(step: Step) -> Kind {
  if step.held.numerator.value() == 0 { :no_title } else { :overdrawn }
}

spec fn lists_refusals(gaps: [Gap], title: Title) -> Bool {
  every step in title.steps {
    if not step.is_applied and step.act.transfers.first() is some(first) {
      lists(gaps, refusal_kind(step), title.estate, first.link.place)
    }
  }
}

// Returns the gaps in reading order. The sort keeps the surface's before the minerals'.
pub fn find_gaps(found: Findings) -> List<Gap> {
  // Whatever wasn't applied is listed, at its place.
  claim every title in found.titles { lists_refusals(result, title) }
  claim every line in found.chart.incomplete { lists(result, :incomplete, none, line.link.place) }
  claim every transfer in found.future { lists(result, :future, none, transfer.link.place) }

  // So is each order that was found to be in doubt, and each share that has no present owner.
  claim result.count(gap => gap.kind is :doubtful) >= found.doubts.size
  claim every title in found.titles { lists_unexplained(result, title) }

  var gaps = refusals(found.titles)
  gaps.append(found.chart.incomplete.map(line => incomplete_line(found, line)))
  gaps.append(found.future.map(transfer => future_transfer(found, transfer)))
  doubts = found.doubts.map(doubt => doubtful_order(found, doubt))
  prove doubts.count(gap => gap.kind is :doubtful) == found.doubts.size
  gaps.append(doubts)
  gaps.append(unconnected_names(found))
  gaps.append(unexplained_shares(found.titles))
  gaps.sort_by(gap => (gap.place.line, gap.place.column))
  gaps
}

fn ends(found: Findings, link: Link) -> Text {
  "{found.name(link.giver)} to {found.name(link.recipient)}"
}

fn place_of(act: Act) -> Place { act.transfers[0].link.place }

fn refusals(titles: [Title]) -> List<Gap> {
  claim every title in titles { lists_refusals(result, title) }

  titles.flat_map(title => refusals_in(title))
}

fn refusals_in(title: Title) -> List<Gap> {
  claim lists_refusals(result, title)

  title.steps.filter(step => step.is_refused()).map(step => refusal(title, step))
}

fn refusal(title: Title, step: Step) -> Gap {
  claim result.kind == refusal_kind(step) and result.place == step.act.transfers[0].link.place
  claim result.estate == title.estate

  act = step.act
  place = place_of(act)
  opening = "{act.date}: {title.name(act.giver)}"
  if step.held.is_zero() {
    recipients = act.transfers.map(transfer => title.name(transfer.link.recipient)).join(" and ")
    detail = "{opening} gives to {recipients}, but holds nothing then. Not applied."
    return Gap { kind: :no_title, estate: title.estate, place, detail }
  }

  ending = "but holds only {step.held}. Not applied."
  if step.kept is some(kept) {
    detail = "{opening} reserves {kept} of the whole, {ending}"
    return Gap { kind: :overdrawn, estate: title.estate, place, detail }
  }

  var gifts = List<Text>()
  for at, transfer in act.transfers {
    gifts.push("{step.amounts[at]} of the whole to {title.name(transfer.link.recipient)}")
  }

  together = if gifts.size > 1 { ", which is {step.total} in all" } else { "" }
  detail = "{opening} gives {gifts.join(" and ")}{together}, {ending}"
  Gap { kind: :overdrawn, estate: title.estate, place, detail }
}

// An examiner is told the same of an unclear reservation as of a note that keeps something back.
table complaint(flaw: Flaw) -> Str {
  :no_date              => "has no date"
  :no_share             => "states no share, such as \"all\" or \"1/2 of share\""
  :no_basis             => "doesn't say whether its fraction is \"of share\" or \"of whole\""
  :no_each              => "has one share for several lines, without \"each\""
  :unclear_reservation  => "has a note that may keep something back"
  :note(:keeps_back)    => "has a note that may keep something back"
  :note(:about_estate)  => "has a note about surface or minerals"
  :note(:part_of_share) => "has a note that may be part of its share"
}

fn incomplete_line(found: Findings, line: Incomplete) -> Gap {
  claim result.kind is :incomplete and result.estate is none and result.place == line.link.place

  complaints = line.flaws.map(flaw => complaint(flaw)).join(", and ")
  detail = "{ends(found, line.link)} {complaints}. Not applied."
  Gap { kind: :incomplete, place: line.link.place, detail }
}

fn future_transfer(found: Findings, transfer: Transfer) -> Gap {
  claim result.kind is :future and result.estate is none and result.place == transfer.link.place

  detail = "{ends(found, transfer.link)} is dated {transfer.date}. Not applied."
  Gap { kind: :future, place: transfer.link.place, detail }
}

fn doubtful_order(found: Findings, doubt: Doubt) -> Gap {
  claim result.kind is :doubtful

  earlier = found.acts[doubt.earlier]
  later = found.acts[doubt.later]
  detail = "What {found.name(doubt.person)} has to give may depend on whether this ({later.date}) "
    + "came after the transfer at {place_of(earlier)} ({earlier.date}). Taken as after."
  Gap { kind: :doubtful, place: place_of(later), detail }
}

fn unconnected_names(found: Findings) -> List<Gap> {
  var connected = Set.of(found.chart.openings.map(opening => opening.person))
  for mention in found.chart.mentions {
    for next in mention.leads_to {
      connected.extend([mention.person, found.chart.mentions[next].person])
    }
  }

  found.chart.mentions.filter(mention => not connected.has(mention.person)).map(mention => {
    detail = "No line leads to or from {found.name(mention.person)}."
    Gap { kind: :unconnected, place: mention.place, detail }
  })
}

fn unexplained_shares(titles: [Title]) -> List<Gap> {
  claim every title in titles { lists_unexplained(result, title) }

  titles.flat_map(title => unexplained_in(title))
}

fn unexplained_in(title: Title) -> List<Gap> {
  claim lists_unexplained(result, title)

  title.holdings().unexplained.map(holding => unexplained_share(title, holding))
}

fn unexplained_share(title: Title, holding: Holding) -> Gap {
  claim result.kind is :unexplained and result.place == title.chart.people[holding.person].place
  claim result.estate == title.estate

  person = title.chart.people[holding.person]
  share = "{title.ledger.fraction(holding.units)} of the whole"
  detail = match person.standing {
    :nobody => "No first owner is shown for {share}."
    :dead => "{person.name} has died, and nothing applied passes on {share}. No heir is assumed."
    :unnamed => "Someone who isn't named is left with {share}."
    :living => panic("a living person's share is never unexplained")
  }

  Gap { kind: :unexplained, estate: title.estate, place: person.place, detail }
}
