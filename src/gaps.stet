// Everything that an examiner still has to clear up, in words.
import ./chart { Incomplete, Lack, Link }
import ./mistake { Place }
import ./schedule { Act, Doubt }
import ./title { Holding, Step, Title }

pub table Kind | heading: Str {
  overdrawn    | "More than the giver holds"
  no_title     | "Break in the chain"
  incomplete   | "Incomplete line"
  future       | "Dated after today"
  doubtful     | "Uncertain order"
  unconnected  | "Unconnected name"
  unexplained  | "Unexplained share"
}

pub data Gap { kind: Kind, place: Place, detail: Text }

// Returns the gaps in reading order.
pub fn find_gaps(found: Title) -> List<Gap> {
  var gaps = found.steps.filter(step => not step.is_applied).map(step => refusal(found, step))
  for line in found.chart.incomplete { gaps.push(incomplete_line(found, line)) }
  for transfer in found.future {
    detail = "{ends(found, transfer.link)} is dated {transfer.date}. Not applied."
    gaps.push(Gap { kind: :future, place: transfer.link.place, detail })
  }

  for doubt in found.doubts { gaps.push(doubtful_order(found, doubt)) }
  gaps.append(unconnected_names(found))
  for holding in found.holdings().unexplained { gaps.push(unexplained_share(found, holding)) }
  gaps.sort_by(gap => (gap.place.line, gap.place.column))
  gaps
}

fn ends(found: Title, link: Link) -> Text {
  "{found.name(link.giver)} to {found.name(link.recipient)}"
}

fn place_of(act: Act) -> Place { act.transfers[0].link.place }

fn refusal(found: Title, step: Step) -> Gap {
  act = step.act
  place = place_of(act)
  opening = "{act.date}: {found.name(act.giver)} gives"
  if step.held.is_zero() {
    recipients = act.transfers.map(transfer => found.name(transfer.link.recipient)).join(" and ")
    detail = "{opening} to {recipients}, but holds nothing then. Not applied."
    return Gap { kind: :no_title, place, detail }
  }

  var gifts = List<Text>()
  for at, transfer in act.transfers {
    gifts.push("{step.amounts[at]} of the whole to {found.name(transfer.link.recipient)}")
  }

  together = if gifts.size > 1 { ", which is {step.total} in all" } else { "" }
  detail = "{opening} {gifts.join(" and ")}{together}, but holds only {step.held}. Not applied."
  Gap { kind: :overdrawn, place, detail }
}

table complaint(lack: Lack) -> Str {
  :date     => "has no date"
  :share    => "states no share, such as \"all\" or \"1/2 of share\""
  :basis    => "doesn't say whether its fraction is \"of share\" or \"of whole\""
  :division => "has one share for several lines, without \"each\""
}

fn incomplete_line(found: Title, line: Incomplete) -> Gap {
  complaints = line.lacks.map(lack => complaint(lack)).join(", and ")
  detail = "{ends(found, line.link)} {complaints}. Not applied."
  Gap { kind: :incomplete, place: line.link.place, detail }
}

fn doubtful_order(found: Title, doubt: Doubt) -> Gap {
  earlier = found.steps[doubt.earlier].act
  later = found.steps[doubt.later].act
  detail = "What {found.name(doubt.person)} has to give may depend on whether this ({later.date}) "
    + "came after the transfer at {place_of(earlier)} ({earlier.date}). Taken as after."
  Gap { kind: :doubtful, place: place_of(later), detail }
}

fn unconnected_names(found: Title) -> List<Gap> {
  var connected = Set.of(found.chart.openings.map(opening => opening.person))
  for mention in found.chart.mentions {
    for next in mention.leads_to {
      connected.extend([mention.person, found.chart.mentions[next].person])
    }
  }

  found.chart.mentions.filter(mention => not connected.has(mention.person)).map(mention => {
    detail = "No line leads to or from {found.name(mention.person)}."
    Gap { kind: :unconnected, place: mention.place, detail }
  })
}

fn unexplained_share(found: Title, holding: Holding) -> Gap {
  person = found.chart.people[holding.person]
  share = "{found.ledger.fraction(holding.units)} of the whole"
  detail = match person.standing {
    :nobody => "No first owner is shown for {share}."
    :dead => "{person.name} has died, and nothing applied passes on {share}. No heir is assumed."
    :unnamed => "Someone who isn't named is left with {share}."
    :living => panic("a living person's share is never unexplained")
  }

  Gap { kind: :unexplained, place: person.place, detail }
}
