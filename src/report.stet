// The report: present owners, then gaps, then the chain behind each share.
import io
import unicode
import ./chain
import ./chart
import ./fraction { Fraction }
import ./gaps { Gap }
import ./ledger
import ./title { Holding, Holdings, Step, Title }

// The chains together can be far longer than the chart, so the report is passed on in pieces.
pub fn write(found: Title, all_gaps: [Gap], add: fn([u8]) fails io.Error) {
  holdings = found.holdings()
  add(owners_section(found, holdings))
  add("\n{gaps_section(all_gaps)}")

  rows = found.steps.map(step => transfer_rows(found, step))
  for holding in holdings.owned + holdings.unexplained {
    if holding.person != chart.nobody { add("\n{chain_section(found, holding, rows)}") }
  }
}

fn owners_section(found: Title, holdings: Holdings) -> Text {
  var largest_first = copy holdings.owned
  largest_first.sort_with((a, b) => a.units.compare(b.units) > 0)
  var rows = largest_first.map(holding => {
    share_row(found.name(holding.person), found.ledger.fraction(holding.units))
  })

  if not holdings.unexplained.is_empty() {
    rows.push(share_row("(unexplained)", total_of(found, holdings.unexplained)))
  }

  rows.push(share_row("(total)", total_of(found, holdings.owned + holdings.unexplained)))
  "Present owners\n{indented_table(rows)}"
}

fn share_row(name: Str, share: Fraction) -> List<Text> { [name, "{share}"] }

fn total_of(found: Title, holdings: [Holding]) -> Fraction {
  found.ledger.fraction(ledger.add_up(holdings.map(holding => holding.units)))
}

fn gaps_section(all_gaps: [Gap]) -> Text {
  if all_gaps.is_empty() { return "No gaps\n" }
  var text = "Gaps\n"
  for gap in all_gaps {
    text.add("  {gap.kind.heading}, at {gap.place}\n    {gap.detail}\n")
  }

  text
}

// `rows` has each step's `transfer_rows`.
fn chain_section(found: Title, holding: Holding, rows: [List<List<Text>>]) -> Text {
  behind = chain.chain_behind(found, holding.person)
  var shown = List<List<Text>>()
  for opening in behind.openings {
    shown.push([
      "start",
      found.name(opening.person),
      "{opening.fraction}",
      "first owner",
      "at {opening.place}",
    ])
  }

  for entry in behind.entries { shown.push(rows[entry.step][entry.transfer]) }
  person = found.chart.people[holding.person]
  share = found.ledger.fraction(holding.units)
  heading = if person.standing is :living {
    "Chain behind the {share} of {person.name}"
  } else {
    "Chain behind the unexplained {share} left with {person.name}"
  }

  "{heading}\n{indented_table(shown)}"
}

// Each row has a date, the parties, the part of the whole that passed, and how the chart put it.
fn transfer_rows(found: Title, step: Step) -> List<List<Text>> {
  var rows = List<List<Text>>()
  for at, transfer in step.act.transfers {
    link = transfer.link
    portion = if transfer.share.fraction.is_one() { "all" } else { "{transfer.share.fraction}" }
    base = match transfer.share.of {
      :holding => "a holding of {step.held}"
      :whole => "the whole"
    }

    rows.push([
      "{transfer.date}",
      "{found.name(link.giver)} -> {found.name(link.recipient)}",
      "{step.amounts[at]}",
      "{portion} of {base}",
      (["at {link.place}"] + transfer.notes).join(", "),
    ])
  }

  rows
}

fn indented_table(rows: [List<Text>]) -> Text {
  var text = ""
  for line in unicode.format_table(rows, []).lines() { text.add("  {line}\n") }
  text
}
