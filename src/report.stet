// The report: present owners, then gaps, then the chain behind each share.
import big { Nat }
import io
import unicode
import ./acres { Tract }
import ./chain
import ./chart
import ./estate
import ./findings { Findings }
import ./fraction
import ./gaps { Gap }
import ./ledger
import ./title { Holding, Step, Title }

// The chains together can be far longer than the chart, so the report is passed on in pieces.
pub fn write(found: Findings, all_gaps: [Gap], tract: Tract?, add: fn([u8]) fails io.Error) {
  for title in found.titles { add("{owners_section(title, tract)}\n") }
  add(gaps_section(all_gaps))
  for title in found.titles { write_chains(title, add) }
}

fn write_chains(title: Title, add: fn([u8]) fails io.Error) {
  holdings = title.holdings()
  rows = title.steps.map(step => transfer_rows(title, step))
  for holding in holdings.owned + holdings.unexplained {
    if holding.person != chart.nobody { add("\n{chain_section(title, holding, rows)}") }
  }
}

fn owners_section(title: Title, tract: Tract?) -> Text {
  heading = estate.heading("Present owners", title.estate)
  "{heading}\n{indented_table(owner_rows(title, tract) + total_rows(title, tract))}"
}

// Whether the row has the name, and the fraction of the property that the ledger's units come to.
// With a tract, it also has that fraction of its acres.
spec fn shows(row: [Text], title: Title, tract: Tract?, name: Str, units: Int) -> Bool {
  row.size == (if tract is none { 2 } else { 3 })
    and row[0] == name
    and fraction.spells(row[1], units, title.ledger.whole.value())
    and if tract is some(land) { land.is_part(row[2], units, title.ledger.whole.value()) }
}

spec fn shows_owner(row: [Text], title: Title, tract: Tract?, person: Int) -> Bool {
  title.is_owner(person)
    and shows(
      row,
      title,
      tract,
      title.chart.people[person].name,
      title.ledger.units[person].value(),
    )
}

fn owner_rows(title: Title, tract: Tract?) -> List<List<Text>> {
  // There's one row for each present owner, and no other.
  claim result.size
    == range_list(0, title.ledger.units.size).count(person => title.is_owner(person))
  claim every row in result {
    any person in 0..title.ledger.units.size { shows_owner(row, title, tract, person) }
  }

  claim every person in 0..title.ledger.units.size {
    not title.is_owner(person) or any row in result { shows_owner(row, title, tract, person) }
  }

  var largest_first = title.holdings().owned
  largest_first.sort_with((a, b) => a.units.compare(b.units) > 0)
  rows = largest_first.map(holding => {
    share_row(title, tract, title.name(holding.person), holding.units)
  })

  prove every at, holding in largest_first { shows_owner(rows[at], title, tract, holding.person) }
  rows
}

fn total_rows(title: Title, tract: Tract?) -> List<List<Text>> {
  // Whatever the present owners don't hold is shown as unexplained, and the total is the whole.
  spec remainder = title.ledger.whole.value() - title.owned_units()
  claim result.size == if remainder == 0 { 1 } else { 2 }
  claim remainder == 0 or shows(result[0], title, tract, "(unexplained)", remainder)
  claim shows(result[result.size - 1], title, tract, "(total)", title.ledger.whole.value())

  holdings = title.holdings()
  unexplained = total_of(holdings.unexplained)
  total = share_row(title, tract, "(total)", total_of(holdings.owned).add(unexplained))
  if unexplained.is_zero() {
    [total]
  } else {
    [share_row(title, tract, "(unexplained)", unexplained), total]
  }
}

fn share_row(title: Title, tract: Tract?, name: Str, units: Nat) -> List<Text> {
  claim shows(result, title, tract, name, units.value())

  share = title.ledger.fraction(units)
  if tract is some(land) { [name, "{share}", land.part(share)] } else { [name, "{share}"] }
}

fn total_of(holdings: [Holding]) -> Nat {
  claim result.value() == title.units_in(holdings)

  ledger.add_up(holdings.map(holding => holding.units))
}

fn gaps_section(all_gaps: [Gap]) -> Text {
  if all_gaps.is_empty() { return "No gaps\n" }
  var text = "Gaps\n"
  for gap in all_gaps {
    text.add("  {estate.heading(gap.kind.heading, gap.estate)}, at {gap.place}\n    {gap.detail}\n")
  }

  text
}

// `rows` has each step's `transfer_rows`.
fn chain_section(title: Title, holding: Holding, rows: [List<List<Text>>]) -> Text {
  behind = chain.chain_behind(title, holding.person)
  var shown = List<List<Text>>()
  for opening in behind.openings {
    shown.push([
      "start",
      title.name(opening.person),
      "{opening.fraction}",
      "first owner",
      "at {opening.place}",
    ])
  }

  for entry in behind.entries { shown.push(rows[entry.step][entry.transfer]) }
  person = title.chart.people[holding.person]
  share = title.ledger.fraction(holding.units)
  heading = if person.standing is :living {
    "Chain behind the {share} of {person.name}"
  } else {
    "Chain behind the unexplained {share} left with {person.name}"
  }

  "{estate.heading(heading, title.estate)}\n{indented_table(shown)}"
}

// Each row has a date, the parties, the part of the whole that passed, and how the chart put it.
fn transfer_rows(title: Title, step: Step) -> List<List<Text>> {
  reserving = step.kept.map(kept => ", reserving {kept} of the whole") else ""
  var rows = List<List<Text>>()
  for at, transfer in step.act.transfers {
    link = transfer.link
    portion = if transfer.share.fraction.is_one() { "all" } else { "{transfer.share.fraction}" }
    base = match transfer.share.of {
      :holding => "a holding of {step.held}"
      :whole => "the whole"
    }

    rows.push([
      "{transfer.date}",
      "{title.name(link.giver)} -> {title.name(link.recipient)}",
      "{step.amounts[at]}",
      "{portion} of {base}{reserving}",
      (["at {link.place}"] + transfer.notes).join(", "),
    ])
  }

  rows
}

fn indented_table(rows: [List<Text>]) -> Text {
  var text = ""
  for line in unicode.format_table(rows, []).lines() { text.add("  {line}\n") }
  text
}
