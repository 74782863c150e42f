// What it means for a chart to be true to its drawing. Only claims use these, and they have to stay
// apart from the code that they check.
import ../chart { Chart, Reservation, Transfer }
import ../estate { Estate }
import ../ledger { Share }
import ../page { Phrase }
import ../period { Period }
import ../wording/labels { read_label }
import ../wording/shares { Amount }
import ./diagram { Diagram, Line }

// Whether each line between two mentions is just one transfer or one incomplete line. A line to
// the giver's own name may be neither, since it can just carry the name down.
pub spec fn accounts_for(chart: Chart, lines: [Line], from: Size, to: Size) -> Bool {
  drawn = lines.count(line => line.from == from and line.to == to)
  kept = chart.transfers.count(transfer => transfer.link.from == from and transfer.link.to == to)
    + chart.incomplete.count(gap => gap.link.from == from and gap.link.to == to)
  if chart.person_at(from) == chart.person_at(to) { kept <= drawn } else { kept == drawn }
}

spec fn gives_date(label: Phrase, date: Period) -> Bool {
  read_label(label) returns terms and terms.date == date
}

spec fn is_read_as(amount: Amount?, share: Share, named: Estate?) -> Bool {
  amount is some(written)
    and written.fraction == share.fraction
    and written.of == share.of
    and written.estate == named
}

spec fn gives_share(label: Phrase, transfer: Transfer) -> Bool {
  read_label(label) returns terms and is_read_as(terms.amount, transfer.share, transfer.estate)
}

spec fn gives_reservation(label: Phrase, reservation: Reservation) -> Bool {
  read_label(label) returns terms
    and is_read_as(terms.reservation, reservation.share, reservation.estate)
}

// Whether a line to someone else can be that transfer, for all that one label's notes say.
spec fn allows(label: Phrase, transfer: Transfer) -> Bool {
  read_label(label) returns terms
    and not terms.stops.has(:part_of_share)
    and (not terms.stops.has(:about_estate) or transfer.estate is not none)
}

spec fn reserves(label: Phrase) -> Bool {
  read_label(label) returns terms and terms.reservation is not none
}

pub spec fn gives_estate(label: Phrase) -> Bool {
  read_label(label) returns terms
    and (terms.amount?.estate is not none or terms.reservation?.estate is not none)
}

spec fn says_kept_back(label: Phrase) -> Bool {
  read_label(label) returns terms and terms.stops.has(:keeps_back)
}

spec fn keeps_back(line: Line, labels: [Phrase]) -> Bool {
  any at in line.all_labels() { at < labels.size and says_kept_back(labels[at]) }
}

// Whether the lines between two mentions that are listed as keeping something back are as many as
// the lines that have such a note. Between a giver and their own name there are none.
pub spec fn lists_notes_that_keep_back(
  chart: Chart,
  lines: [Line],
  labels: [Phrase],
  from: Size,
  to: Size,
) -> Bool {
  drawn = lines.count(line => line.from == from and line.to == to and keeps_back(line, labels))
  listed = chart.incomplete.count(gap => {
    gap.link.from == from and gap.link.to == to and gap.flaws.has(:note(:keeps_back))
  })

  listed == if chart.person_at(from) == chart.person_at(to) { 0 } else { drawn }
}

// Whether the label is on a line to someone other than its giver.
pub spec fn is_on_sale(chart: Chart, label: Int, lines: [Line]) -> Bool {
  any line in lines {
    line.own_labels.has(label) and chart.person_at(line.from) != chart.person_at(line.to)
  }
}

pub spec fn heeds_reservations(chart: Chart, diagram: Diagram) -> Bool {
  every at, label in diagram.labels { not reserves(label) or is_on_sale(chart, at, diagram.lines) }
}

pub spec fn is_written_on(transfer: Transfer, line: Line, labels: [Phrase]) -> Bool {
  line.from == transfer.link.from
    and line.to == transfer.link.to
    and (any at in line.all_labels() { at < labels.size and gives_date(labels[at], transfer.date) })
    and (any at in line.own_labels { at < labels.size and gives_share(labels[at], transfer) })
    and (if transfer.reservation is some(reservation) {
      any at in line.own_labels {
        at < labels.size and gives_reservation(labels[at], reservation)
      }
    })
    and (transfer.link.giver == transfer.link.recipient
      or (not keeps_back(line, labels)
        and (every at in line.all_labels() { at < labels.size and allows(labels[at], transfer) })
        and every at in line.own_labels {
          at < labels.size and (not reserves(labels[at]) or transfer.reservation is not none)
        }))
}
