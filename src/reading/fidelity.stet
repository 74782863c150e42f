// What it means for a chart to be true to its drawing. Only claims use these, and they have to stay
// apart from the code that they check.
import ../chart { Chart, Reservation, Transfer }
import ../estate { Estate }
import ../ledger { Share }
import ../page { Phrase }
import ../period { Period }
import ../tracing { Drawing, Route }
import ../wording/labels { read_label }
import ../wording/shares { Amount }

// Whether each route between two mentions is just one transfer or one incomplete line. A route to
// the giver's own name may be neither, since it can just carry the name down.
pub spec fn accounts_for(chart: Chart, routes: [Route], from: Size, to: Size) -> Bool {
  drawn = routes.count(route => route.from == from and route.to == to)
  kept = chart.transfers.count(transfer => transfer.link.from == from and transfer.link.to == to)
    + chart.incomplete.count(line => line.link.from == from and line.link.to == to)
  if chart.person_at(from) == chart.person_at(to) { kept <= drawn } else { kept == drawn }
}

spec fn gives_date(label: Phrase, date: Period) -> Bool {
  read_label(label) returns terms and terms.date == date
}

spec fn is_read_as(amount: Amount?, share: Share, named: Estate?) -> Bool {
  amount is some(written)
    and written.fraction == share.fraction
    and written.of == share.of
    and written.estate == named
}

spec fn gives_share(label: Phrase, transfer: Transfer) -> Bool {
  read_label(label) returns terms and is_read_as(terms.amount, transfer.share, transfer.estate)
}

spec fn gives_reservation(label: Phrase, reservation: Reservation) -> Bool {
  read_label(label) returns terms
    and is_read_as(terms.reservation, reservation.share, reservation.estate)
}

// Whether a line to someone else can be that transfer, for all that one label's notes say.
spec fn allows(label: Phrase, transfer: Transfer) -> Bool {
  read_label(label) returns terms
    and not terms.stops.has(:part_of_share)
    and (not terms.stops.has(:about_estate) or transfer.estate is not none)
}

spec fn reserves(label: Phrase) -> Bool {
  read_label(label) returns terms and terms.reservation is not none
}

pub spec fn gives_estate(label: Phrase) -> Bool {
  read_label(label) returns terms
    and (terms.amount?.estate is not none or terms.reservation?.estate is not none)
}

spec fn says_kept_back(label: Phrase) -> Bool {
  read_label(label) returns terms and terms.stops.has(:keeps_back)
}

spec fn keeps_back(route: Route, labels: [Phrase]) -> Bool {
  any at in route.inherited + route.labels { at < labels.size and says_kept_back(labels[at]) }
}

// Whether the lines between two mentions that are listed as keeping something back are as many as
// the routes that have such a note. Between a giver and their own name there are none.
pub spec fn lists_notes_that_keep_back(
  chart: Chart,
  routes: [Route],
  labels: [Phrase],
  from: Size,
  to: Size,
) -> Bool {
  drawn = routes.count(route => route.from == from and route.to == to and keeps_back(route, labels))
  listed = chart.incomplete.count(line => {
    line.link.from == from and line.link.to == to and line.flaws.has(:note(:keeps_back))
  })

  listed == if chart.person_at(from) == chart.person_at(to) { 0 } else { drawn }
}

// Whether the label is on a line to someone other than its giver.
pub spec fn is_on_sale(chart: Chart, label: Int, routes: [Route]) -> Bool {
  any route in routes {
    route.labels.has(label) and chart.person_at(route.from) != chart.person_at(route.to)
  }
}

pub spec fn heeds_reservations(chart: Chart, drawing: Drawing) -> Bool {
  every at, label in drawing.labels { not reserves(label) or is_on_sale(chart, at, drawing.routes) }
}

pub spec fn is_written_on(transfer: Transfer, route: Route, labels: [Phrase]) -> Bool {
  route.from == transfer.link.from
    and route.to == transfer.link.to
    and (any at in route.inherited + route.labels {
      at < labels.size and gives_date(labels[at], transfer.date)
    })
    and (any at in route.labels { at < labels.size and gives_share(labels[at], transfer) })
    and (if transfer.reservation is some(reservation) {
      any at in route.labels {
        at < labels.size and gives_reservation(labels[at], reservation)
      }
    })
    and (transfer.link.giver == transfer.link.recipient
      or (not keeps_back(route, labels)
        and (every at in route.inherited + route.labels {
          at < labels.size and allows(labels[at], transfer)
        })
        and every at in route.labels {
          at < labels.size and (not reserves(labels[at]) or transfer.reservation is not none)
        }))
}
