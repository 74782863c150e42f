// What a drawing says: who is in it, what they start with, and what each line transfers.
import ./copies
import ./estate { Estate }
import ./fraction { Fraction }
import ./ledger { Basis, Share }
import ./mistake { Mistake, Place }
import ./page { Phrase }
import ./period { Period }
import ./tracing { Drawing, Route }
import ./wording/labels { Stop, Terms, read_label }
import ./wording/names { Caption, name_key, read_caption }
import ./wording/row_breaks { check_row_breaks }
import ./wording/shares { Amount }

pub type Standing = living | dead | unnamed | nobody

pub data Person { name: Text, standing: Standing, place: Place }

// The person who holds whatever the first owners don't.
pub const nobody: Size = 0

// One place where a person's name is drawn. `leads_to` has the mentions that its lines reach.
pub data Mention { person: Size, place: Place, leads_to: List<Size> = [] }

pub data Opening { person: Size, fraction: Fraction, place: Place }

// A drawn line. `from` and `to` are mentions, and `giver` and `recipient` are their people.
pub data Link { from: Size, to: Size, giver: Size, recipient: Size, place: Place }

// What a giver keeps out of the share that they give.
pub data Reservation { share: Share, estate: Estate? }

pub data Transfer {
  link: Link,
  date: Period,
  share: Share,
  estate: Estate? = none,
  reservation: Reservation? = none,
  notes: List<Text>,
} where reservation is none or (share.fraction.is_one() and link.giver != link.recipient)

pub fn Transfer.reserved_in(self, which: Estate?) -> Share? {
  reservation = try @reservation
  if estate.covers(reservation.estate, which) { reservation.share } else { none }
}

// A line that's only of whatever its giver has asks for nothing in an estate that they don't hold.
pub fn Transfer.can_pass_over(self, which: Estate?) -> Bool {
  @share.of is :holding and @estate is none and @reservation?.estate != which
}

// Why a line can't be applied without a guess.
pub type Flaw =
  | no_date
  | no_share
  | no_basis             // Its fraction could be of the holding or of the whole.
  | no_each              // Its share is on several lines.
  | unclear_reservation  // What its reservation leaves can't be worked out.
  | note(Stop)

pub data Incomplete { link: Link, flaws: List<Flaw> }

// `names_estate` says that some share or reservation does, on whatever kind of line.
pub data Chart {
  people: List<Person>,
  mentions: List<Mention> = [],
  openings: List<Opening> = [],
  transfers: List<Transfer> = [],
  incomplete: List<Incomplete> = [],
  names_estate: Bool = false,
}

// Returns the mentions of the same person that this one's lines reach.
pub fn Chart.carried_to(self, mention: Size) -> List<Size> {
  @mentions[mention].leads_to.filter(next => @mentions[next].person == @mentions[mention].person)
}

spec fn Chart.person_at(self, mention: Int) -> Size? { @mentions.get(mention)?.person }

spec fn Chart.is_no_owner(self, mention: Int) -> Bool {
  @person_at(mention) is some(person)
    and person < @people.size
    and @people[person].standing is not :living
}

spec fn Chart.has_right_people(self, link: Link) -> Bool {
  @person_at(link.from) == link.giver and @person_at(link.to) == link.recipient
}

// Whether each route between two mentions is just one transfer or one incomplete line. A route to
// the giver's own name may be neither, since it can just carry the name down.
spec fn Chart.accounts_for(self, routes: [Route], from: Size, to: Size) -> Bool {
  drawn = routes.count(route => route.from == from and route.to == to)
  kept = @transfers.count(transfer => transfer.link.from == from and transfer.link.to == to)
    + @incomplete.count(line => line.link.from == from and line.link.to == to)
  if @person_at(from) == @person_at(to) { kept <= drawn } else { kept == drawn }
}

spec fn gives_date(label: Phrase, date: Period) -> Bool {
  read_label(label) returns terms and terms.date == date
}

spec fn is_read_as(amount: Amount?, share: Share, named: Estate?) -> Bool {
  amount is some(written)
    and written.fraction == share.fraction
    and written.of == share.of
    and written.estate == named
}

spec fn gives_share(label: Phrase, transfer: Transfer) -> Bool {
  read_label(label) returns terms and is_read_as(terms.amount, transfer.share, transfer.estate)
}

spec fn gives_reservation(label: Phrase, reservation: Reservation) -> Bool {
  read_label(label) returns terms
    and is_read_as(terms.reservation, reservation.share, reservation.estate)
}

// Whether a line to someone else can be that transfer, for all that one label's notes say.
spec fn allows(label: Phrase, transfer: Transfer) -> Bool {
  read_label(label) returns terms
    and not terms.stops.has(:part_of_share)
    and (not terms.stops.has(:about_estate) or transfer.estate is not none)
}

spec fn reserves(label: Phrase) -> Bool {
  read_label(label) returns terms and terms.reservation is not none
}

spec fn gives_estate(label: Phrase) -> Bool {
  read_label(label) returns terms
    and (terms.amount?.estate is not none or terms.reservation?.estate is not none)
}

spec fn says_kept_back(label: Phrase) -> Bool {
  read_label(label) returns terms and terms.stops.has(:keeps_back)
}

spec fn keeps_back(route: Route, labels: [Phrase]) -> Bool {
  any at in route.inherited + route.labels { at < labels.size and says_kept_back(labels[at]) }
}

// Whether the lines between two mentions that are listed as keeping something back are as many as
// the routes that have such a note. Between a giver and their own name there are none.
spec fn Chart.lists_notes_that_keep_back(
  self,
  routes: [Route],
  labels: [Phrase],
  from: Size,
  to: Size,
) -> Bool {
  drawn = routes.count(route => route.from == from and route.to == to and keeps_back(route, labels))
  listed = @incomplete.count(line => {
    line.link.from == from and line.link.to == to and line.flaws.has(:note(:keeps_back))
  })

  listed == if @person_at(from) == @person_at(to) { 0 } else { drawn }
}

// Whether the label is on a line to someone other than its giver.
spec fn Chart.is_on_sale(self, label: Int, routes: [Route]) -> Bool {
  any route in routes {
    route.labels.has(label) and @person_at(route.from) != @person_at(route.to)
  }
}

spec fn Chart.heeds_reservations(self, drawing: Drawing) -> Bool {
  every at, label in drawing.labels { not reserves(label) or @is_on_sale(at, drawing.routes) }
}

spec fn is_written_on(transfer: Transfer, route: Route, labels: [Phrase]) -> Bool {
  route.from == transfer.link.from
    and route.to == transfer.link.to
    and (any at in route.inherited + route.labels {
      at < labels.size and gives_date(labels[at], transfer.date)
    })
    and (any at in route.labels { at < labels.size and gives_share(labels[at], transfer) })
    and (if transfer.reservation is some(reservation) {
      any at in route.labels {
        at < labels.size and gives_reservation(labels[at], reservation)
      }
    })
    and (transfer.link.giver == transfer.link.recipient
      or (not keeps_back(route, labels)
        and (every at in route.inherited + route.labels {
          at < labels.size and allows(labels[at], transfer)
        })
        and every at in route.labels {
          at < labels.size and (not reserves(labels[at]) or transfer.reservation is not none)
        }))
}

// Whether a single title can stand for both estates wherever the chart says that it names neither.
pub spec fn Chart.declares_estates(self) -> Bool {
  @names_estate or every transfer in @transfers {
    transfer.estate is none and transfer.reservation?.estate is none
  }
}

pub spec fn Chart.has_distinct_openings(self) -> Bool {
  every i in 0..@openings.size {
    every j in i + 1..@openings.size { @openings[i].person != @openings[j].person }
  }
}

pub fn read_chart(text: Str) -> Chart {
  claim if succeeds { result.has_distinct_openings() and result.declares_estates() }

  // It's read as it was drawn first, to find who is who and any mistake that a join would hide.
  drawing = tracing.trace_lines(text)
  chart = read_drawing(drawing)
  redrawn = copies.redraw(drawing, chart.mentions.map(mention => mention.person)) else return chart
  read_drawing(redrawn)
}

fn read_drawing(drawing: Drawing) -> Chart {
  // No line is dropped, repeated or made up.
  claim if succeeds {
    every from: Size {
      every to: Size { result.accounts_for(drawing.routes, from, to) }
    }
  }

  // A transfer goes from the person at the top of its line to the one at the bottom.
  claim if succeeds {
    every transfer in result.transfers { result.has_right_people(transfer.link) }
  }

  // No date, fraction, basis, estate or reservation is assumed. Each was read from a label on the
  // transfer's own line. If that leads to someone else, no reservation on it is ignored, and it has
  // no note that may keep something back or be part of its share, nor one about an estate unless
  // its share names one. A date or a note may be above a join of the giver's copies.
  claim if succeeds {
    every transfer in result.transfers {
      any route in drawing.routes { is_written_on(transfer, route, drawing.labels) }
    }
  }

  // Every reservation is on such a line, so none is ignored anywhere.
  claim if succeeds { result.heeds_reservations(drawing) }

  // A line to someone else whose note may keep something back is always listed for it, and no
  // other line is.
  claim if succeeds {
    every from: Size {
      every to: Size {
        result.lists_notes_that_keep_back(drawing.routes, drawing.labels, from, to)
      }
    }
  }

  // The estates are told apart just when a share or a reservation names one, on any line.
  claim if succeeds {
    result.declares_estates()
      and result.names_estate == any label in drawing.labels { gives_estate(label) }
  }

  // A death counts for the person, at whichever of their mentions it's written.
  claim if succeeds {
    every at, name in drawing.names {
      if read_caption(name) returns caption and caption.has_died { result.is_no_owner(at) }
    }
  }

  // Nobody is a first owner twice.
  claim if succeeds { result.has_distinct_openings() }

  if drawing.names.is_empty() {
    fail Mistake(Place { line: 1, column: 1 }, "there's no name here, such as [Ada Miller]")
  }

  captions = drawing.names.map(name => read_caption(name))
  top = drawing.names[0].place
  var chart = Chart { people: [Person { name: "", standing: :nobody, place: top }] }
  chart.add_people(drawing, captions)
  chart.add_openings(drawing, captions)
  for route in drawing.routes {
    check_row_breaks(route.labels.map(label => drawing.labels[label]))
  }

  chart.add_lines(drawing)
  chart
}

// A name is the same person wherever it's drawn, but each ? is someone else.
fn Chart.add_people(edit self, drawing: Drawing, captions: [Caption]) {
  proved require @mentions.is_empty()
  claim every at, caption in captions {
    if caption.has_died { @is_no_owner(at) }
  }

  var known = Map<Text, Size>()
  for at, caption in captions {
    invariant @mentions.size == at
    invariant every i in 0..at {
      if captions[i].has_died { @is_no_owner(i) }
    }

    place = drawing.names[at].place
    is_unnamed = caption.name.starts_with("?")
    name = if is_unnamed { "{caption.name} (at {place})" } else { caption.name }
    person = known.get_or_insert(name_key(name), @people.size)
    if person == @people.size {
      @people.push(Person { name, standing: if is_unnamed { :unnamed } else { :living }, place })
    }

    if caption.has_died and @people[person].standing is :living { @people[person].standing = :dead }
    @mentions.push(Mention { person, place })
  }

  for route in drawing.routes { @mentions[route.from].leads_to.push(route.to) }
}

fn Chart.add_openings(edit self, drawing: Drawing, captions: [Caption]) {
  proved require @openings.is_empty()
  claim @has_distinct_openings()

  reached = Set.of(drawing.routes.map(route => route.to))
  var first_owners = Set<Size>()
  for at, mention in @mentions {
    invariant every opening in @openings { first_owners.has(opening.person) }

    fraction = captions[at].holds else continue
    if reached.has(at) or not first_owners.add(mention.person) {
      fail Mistake(mention.place, "\"holds\" goes once on a first owner, whom no line leads to")
    }

    @openings.push(Opening { person: mention.person, fraction, place: mention.place })
  }

  if not @openings.is_empty() { return }
  head = @mentions[0]
  if @mentions.get(1)?.place.line == head.place.line {
    fail Mistake(head.place, "several names head the chart, so say what each has: [Ada, holds 1/2]")
  }

  @openings.push(Opening { person: head.person, fraction: Fraction(1, 1), place: head.place })
}

// What the labels along one route say between them. `amount_label` is the one with the amount, and
// `reservation_label` the one with the reservation.
data Reading { link: Link, terms: Terms, amount_label: Size?, reservation_label: Size? }

// A reservation that's on a line to the giver's own name is for another line that shares its label.
fn Reading.reservation(self) -> Reservation? {
  if @link.giver == @link.recipient { return none }
  amount = try @terms.reservation
  Reservation { share: try amount.share(), estate: amount.estate }
}

fn Chart.add_lines(edit self, drawing: Drawing) {
  proved require @transfers.is_empty() and @incomplete.is_empty()
  claim @mentions == old @mentions
  claim if succeeds { @heeds_reservations(drawing) }
  claim if succeeds {
    every from: Size {
      every to: Size { @accounts_for(drawing.routes, from, to) }
    }
  }

  claim if succeeds {
    every transfer in @transfers { @has_right_people(transfer.link) }
  }

  claim if succeeds {
    every transfer in @transfers {
      any route in drawing.routes { is_written_on(transfer, route, drawing.labels) }
    }
  }

  claim if succeeds {
    every from: Size {
      every to: Size {
        @lists_notes_that_keep_back(drawing.routes, drawing.labels, from, to)
      }
    }
  }

  claim if succeeds {
    @declares_estates() and @names_estate == any label in drawing.labels { gives_estate(label) }
  }

  labels = drawing.labels.map(label => read_label(label))
  @names_estate = labels.any(terms => terms.names_estate())
  @check_own_lines(drawing, labels)
  readings = drawing.routes.map(route => @read_route(route, drawing, labels))
  reaches = find_reaches(readings)
  for at, reading in readings {
    invariant every from: Size {
      every to: Size { @accounts_for(drawing.routes[..at], from, to) }
    }

    invariant every from: Size {
      every to: Size {
        @lists_notes_that_keep_back(drawing.routes[..at], drawing.labels, from, to)
      }
    }

    // Each transfer so far has the people, the date and the share of its own route.
    invariant every transfer in @transfers {
      @has_right_people(transfer.link)
        and any route in drawing.routes { is_written_on(transfer, route, drawing.labels) }
    }

    invariant @declares_estates()

    link = reading.link
    terms = reading.terms

    // A line to the giver's own name only carries the name down the page, unless it has a share.
    is_own_share = reading.amount_label is some(label)
      and (reaches[label].lines == 1 or terms.amount?.is_each == true)
    if link.giver == link.recipient and not is_own_share { continue }

    flaws = flaws_of(reading, reaches)
    if flaws.is_empty() and terms.date is some(date) and terms.amount?.share() is some(share) {
      transfer = Transfer {
        link,
        date,
        share,
        estate: terms.amount?.estate,
        reservation: reading.reservation(),
        notes: terms.notes,
      }

      prove is_written_on(transfer, drawing.routes[at], drawing.labels)
      @transfers.push(transfer)
    } else {
      @incomplete.push(Incomplete { link, flaws })
    }
  }
}

// A line to the giver's own name keeps nothing from a buyer, whatever it says. So what's written
// only there, as on the seller's branch of a fork, would be lost.
fn Chart.check_own_lines(self, drawing: Drawing, labels: [Terms]) {
  claim if succeeds {
    every at, terms in labels { terms.reservation is none or @is_on_sale(at, drawing.routes) }
  }

  // `heeded` has the labels on lines to other people, and `stopping` those above a join of copies
  // where a note about an estate would stop such a line.
  var heeded = Set<Size>(), stopping = Set<Size>(), sellers_of_both = Set<Size>()
  for route in drawing.routes {
    invariant every at in heeded { @is_on_sale(at, drawing.routes) }

    if @mentions[route.from].person == @mentions[route.to].person { continue }
    heeded.extend(route.labels)
    if route.labels.any(at => labels[at].amount?.estate is not none) { continue }
    stopping.extend(route.inherited)
    if not route.labels.any(at => labels[at].names_estate()) { _ = sellers_of_both.add(route.from) }
  }

  var beside_sale = Set<Size>()
  for route in drawing.routes {
    if sellers_of_both.has(route.from) { beside_sale.extend(route.inherited + route.labels) }
  }

  advice = "is on the giver's own line: put it on the buyer's line"
  for at, terms in labels {
    if heeded.has(at) { continue }
    place = drawing.labels[at].place
    if terms.reservation is not none { fail Mistake(place, "this reservation {advice}") }
    if terms.stops.has(:about_estate) and beside_sale.has(at) and not stopping.has(at) {
      fail Mistake(place, "this note about surface or minerals {advice}")
    }
  }
}

fn Chart.read_route(self, route: Route, drawing: Drawing, labels: [Terms]) -> Reading {
  claim if succeeds {
    result.link.from == route.from and result.link.to == route.to and @has_right_people(result.link)
  }

  claim if succeeds {
    every at in route.inherited + route.labels { at < labels.size }
  }

  claim if succeeds and result.terms.date is not none {
    any at in route.inherited + route.labels {
      at < labels.size and labels[at].date == result.terms.date
    }
  }

  claim if succeeds and result.terms.amount is not none {
    any at in route.labels {
      at < labels.size and labels[at].amount == result.terms.amount
    }
  }

  claim if succeeds {
    every stop: Stop {
      result.terms.stops.has(stop) == any at in route.inherited + route.labels {
        at < labels.size and labels[at].stops.has(stop)
      }
    }
  }

  claim if succeeds and result.terms.reservation is not none {
    any at in route.labels {
      at < labels.size and labels[at].reservation == result.terms.reservation
    }
  }

  claim if succeeds {
    every at in route.labels {
      at < labels.size and (labels[at].reservation is none or result.terms.reservation is not none)
    }
  }

  // A label above a join of the giver's copies can still stop the deed, or date it.
  var terms = Terms {}
  for label in route.inherited {
    terms.add_stops(labels[label].stops)
    if labels[label].date is none { continue }
    terms.date = labels[label].date
    for note in labels[label].notes { terms.notes.push_unique(note) }
  }

  var amount_label: Size? = none, reservation_label: Size? = none
  for label in route.labels {
    place = drawing.labels[label].place
    if labels[label].date is some(date) {
      if terms.date is some(earlier) and earlier != date {
        fail Mistake(place, "this line is already dated {earlier}")
      }

      terms.date = date
    }

    if labels[label].amount is some(amount) {
      if terms.amount is not none { fail Mistake(place, "this line already has a share") }
      terms.amount = amount
      amount_label = label
    }

    if labels[label].reservation is some(reservation) {
      if terms.reservation is not none {
        fail Mistake(place, "this line already has a reservation")
      }

      terms.reservation = reservation
      reservation_label = label
    }

    terms.notes.extend(labels[label].notes)
    terms.add_stops(labels[label].stops)
  }

  label = amount_label else route.labels.last()
  link = Link {
    from: route.from,
    to: route.to,
    giver: @mentions[route.from].person,
    recipient: @mentions[route.to].person,
    place: label.map(at => drawing.labels[at].place) else @mentions[route.to].place,
  }

  Reading { link, terms, amount_label, reservation_label }
}

// The lines that pass one label. A label above a fork or below a join is on several.
data Reach { lines: Int = 0, lines_to_others: Int = 0, sources: Set<Size> = Set() }

// Returns the reach of each label that has a share or a reservation.
fn find_reaches(readings: [Reading]) -> Map<Size, Reach> {
  var reaches = Map<Size, Reach>()
  for reading in readings {
    if reading.amount_label is some(label) {
      reaches.get_or_insert(label, Reach {}).add(reading.link)
    }

    if reading.reservation_label is some(label) and reading.amount_label != label {
      reaches.get_or_insert(label, Reach {}).add(reading.link)
    }
  }

  reaches
}

fn Reach.add(edit self, link: Link) {
  @lines += 1
  if link.giver != link.recipient { @lines_to_others += 1 }
  _ = @sources.add(link.from)
}

// One share on several lines could be for each of them, or for them all together. Those come to
// the same thing only where several givers give all that they have to one recipient.
fn Reach.is_clear(self, amount: Amount) -> Bool {
  if amount.is_each { return true }
  is_forked = @sources.size < @lines
  is_all = amount.fraction.is_one() and amount.of == Basis.holding
  not is_forked and (@lines_to_others <= 1 or is_all)
}

fn flaws_of(reading: Reading, reaches: Map<Size, Reach>) -> List<Flaw> {
  claim result.has(:note(:keeps_back))
    == (reading.terms.stops.has(:keeps_back) and reading.link.giver != reading.link.recipient)
  claim if result.is_empty() and reading.link.giver != reading.link.recipient {
    (reading.terms.reservation is none or reading.terms.reservation?.of is not none)
      and not reading.terms.stops.has(:part_of_share)
      and (not reading.terms.stops.has(:about_estate) or reading.terms.amount?.estate is not none)
  }

  terms = reading.terms
  var flaws = List<Flaw>()
  if terms.date is none { flaws.push(:no_date) }
  if terms.amount is none { flaws.push(:no_share) }
  if terms.amount is some(amount) {
    if amount.of is none { flaws.push(:no_basis) }
    if reading.amount_label is some(label) and not reaches[label].is_clear(amount) {
      flaws.push(:no_each)
    }
  }

  if reading.link.giver == reading.link.recipient { return flaws }
  is_shared = reading.reservation_label is some(label) and reaches[label].lines_to_others > 1
  if terms.stops.has(:keeps_back) {
    flaws.push(:note(:keeps_back))
  } else if terms.reservation is some(kept) and (is_shared or not can_reserve(kept, terms.amount)) {
    flaws.push(:unclear_reservation)
  }

  if terms.stops.has(:about_estate) and terms.amount?.estate is none {
    flaws.push(:note(:about_estate))
  }

  if terms.stops.has(:part_of_share) and flaws.is_empty() { flaws.push(:note(:part_of_share)) }
  flaws
}

// Out of less than everything, what's reserved could come from the part that passes or from the
// part that stays.
fn can_reserve(kept: Amount, given: Amount?) -> Bool {
  amount = given else return false
  is_all = amount.of is not none and amount.fraction.is_one()
  is_moved = kept.estate is none or estate.covers(amount.estate, kept.estate)
  is_all and is_moved and kept.of is not none
}
