// What a drawing says: who is in it, what they start with, and what each line transfers.
import ./estate { Estate }
import ./fraction { Fraction }
import ./ledger { Share }
import ./mistake { Place }
import ./period { Period }
import ./wording/labels { Stop }

pub type Standing = living | dead | unnamed | nobody

pub data Person { name: Text, standing: Standing, place: Place }

// The person who holds whatever the first owners don't.
pub const nobody: Size = 0

// One place where a person's name is drawn. `leads_to` has the mentions that its lines reach.
pub data Mention { person: Size, place: Place, leads_to: List<Size> = [] }

pub data Opening { person: Size, fraction: Fraction, place: Place }

// A drawn line. `from` and `to` are mentions, and `giver` and `recipient` are their people.
pub data Link { from: Size, to: Size, giver: Size, recipient: Size, place: Place }

// What a giver keeps out of the share that they give.
pub data Reservation { share: Share, estate: Estate? }

pub data Transfer {
  link: Link,
  date: Period,
  share: Share,
  estate: Estate? = none,
  reservation: Reservation? = none,
  notes: List<Text>,
} where reservation is none or (share.fraction.is_one() and link.giver != link.recipient)

pub fn Transfer.reserved_in(self, which: Estate?) -> Share? {
  reservation = try @reservation
  if estate.covers(reservation.estate, which) { reservation.share } else { none }
}

// A line that's only of whatever its giver has asks for nothing in an estate that they don't hold.
pub fn Transfer.can_pass_over(self, which: Estate?) -> Bool {
  @share.of is :holding and @estate is none and @reservation?.estate != which
}

// Why a line can't be applied without a guess.
pub type Flaw =
  | no_date
  | no_share
  | no_basis             // Its fraction could be of the holding or of the whole.
  | no_each              // Its share is on several lines.
  | unclear_reservation  // What its reservation leaves can't be worked out.
  | note(Stop)

pub data Incomplete { link: Link, flaws: List<Flaw> }

// `names_estate` says that some share or reservation does, on whatever kind of line.
pub data Chart {
  people: List<Person>,
  mentions: List<Mention> = [],
  openings: List<Opening> = [],
  transfers: List<Transfer> = [],
  incomplete: List<Incomplete> = [],
  names_estate: Bool = false,
}

// Returns the mentions of the same person that this one's lines reach.
pub fn Chart.carried_to(self, mention: Size) -> List<Size> {
  @mentions[mention].leads_to.filter(next => @mentions[next].person == @mentions[mention].person)
}

pub spec fn Chart.person_at(self, mention: Int) -> Size? { @mentions.get(mention)?.person }

pub spec fn Chart.is_no_owner(self, mention: Int) -> Bool {
  @person_at(mention) is some(person)
    and person < @people.size
    and @people[person].standing is not :living
}

pub spec fn Chart.has_right_people(self, link: Link) -> Bool {
  @person_at(link.from) == link.giver and @person_at(link.to) == link.recipient
}

// Whether a single title can stand for both estates wherever the chart says that it names neither.
pub spec fn Chart.declares_estates(self) -> Bool {
  @names_estate or every transfer in @transfers {
    transfer.estate is none and transfer.reservation?.estate is none
  }
}

pub spec fn Chart.has_distinct_openings(self) -> Bool {
  every i in 0..@openings.size {
    every j in i + 1..@openings.size { @openings[i].person != @openings[j].person }
  }
}
