// Where copies of one person join above a share, there's one deed, though it's on a route from each
// of them. This draws their name in where they meet, so that the deed leaves it once.
import ../mistake { Place }
import ../page { Phrase }
import ../period { Period }
import ../tracing { Drawing, Route }
import ../wording/labels { Terms, read_label }
import ../wording/names { read_caption }
import ./diagram { Diagram, Line }

// A person at a place, which is either a drawn name or a join.
data Spot { place: Place, person: Size }

// What the routes of one deed have in common. `share` is the label that has it.
data Deed { giver: Size, to: Size, foot: Size, share: Size?, date: Period? }

fn Deed.new(route: Route, giver: Size, labels: [Terms]) -> Deed {
  Deed {
    giver,
    to: route.to,
    foot: route.foot,
    share: route.labels.first_where(at => labels[at].amount is not none),
    date: route.labels.filter_map(at => labels[at].date).first(),
  }
}

// The joins at which all the routes of a deed have met, with the names that those are from.
type Meetings = Map<Spot, Set<Size>>

// `people` has the person of each name. Returns none if no copies join above a share.
pub fn redraw(drawing: Drawing, people: [Size]) -> Diagram? {
  if drawing.routes.all(route => route.joins.is_empty()) { return none }
  labels = drawing.labels.map(label => read_label(label))
  deeds = drawing.routes.map(route => Deed(route, people[route.from], labels))
  meetings = find_meetings(drawing.routes, deeds)
  if meetings.is_empty() { return none }

  names = all_names(drawing, people, meetings)
  var numbers = Map<Spot, Size>(), renumbered = List<Size>()
  for at, (spot, _) in names { numbers[spot] = at }
  for at, name in drawing.names {
    renumbered.push(numbers[Spot { place: name.place, person: people[at] }])
  }

  var lines = List<Line>(), carries = Set<Line>(), joined = Map<(Size, Deed), Line>()
  for at, route in drawing.routes {
    var rest = Line {
      from: renumbered[route.from],
      to: renumbered[route.to],
      own_labels: route.labels,
    }

    // Down to each meeting, the route only carries the name.
    spots = meetings_on(route, people[route.from], meetings)
    for spot in spots {
      above = rest.own_labels.filter(label => drawing.labels[label].place.line < spot.place.line)
      rest.own_labels.remove_range(0, above.size)
      rest.above_join.extend(above)
      name = numbers.get(spot) else continue
      _ = carries.add(Line { from: rest.from, to: name, own_labels: above })
      rest.from = name
    }

    if spots.is_empty() {
      lines.push(rest)
    } else {
      joined.get_or_insert((rest.from, deeds[at]), rest).above_join.extend(rest.above_join)
    }
  }

  for _, line in joined {
    lines.push(Line { ..line, above_join: Set.of(line.above_join).keys().sorted() })
  }

  lines.extend(carries.keys())
  lines.sort_by(line => line.from)
  Diagram { names: names.map(((_, name)) => name), labels: drawing.labels, lines }
}

fn find_meetings(routes: [Route], deeds: [Deed]) -> Meetings {
  var alike = Map<Deed, List<Size>>()
  for at, deed in deeds {
    if deed.share is not none { alike.get_or_insert(deed, []).push(at) }
  }

  var meetings = Map<Spot, Set<Size>>()
  for deed, group in alike {
    if group.size < 2 { continue }

    // Once routes have met they pass the same joins, since no line can fork and rejoin.
    var common = routes[group[0]].joins[..]
    for at in group {
      while common != routes[at].joins.last_items(common.size) { common = common[1..] }
    }

    spot = Spot { place: common[0], person: deed.giver }
    meetings.get_or_insert(spot, Set()).extend(group.map(at => routes[at].from))
  }

  meetings
}

// Returns the drawn names and one for each meeting of copies, in reading order.
fn all_names(drawing: Drawing, people: [Size], meetings: Meetings) -> List<(Spot, Phrase)> {
  var names = List<(Spot, Phrase)>()
  for at, name in drawing.names {
    names.push((Spot { place: name.place, person: people[at] }, name))
  }

  for spot, copies in meetings {
    // Lines from a single drawn name need no other. It may be a ?, which can't be drawn twice.
    [first, _, ..] = copies.keys() else continue
    text = read_caption(drawing.names[first]).name
    names.push((spot, Phrase { text, place: spot.place, end: spot.place.column }))
  }

  names.sorted_by(((spot, _)) => (spot.place.line, spot.place.column))
}

// Returns the first meeting that the route's own copy is part of, and all that it passes after
// that.
fn meetings_on(route: Route, person: Size, meetings: Meetings) -> List<Spot> {
  passed = route.joins.map(place => Spot { place, person }).filter(spot => meetings.has(spot))
  first = passed.find_where(spot => meetings[spot].has(route.from)) else return []
  passed[first..]
}
