// Who is who among the drawn names.
import ../chart { Chart, Mention, Person }
import ../wording/names { Caption, name_key }
import ./diagram { Diagram }

// A name is the same person wherever it's drawn, but each ? is someone else.
pub fn add_people(edit chart: Chart, diagram: Diagram, captions: [Caption]) {
  proved require chart.mentions.is_empty()
  claim every at, caption in captions {
    if caption.has_died { chart.is_no_owner(at) }
  }

  var known = Map<Text, Size>()
  for at, caption in captions {
    invariant chart.mentions.size == at
    invariant every i in 0..at {
      if captions[i].has_died { chart.is_no_owner(i) }
    }

    place = diagram.names[at].place
    is_unnamed = caption.name.starts_with("?")
    name = if is_unnamed { "{caption.name} (at {place})" } else { caption.name }
    person = known.get_or_insert(name_key(name), chart.people.size)
    if person == chart.people.size {
      chart.people.push(Person {
        name,
        standing: if is_unnamed { :unnamed } else { :living },
        place,
      })
    }

    if caption.has_died and chart.people[person].standing is :living {
      chart.people[person].standing = :dead
    }

    chart.mentions.push(Mention { person, place })
  }

  for line in diagram.lines { chart.mentions[line.from].leads_to.push(line.to) }
}
