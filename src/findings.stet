// Applies a chart's transfers in order, to each estate.
import time { Date }
import ./chart { Chart, Transfer }
import ./schedule { Act, Doubt }
import ./title { Title }

// `acts` are in the order they're tried, and a doubt's acts are positions in it. `future` has the
// transfers that are dated after today. A title has a step for each act. There's one for the
// surface and one for the minerals, or a single one for both if the chart names neither.
pub data Findings {
  chart: Frozen<Chart>,
  acts: List<Act>,
  doubts: List<Doubt>,
  future: List<Transfer>,
  titles: List<Title>,
}

pub fn Findings.name(self, person: Size) -> Str { @chart.people[person].name }

// Whether the title has a step for each act, given what the giver then held in the `other` title.
spec fn follows(title: Title, acts: [Act], other: Title?) -> Bool {
  title.steps.size == acts.size and every at, step in title.steps {
    holds_other = other?.steps.get(at) is some(beside) and beside.held.numerator.value() > 0
    step.is_of(acts[at], title.estate, holds_other)
  }
}

spec fn are_traced(titles: [Title], drawn: Chart, acts: [Act]) -> Bool {
  (every title in titles { identical(title.chart.value, drawn) })
    and if drawn.names_estate {
      titles.size == 2
        and titles[0].estate == :surface
        and titles[1].estate == :minerals
        and follows(titles[0], acts, titles[1])
        and follows(titles[1], acts, titles[0])
    } else {
      titles.size == 1 and titles[0].estate is none and follows(titles[0], acts, none)
    }
}

spec fn are_tried(acts: [Act], titles: [Title]) -> Bool {
  every at, act in acts {
    every transfer in act.transfers {
      any title in titles {
        title.steps.get(at) is some(step) and step.act.transfers.has(transfer)
      }
    }
  }
}

pub fn examine(take drawn: Chart, today: Date) -> Findings {
  proved require drawn.has_distinct_openings() and drawn.declares_estates()
  claim if succeeds { identical(result.chart.value, old drawn) }

  // Each of the chart's transfers is in just one act, or else is put off as dated after today.
  claim if succeeds {
    every transfer: Transfer {
      drawn_times = result.chart.transfers.count_of(transfer)
      is_future = transfer.date.first > today
      schedule.times_in(result.acts, transfer) == (if is_future { 0 } else { drawn_times })
        and result.future.count_of(transfer) == (if is_future { drawn_times } else { 0 })
    }
  }

  // Each act is tried in each estate, in the same order.
  claim if succeeds { are_traced(result.titles, result.chart.value, result.acts) }
  claim if succeeds {
    every act in result.acts { act.is_one_event() }
  }

  // No transfer passes over both estates, or is left out because only one was traced.
  claim if succeeds { are_tried(result.acts, result.titles) }

  // No two acts leave one mention on one date, and none follows one that's dated later.
  claim if succeeds {
    every i in 0..result.acts.size {
      every j in i + 1..result.acts.size {
        result.acts[i].is_apart_from(result.acts[j])
          and not (result.acts[j].date.last < result.acts[i].date.first)
      }
    }
  }

  past = drawn.transfers.filter(transfer => transfer.date.first <= today)
  acts = schedule.acts_in_order(drawn, past)
  future = drawn.transfers.filter(transfer => transfer.date.first > today)
  doubts = schedule.find_doubts(drawn, acts)
  frozen = Frozen.of(drawn)
  titles = trace_titles(frozen, acts)
  Findings { chart: frozen, acts, doubts, future, titles }
}

fn trace_titles(drawn: Frozen<Chart>, acts: [Act]) -> List<Title> {
  proved require drawn.has_distinct_openings()
  proved require every act in acts { act.is_one_event() }
  claim if succeeds { are_traced(result, drawn.value, acts) }

  if not drawn.names_estate {
    var both = Title(drawn, none)
    for act in acts { both.add_step(act, holds_other: false) }

    return [both]
  }

  var surface = Title(drawn, :surface), minerals = Title(drawn, :minerals)
  for at, act in acts {
    invariant follows(surface, acts[..at], minerals) and follows(minerals, acts[..at], surface)

    had_surface = surface.is_held_by(act.giver)
    surface.add_step(act, holds_other: minerals.is_held_by(act.giver))
    minerals.add_step(act, holds_other: had_surface)
  }

  [surface, minerals]
}
