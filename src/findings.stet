// Applies a chart's transfers in order, to each estate.
import time { Date }
import ./chart { Chart, Transfer }
import ./schedule { Act, Doubt }
import ./title { Title }

// `acts` are in the order they're tried, and a doubt's acts are positions in it. `future` has the
// transfers that are dated after today. A title has a step for each act. There's one for the
// surface and one for the minerals, or a single one for both if the chart names neither.
pub data Findings {
  chart: Frozen<Chart>,
  acts: List<Act>,
  doubts: List<Doubt>,
  future: List<Transfer>,
  titles: List<Title>,
}

pub fn Findings.name(self, person: Size) -> Str { @chart.people[person].name }

pub fn examine(take drawn: Chart, today: Date) -> Findings {
  proved require drawn.has_distinct_openings()
  claim if succeeds { identical(result.chart.value, old drawn) }

  // Each of the chart's transfers is in just one act, or else is put off as dated after today.
  claim if succeeds {
    every transfer: Transfer {
      drawn_times = result.chart.transfers.count_of(transfer)
      is_future = transfer.date.first > today
      schedule.times_in(result.acts, transfer) == (if is_future { 0 } else { drawn_times })
        and result.future.count_of(transfer) == (if is_future { drawn_times } else { 0 })
    }
  }

  // No two acts leave one mention on one date, and none follows one that's dated later.
  claim if succeeds {
    every i in 0..result.acts.size {
      every j in i + 1..result.acts.size {
        result.acts[i].is_apart_from(result.acts[j])
          and not (result.acts[j].date.last < result.acts[i].date.first)
      }
    }
  }

  past = drawn.transfers.filter(transfer => transfer.date.first <= today)
  acts = schedule.acts_in_order(drawn, past)
  future = drawn.transfers.filter(transfer => transfer.date.first > today)
  doubts = schedule.find_doubts(drawn, acts)
  frozen = Frozen.of(drawn)
  titles = trace_titles(frozen, acts)
  Findings { chart: frozen, acts, doubts, future, titles }
}

fn trace_titles(drawn: Frozen<Chart>, acts: [Act]) -> List<Title> {
  if not drawn.names_estate {
    var both = Title(drawn, none)
    for act in acts { both.add_step(act, holds_other: false) }
    return [both]
  }

  var surface = Title(drawn, :surface), minerals = Title(drawn, :minerals)
  for act in acts {
    had_surface = surface.is_held_by(act.giver)
    surface.add_step(act, holds_other: minerals.is_held_by(act.giver))
    minerals.add_step(act, holds_other: had_surface)
  }

  [surface, minerals]
}
