// The transfers that lie behind one person's share.
import ./chart { Opening }
import ./title { Title }

// A position in a title's steps, and one in that step's transfers.
pub data Entry { step: Size, transfer: Size }

pub data Chain { openings: List<Opening>, entries: List<Entry> }

// Returns, in the order they were applied, the transfers by which the share came down to `owner`
// and those by which the owner has parted with some of it. Shares merge in a holder's hands, so a
// transfer rests on all that its giver had received since last holding nothing.
pub fn chain_behind(found: Title, owner: Size) -> Chain {
  var sources = Set.of([owner]), entries = List<Entry>(), is_present_holding = true
  for at, step in reverse found.steps {
    if not step.is_applied { continue }
    giver = step.act.giver
    if giver == owner and step.leaves_nothing { is_present_holding = false }
    var is_source = false
    for position, transfer in reverse step.act.transfers {
      if sources.has(transfer.link.recipient) or (giver == owner and is_present_holding) {
        entries.push(Entry { step: at, transfer: position })
        is_source = true
      }
    }

    if is_source {
      _ = sources.add(giver)
    } else if step.leaves_nothing {
      _ = sources.swap_remove(giver)
    }
  }

  entries.reverse()
  Chain { openings: found.chart.openings.filter(opening => sources.has(opening.person)), entries }
}
