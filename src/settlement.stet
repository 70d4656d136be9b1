// Serves the demands, oldest first, until none of them can be given more.
import ./district { District }
import ./flow { Flow, route }
import ./rulings { Refusal, hear }

pub type Standing = unheard | served | refused(Refusal)

// The standings are by rank.
pub data Settlement { flow: Flow, standings: List<Standing> }

// This ends because each grant gives one demand more and none of its seniors less, so the permits
// only ever rise in dictionary order.
pub fn settle(district: District) -> Settlement {
  var flow = route(district, List.filled(district.demands.size, 0))
  loop {
    var standings = List.filled(district.demands.size, Standing.unheard), has_granted = false
    while standings.find(:unheard) is some(rank) {
      if flow.permits[rank] == district.demands[rank].amount {
        standings[rank] = :served
        continue
      }

      match hear(district, flow, rank) {
        :refused(refusal) => standings[rank] = :refused(refusal)
        :granted(trial) => {
          granted = trimmed(district, trial)
          reopen(edit standings, district, flow, granted)
          flow = granted
          has_granted = true
        }
      }
    }

    // A grant can leave an earlier refusal out of date, so only a round with none is final.
    if not has_granted { return Settlement { flow, standings } }
  }
}

// Lowers each permit to what it receives, since a grant may have taken a junior's water.
fn trimmed(district: District, flow: Flow) -> Flow {
  route(district, List.filled_by(flow.permits.size, rank => flow.received(rank)))
}

// Marks the demands that a grant may matter to, so that they're heard before any junior takes the
// water. They include seniors, because a ditch that goes around a losing reach adds to the river.
fn reopen(edit standings: List<Standing>, district: District, before: Flow, after: Flow) {
  has_risen = district.demands.map(
    demand => after.accounts[demand.place].leaving > before.accounts[demand.place].leaving
  )
  for rank, edit standing in standings {
    may_get_more = standing is :refused(refusal)
      and (has_risen[rank] or (refusal.senior() is some(senior) and has_risen[senior]))
    if may_get_more or after.permits[rank] != before.permits[rank] { standing = :unheard }
  }
}
