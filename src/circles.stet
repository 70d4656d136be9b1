// Rights can shut and open one another in a circle, so that every fresh start leaves one shut for
// nothing. This is the last resort, which opens it from the permits as they stand.
import ./district { District, is_within_rights }
import ./flow { is_true }
import ./ripples { largest_harmless }
import ./settlement { resettle }
import ./supplies { has_room_for_minimum }
import ./trials { first_short, with_permit }
import ./trickles { Day, has_true_trickles, is_final, is_recorded, next_to_shut }

// Whether no shut right could draw its minimum with every other permit unchanged.
pub spec fn is_frugal(district: District, day: Day) -> Bool {
  every rank, trickle in day.trickles {
    trickle is none or not has_room_for_minimum(district, day.settlement.flow.permits, rank)
  }
}

// Opens any right that's still shut although its minimum would cost nobody anything. Returns
// whether there was one.
pub fn force_open_all(district: District, edit day: Day) -> Bool {
  proved require is_final(district, day)
  claim is_final(district, day) and is_frugal(district, day)

  var seen = List<(List<Int>, List<Bool>, List<Size>)>()
  while first_free(district, day) is some((rank, permit)) {
    // An opening keeps what the older rights gained, so no basin is known to come back to a day.
    today = (copy day.permits(), day.shut_flags(), copy day.lifelines)
    if seen.has(today) { panic("rights are shutting and opening one another forever") }
    seen.push(today)
    force_open(district, edit day, rank, permit)
  }

  not seen.is_empty()
}

// The oldest shut right that could have enough with every other permit unchanged, and how much.
pub fn first_free(district: District, day: Day) -> (Size, Int)? {
  claim result is not none or is_frugal(district, day)

  flow = day.settlement.flow
  for rank, demand in district.demands {
    if day.trickles[rank] is none { continue }
    least = demand.minimum_draw()
    if first_short(with_permit(district, flow, rank, least), district.demands.size - 1) is none {
      return (rank, least)
    }

    // By rounding, more than the minimum can be harmless where the minimum isn't. With every
    // junior spared, the lifelines are too.
    most = min(demand.amount, flow.supply[rank])
    if largest_harmless(district, flow, rank, least, most, lifelines: [], spares_juniors: true)
        is some(permit) {
      return (rank, permit)
    }
  }

  none
}

// Gives a shut right a permit that costs nobody anything, and keeps every open ditch open if it
// can. This goes on from the permits so far, so it's only for when starting afresh shuts the right
// again.
fn force_open(district: District, edit day: Day, rank: Size, permit: Int) {
  proved require is_recorded(district, day), rank < district.demands.size
  require 0 <= permit <= district.demands[rank].amount
  claim is_final(district, day)

  var start = copy day.permits()
  start[rank] = permit
  day.trickles[rank] = none
  for other, drawn in start {
    if drawn > 0 and district.demands[other].minimum_draw() > 0 { day.lifelines.push_unique(other) }
  }

  loop {
    invariant has_true_trickles(district, day.trickles) and is_within_rights(district, start)

    day.settlement = resettle(district, start, day.shut_flags(), day.lifelines)
    next = next_to_shut(district, day.permits()) else return
    day.trickles[next] = day.trickle_of(next)

    // Whatever was gained by living on that trickle is given up, and nothing else.
    if day.settlement.partings.first_where(parting => parting.ditch == next) is some(parting) {
      start = parting.permits
    }
  }
}
