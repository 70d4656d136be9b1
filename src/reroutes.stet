// Changes one permit in a flow, and works out again only the junctions whose water changes. A
// hearing tries cutting each junior in turn, and most cuts are soon made up or used up.
import ./district { District }
import ./flow { Account, Flow }
import ./trials { first_short }
import ./units { share }

// Leaves the flow as `route` would. Returns whether another demand, up to `last`, has newly gone
// short.
pub fn reroute(district: District, edit flow: Flow, rank: Size, permit: Int, last: Size) -> Bool {
  claim flow.permits == (old flow).permits.with_item_at(rank, permit)

  flow.permits[rank] = permit
  var place = district.demands[rank].place, farthest = place, has_harmed = false
  loop {
    was = flow.accounts[place]
    entering = was.inflow + was.arriving + was.returned
    var leaving = entering
    for other in district.headgates[place] {
      if other <= last and leaving < flow.permits[other] <= flow.supply[other] { has_harmed = true }
      (had, amount) = (flow.taken[other], min(flow.permits[other], leaving))
      flow.supply[other] = leaving
      flow.taken[other] = amount
      leaving -= amount
      if amount != had and district.demands[other].returns is some(back) {
        flow.accounts[back.place].returned += share(amount, back.percent) - share(had, back.percent)
        farthest = max(farthest, back.place)
      }
    }

    lost = share(leaving, district.river.junctions[place].loss_percent)
    flow.accounts[place] = Account { ..was, diverted: entering - leaving, leaving, lost }
    change = (leaving - lost) - (was.leaving - was.lost)
    below = district.river.next[place] else break
    if change == 0 and place >= farthest { break }
    flow.accounts[below].arriving += change
    place = below
  }

  for other, demand in district.demands {
    if demand.diverts() { break }
    leaving = flow.accounts[demand.place].leaving
    if other <= last and leaving < flow.permits[other] <= flow.supply[other] { has_harmed = true }
    flow.supply[other] = leaving
  }

  has_harmed
}

// The flow after the first of these cuts that would by itself leave nobody up to `last` short. Each
// is a rank and its lower permit.
pub fn first_that_frees(district: District, asked: Flow, cuts: [(Size, Int)], last: Size) -> Flow? {
  claim if result is some(trial) {
    any cut in cuts {
      cut.0 < asked.permits.size and trial.permits == asked.permits.with_item_at(cut.0, cut.1)
    }
  }

  if cuts.is_empty() { return none }
  var trial = copy asked
  for (other, permit) in cuts {
    invariant trial.permits == asked.permits

    has_harmed = reroute(district, edit trial, other, permit, last)
    if not has_harmed and first_short(trial, last) is none { return trial }
    _ = reroute(district, edit trial, other, asked.permits[other], last)
  }

  none
}
