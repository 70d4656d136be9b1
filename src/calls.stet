// Finds a senior one more unit by shutting juniors down. Chains move water in bulk, so this is for
// what rounding hides from them.
import ./district { District, is_within_rights }
import ./flow { Flow, route }
import ./reasons { is_not_for_juniors }
import ./reroutes { first_that_frees, reroute }
import ./shared_reasons { is_not_for_larger_shares }
import ./shares { seniors_only }
import ./trials { drawing_above, first_short, without_juniors }

// In `asked`, the demand `rank` has asked for one more unit, which leaves `short` without enough.
// That's a senior or a peer, or the demand itself if its headgate is dry. Returns a flow in which
// it has that unit, and no senior or peer is short. A peer is only shut as far as its junior units
// go. Whatever isn't needed goes back to the juniors when they're next heard.
pub fn call_on_juniors(district: District, asked: Flow, rank: Size, short: Size) -> Flow? {
  claim stays_within_rights(district, asked, result)
  claim if result is none { is_not_for_juniors(district, asked.permits, rank) }
  claim if result is none and district.shares(rank) {
    is_not_for_larger_shares(district, asked.permits, rank)
  }

  kept = seniors_only(district, asked.permits, rank, asked.permits[rank])
  last = district.peers[rank].last
  cuts = (drawing_above(district, asked, short) + [short])
    .filter(junior => asked.permits[junior] > kept[junior])
    .map(junior => (junior, kept[junior]))
  first_that_frees(district, asked, cuts, last)
    else shut_in_turn(district, asked, kept, last, short)
    else shut_all(district, asked, kept, rank)
}

// It can take several shutdowns to deliver one unit past a heavy loss. This shuts the juniors above
// the shortage, youngest first, except those who are easing it or whose return a senior lives on.
fn shut_in_turn(district: District, asked: Flow, kept: [Int], last: Size, first: Size) -> Flow? {
  require every permit in asked.permits { permit >= 0 }, every permit in kept { permit >= 0 }
  claim stays_within_rights(district, asked, result)

  var flow = copy asked, short = first
  for junior in reverse 0..district.demands.size {
    is_above = district.river.leads(district.demands[junior].place, district.demands[short].place)
    if flow.permits[junior] <= kept[junior] or not is_above { continue }

    supply = flow.supply[short]
    if reroute(district, edit flow, junior, kept[junior], last) or flow.supply[short] < supply {
      _ = reroute(district, edit flow, junior, asked.permits[junior], last)
    } else {
      short = first_short(flow, last) else return flow
    }
  }

  none
}

// Shuts every younger right, and if that's not enough, the peers' junior units as well.
fn shut_all(district: District, asked: Flow, kept: [Int], rank: Size) -> Flow? {
  last = district.peers[rank].last
  younger_shut = without_juniors(district, asked, last)
  if first_short(younger_shut, last) is none { return younger_shut }
  if not district.shares(rank) { return none }

  all_shut = route(district, kept)
  if first_short(all_shut, last) is none { all_shut } else { none }
}

pub spec fn stays_within_rights(district: District, before: Flow, found: Flow?) -> Bool {
  after = found else return true
  not is_within_rights(district, before.permits) or is_within_rights(district, after.permits)
}
