// Finds a senior one more unit by shutting juniors down. Chains move water in bulk, so this is for
// what rounding hides from them.
import ./district { District, is_within_rights }
import ./flow { Flow }
import ./reasons { juniors_shut }
import ./supplies { goes_short }
import ./trials { drawing_above, first_short, with_permit, without_juniors }

// In `asked`, the demand `rank` has asked for one more unit, which leaves `short` without enough.
// That's a senior, or the demand itself if its headgate is dry. Returns a flow in which it has that
// unit, and no senior is short. Whatever isn't needed goes back to the juniors when they're next
// heard.
pub fn call_on_juniors(district: District, asked: Flow, rank: Size, short: Size) -> Flow? {
  claim stays_within_rights(district, asked, result)
  claim if result is none {
    any other in 0..=rank {
      goes_short(district, juniors_shut(asked.permits, rank), other)
    }
  }

  for junior in drawing_above(district, asked, short).filter(other => other > rank) {
    trial = with_permit(district, asked, junior, 0)
    if first_short(trial, rank) is none { return trial }
  }

  shut_in_turn(district, asked, rank, short) else shut_all(district, asked, rank)
}

// It can take several shutdowns to deliver one unit past a heavy loss. This shuts the juniors above
// the shortage, youngest first, except those who are easing it or whose return a senior lives on.
fn shut_in_turn(district: District, asked: Flow, rank: Size, first: Size) -> Flow? {
  claim stays_within_rights(district, asked, result)

  var flow = copy asked, short = first
  for junior in reverse rank + 1..district.demands.size {
    is_above = district.river.leads(district.demands[junior].place, district.demands[short].place)
    if flow.permits[junior] == 0 or not is_above { continue }

    trial = with_permit(district, flow, junior, 0)
    if trial.supply[short] < flow.supply[short] or not serves_as_many(trial, flow, rank) {
      continue
    }

    short = first_short(trial, rank) else return trial
    flow = trial
  }

  none
}

fn shut_all(district: District, asked: Flow, rank: Size) -> Flow? {
  flow = without_juniors(district, asked, rank)
  if first_short(flow, rank) is none { flow } else { none }
}

// Whether `flow` serves every demand up to `rank` that `other` does.
fn serves_as_many(flow: Flow, other: Flow, rank: Size) -> Bool {
  for each_rank in 0..=rank {
    if flow.is_short(each_rank) and not other.is_short(each_rank) { return false }
  }

  true
}

spec fn stays_within_rights(district: District, before: Flow, found: Flow?) -> Bool {
  after = found else return true
  not is_within_rights(district, before.permits) or is_within_rights(district, after.permits)
}
