// Takes water back from juniors who already have permits.
//
// Serving the oldest first usually makes this needless. But a junior's ditch can go around a losing
// reach and add to the river, which may free a senior to use water that juniors hold by then.
import ./district { District, is_within_rights }
import ./flow { Flow }
import ./reasons { juniors_shut }
import ./supplies { goes_short }
import ./trials { bisect, drawing_above, first_short, with_permit, without_juniors }

// In `asked`, the demand `rank` has asked for one more unit, which leaves `short` without enough.
// That's a senior, or the demand itself if its headgate is dry. Returns a flow in which it has that
// unit or more, and no senior is short.
pub fn call_on_juniors(district: District, asked: Flow, rank: Size, short: Size) -> Flow? {
  claim stays_within_rights(district, asked, result)
  claim if result is none {
    any other in 0..=rank {
      goes_short(district, juniors_shut(asked.permits, rank), other)
    }
  }

  for junior in juniors_above(district, asked, rank, short) {
    if with_permit(district, asked, junior, 0).is_short(short) { continue }
    if most_from(district, asked, rank, junior) is some(trial) { return trial }
  }

  shut_in_turn(district, asked, rank) else shut_all(district, asked, rank)
}

// Raises a permit as far as cutting one junior back will allow.
fn most_from(district: District, asked: Flow, rank: Size, junior: Size) -> Flow? {
  claim stays_within_rights(district, asked, result)

  wanted = district.demands[rank].amount

  // Rounding can make the first unit cost a senior something where many cost nothing.
  var permit = asked.permits[rank], step = 1
  while transfer(district, asked, rank, permit, junior) is none {
    if permit == wanted { return none }
    permit = min(permit + step, wanted)
    step *= 2
  }

  most =
    bisect(permit, wanted, amount => transfer(district, asked, rank, amount, junior) is not none)
  transfer(district, asked, rank, most, junior)
}

// Gives a demand this permit at one junior's expense, if that leaves no senior short. The junior is
// cut no more than it takes, since a senior may live on its return flow. Juniors who live on it
// give way.
fn transfer(district: District, flow: Flow, rank: Size, permit: Int, junior: Size) -> Flow? {
  require 0 <= permit <= district.demands[rank].amount
  claim stays_within_rights(district, flow, result)

  raised = with_permit(district, flow, rank, permit)
  shut = with_permit(district, raised, junior, 0)
  kept = bisect(
    0,
    flow.permits[junior],
    amount => serves_as_many(with_permit(district, raised, junior, amount), shut, rank),
  )
  shut_in_turn(district, with_permit(district, raised, junior, kept), rank)
}

// It can take several shutdowns to deliver one unit past a heavy loss, or to make up for the return
// flow of the first. Whatever isn't needed goes back to these juniors when they're next heard.
fn shut_in_turn(district: District, asked: Flow, rank: Size) -> Flow? {
  claim stays_within_rights(district, asked, result)

  var flow = copy asked
  while first_short(flow, rank) is some(short) { flow = try shut_one(district, flow, rank, short) }

  flow
}

// Shuts the youngest junior above a shortage who isn't easing it. It prefers one whose return flow
// no senior lives on.
fn shut_one(district: District, flow: Flow, rank: Size, short: Size) -> Flow? {
  claim stays_within_rights(district, flow, result)

  var last_resort: Flow? = none
  for junior in juniors_above(district, flow, rank, short) {
    trial = with_permit(district, flow, junior, 0)
    if trial.supply[short] < flow.supply[short] { continue }
    if serves_as_many(trial, flow, rank) { return trial }
    if last_resort is none { last_resort = trial }
  }

  last_resort
}

fn shut_all(district: District, asked: Flow, rank: Size) -> Flow? {
  flow = without_juniors(district, asked, rank)
  if first_short(flow, rank) is none { flow } else { none }
}

fn juniors_above(district: District, flow: Flow, rank: Size, short: Size) -> List<Size> {
  drawing_above(district, flow, short).filter(other => other > rank)
}

// Whether `flow` serves every demand up to `rank` that `other` does.
fn serves_as_many(flow: Flow, other: Flow, rank: Size) -> Bool {
  for each_rank in 0..=rank {
    if flow.is_short(each_rank) and not other.is_short(each_rank) { return false }
  }

  true
}

spec fn stays_within_rights(district: District, before: Flow, found: Flow?) -> Bool {
  after = found else return true
  not is_within_rights(district, before.permits) or is_within_rights(district, after.permits)
}
