// Lets the rights of a date take many turns at once, so that large amounts aren't handed out a unit
// at a time.
import ./calls { stays_within_rights }
import ./chains { cut_toward }
import ./district { District, is_within_rights }
import ./flow { Flow, route }
import ./shares { seniors_only, units_ahead }
import ./trials { is_harmless, with_one_more }

// A stride is kept to a part of the right's amount. A ditch that went farther could take water that
// a senior would have claimed on the way, and keep it once others had come to live on its return.
pub const strides_per_right = 64

// It's the turn of `rank`, and `waiting` has the peers that haven't been passed over.
data Queue { district: read District, rank: Size, waiting: [Size], lifelines: [Size] }

// Returns a flow in which the right has more, and so has each waiting peer whose turn comes first.
pub fn stride(
  district: District,
  flow: Flow,
  rank: Size,
  waiting: [Size],
  lifelines: [Size],
) -> Flow? {
  proved require is_within_rights(district, flow.permits)
  claim if result is some(trial) { is_within_rights(district, trial.permits) }

  amount = district.demands[rank].amount
  longest = min(amount / strides_per_right, amount - flow.permits[rank])
  if longest == 0 { return none }

  queue = Queue { district, rank, waiting, lifelines }
  if queue.from_spare(flow, longest) is some(trial) { return trial }
  if farthest(flow, longest, (from, step) => queue.from_spare(from, step)) is some(trial) {
    return trial
  }

  // Chains are slow, so they wait for the turn of a right that needs one.
  if is_harmless(district, with_one_more(district, flow, rank), rank, lifelines) { return none }

  farthest(flow, longest, (from, step) => queue.from_juniors(from, step))
}

// Takes longer steps until one fails, and then shorter ones.
fn farthest(start: Flow, longest: Int, attempt: fn(Flow, Int) -> Flow?) -> Flow? {
  var flow = try attempt(start, 1)
  var left = longest - 1, step = 1, is_closing_in = false
  loop {
    step = min(if is_closing_in { step / 2 } else { step * 8 }, left)
    if step == 0 { return flow }
    if attempt(flow, step) is some(trial) {
      flow = trial
      left -= step
    } else {
      is_closing_in = true
    }
  }
}

// What each demand is owed, by the time that the right has had this raise.
fn Queue.owed(self, flow: Flow, raise: Int) -> List<Int> {
  claim if is_within_rights(@district, flow.permits) { is_within_rights(@district, result) }

  most = flow.permits[@rank] + raise
  var owed = seniors_only(@district, flow.permits, @rank, most)
  for peer in @waiting { owed[peer] = units_ahead(@district, peer, @rank, most - 1) }
  owed[@rank] = most
  owed
}

fn Queue.from_spare(self, flow: Flow, raise: Int) -> Flow? {
  claim stays_within_rights(@district, flow, result)

  owed = @owed(flow, raise)
  trial =
    route(@district, List.filled_by(owed.size, other => max(owed[other], flow.permits[other])))
  if is_harmless(@district, trial, @rank, @lifelines) { trial } else { none }
}

fn Queue.from_juniors(self, flow: Flow, raise: Int) -> Flow? {
  claim stays_within_rights(@district, flow, result)

  owed = @owed(flow, raise)
  var trial = copy flow
  for peer in @waiting {
    while trial.permits[peer] < owed[peer] {
      trial = try cut_toward(@district, trial, peer, owed, @lifelines)
    }
  }

  trial
}
