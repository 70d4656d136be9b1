// Hears the rights of a date that's shared, which take turns.
import ./calls { call_on_juniors }
import ./chains { cut_in_chain, cut_toward, has_chain_for }
import ./district { District, is_within_rights }
import ./flow { Flow }
import ./objections { explain }
import ./reroutes { first_that_frees }
import ./ripples { largest_harmless }
import ./rulings { Ruling, is_justified }
import ./shares { seniors_only }
import ./strides { stride }
import ./trials { drawing_above, first_short, is_harmless, with_one_more, with_permit }

// A raise is a scrap if it's under this many units, and under one part in this many of the right.
const scrap = 1_000

// A stride leaves a few units over, which are slow to hand out after every one.
pub fn has_only_scraps(district: District, flow: Flow, rank: Size) -> Bool {
  least = min(district.demands[rank].amount / scrap, scrap)
  least > 1 and not has_chain_for(district, flow, rank, least)
}

// Gives a right its next unit, unless only a full hearing could find it. If it can, it gives it
// many, in step with the peers that are `waiting`.
pub fn take_turn(
  district: District,
  flow: Flow,
  rank: Size,
  waiting: [Size],
  lifelines: [Size],
) -> Flow? {
  proved require is_within_rights(district, flow.permits),
    rank < flow.permits.size,
    flow.permits[rank] < district.demands[rank].amount
  claim if result is some(trial) { is_within_rights(district, trial.permits) }

  if stride(district, flow, rank, waiting, lifelines) is some(trial) { return trial }
  asked = with_one_more(district, flow, rank)
  if is_harmless(district, asked, rank, lifelines) { return asked }
  by_chain(district, flow, rank, asked.permits[rank], lifelines)
}

// Either finds a right more, or says why there's none. It's for when no peer can take a turn.
// Like `hear`, it leaves the lifelines to `give_way`.
pub fn hear_passed_over(district: District, flow: Flow, rank: Size) -> Ruling {
  proved require is_within_rights(district, flow.permits),
    rank < flow.permits.size,
    flow.permits[rank] < district.demands[rank].amount,
    district.shares(rank)
  claim if result is :granted(trial) { is_within_rights(district, trial.permits) }
  claim if result is :refused(refusal) { is_justified(district, flow.permits, rank, refusal) }

  asked = with_one_more(district, flow, rank)
  short = first_short(asked, district.peers[rank].last) else return :granted(asked)
  if from_one_peer(district, asked, rank, short) is some(trial) { return :granted(trial) }
  if call_on_juniors(district, asked, rank, short) is some(trial) { return :granted(trial) }
  if small_raise(district, flow, rank, lifelines: []) is some(trial) { return :granted(trial) }
  explain(district, asked, rank, short)
}

// Takes one junior unit from a peer. By rounding, that can be harmless where taking them all isn't.
fn from_one_peer(district: District, asked: Flow, rank: Size, short: Size) -> Flow? {
  proved require is_within_rights(district, asked.permits)
  claim if result is some(trial) { is_within_rights(district, trial.permits) }

  peers = district.peers[rank]
  kept = seniors_only(district, asked.permits, rank, asked.permits[rank])
  cuts = (drawing_above(district, asked, short) + [short])
    .filter(peer => peers.has(peer) and asked.permits[peer] > kept[peer])
    .map(peer => (peer, asked.permits[peer] - 1))
  first_that_frees(district, asked, cuts, peers.last)
}

// Rounding can make one unit cost a senior where several cost nothing. This looks for a few before
// it looks for more, so that the right doesn't get far ahead of its peers.
pub fn small_raise(district: District, flow: Flow, rank: Size, lifelines: [Size]) -> Flow? {
  proved require is_within_rights(district, flow.permits)
  claim if result is some(trial) { is_within_rights(district, trial.permits) }

  (had, amount) = (flow.permits[rank], district.demands[rank].amount)
  has_chain = cut_in_chain(district, flow, rank, lifelines) is not none
  var tried = had
  while tried < amount {
    most = min(tried + (tried - had) + 1, amount)
    if largest_harmless(district, flow, rank, tried + 1, min(most, flow.supply[rank]), lifelines)
        is some(permit) {
      return with_permit(district, flow, rank, permit)
    }

    if has_chain and by_chain(district, flow, rank, most, lifelines) is some(trial) { return trial }
    tried = most
  }

  none
}

// Raises a permit to `most` or less, by cutting units that are junior to all of that.
fn by_chain(district: District, flow: Flow, rank: Size, most: Int, lifelines: [Size]) -> Flow? {
  cut_toward(district, flow, rank, seniors_only(district, flow.permits, rank, most), lifelines)
}
