// Hears one demand that's short of water, and either finds it more or says why there's none.
import ./calls { call_on_juniors }
import ./chains { cut_in_chain }
import ./district { District, is_within_rights }
import ./flow { Flow, is_true }
import ./giving_way { gives_way }
import ./objections { explain }
import ./reasons {
  has_no_more, is_carried_past_for, is_left_for, is_not_for_juniors, is_taken_by, one_more,
}
import ./ripples { highest_permit }
import ./shared_reasons {
  has_its_share, has_none_to_share, is_carried_past_for_older, is_left_for_older, is_shared_with,
  is_taken_by_older,
}
import ./shortages { trace_shortage }
import ./supplies { goes_short }
import ./trials { first_short, with_one_more, with_permit }

// Why a demand can't have one more unit. Each number is a senior's rank, or a peer's.
pub type Refusal =
  | left_for(Size)
  | carried_past_for(Size)
  | taken_by(Size)
  | shared_with(Size)
  | no_water

// A grant holds the flow under the new permits, where the demand has more and no senior has less.
pub type Ruling = granted(Flow) | refused(Refusal)

pub fn Refusal.senior(self) -> Size? {
  match self {
    :left_for(senior) | :carried_past_for(senior) | :taken_by(senior) => senior
    :shared_with(_) | :no_water => none
  }
}

// What's proved of every refusal: the demand does want more, shutting all of its juniors wouldn't
// free another unit, nor would cutting back the larger shares of its date, and the reason is true.
// For one that gives way, the last two may be about a day on which some ditches are shut.
pub spec fn is_justified(district: District, permits: [Int], rank: Int, refusal: Refusal) -> Bool {
  opaque

  asked = one_more(permits, rank)
  0 <= rank < district.demands.size
    and permits.size == district.demands.size
    and permits[rank] < district.demands[rank].amount
    and is_not_for_juniors(district, asked, rank)
    and (not district.shares(rank) or has_its_share(district, permits, rank))
    and (is_true_refusal(district, asked, rank, refusal) or any shut: List<Int> {
      gives_way(district, permits, rank, shut) and is_true_refusal(district, shut, rank, refusal)
    })
}

// Whether a reason is true of the unit that's `asked` for. What each reason means depends on
// whether the demand shares its date.
pub spec fn is_true_refusal(district: District, asked: [Int], rank: Int, refusal: Refusal) -> Bool {
  if not 0 <= rank < district.demands.size { return false }
  if district.shares(rank) {
    is_true_shared_refusal(district, asked, rank, refusal)
  } else {
    is_true_unshared_refusal(district, asked, rank, refusal)
  }
}

// For a demand that doesn't share.
pub spec fn is_true_unshared_refusal(
  district: District,
  asked: [Int],
  rank: Int,
  refusal: Refusal,
) -> Bool {
  match refusal {
    :left_for(senior) => is_left_for(district, asked, rank, senior)
    :carried_past_for(senior) => is_carried_past_for(district, asked, rank, senior)
    :taken_by(senior) => is_taken_by(district, asked, rank, senior)
    :shared_with(_) => false
    :no_water => has_no_more(district, asked, rank)
  }
}

// For a right that shares.
pub spec fn is_true_shared_refusal(
  district: District,
  asked: [Int],
  rank: Int,
  refusal: Refusal,
) -> Bool {
  match refusal {
    :left_for(senior) => is_left_for_older(district, asked, rank, senior)
    :carried_past_for(senior) => is_carried_past_for_older(district, asked, rank, senior)
    :taken_by(senior) => is_taken_by_older(district, asked, rank, senior)
    :shared_with(peer) => is_shared_with(district, asked, rank, peer)
    :no_water => has_none_to_share(district, asked, rank)
  }
}

// For a demand that has nobody to take turns with. It leaves the lifelines out, since a demand is
// only asked to give way once it has a grant that would starve one.
pub fn hear(district: District, flow: Flow, rank: Size) -> Ruling {
  proved require is_within_rights(district, flow.permits),
    rank < flow.permits.size,
    flow.permits[rank] < district.demands[rank].amount
  claim if result is :granted(trial) { is_within_rights(district, trial.permits) }
  claim if result is :refused(refusal) { is_justified(district, flow.permits, rank, refusal) }

  if highest_permit(district, flow, rank, lifelines: []) is some(permit) {
    return :granted(with_permit(district, flow, rank, permit))
  }

  if cut_in_chain(district, flow, rank, lifelines: []) is some(trial) { return :granted(trial) }

  asked = with_one_more(district, flow, rank)
  last = district.peers[rank].last
  short = first_short(asked, last) else panic("the search finds any raise that harms nobody")
  if call_on_juniors(district, asked, rank, short) is some(trial) { return :granted(trial) }

  find_reason(district, asked, rank, short)
}

// In `asked`, the demand has asked for one more unit, and `short` is the oldest who goes short.
pub fn find_reason(district: District, asked: Flow, rank: Size, short: Size) -> Ruling {
  proved require is_within_rights(district, asked.permits),
    is_true(district, asked),
    every water in asked.supply { water >= 0 },
    rank < district.demands.size,
    short <= district.peers[rank].last,
    asked.is_short(short),
    every older in 0..short { not asked.is_short(older) }
  claim if result is :granted(trial) { is_within_rights(district, trial.permits) }
  claim if result is :refused(refusal) { is_true_refusal(district, asked.permits, rank, refusal) }

  // The oldest who is short in the what-if is the oldest who really would be.
  prove every other in 0..=district.peers[rank].last {
    asked.is_short(other) == goes_short(district, asked.permits, other)
  }

  if district.shares(rank) { return explain(district, asked, rank, short) }
  if short < rank { return :refused(:left_for(short)) }
  trace_shortage(district, asked, rank, spares_peers: false)
}
