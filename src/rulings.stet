// Hears one demand that's short of water, and either finds it more or says why there's none.
import ./calls { call_on_juniors }
import ./chains { cut_in_chain }
import ./district { District, is_within_rights }
import ./flow { Flow }
import ./trials {
  drawing_above, first_short, largest_raise, with_one_more, with_permit, without_juniors,
}

// Why a demand can't have one more unit. Each number is a senior's rank.
pub type Refusal = left_for(Size) | carried_past_for(Size) | taken_by(Size) | no_water

// A grant holds the flow under the new permits, where the demand has more and no senior has less.
pub type Ruling = granted(Flow) | refused(Refusal)

pub fn Refusal.senior(self) -> Size? {
  match self {
    :left_for(senior) | :carried_past_for(senior) | :taken_by(senior) => senior
    :no_water => none
  }
}

// What's proved of every refusal. The demand does want more, only a senior is named, one more unit
// really would leave short a senior that it's left for, and shutting every junior wouldn't free
// that unit.
pub fn is_justified(district: District, flow: Flow, rank: Size, refusal: Refusal) -> Bool {
  if flow.permits[rank] == district.demands[rank].amount { return false }
  asked = with_one_more(district, flow, rank)
  if refusal.senior() is some(senior) and senior >= rank { return false }
  if refusal is :left_for(senior) and not asked.is_short(senior) { return false }
  first_short(without_juniors(district, asked, rank), rank) is not none
}

pub fn hear(district: District, flow: Flow, rank: Size) -> Ruling {
  proved require is_within_rights(district, flow.permits),
    rank < flow.permits.size,
    flow.permits[rank] < district.demands[rank].amount
  claim if result is :granted(trial) { is_within_rights(district, trial.permits) }
  claim if result is :refused(refusal) { is_justified(district, flow, rank, refusal) }

  if largest_raise(district, flow, rank) is some(permit) {
    return :granted(with_permit(district, flow, rank, permit))
  }

  asked = with_one_more(district, flow, rank)
  short = first_short(asked, rank) else panic("the search finds any raise that harms nobody")
  if call_on_juniors(district, asked, rank, short) is some(trial) { return :granted(trial) }
  if cut_in_chain(district, flow, rank) is some(trial) { return :granted(trial) }

  if short < rank { :refused(:left_for(short)) } else { trace_shortage(district, asked, rank) }
}

// Finds who has the water that doesn't reach a dry headgate, by shutting those above it in turn.
fn trace_shortage(district: District, asked: Flow, rank: Size) -> Ruling {
  proved require is_within_rights(district, asked.permits)
  claim if result is :granted(trial) { is_within_rights(district, trial.permits) }
  claim if result is :refused(refusal) and refusal.senior() is some(senior) {
    senior < rank and refusal is not :left_for(_)
  }

  suspects = drawing_above(district, asked, rank)
  for other in suspects {
    trial = with_permit(district, asked, other, 0)
    if not trial.is_short(rank) { return after_shutdown(trial, rank, other) }
  }

  // Above a heavy loss, it can take several shutdowns to deliver one unit.
  var together = copy asked
  for other in suspects {
    together = with_permit(district, together, other, 0)
    if not together.is_short(rank) { return after_shutdown(together, rank, other) }
  }

  :refused(:no_water)
}

// Rules on a trial in which shutting `other` has brought the demand its water. A junior keeps that
// water only if a senior lives on its return flow.
fn after_shutdown(take trial: Flow, rank: Size, other: Size) -> Ruling {
  if other < rank { return :refused(:taken_by(other)) }
  senior = first_short(trial, rank) else return :granted(trial)
  :refused(:carried_past_for(senior))
}
