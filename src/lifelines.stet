// A lifeline is a ditch that's kept at its minimum draw, because a right that could cut it further
// lives on its return flow, and would end up with less if it were shut.
import ./calls { call_on_juniors, stays_within_rights }
import ./chains { cut_in_chain, cut_toward }
import ./district { District, is_within_rights }
import ./flow { Flow, is_true, route }
import ./giving_way { could_starve, may_be_shut_for, shuts_only_ditches, starves_a_ditch }
import ./reasons { is_not_for_juniors }
import ./ripples { highest_permit, largest_harmless }
import ./rulings { Ruling, find_reason, is_justified, is_true_refusal }
import ./shares { seniors_only }
import ./shortages { is_dry }
import ./supplies { can_be_met }
import ./trials {
  as_received, first_short, is_harmless, keeps_open, with_one_more, with_permit, without_juniors,
}
import ./turns { small_raise }

// Gives a shut right its minimum draw, if that costs nothing but junior units. Whoever left it a
// trickle has then gained nothing by that.
pub fn with_minimum(district: District, flow: Flow, rank: Size, ditches: [Size]) -> Flow? {
  proved require is_within_rights(district, flow.permits)
  claim if result is some(trial) { is_within_rights(district, trial.permits) }

  with_at_least(district, flow, rank, district.demands[rank].minimum_draw(), ditches)
}

// The same, for any amount.
pub fn with_at_least(
  district: District,
  flow: Flow,
  rank: Size,
  least: Int,
  ditches: [Size],
) -> Flow? {
  proved require is_within_rights(district, flow.permits)
  claim if result is some(trial) { is_within_rights(district, trial.permits) }

  lifelines = drawing_enough(district, flow, ditches)
  most = min(district.demands[rank].amount, flow.supply[rank])
  if largest_harmless(district, flow, rank, least, most, lifelines) is some(permit) {
    return as_received(district, with_permit(district, flow, rank, permit))
  }

  owed = seniors_only(district, flow.permits, rank, least)
  prove is_within_rights(district, owed)
  var trial = copy flow
  while cut_toward(district, trial, rank, owed, lifelines) is some(raised) {
    if raised.permits[rank] == least { return raised }
    trial = raised
  }

  peers = lifelines.filter(ditch => district.peers[rank].has(ditch))
  all_shut = route(district, List.filled_by(owed.size, other => {
    if peers.has(other) and district.demands[other].minimum_draw() > owed[other] {
      flow.permits[other]
    } else {
      owed[other]
    }
  }))

  if is_harmless(district, all_shut, rank, peers) { all_shut } else { none }
}

// Only these can be kept from falling below their minimums.
pub fn drawing_enough(district: District, flow: Flow, ditches: [Size]) -> List<Size> {
  ditches.filter(ditch => flow.permits[ditch] >= district.demands[ditch].minimum_draw())
}

// Hears a demand that could have more, as in `called`, by leaving a lifeline too little.
pub fn give_way(
  district: District,
  flow: Flow,
  rank: Size,
  called: Flow,
  lifelines: [Size],
  takes_turns: Bool,
) -> Ruling {
  proved require is_within_rights(district, flow.permits),
    rank < flow.permits.size,
    flow.permits[rank] < district.demands[rank].amount,
    is_true(district, flow),
    is_within_rights(district, called.permits),
    can_be_met(district, called.permits)
  require starves_a_ditch(district, flow.permits, rank, called.permits),
    district.demands[rank].diverts() or flow.supply[rank] == flow.permits[rank]
  claim if result is :granted(trial) { is_within_rights(district, trial.permits) }
  claim if result is :refused(refusal) { is_justified(district, flow.permits, rank, refusal) }

  asked = with_one_more(district, flow, rank)
  found = raise_around(district, flow, rank, lifelines, takes_turns)
    else cut_around(district, asked, rank, lifelines)
    else shut_outright(district, asked, rank, lifelines)
  if found is some(trial) { return :granted(trial) }

  // It needn't give way if it can have the unit with the starved ditches shut.
  last = district.peers[rank].last
  var if_shut = without(
    district,
    asked,
    rank,
    lifelines.filter(ditch => not keeps_open(district, called, [ditch])),
  )
  prove could_starve(district, flow.permits, rank)
  loop {
    invariant shuts_only_ditches(district, asked.permits, rank, if_shut.permits)

    var trial = copy if_shut
    if first_short(if_shut, last) is some(short) {
      trial = call_on_juniors(district, if_shut, rank, short)
        else return explain_giving_way(district, asked, if_shut, rank, short)
    }

    // One shutdown may leave the next ditch a trickle.
    more = trickles_in(district, trial, rank, lifelines)
    if more.is_empty() { return :granted(trial) }
    if_shut = without(district, if_shut, rank, more)
  }
}

// Names whoever would go short with the ditches shut, as in `if_shut`. Today's reason stands if it
// already says whose water a ditch carries past, or if the shutdown would leave the demand itself
// dry.
fn explain_giving_way(
  district: District,
  asked: Flow,
  if_shut: Flow,
  rank: Size,
  short: Size,
) -> Ruling {
  proved require rank < district.demands.size,
    is_within_rights(district, asked.permits) and is_within_rights(district, if_shut.permits),
    is_true(district, asked) and is_true(district, if_shut),
    every water in asked.supply { water >= 0 },
    every water in if_shut.supply { water >= 0 },
    short <= district.peers[rank].last,
    if_shut.is_short(short),
    every older in 0..short { not if_shut.is_short(older) }
  claim if result is :granted(trial) { is_within_rights(district, trial.permits) }
  claim if result is :refused(refusal) {
    is_true_refusal(district, asked.permits, rank, refusal)
      or is_true_refusal(district, if_shut.permits, rank, refusal)
  }

  if first_short(asked, district.peers[rank].last) is some(oldest)
      and find_reason(district, asked, rank, oldest) is :refused(refusal)
      and (refusal is :carried_past_for(_) or is_dry(district, if_shut, rank)) {
    return :refused(refusal)
  }

  find_reason(district, if_shut, rank, short)
}

// Frees the unit by shutting one junior lifeline, or else every junior.
fn shut_outright(district: District, asked: Flow, rank: Size, lifelines: [Size]) -> Flow? {
  claim stays_within_rights(district, asked, result)
  claim if result is none { is_not_for_juniors(district, asked.permits, rank) }

  last = district.peers[rank].last
  for ditch in lifelines {
    if ditch <= last { continue }
    trial = with_permit(district, asked, ditch, 0)
    if first_short(trial, last) is none
        and trickles_in(district, trial, rank, lifelines).is_empty() {
      return trial
    }
  }

  younger_shut = without_juniors(district, asked, last)
  if first_short(younger_shut, last) is none { younger_shut } else { none }
}

// The lifelines and the juniors that would be shut.
fn trickles_in(district: District, flow: Flow, rank: Size, lifelines: [Size]) -> List<Size> {
  var ranks = List<Size>()
  for other, demand in district.demands {
    may_shut = other > district.peers[rank].last or lifelines.has(other)
    if may_shut and demand.is_trickle(flow.received(other)) { ranks.push(other) }
  }

  ranks
}

fn without(district: District, flow: Flow, rank: Size, ditches: [Size]) -> Flow {
  require every ditch in ditches { may_be_shut_for(district, ditch, rank) }
  claim is_true(district, result) and every water in result.supply { water >= 0 }
  claim shuts_only_ditches(district, flow.permits, rank, result.permits)

  route(district, List.filled_by(flow.permits.size, other => if ditches.has(other) {
    0
  } else {
    flow.permits[other]
  }))
}

// Finds a raise that leaves every lifeline its minimum.
fn raise_around(
  district: District,
  flow: Flow,
  rank: Size,
  lifelines: [Size],
  takes_turns: Bool,
) -> Flow? {
  proved require is_within_rights(district, flow.permits)
  claim if result is some(trial) { is_within_rights(district, trial.permits) }

  if takes_turns { return small_raise(district, flow, rank, lifelines) }
  permit = highest_permit(district, flow, rank, lifelines)
    else return cut_in_chain(district, flow, rank, lifelines)
  with_permit(district, flow, rank, permit)
}

// Frees the unit by cutting one other right, and leaves every lifeline its minimum.
fn cut_around(district: District, asked: Flow, rank: Size, lifelines: [Size]) -> Flow? {
  claim stays_within_rights(district, asked, result)

  kept = seniors_only(district, asked.permits, rank, asked.permits[rank])
  for other, permit in asked.permits {
    if permit <= kept[other] { continue }
    for lower in [permit - 1, kept[other]] {
      trial = with_permit(district, asked, other, lower)
      if is_harmless(district, trial, rank, lifelines) { return trial }
    }
  }

  none
}
