// How each junction's totals change as `route` fills in one more figure.
part of flow

proof fn one_more_headgate(district: District, taken: [Int], rank: Int, amount: Int) {
  require taken.size == district.demands.size, 0 <= rank < taken.size, taken[rank] == 0

  spec after = taken.with_item_at(rank, amount)
  spec demands = district.demands
  claim every place: Int {
    returned_at(district, after, place)
      == returned_at(district, taken, place) + return_flow(demands[rank], amount, place)
  } by {
    sum_differs_at(
      range_list(0, taken.size),
      rank,
      r => return_flow(demands[r], after[r], place),
      r => return_flow(demands[r], taken[r], place),
    )
  }

  claim every place: Int {
    every before in 0..=taken.size {
      diverted_before(district, after, place, before)
        == diverted_before(district, taken, place, before)
          + if rank < before { diversion(demands[rank], amount, place) } else { 0 }
    }
  }
}

proof fn none_diverted_after(district: District, taken: [Int], place: Int, rank: Int) {
  require taken.size == district.demands.size, 0 <= rank < taken.size
  require every junior in rank..taken.size {
    diversion(district.demands[junior], taken[junior], place) == 0
  }

  claim diverted_before(district, taken, place, rank) == diverted_at(district, taken, place)
}

proof fn one_more_reach(district: District, passed: [Int], above: Int, amount: Int) {
  require passed.size == district.river.next.size, 0 <= above < passed.size, passed[above] == 0

  spec after = passed.with_item_at(above, amount)
  spec next = district.river.next
  claim every place: Int {
    arriving_at(district, after, place)
      == arriving_at(district, passed, place) + arrival(next[above], amount, place)
  } by {
    sum_differs_at(
      range_list(0, passed.size),
      above,
      p => arrival(next[p], after[p], place),
      p => arrival(next[p], passed[p], place),
    )
  }
}

// Whether the supply is right at each headgate before this place, and at the first few here.
// `entered` is the water that enters each place.
spec fn has_supplies(
  district: District,
  entered: [Int],
  supply: [Int],
  taken: [Int],
  place: Int,
  count: Int,
) -> Bool {
  supply.size == district.demands.size and 0 <= place and every rank, demand in district.demands {
    if is_passed(district, rank, place, count) {
      demand.place < entered.size
        and supply[rank]
          == entered[demand.place] - diverted_before(district, taken, demand.place, rank)
    }
  }
}

spec fn is_passed(district: District, rank: Int, place: Int, count: Int) -> Bool {
  if not 0 <= rank < district.demands.size { return false }
  demand = district.demands[rank]
  demand.diverts()
    and (demand.place < place
      or (demand.place == place
        and 0 < count <= district.headgates[place].size
        and rank <= district.headgates[place][count - 1]))
}

proof fn one_more_supply(
  district: District,
  entered: [Int],
  supply: [Int],
  taken: [Int],
  place: Int,
  index: Int,
  water: Int,
  amount: Int,
) {
  require 0 <= place < district.headgates.size, 0 <= index < district.headgates[place].size
  require taken.size == district.demands.size, place < entered.size
  require has_supplies(district, entered, supply, taken, place, index)
  require every later in index..district.headgates[place].size {
    taken[district.headgates[place][later]] == 0
  }

  require every other, demand in district.demands { demand.diverts() or taken[other] == 0 }
  require water == entered[place] - diverted_at(district, taken, place)

  spec rank = district.headgates[place][index]
  claim has_supplies(
    district,
    entered,
    supply.with_item_at(rank, water),
    taken.with_item_at(rank, amount),
    place,
    index + 1,
  )

  none_diverted_after(district, taken, place, rank)
  one_more_headgate(district, taken, rank, amount)
  prove every other in 0..taken.size {
    is_passed(district, other, place, index + 1)
      == (other == rank or is_passed(district, other, place, index))
  }
}

pub proof fn supplies_are_true(district: District, permits: [Int], flow: Flow) {
  require is_routed(district, permits, flow)

  claim every rank, water in flow.supply { water == supply_under(district, permits, rank) }

  prove every rank, demand in district.demands {
    flow.supply[rank] == supply_under(district, permits, rank)
  } by {
    water_is_true(
      district,
      permits,
      flow,
      demand.place,
      if demand.diverts() { rank } else { permits.size },
    )
  }
}

// By induction down the river, and then along each junction's headgates.
proof fn water_is_true(district: District, permits: [Int], flow: Flow, place: Int, rank: Int) {
  require is_routed(district, permits, flow)
  require 0 <= place < flow.accounts.size, 0 <= rank <= permits.size
  decreases (place, rank)

  claim water_at(district, permits, place, rank)
    == entering(flow.accounts[place]) - diverted_before(district, flow.taken, place, rank)

  spec demands = district.demands
  if rank > 0 {
    water_is_true(district, permits, flow, place, rank - 1)
  } else {
    spec passed = flow.accounts.map(account => account.leaving - account.lost)
    prove every above in 0..place {
      water_at(district, permits, above, demands.size) == flow.accounts[above].leaving
    } by {
      water_is_true(district, permits, flow, above, demands.size)
    }

    prove every other, demand in demands {
      if is_headgate_before(district, other, place) {
        water_at(district, permits, demand.place, other) == flow.supply[other]
      }
    } by {
      water_is_true(district, permits, flow, demand.place, other)
    }

    reaches_add_up(district, permits, passed, place, passed.size)
    returns_add_up(district, permits, flow.taken, place, demands.size)
  }
}

proof fn reaches_add_up(district: District, permits: [Int], passed: [Int], place: Int, count: Int) {
  require passed.size == district.river.next.size,
    0 <= place < passed.size,
    0 <= count <= passed.size
  require every above in 0..place {
    arrival(district.river.next[above], passed[above], place) == reach_delivers(
      district,
      above,
      water_at(district, permits, above, district.demands.size),
      place,
    )
  }

  claim from_reaches(district, permits, place, min(count, place))
    == range_list(0, count).sum(above => arrival(district.river.next[above], passed[above], place))

  if count > 0 { reaches_add_up(district, permits, passed, place, count - 1) }
}

proof fn returns_add_up(district: District, permits: [Int], taken: [Int], place: Int, count: Int) {
  require permits.size == district.demands.size,
    taken.size == permits.size,
    place >= 0,
    0 <= count <= taken.size
  require every other, demand in district.demands {
    if is_headgate_before(district, other, place) {
      taken[other] == min(permits[other], water_at(district, permits, demand.place, other))
    } else {
      return_flow(demand, taken[other], place) == 0
    }
  }

  claim from_returns(district, permits, place, count)
    == range_list(0, count).sum(rank => return_flow(district.demands[rank], taken[rank], place))

  if count > 0 { returns_add_up(district, permits, taken, place, count - 1) }
}
