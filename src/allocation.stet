// The library's entry point: `allocate` works out who may draw how much today.
import json { Json }
import time
import ./basin { Basin, Release, Right }
import ./days { settle_day }
import ./district { District, is_district_of, lists_peers, oldest_first }
import ./flow
import ./harms { short_minimum_has_all_there_is }
import ./promises {
  cuts_name_drawers, cuts_name_earlier_lines, goes_by, is_balanced, is_delivered, is_fair,
  is_true_minimum, is_true_permit, lines_follow_dates, lists_rights, names_no_junior,
  names_only_drawers, names_only_peers, permits_in, shares_name_one_date, shuts_nobody_for_nothing,
  taken_in,
}
import ./river { River }
import ./rulings { Refusal }
import ./settlement { Settlement, is_settled }
import ./storage
import ./trickles { Day, is_final }

pub data Allocation {
  permits: List<Permit>,  // Oldest first.
  minimum_flows: List<MinimumFlow>,
  deliveries: List<Delivery>,  // In the order of the releases.
  balances: List<Balance>,     // Headwaters first.
}

pub Allocation is Json

pub data Permit {
  right: Text,
  date: time.Date,
  at: Text,
  wanted: Int,
  permitted: Int,
  returned: Int,
  too_little: Int?,  // What it would have had, if it's shut for want of its minimum draw.
  cut: Cut?,         // None if the right gets all that it wants.
}

// Why a right can't have one more unit than it's permitted, or than it would have had.
pub type Cut =
  | left_for(Senior)          // The water is there, but this senior would go without it.
  | carried_past_for(Senior)  // It goes by in a junior's ditch, whose return this senior needs.
  | taken_by(Senior)          // This senior diverts it first.
  | shared_with(Senior)       // This right of the same date stands in the way.
  | no_water                  // It wouldn't arrive even with every other headgate shut.

// A minimum flow goes by the name of its junction.
pub type Senior = right(Text) | minimum_flow(Text)

pub data MinimumFlow { at: Text, required: Int, flowing: Int }
pub data Delivery { release: Release, delivered: Int }
pub data Balance { junction: Text, natural: flow.Account, stored: storage.Account }

// Fails with a `basin.Problem` if the basin makes no sense. A shortage is never a failure.
pub fn allocate(basin: Basin) -> Allocation uses nothing {
  claim if succeeds {
    lists_rights(result.permits, basin.rights) and names_no_junior(result.permits)
  }

  claim if succeeds { names_only_peers(result.permits, basin.same_date) }
  claim if succeeds { names_only_drawers(result.permits) }

  // The district is the basin's own river and demands, so the claims below are about the basin.
  claim if succeeds {
    is_district_of(District(basin), basin.junctions, oldest_first(basin.rights))
  }

  claim if succeeds {
    lists_peers(District(basin).peers, District(basin).demands, basin.same_date)
  }

  claim if succeeds { is_fair(District(basin), result) }
  claim if succeeds { shuts_nobody_for_nothing(District(basin), result) }
  claim if succeeds { is_balanced(District(basin), result) }
  claim if succeeds {
    is_delivered(
      District(basin).river,
      basin.releases,
      result.deliveries,
      result.balances.map(balance => balance.stored),
    )
  }

  district = District(basin)
  (deliveries, ledger) = deliver(district.river, basin.releases)
  day = settle_day(district)
  settlement = day.settlement
  minimum_count = district.demands.size - basin.rights.size
  minimum_flows = List.filled_by(minimum_count, rank => minimum_flow_of(district, settlement, rank))
  permits =
    List.filled_by(basin.rights.size, index => permit_of(district, day, minimum_count + index))

  balances = List.filled_by(district.river.junctions.size, place => Balance {
    junction: district.river.junctions[place].name,
    natural: settlement.flow.accounts[place],
    stored: ledger.accounts[place],
  })

  allocation = Allocation { permits, minimum_flows, deliveries, balances }
  prove permits_in(allocation) == settlement.flow.permits
  prove allocation.balances.map(balance => balance.natural) == settlement.flow.accounts
  prove taken_in(allocation) == settlement.flow.taken
  proof lines_follow_dates(
    district,
    basin.junctions,
    basin.rights,
    oldest_first(basin.rights),
    allocation,
  )
  proof cuts_name_earlier_lines(district, allocation)
  proof cuts_name_drawers(district, allocation)
  proof shares_name_one_date(district, basin.same_date, allocation)
  allocation
}

fn deliver(river: River, releases: [Release]) -> (List<Delivery>, storage.Ledger) {
  claim if succeeds { is_delivered(river, releases, result.0, result.1.accounts) }

  var ledger = storage.Ledger(river), deliveries = List<Delivery>()
  for release in releases {
    deliveries.push(Delivery { release, delivered: ledger.carry(river, release) })
  }

  (deliveries, ledger)
}

fn minimum_flow_of(district: District, settlement: Settlement, rank: Size) -> MinimumFlow {
  proved require is_settled(district, settlement),
    rank < district.demands.size,
    not district.demands[rank].diverts(),
    settlement.standings[rank] is not :shut
  claim is_true_minimum(district, settlement.flow.permits, rank, result)
  claim min(result.required, result.flowing) == settlement.flow.permits[rank]

  demand = district.demands[rank]
  proof if settlement.standings[rank] is :refused(refusal) {
    short_minimum_has_all_there_is(district, settlement.flow.permits, rank, refusal)
  }

  MinimumFlow {
    at: district.river.junctions[demand.place].name,
    required: demand.amount,
    flowing: settlement.flow.supply[rank],
  }
}

fn permit_of(district: District, day: Day, rank: Size) -> Permit {
  proved require is_final(district, day), rank < district.demands.size
  claim is_true_permit(district, day.settlement.flow.permits, rank, result)
  claim result.permitted == day.settlement.flow.permits[rank]

  :diversion(right) = district.demands[rank].purpose else panic("rights come after minimum flows")
  permitted = day.settlement.flow.permits[rank]
  returned = district.demands[rank].returned(permitted)
  trickle = day.trickles[rank]
  cut: Cut? = match day.settlement.standings[rank] {
    :served => none
    :shut => cut_of(district, trickle?.refusal else panic("a right is only shut for a trickle"))
    :refused(refusal) => cut_of(district, refusal)
    :unheard | :reopened(_) | :passed_over | :put_off | :recalled =>
      panic("a settlement hears every demand")
  }

  Permit {
    right: right.name,
    date: right.date,
    at: right.at,
    wanted: right.amount,
    permitted,
    returned,
    too_little: trickle.map(had => had.permits[rank]),
    cut,
  }
}

fn cut_of(district: District, refusal: Refusal) -> Cut {
  match refusal {
    :left_for(senior) => :left_for(senior_of(district, senior))
    :carried_past_for(senior) => :carried_past_for(senior_of(district, senior))
    :taken_by(senior) => :taken_by(senior_of(district, senior))
    :shared_with(peer) => :shared_with(senior_of(district, peer))
    :no_water => :no_water
  }
}

fn senior_of(district: District, rank: Size) -> Senior {
  claim goes_by(district, rank, result)

  demand = district.demands[rank]
  match demand.purpose {
    :diversion(right) => :right(right.name)
    :minimum_flow => :minimum_flow(district.river.junctions[demand.place].name)
  }
}
