// What `allocate` promises, in terms of the names and amounts in its answer. None of this is run.
import ./allocation { Allocation, Cut, Delivery, MinimumFlow, Permit, Senior }
import ./basin { Junction, Release, Right, SameDate }
import ./district {
  District, has_distinct_rights, is_district_of, is_oldest_first, is_within_rights, lists_peers,
}
import ./flow { balances }
import ./giving_way { gives_way, shuts_only_ditches }
import ./reasons {
  has_no_more, is_carried_past_for, is_left_for, is_not_for_juniors, is_taken_by, one_more,
}
import ./river { River, is_named }
import ./shared_reasons {
  has_its_share, has_none_to_share, is_carried_past_for_older, is_left_for_older, is_shared_with,
  is_taken_by_older,
}
import ./storage
import ./supplies { can_be_met, has_room_for_minimum, supply_under }
import ./units { rounded_share }

part proofs/promises

// Whether the permits are for just these rights, oldest first, and those of one date as they're
// listed.
pub spec fn lists_rights(permits: [Permit], rights: [Right]) -> Bool {
  opaque

  permits.size == rights.size
    and (every right in rights {
      any permit in permits { is_permit_for(right, permit) }
    })
    and every later, junior in permits {
      every senior in permits[..later] {
        senior.right != junior.right
          and (senior.date < junior.date
            or (senior.date == junior.date
              and is_listed_before(rights, senior.right, junior.right)))
      }
    }
}

pub spec fn is_listed_before(rights: [Right], first: Str, second: Str) -> Bool {
  any later in 0..rights.size {
    rights[later].name == second and any earlier in 0..later { rights[earlier].name == first }
  }
}

// Whether each right that a cut names comes before the one that's cut.
pub spec fn names_no_junior(permits: [Permit]) -> Bool {
  opaque

  every index, permit in permits {
    if right_behind(permit) is some(name) {
      any earlier in 0..index { permits[earlier].right == name }
    }
  }
}

// Whether "shared with" is only said in a basin that shares, and names another right of the date.
pub spec fn names_only_peers(permits: [Permit], same_date: SameDate) -> Bool {
  opaque

  every index, permit in permits {
    if permit.cut is some(:shared_with(holder)) {
      same_date is :shared and holder is :right(name) and any other, peer in permits {
        other != index and peer.right == name and peer.date == permit.date
      }
    }
  }
}

// Whether each right that isn't shut is only cut for one that's drawing water.
pub spec fn names_only_drawers(permits: [Permit]) -> Bool {
  opaque

  every permit in permits {
    if permit.too_little is none {
      (if right_behind(permit) is some(name) { is_drawing(permits, name) })
        and if permit.cut is some(:shared_with(:right(name))) { is_drawing(permits, name) }
    }
  }
}

pub spec fn is_drawing(permits: [Permit], name: Str) -> Bool {
  any permit in permits { permit.right == name and permit.permitted > 0 }
}

pub spec fn right_behind(permit: Permit) -> Text? {
  match try permit.cut {
    :left_for(:right(name)) | :carried_past_for(:right(name)) | :taken_by(:right(name)) => name
    else => none
  }
}

// The answer's permits, by rank. A minimum flow is protected as far as it's met.
pub spec fn permits_in(allocation: Allocation) -> [Int] {
  allocation.minimum_flows.map(minimum => min(minimum.required, minimum.flowing))
    + allocation.permits.map(permit => permit.permitted)
}

// What the answer lets each demand take out of the river, by rank.
pub spec fn taken_in(allocation: Allocation) -> [Int] {
  allocation.minimum_flows.map(_ => 0) + allocation.permits.map(permit => permit.permitted)
}

// Whether the answer has a true line for each demand, and the river can meet all of them at once.
pub spec fn is_fair(district: District, allocation: Allocation) -> Bool {
  permits = permits_in(allocation)
  first = allocation.minimum_flows.size
  is_within_rights(district, permits)
    and can_be_met(district, permits)
    and (every rank, minimum in allocation.minimum_flows {
      is_true_minimum(district, permits, rank, minimum)
    })
    and every index, permit in allocation.permits {
      is_true_permit(district, permits, first + index, permit)
    }
}

// Whether each shut right's minimum draw isn't there, or would leave another permit or a minimum
// flow short.
pub spec fn shuts_nobody_for_nothing(district: District, allocation: Allocation) -> Bool {
  first = allocation.minimum_flows.size
  every index, permit in allocation.permits {
    if permit.too_little is not none {
      not has_room_for_minimum(district, permits_in(allocation), first + index)
    }
  }
}

pub spec fn is_true_minimum(
  district: District,
  permits: [Int],
  rank: Int,
  minimum: MinimumFlow,
) -> Bool {
  if not 0 <= rank < district.demands.size { return false }
  demand = district.demands[rank]
  not demand.diverts()
    and is_named(district.river, demand.place, minimum.at)
    and minimum.required == demand.amount
    and minimum.flowing == supply_under(district, permits, rank)
    and (minimum.flowing >= minimum.required
      or is_not_for_juniors(district, one_more(permits, rank), rank))
}

pub spec fn is_true_permit(district: District, permits: [Int], rank: Int, permit: Permit) -> Bool {
  if not 0 <= rank < district.demands.size { return false }
  district.demands[rank].purpose is :diversion(right)
    and is_permit_for(right, permit)
    and if permit.too_little is some(amount) {
      permit.cut is some(cut) and would_have_had(district, rank, amount, cut)
    } else if permit.cut is some(cut) {
      permit.permitted < permit.wanted and is_justified_cut(district, permits, rank, cut)
    } else {
      permit.permitted == permit.wanted
    }
}

// Whether some permits that the river can meet would give a right this amount, with this cut.
pub spec fn would_have_had(district: District, rank: Int, amount: Int, cut: Cut) -> Bool {
  any permits: List<Int> {
    is_within_rights(district, permits)
      and can_be_met(district, permits)
      and 0 <= rank < permits.size
      and permits[rank] == amount
      and is_justified_cut(district, permits, rank, cut)
  }
}

pub spec fn is_justified_cut(district: District, permits: [Int], rank: Int, cut: Cut) -> Bool {
  if not 0 <= rank < district.demands.size { return false }
  asked = one_more(permits, rank)
  is_not_for_juniors(district, asked, rank)
    and (not district.shares(rank) or has_its_share(district, permits, rank))
    and (is_true_cut(district, asked, rank, cut) or any shut: List<Int> {
      gives_way(district, permits, rank, shut) and is_true_cut(district, shut, rank, cut)
    })
}

// A cut is a refusal as the answer gives it, with a name in place of a rank. So this and its two
// cases say of a cut what `is_true_refusal` and its two say of a refusal.
pub spec fn is_true_cut(district: District, asked: [Int], rank: Int, cut: Cut) -> Bool {
  if not 0 <= rank < district.demands.size { return false }
  if district.shares(rank) {
    is_true_shared_cut(district, asked, rank, cut)
  } else {
    is_true_unshared_cut(district, asked, rank, cut)
  }
}

pub spec fn is_true_unshared_cut(district: District, asked: [Int], rank: Int, cut: Cut) -> Bool {
  match cut {
    :left_for(name) => any senior in 0..rank {
      goes_by(district, senior, name) and is_left_for(district, asked, rank, senior)
    }
    :carried_past_for(name) => any senior in 0..rank {
      goes_by(district, senior, name) and is_carried_past_for(district, asked, rank, senior)
    }
    :taken_by(name) => any senior in 0..rank {
      goes_by(district, senior, name) and is_taken_by(district, asked, rank, senior)
    }
    :shared_with(_) => false
    :no_water => has_no_more(district, asked, rank)
  }
}

pub spec fn is_true_shared_cut(district: District, asked: [Int], rank: Int, cut: Cut) -> Bool {
  match cut {
    :left_for(name) => any senior in 0..rank {
      goes_by(district, senior, name) and is_left_for_older(district, asked, rank, senior)
    }
    :carried_past_for(name) => any senior in 0..rank {
      goes_by(district, senior, name) and is_carried_past_for_older(district, asked, rank, senior)
    }
    :taken_by(name) => any senior in 0..rank {
      goes_by(district, senior, name) and is_taken_by_older(district, asked, rank, senior)
    }
    :shared_with(name) => any peer in 0..district.demands.size {
      goes_by(district, peer, name) and is_shared_with(district, asked, rank, peer)
    }
    :no_water => has_none_to_share(district, asked, rank)
  }
}

pub spec fn is_permit_for(right: Right, permit: Permit) -> Bool {
  permit.right == right.name
    and permit.date == right.date
    and permit.at == right.at
    and permit.wanted == right.amount
    and 0 <= permit.permitted <= right.amount
    and (permit.permitted == 0 or permit.permitted >= right.minimum_draw)
    and (if permit.too_little is some(had) {
      permit.permitted == 0 and 0 < had < right.minimum_draw
    })
    and permit.returned
      == if right.returns is some(back) { rounded_share(permit.permitted, back.percent) } else { 0 }
}

pub spec fn goes_by(district: District, rank: Int, senior: Senior) -> Bool {
  if not 0 <= rank < district.demands.size { return false }
  demand = district.demands[rank]
  match senior {
    :right(name) => demand.purpose is :diversion(right) and right.name == name
    :minimum_flow(name) => not demand.diverts() and is_named(district.river, demand.place, name)
  }
}

// Whether the natural water's books balance, with each headgate taking just what the answer
// permits.
pub spec fn is_balanced(district: District, allocation: Allocation) -> Bool {
  balances(district, allocation.balances.map(balance => balance.natural), taken_in(allocation))
    and every place, balance in allocation.balances {
      is_named(district.river, place, balance.junction)
    }
}

// Whether each release is delivered less its losses, and the stored water's books show just those.
pub spec fn is_delivered(
  river: River,
  releases: [Release],
  deliveries: [Delivery],
  accounts: [storage.Account],
) -> Bool {
  deliveries.size == releases.size
    and (every index, delivery in deliveries {
      delivery.release == releases[index]
        and storage.arrives_as(river, delivery.release, delivery.delivered)
    })
    and storage.is_connected(river, accounts)
    and every place, account in accounts {
      account.released + account.arriving == account.delivered + account.leaving
        and account.released == released_at(river, deliveries, place)
        and account.delivered == delivered_at(river, deliveries, place)
    }
}

pub spec fn released_at(river: River, deliveries: [Delivery], place: Int) -> Int {
  deliveries.sum(delivery => if is_named(river, place, delivery.release.from) {
    delivery.release.amount
  } else {
    0
  })
}

pub spec fn delivered_at(river: River, deliveries: [Delivery], place: Int) -> Int {
  deliveries.sum(delivery => if is_named(river, place, delivery.release.to) {
    delivery.delivered
  } else {
    0
  })
}
