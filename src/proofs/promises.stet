// From the order of the demands to the dates and names in the answer.
part of promises

pub proof fn lines_follow_dates(
  district: District,
  junctions: [Junction],
  listed: [Right],
  ranked: [Right],
  allocation: Allocation,
) {
  require is_district_of(district, junctions, ranked), is_oldest_first(ranked, listed)
  require is_fair(district, allocation), allocation.permits.size == listed.size

  claim lists_rights(allocation.permits, listed)

  permits_keep_order(allocation.permits, listed, ranked)
}

proof fn permits_keep_order(permits: [Permit], listed: [Right], ranked: [Right]) {
  require is_oldest_first(ranked, listed), has_distinct_rights(ranked), permits.size == ranked.size
  require every index, permit in permits { is_permit_for(ranked[index], permit) }

  claim lists_rights(permits, listed)
}

pub proof fn cuts_name_earlier_lines(district: District, allocation: Allocation) {
  require is_fair(district, allocation)

  claim names_no_junior(allocation.permits)

  first = allocation.minimum_flows.size
  prove every rank, demand in district.demands {
    if demand.purpose is :diversion(right) {
      rank >= first and allocation.permits[rank - first].right == right.name
    }
  }
}

pub proof fn shares_name_one_date(district: District, same_date: SameDate, allocation: Allocation) {
  require is_fair(district, allocation), lists_peers(district.peers, district.demands, same_date)

  claim names_only_peers(allocation.permits, same_date)

  first = allocation.minimum_flows.size
  prove every rank, demand in district.demands {
    if demand.purpose is :diversion(right) {
      rank >= first and is_permit_for(right, allocation.permits[rank - first])
    }
  }
}

pub proof fn cuts_name_drawers(district: District, allocation: Allocation) {
  require is_fair(district, allocation)

  claim names_only_drawers(allocation.permits)

  first = allocation.minimum_flows.size
  permits = permits_in(allocation)
  prove every index, permit in allocation.permits {
    if permit.too_little is none and permit.cut is some(cut) {
      is_about_drawer(district, permits, cut)
    }
  } by {
    if permit.too_little is none and permit.cut is some(cut) {
      cut_is_about_drawer(district, permits, first + index, cut)
    }
  }
}

spec fn is_about_drawer(district: District, permits: [Int], cut: Cut) -> Bool {
  match cut {
    :left_for(name)
      | :carried_past_for(name)
      | :taken_by(name)
      | :shared_with(name) => any other, permit in permits {
        goes_by(district, other, name) and permit > 0
      }
    :no_water => true
  }
}

// Whoever goes short has a permit, since no supply is less than nothing.
proof fn cut_is_about_drawer(district: District, permits: [Int], rank: Int, cut: Cut) {
  require is_within_rights(district, permits), is_justified_cut(district, permits, rank, cut)

  claim is_about_drawer(district, permits, cut)

  asked = one_more(permits, rank)
  if is_true_cut(district, asked, rank, cut) {
    names_one_that_draws(district, permits, asked, rank, cut)
  }
}

proof fn names_one_that_draws(
  district: District,
  permits: [Int],
  asked: [Int],
  rank: Int,
  cut: Cut,
) {
  require is_within_rights(district, permits), is_true_cut(district, asked, rank, cut)
  require shuts_only_ditches(district, one_more(permits, rank), rank, asked)

  claim is_about_drawer(district, permits, cut)
}
