// From the order of the demands to the dates and names in the answer.
part of promises

pub proof fn lines_follow_dates(
  district: District,
  junctions: [Junction],
  listed: [Right],
  ranked: [Right],
  allocation: Allocation,
) {
  require is_district_of(district, junctions, ranked), is_oldest_first(ranked, listed)
  require is_fair(district, allocation), allocation.permits.size == listed.size

  claim lists_rights(allocation.permits, listed)

  permits_keep_order(allocation.permits, listed, ranked)
}

proof fn permits_keep_order(permits: [Permit], listed: [Right], ranked: [Right]) {
  require is_oldest_first(ranked, listed), has_distinct_rights(ranked), permits.size == ranked.size
  require every index, permit in permits { is_permit_for(ranked[index], permit) }

  claim lists_rights(permits, listed)
}

pub proof fn cuts_name_earlier_lines(district: District, allocation: Allocation) {
  require is_fair(district, allocation)

  claim names_no_junior(allocation.permits)

  first = allocation.minimum_flows.size
  prove every rank, demand in district.demands {
    if demand.purpose is :diversion(right) {
      rank >= first and allocation.permits[rank - first].right == right.name
    }
  }
}

pub proof fn shares_name_one_date(district: District, same_date: SameDate, allocation: Allocation) {
  require is_fair(district, allocation), lists_peers(district.peers, district.demands, same_date)

  claim names_only_peers(allocation.permits, same_date)

  first = allocation.minimum_flows.size
  prove every rank, demand in district.demands {
    if demand.purpose is :diversion(right) {
      rank >= first and is_permit_for(right, allocation.permits[rank - first])
    }
  }
}
