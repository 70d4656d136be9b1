// What each reason for a cut means. Each is about one more unit than a demand is permitted, and
// says what the river would do if some headgates were set otherwise. None of this is ever run.
import ./district { District }
import ./supplies { diverts_above, goes_short }

// The unit is at the headgate, but this senior is the oldest who would go without it.
pub spec fn is_left_for(district: District, permits: [Int], rank: Int, senior: Int) -> Bool {
  asked = one_more(permits, rank)
  0 <= senior < rank
    and goes_short(district, asked, senior)
    and every older in 0..senior { not goes_short(district, asked, older) }
}

// The unit doesn't arrive, and wouldn't with every other headgate shut.
pub spec fn has_no_more(district: District, permits: [Int], rank: Int) -> Bool {
  asked = one_more(permits, rank)
  goes_short(district, asked, rank) and goes_short(district, all_shut_but(asked, rank), rank)
}

// With all of its juniors shut, the unit still wouldn't arrive, or else a senior would go short.
pub spec fn is_not_for_juniors(district: District, permits: [Int], rank: Int) -> Bool {
  any short in 0..=rank {
    goes_short(district, juniors_shut(one_more(permits, rank), rank), short)
  }
}

pub spec fn one_more(permits: [Int], rank: Int) -> [Int] {
  if 0 <= rank < permits.size { permits.with_item_at(rank, permits[rank] + 1) } else { permits }
}

pub spec fn all_shut_but(permits: [Int], rank: Int) -> [Int] {
  range_list(0, permits.size).map(other => if other == rank { permits[other] } else { 0 })
}

pub spec fn juniors_shut(permits: [Int], rank: Int) -> [Int] {
  range_list(0, permits.size).map(other => if other <= rank { permits[other] } else { 0 })
}

// Shuts every other headgate at or above a demand's, from the youngest as far as `oldest`.
pub spec fn shut_as_far_as(district: District, permits: [Int], rank: Int, oldest: Int) -> [Int] {
  range_list(0, permits.size).map(other => {
    if other >= oldest and draws_above(district, permits, other, rank) { 0 } else { permits[other] }
  })
}

// Whether another right is drawing at a demand's junction, or upstream of it.
pub spec fn draws_above(district: District, permits: [Int], other: Int, rank: Int) -> Bool {
  other != rank
    and 0 <= rank < district.demands.size
    and 0 <= other < permits.size
    and permits[other] > 0
    and diverts_above(district, other, district.demands[rank].place)
}
