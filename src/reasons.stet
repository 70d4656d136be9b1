// What each reason for a cut means. `asked` is the permits with one more unit for the demand of
// this `rank`, and each reason says what the river would do with that unit. None of this is run.
import ./district { District }
import ./supplies { diverts_above, goes_short }

// The unit is at the headgate, but this senior is the oldest who would go without it.
pub spec fn is_left_for(district: District, asked: [Int], rank: Int, senior: Int) -> Bool {
  0 <= senior < rank
    and goes_short(district, asked, senior)
    and every older in 0..senior { not goes_short(district, asked, older) }
}

// The unit doesn't arrive, and this senior's shutdown is what would bring it.
pub spec fn is_taken_by(district: District, asked: [Int], rank: Int, senior: Int) -> Bool {
  senior < rank
    and goes_short(district, asked, rank)
    and (brings_alone(district, asked, rank, senior)
      or brings_with_younger(district, asked, rank, senior))
}

// The unit doesn't arrive. A junior's shutdown would bring it, but this senior would then go short.
pub spec fn is_carried_past_for(district: District, asked: [Int], rank: Int, senior: Int) -> Bool {
  0 <= senior < rank
    and goes_short(district, asked, rank)
    and not goes_short(district, asked, senior)
    and any junior in rank + 1..asked.size { brings_at_cost(district, asked, rank, junior, senior) }
}

// The unit doesn't arrive, and wouldn't with any one other headgate shut, or with all of them.
pub spec fn has_no_more(district: District, asked: [Int], rank: Int) -> Bool {
  goes_short(district, asked, rank)
    and none_brings_alone(district, asked, rank, 0)
    and goes_short(district, all_shut_but(asked, rank), rank)
}

// With all of its juniors shut, the unit still wouldn't arrive, or else a senior or a peer would
// go short.
pub spec fn is_not_for_juniors(district: District, asked: [Int], rank: Int) -> Bool {
  if not 0 <= rank < district.peers.size { return false }
  last = district.peers[rank].last
  any short in 0..=last { goes_short(district, juniors_shut(asked, last), short) }
}

// Whether `other` is the youngest whose shutdown alone would bring a demand all that it asks for.
pub spec fn brings_alone(district: District, asked: [Int], rank: Int, other: Int) -> Bool {
  draws_above(district, asked, other, rank)
    and not goes_short(district, asked.with_item_at(other, 0), rank)
    and none_brings_alone(district, asked, rank, other + 1)
}

// Whether no single shutdown would, and shutting those younger than `other` wouldn't either, until
// it's shut as well.
pub spec fn brings_with_younger(district: District, asked: [Int], rank: Int, other: Int) -> Bool {
  draws_above(district, asked, other, rank)
    and none_brings_alone(district, asked, rank, 0)
    and goes_short(district, shut_as_far_as(district, asked, rank, other + 1), rank)
    and not goes_short(district, shut_as_far_as(district, asked, rank, other), rank)
}

// Whether a junior's shutdown would bring it in either way, and leave a senior short.
pub spec fn brings_at_cost(
  district: District,
  asked: [Int],
  rank: Int,
  junior: Int,
  senior: Int,
) -> Bool {
  (brings_alone(district, asked, rank, junior)
      and goes_short(district, asked.with_item_at(junior, 0), senior))
    or (brings_with_younger(district, asked, rank, junior)
      and goes_short(district, shut_as_far_as(district, asked, rank, junior), senior))
}

// Whether a demand would still go short if any one right, as far as `oldest`, were shut.
pub spec fn none_brings_alone(district: District, asked: [Int], rank: Int, oldest: Int) -> Bool {
  every other in max(oldest, 0)..asked.size {
    if draws_above(district, asked, other, rank) {
      goes_short(district, asked.with_item_at(other, 0), rank)
    }
  }
}

pub spec fn one_more(permits: [Int], rank: Int) -> [Int] {
  if 0 <= rank < permits.size { permits.with_item_at(rank, permits[rank] + 1) } else { permits }
}

pub spec fn all_shut_but(permits: [Int], rank: Int) -> [Int] {
  range_list(0, permits.size).map(other => if other == rank { permits[other] } else { 0 })
}

pub spec fn juniors_shut(permits: [Int], rank: Int) -> [Int] {
  range_list(0, permits.size).map(other => if other <= rank { permits[other] } else { 0 })
}

// Shuts every other headgate at or above a demand's, from the youngest as far as `oldest`.
pub spec fn shut_as_far_as(district: District, permits: [Int], rank: Int, oldest: Int) -> [Int] {
  range_list(0, permits.size).map(other => {
    if other >= oldest and draws_above(district, permits, other, rank) { 0 } else { permits[other] }
  })
}

// Whether another right is drawing at a demand's junction, or upstream of it.
pub spec fn draws_above(district: District, permits: [Int], other: Int, rank: Int) -> Bool {
  other != rank
    and 0 <= rank < district.demands.size
    and 0 <= other < permits.size
    and permits[other] > 0
    and diverts_above(district, other, district.demands[rank].place)
}
