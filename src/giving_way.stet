// What the claims mean by giving way. The last two functions also run, but only as the `require`
// checks in `lifelines` that the proofs rest on. They decide no permit.
import ./district { District, is_within_rights }
import ./reasons { one_more }
import ./supplies { can_be_met, supply_under }

// A demand gives way if it could only have more by leaving an open ditch less than its minimum
// draw. What's said of its next unit is then about a day on which such ditches are `shut`.
pub spec fn gives_way(district: District, permits: [Int], rank: Int, shut: [Int]) -> Bool {
  shuts_only_ditches(district, one_more(permits, rank), rank, shut)
    and could_starve(district, permits, rank)
}

// Whether all that differs is that some juniors or peers with minimum draws are shut.
pub spec fn shuts_only_ditches(district: District, asked: [Int], rank: Int, shut: [Int]) -> Bool {
  shut.size == asked.size and every other, permit in shut {
    permit == asked[other] or (permit == 0 and may_be_shut_for(district, other, rank))
  }
}

pub spec fn could_starve(district: District, permits: [Int], rank: Int) -> Bool {
  opaque

  0 <= rank < min(permits.size, district.demands.size)
    and (district.demands[rank].diverts() or supply_under(district, permits, rank) == permits[rank])
    and any called: List<Int> {
      is_within_rights(district, called)
        and can_be_met(district, called)
        and starves_a_ditch(district, permits, rank, called)
    }
}

// Whether the demand has more in `called`, nobody older has less, and an open ditch has too little.
pub fn starves_a_ditch(district: District, permits: [Int], rank: Int, called: [Int]) -> Bool {
  count = district.demands.size
  if not (0 <= rank < count and permits.size == count and called.size == count) { return false }
  called[rank] > permits[rank]
    and (every older in 0..district.peers[rank].first { called[older] >= permits[older] })
    and any ditch, demand in district.demands {
      called[ditch] < demand.minimum_draw() <= permits[ditch]
    }
}

// Whether `other` is a junior or a peer with a minimum draw.
pub fn may_be_shut_for(district: District, other: Int, rank: Int) -> Bool {
  0 <= rank < district.demands.size
    and district.peers[rank].first <= other < district.demands.size
    and other != rank
    and district.demands[other].minimum_draw() > 0
}
