import random
import ./flow { route }
import ./helpers { random_basin }

test "rerouting for one permit gives the flow that routing afresh does" (seed: u32) {
  district = District(random_basin(seed, each(40, 1_000_000), junctions: 10, rights: 12))
  var rng = random.new(seed)
  var flow = route(district, district.demands.map(demand => rng.below(demand.amount + 1)))
  for _ in 0..20 {
    (rank, last) = (rng.below(district.demands.size), rng.below(district.demands.size))
    before = copy flow
    permit = rng.below(district.demands[rank].amount + 1)
    has_harmed = reroute(district, edit flow, rank, permit, last)
    expect flow == route(district, flow.permits)
    if permit <= before.permits[rank] {
      expect has_harmed
        == any other in 0..=last { flow.is_short(other) and not before.is_short(other) }
    }
  }
}
