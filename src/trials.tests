import random
import ./helpers { random_basin }

test "lowering the permits to what's received gives the flow that routing afresh does" (seed: u32) {
  district = District(random_basin(seed, each(40, 1_000_000), junctions: 10, rights: 12))
  var rng = random.new(seed)
  asked = route(district, district.demands.map(demand => rng.below(demand.amount + 1)))
  flow = as_received(district, asked)
  expect flow == route(district, flow.permits) and flow.taken == asked.taken
}
