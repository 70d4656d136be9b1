import ./basin { Basin }
import ./helpers { outlet, random_basin, reach, right }

test "a large permit is found when a smaller one would do harm by rounding" {
  district = District(Basin {
    junctions: [reach("top", "mouth", 101, loss: 50), outlet("mouth")],
    rights: [right("senior", 1880, "mouth", 51), right("junior", 1900, "top", 100, (50, "mouth"))],
  })

  flow = route(district, [51, 1])
  expect first_short(flow, 1) is none
  expect first_short(with_permit(district, flow, 1, each(2, 50, 100)), 1) == 0
  expect largest_raise(district, flow, 1) == 99
}

test "the search finds what trying every permit would" {
  for seed in 0..2_000 {
    district = District(random_basin(u64(seed), 60))
    var flow = route(district, List.filled(district.demands.size, 0))
    for rank, demand in district.demands {
      var best: Int? = none
      for permit in 1..=demand.amount {
        if first_short(with_permit(district, flow, rank, permit), rank) is none { best = permit }
      }

      expect largest_raise(district, flow, rank) == best
      if best is some(permit) { flow = with_permit(district, flow, rank, permit) }
    }
  }
}
