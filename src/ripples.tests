import random
import ./basin { Basin, Junction, Return, Right }
import ./flow { route }
import ./helpers { on_shared_dates, outlet, random_basin, reach, right }
import ./trials { first_short, with_permit }

test "a large permit is found when a smaller one would do harm by rounding" {
  district = District(Basin {
    junctions: [reach("top", "mouth", 101, loss: 50), outlet("mouth")],
    rights: [right("senior", 1880, "mouth", 51), right("junior", 1900, "top", 100, (50, "mouth"))],
  })

  flow = route(district, [51, 1])
  expect first_short(flow, 1) is none
  expect first_short(with_permit(district, flow, 1, each(2, 50, 100)), 1) == 0
  expect highest_permit(district, flow, 1, lifelines: []) == 99
}

test "the search finds what trying every permit would" {
  for seed in 0..2_000 {
    district = District(random_basin(u64(seed), 60))
    var flow = route(district, List.filled(district.demands.size, 0))
    for rank, demand in district.demands {
      var best: Int? = none
      for permit in 1..=demand.amount {
        if first_short(with_permit(district, flow, rank, permit), rank) is none { best = permit }
      }

      expect highest_permit(district, flow, rank, lifelines: []) == best
      if best is some(permit) { flow = with_permit(district, flow, rank, permit) }
    }
  }
}

// Starts from permits that the river can meet, with juniors drawing too.
fn expect_as_if_all_were_tried(basin: Basin, seed: u64) {
  district = District(basin)
  var rng = random.new(seed)
  drawn = route(district, district.demands.map(demand => rng.below(demand.amount + 1)))
  flow = route(district, List.filled_by(district.demands.size, rank => drawn.received(rank)))
  for rank, demand in district.demands {
    var best: Int? = none
    for permit in flow.permits[rank] + 1..=demand.amount {
      trial = with_permit(district, flow, rank, permit)
      if first_short(trial, district.peers[rank].last) is none { best = permit }
    }

    expect largest_harmless(
      district,
      flow,
      rank,
      flow.permits[rank] + 1,
      demand.amount,
      lifelines: [],
    ) == best
  }
}

test "the search finds what routing every permit would, with juniors and peers drawing" (
  seed: u32,
) {
  basin = random_basin(seed, each(40, 300), junctions: 8, rights: 10)
  expect_as_if_all_were_tried(each(basin, on_shared_dates(basin, seed)), seed)
}

// Two reaches of 7% pass 86.49%, so rounding decides for the first few hundred units.
test "no harmless permit is missed where a return nearly ties with a loss" (seed: u32) {
  basin = random_basin(seed, 2_000)
  junctions = basin.junctions.map(junction => {
    Junction { ..junction, loss_percent: if junction.flows_to is none { 0 } else { 7 } }
  })

  rights = basin.rights.map(right => {
    Right { ..right, returns: right.returns.map(back => Return { ..back, percent: 86 }) }
  })

  expect_as_if_all_were_tried(Basin { junctions, rights }, seed)
}
