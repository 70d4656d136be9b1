// The random basins that the models are run on. The rare cases need more basins than a test is
// given inputs, so each input is the number of a whole batch.
import ./basin { Basin }
import ./helpers { bypassed_basin, on_shared_dates, random_basin, with_minimum_draws }
import ./model { ModelDay }

// Days on which rights of one date are served as they're listed.
pub fn each_day(batch: u32, check: fn(ModelDay)) {
  for offset in 0..20 {
    check(ModelDay(random_basin(u64(batch) * 20 + u64(offset), 40)))
  }

  check(ModelDay(random_basin(batch, 200, junctions: 15, rights: 20)))
  check(ModelDay(bypassed_basin(batch, 100)))
  for basin in basins_with_minimum_draws(batch) { check(ModelDay(basin)) }
}

// Days on which they share.
pub fn each_shared_day(batch: u32, check: fn(ModelDay)) {
  for offset in 0..10 {
    seed = u64(batch) * 10 + u64(offset)
    check(ModelDay(on_shared_dates(random_basin(seed, 40), seed)))
  }

  check(ModelDay(on_shared_dates(random_basin(batch, 600, junctions: 10, rights: 12), batch)))
  check(ModelDay(on_shared_dates(bypassed_basin(batch, 300), batch)))
  for basin in basins_with_minimum_draws(batch) { check(ModelDay(on_shared_dates(basin, batch))) }
}

fn basins_with_minimum_draws(batch: u32) -> List<Basin> {
  small = List.filled_by(5, offset => random_basin(u64(batch) * 5 + u64(offset), 40))
  (small + [random_basin(batch, 200, junctions: 10, rights: 12), bypassed_basin(batch, 100)]).map(
    basin => with_minimum_draws(basin, batch)
  )
}

pub fn each_day_shared_or_not(batch: u32, check: fn(ModelDay)) {
  each_day(batch, check)
  each_shared_day(batch, check)
}

// Basins with minimum draws, each as listed and then shared.
pub fn each_basin(batch: u32, check: fn(Basin)) {
  for offset in 0..10 {
    seed = u64(batch) * 10 + u64(offset)
    basin = with_minimum_draws(random_basin(seed, if offset < 8 { 40 } else { 1_000 }), seed)
    check(basin)
    check(on_shared_dates(basin, seed))
  }
}

// The same, and some more in which many rights live on one another's return flows.
pub fn each_tangled_basin(batch: u32, check: fn(Basin)) {
  each_basin(batch, check)
  for offset in 0..4 {
    seed = u64(batch) * 4 + u64(offset)
    basin = with_minimum_draws(bypassed_basin(seed, 300), seed)
    check(basin)
    check(on_shared_dates(basin, seed))
  }
}
