// Checks that no mix of cuts among the juniors would give a senior more than rounding could.
//
// With rounding left out, the best mix is the answer to a linear program. That's solved here by the
// simplex method, which has nothing in common with the program's own searches.
import random
import ./basin { Basin }
import ./chains { cut_in_chain }
import ./district { Demand, District }
import ./flow { Flow, route }
import ./helpers {
  bypassed_basin, on_shared_dates, outlet, random_basin, reach, right, settle_all, trading_basin,
}
import ./units { Percent }

// Amounts go up to this, so that a real miss is far larger than any rounding.
const scale = 1_000_000

// Rounding leaves scraps in permits and at junctions. A mix may not use the last this many units of
// any of them, and has to gain more than this.
const scrap = 20

const epsilon = 1e-9

// The unknowns, each times its weight, add up to no more than `bound`, which isn't negative.
data Limit { weights: List<F64>, bound: F64 }

// `prices` says, for each limit, what one more unit of its bound would add to the value.
data Optimum { value: F64, prices: List<F64> }

// Makes the first unknown as large as the limits allow, with no unknown negative.
fn maximize(limits: [Limit]) -> Optimum {
  count = limits[0].weights.size
  last = count + limits.size
  var rows = List.filled_by(limits.size, row => {
    limits[row].weights + one_at(row, limits.size) + [limits[row].bound]
  })

  var basis = List.filled_by(limits.size, row => count + row)
  rows.push(one_at(0, last + 1).map(weight => -weight))

  // Taking the first column and breaking ties by the basis is Bland's rule, which can't cycle.
  while rows[limits.size][..last].find_where(cost => cost < -epsilon) is some(column) {
    row = List
        .filled_by(limits.size, index => index)
        .filter(index => rows[index][column] > epsilon)
        .min_by(index => (rows[index][last] / rows[index][column], basis[index]))
      else panic("every unknown has a limit")
    pivot = rows[row].map(entry => entry / rows[row][column])
    for edit entries in rows {
      factor = entries[column]
      for index, edit entry in entries { entry -= factor * pivot[index] }
    }

    rows[row] = pivot
    basis[row] = column
  }

  Optimum { value: rows[limits.size][last], prices: rows[limits.size][count..last] }
}

fn one_at(index: Int, size: Int) -> List<F64> {
  List.filled_by(size, at => if at == index { 1.0 } else { 0.0 })
}

test "the simplex method solves a small case" {
  // x <= 2 + 3y, and y <= 4.
  limits = [Limit { weights: [1.0, -3.0], bound: 2.0 }, Limit { weights: [0.0, 1.0], bound: 4.0 }]
  expect maximize(limits) == Optimum { value: 14.0, prices: [1.0, 3.0] }
}

fn part(percent: Percent) -> F64 { F64(percent.units) / 10_000.0 }

fn passing(district: District, place: Size) -> F64 {
  part(100 - district.river.junctions[place].loss_percent)
}

// How much less each place has to spare, for each unit that a demand is given.
fn depletion(district: District, demand: Demand) -> List<F64> {
  var less = one_at(demand.place, district.river.junctions.size)
  if not demand.diverts() { return less }
  if demand.returns is some(back) { less[back.place] = -part(back.percent) }
  for place, next in district.river.next {
    if next is some(below) { less[below] += less[place] * passing(district, place) }
  }

  less
}

// How much of a permit is junior to a demand. Of a peer's, that's the part by which its share would
// still be the larger, if the demand had a scrap more.
fn junior_part(district: District, flow: Flow, other: Size, rank: Size) -> Int {
  if other > district.peers[rank].last { return flow.permits[other] }
  level = district.demands[other].amount.mul_div(
    flow.permits[rank] + scrap,
    district.demands[rank].amount,
    :ceiling,
  ) else panic("the demand lacks more than a scrap")
  flow.permits[other] - level
}

// Whether some mix of cuts would give a demand more, beyond the scraps and beyond what a unit of
// rounding at every junction is worth to it.
fn is_short_for_juniors(district: District, flow: Flow, rank: Size) -> Bool {
  demands = district.demands
  if demands[rank].amount - flow.permits[rank] <= scrap { return false }

  // The unknowns are the demand's raise, and then each junior's cut.
  var columns: List<List<F64>> = [depletion(district, demands[rank])]
  var most: List<Int> = [10 * scale]
  var spare = flow.accounts.map(account => account.leaving)
  for other, demand in demands {
    if other <= rank and not demand.diverts() { spare[demand.place] -= flow.permits[other] }
    if other >= district.peers[rank].first and other != rank and demand.diverts() {
      columns.push(depletion(district, demand).map(less => -less))
      most.push(junior_part(district, flow, other, rank))
    }
  }

  weights = List.filled_by(spare.size, place => columns.map(column => column[place]))
    + List.filled_by(most.size, index => one_at(index, most.size))
  bounds = (spare + most).map(bound => F64(max(bound - scrap, 0)))
  best = maximize(List.filled_by(bounds.size, row => Limit {
    weights: weights[row],
    bound: bounds[row],
  }))

  var worth = copy best.prices[..spare.size]
  for place, next in reverse district.river.next {
    if next is some(below) { worth[place] += worth[below] * passing(district, place) }
  }

  min(best.value, F64(demands[rank].amount - flow.permits[rank])) > F64(scrap) + worth.sum()
}

test "once the river is settled, no mix of cuts would give a senior more" {
  set_time_limit(120s)
  is_bypassed = each(true, false)
  for seed in 0..1_000 {
    basin = if is_bypassed { bypassed_basin(u64(seed), scale) } else { branching_basin(u64(seed)) }
    district = District(basin)
    flow = settle_all(district).flow
    for rank in 0..district.demands.size { expect not is_short_for_juniors(district, flow, rank) }
  }
}

// No test could wait for these amounts to move a few units at a time.
test "a trading river is settled fairly, however large its amounts" (seed: u64) {
  district = District(trading_basin(seed, each(scale, 1_000_000_000_000_000)))
  flow = settle_all(district).flow
  for rank in 0..district.demands.size { expect not is_short_for_juniors(district, flow, rank) }
}

test "with sharing, no mix of cuts among juniors and larger shares would give a right more" (
  seed: u32,
) {
  basins = [
    branching_basin(seed),
    bypassed_basin(seed, scale),
    trading_basin(seed, scale),
    trading_basin(seed, 1_000_000_000_000_000),
  ]
  for basin in basins {
    district = District(on_shared_dates(basin, seed))
    flow = settle_all(district).flow
    for rank in 0..district.demands.size { expect not is_short_for_juniors(district, flow, rank) }
  }
}

fn branching_basin(seed: u64) -> Basin { random_basin(seed, scale, junctions: 15, rights: 20) }

// A settlement seldom needs a chain, so this starts from permits that ignore priority.
fn expect_chains_found(basin: Basin, seed: u64) {
  district = District(basin)
  var rng = random.new(seed)
  asked = route(district, district.demands.map(demand => rng.below(demand.amount + 1)))
  flow = route(district, List.filled_by(asked.permits.size, rank => asked.received(rank)))
  for rank in 0..district.demands.size {
    if cut_in_chain(district, flow, rank, lifelines: []) is some(trial) {
      expect trial.received(rank) > flow.permits[rank]
      for senior in 0..rank { expect trial.received(senior) == flow.permits[senior] }
    } else {
      expect not is_short_for_juniors(district, flow, rank)
    }
  }
}

test "a chain is found whenever a mix of cuts would give a senior more" (seed: u64) {
  expect_chains_found(branching_basin(seed), seed)
  expect_chains_found(bypassed_basin(seed, scale), seed)
}

test "a chain is found even if it only just breaks even" {
  seed: u64 = each(72, 123, 143, 200, 550)
  expect_chains_found(bypassed_basin(seed, scale), seed)
}

test "a circuit that barely gains doesn't hide a chain that works" {
  seed: u64 = each(104_146, 110_263, 123_528, 213_478, 216_937, 223_197, 223_416, 225_237)
  expect_chains_found(branching_basin(seed), seed)
}

test "the check notices a junior who holds 100 units of a senior's water" {
  district = District(Basin {
    junctions: [reach("top", "mouth", scale), outlet("mouth")],
    rights: [right("senior", 1880, "mouth", scale), right("junior", 1900, "top", 100)],
  })

  expect is_short_for_juniors(district, route(district, [scale - 100, 100]), 0)
}
