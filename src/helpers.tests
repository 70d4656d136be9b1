// Basins for tests.
import random
import time
import ./allocation { Cut, allocate }
import ./basin { Basin, Junction, Return, Right, SameDate }
import ./district { District }
import ./settlement { Settlement, settle }
import ./units { Percent, Units }

pub fn reach(name: Str, flows_to: Str, inflow: Units = 0, loss: Percent = 0) -> Junction {
  Junction { name, flows_to, inflow, loss_percent: loss }
}

pub fn outlet(name: Str, inflow: Units = 0, minimum: Units = 0) -> Junction {
  Junction { name, inflow, minimum_flow: minimum }
}

pub fn right(
  name: Str,
  year: Int,
  at: Str,
  amount: Units,
  returns: (Percent, Str)? = none,
) -> Right {
  date = time.Date.of(year, 1, 1) else panic("tests use real years")
  Right {
    name,
    date,
    at,
    amount,
    returns: returns.map(((percent, to)) => Return { at: to, percent }),
  }
}

pub fn needing(minimum_draw: Units, held: Right) -> Right { Right { ..held, minimum_draw } }

// A right's permit, what it would have had if it's shut, and its reason.
pub type Row = (Int, Int?, Cut?)

pub fn rows(
  junctions: List<Junction>,
  rights: List<Right>,
  same_date: SameDate = :as_listed,
) -> List<Row> {
  allocate(Basin { junctions, rights, same_date }).permits
    .map(permit => (permit.permitted, permit.too_little, permit.cut))
}

pub fn left_for(name: Str) -> Cut { :left_for(:right(name)) }
pub fn left_at(junction: Str) -> Cut { :left_for(:minimum_flow(junction)) }
pub fn taken_by(name: Str) -> Cut { :taken_by(:right(name)) }
pub fn shared_with(name: Str) -> Cut { :shared_with(:right(name)) }

// A river of 100 units at "top", whose only loss is between "ford" and "mouth".
pub fn ford_district(loss: Percent, rights: List<Right>, same_date: SameDate) -> District {
  junctions = [reach("top", "ford", 100), reach("ford", "mouth", loss: loss), outlet("mouth")]
  District(Basin { junctions, rights, same_date })
}

pub fn settle_all(district: District) -> Settlement {
  settle(district, List.filled(district.demands.size, false))
}

// These often cancel out, as a loss of 10% does with a return of 90%, which leaves rounding to
// decide.
const percents: List<Percent> = [0, 0, 10, 25, 33.33, 50, 50, 75, 90, 100]

// Each junction flows to a later one, and the last is the outlet. No amount is over `scale`.
pub fn random_basin(seed: u64, scale: Int, junctions: Int = 6, rights: Int = 7) -> Basin {
  var rng = random.new(seed), basin = Basin { junctions: [] }, next = List<Int>()
  last = 1 + rng.below(junctions - 1)
  for index in 0..=last {
    var junction = outlet("j{index}")
    if index == 0 or rng.below(3) == 0 { junction.inflow = rng.below(scale + 1) }
    if rng.below(6) == 0 { junction.minimum_flow = rng.below(scale / 3) }
    if index < last {
      next.push(index + 1 + rng.below(min(2, last - index)))
      junction.flows_to = "j{next[index]}"
      junction.loss_percent = percents[rng.below(percents.size)]
    }

    basin.junctions.push(junction)
  }

  for index in 0..=rng.below(rights) {
    at = rng.below(last + 1)
    most = scale / (1 + rng.below(4))
    var held = right("r{index}", 1880 + rng.below(12), "j{at}", rng.below(most + 1))
    if at < last and rng.below(4) > 0 {
      var to = next[at]
      while to < last and rng.below(2) == 0 { to = next[to] }
      held.returns = Return { at: "j{to}", percent: percents[rng.below(percents.size)] }
    }

    basin.rights.push(held)
  }

  basin
}

// The same basin, with its rights on a few dates that are shared.
pub fn on_shared_dates(basin: Basin, seed: u64) -> Basin {
  var rng = random.new(seed + 1)
  date_count = 1 + rng.below(3)
  rights = basin.rights.map(held => Right {
    ..held,
    date: time.Date.of(1880 + rng.below(date_count), 1, 1) else panic("that's a date"),
  })

  Basin { ..basin, rights, same_date: :shared }
}

// The same basin, where most rights need a part of their amount.
pub fn with_minimum_draws(basin: Basin, seed: u64) -> Basin {
  var rng = random.new(seed + 2)
  rights = basin.rights.map(held => {
    needing(if rng.below(4) == 0 { 0 } else { rng.below(held.amount + 1) }, held)
  })

  Basin { ..basin, rights }
}

// One losing stem with minimum flows along it, and ditches that return more than the reaches that
// they go around would pass. Here seniors often live on their juniors' return flows.
pub fn bypassed_basin(seed: u64, scale: Int) -> Basin {
  var rng = random.new(seed), basin = Basin { junctions: [] }
  losses: List<Percent> = [50, 50, 75, 90]
  returns: List<Percent> = [60, 80, 100, 100]
  last = 2 + rng.below(4)
  for index in 0..=last {
    var junction = outlet("j{index}", if index == 0 { scale } else { 0 })
    if rng.below(3) > 0 { junction.minimum_flow = rng.below(scale / 3) }
    if index < last {
      junction.flows_to = "j{index + 1}"
      junction.loss_percent = losses[rng.below(losses.size)]
    }

    basin.junctions.push(junction)
  }

  // The oldest returns nothing, so it needs the ditches to keep up the minimum flows.
  basin.rights.push(right("r0", 1870, "j{rng.below(2)}", scale))
  for index in 1..3 + rng.below(6) {
    at = rng.below(last)
    back = (returns[rng.below(returns.size)], "j{min(at + 1 + rng.below(2), last)}")
    basin.rights.push(right("r{index}", 1880 + index, "j{at}", rng.below(scale), (back.0, back.1)))
  }

  basin
}

// Ditches that cross each other around heavy losses, above a minimum flow that's never met. One
// ditch's return often frees a few units for another, which frees a few more for the first.
pub fn trading_basin(seed: u64, scale: Int) -> Basin {
  var rng = random.new(seed)
  losses: List<Percent> = [80, 83.33, 87.5, 90, 92.17, 95]
  returns: List<Percent> = [60, 75, 80, 90]
  lost = List.filled_by(3, _ => losses[rng.below(losses.size)])
  returned = List.filled_by(2, _ => returns[rng.below(returns.size)])
  Basin {
    junctions: [
      reach("j0", "j1", scale, lost[0]),
      reach("j1", "j2", loss: lost[1]),
      Junction { ..reach("j2", "j3", loss: lost[2]), minimum_flow: rng.below(scale / 10) },
      outlet("j3", minimum: scale / 2),
    ],
    rights: [
      right("r0", 1880, "j1", rng.below(scale), (returned[0], "j3")),
      right("r1", 1881, "j0", rng.below(scale / 50), (returned[1], "j2")),
      right("r2", 1882, "j1", rng.below(scale / 3), (100, "j3")),
      right("r3", 1883, "j2", rng.below(scale), (100, "j3")),
      right("r4", 1884, "j0", rng.below(scale), (100, "j2")),
    ],
  }
}
