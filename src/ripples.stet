// Follows a change in one permit down the river, only as far as it takes to see whether it's
// harmless. Where a return nearly equals the loss that it goes around, a search has to try many
// thousands of permits, and routing the whole river for each would take minutes.
import ./district { District }
import ./flow { Flow }
import ./units { fraction, rounded_up_by, share }

// What's known at one place. Each number but `reserved` is a change in the water that enters it.
data Gauge {
  reserved: Int = 0,               // For its minimum flow.
  returned: Int = 0,               // By the ditches that have been passed so far.
  harmless: Int = 0,               // The least that's known to leave nobody short, here or below.
  harmful: Int = Int.min_value(),  // The most that's known to leave somebody short.
}

// A ditch that returns less at `place` than the river would have brought. For a raise that's within
// `room`, the water there changes by at most `rounding - raise * cost`.
data Detour { place: Size, room: Int, cost: F64, rounding: F64 }

// The `flow` has to meet all of its permits, and nobody up to `last` may go short. The gauges are
// by place, and none below `farthest` is waiting for a return.
type Ripples {
  district: read District,
  flow: read Flow,
  rank: Size,
  last: Size,
  lifelines: [Size],
  detour: Detour?,
  gauges: List<Gauge>,
  farthest: Size = 0,
}

// Floating-point error is kept on the safe side by this much.
const margin = 1e-10

// The largest permit above its present one that a demand can have at no senior's or peer's expense.
pub fn highest_permit(district: District, flow: Flow, rank: Size, lifelines: [Size]) -> Int? {
  most = min(district.demands[rank].amount, flow.supply[rank])
  largest_harmless(district, flow, rank, flow.permits[rank] + 1, most, lifelines)
}

// The largest permit from `low` to `high` that a demand can have at no senior's or peer's expense,
// and with each lifeline left its minimum.
pub fn largest_harmless(
  district: District,
  flow: Flow,
  rank: Size,
  low: Int,
  high: Int,
  lifelines: [Size],
  spares_juniors: Bool = false,
) -> Int? {
  claim if result is some(permit) { low <= permit <= high }

  if low > high { return none }
  last = if spares_juniors { district.demands.size - 1 } else { district.peers[rank].last }
  var ripples = Ripples(district, flow, rank, last, lifelines)
  ripples.search(low, high)
}

fn Ripples.new(
  district: District,
  flow: Flow,
  rank: Size,
  last: Size,
  lifelines: [Size],
) -> Ripples {
  var gauges = List.filled(flow.accounts.size, Gauge {})
  flow.each_reserve(district, rank, (place, water) => { gauges[place].reserved = water })
  Ripples { district, flow, rank, last, lifelines, detour: detour_of(district, flow, rank), gauges }
}

fn detour_of(district: District, flow: Flow, rank: Size) -> Detour? {
  back = try district.demands[rank].returns
  var place = district.demands[rank].place, room = Int.max_value(), passed = 1.0, rounding = 0.0
  while place != back.place {
    (leaving, loss) = (flow.accounts[place].leaving, district.river.junctions[place].loss_percent)
    room = min(room, leaving)
    passed *= fraction(100 - loss)
    rounding *= fraction(100 - loss)
    if loss > 0 { rounding += 0.5 + rounded_up_by(leaving, loss) }
    place = district.river.next[place] else panic("a ditch returns its water downstream")
  }

  rounding += 0.5 - rounded_up_by(flow.permits[rank], back.percent) + margin
  cost = passed * (1.0 - margin) - fraction(back.percent)
  if cost > 0.0 { Detour { place, room, cost, rounding } } else { none }
}

// A plain bisection won't do. Losses and returns are rounded separately, so 50 units can cost a
// senior a unit where 99 cost nothing. A range is ruled out only if it harms a senior even at its
// best, which is to divert as little as `low`, and yet return as much as `high` would.
fn Ripples.search(edit self, low: Int, high: Int) -> Int? {
  claim if result is some(permit) { low <= permit <= high }

  if low > high or @is_beyond_rounding(low, high) { return none }
  demand = @district.demands[@rank]
  if not @is_harmless(low, demand.returned(high) - demand.returned(low)) { return none }
  if @is_harmless(high) { return high }

  middle = low + (high - low) / 2
  @search(middle + 1, high - 1) else @search(low, middle)
}

// Whether each of these permits is known to cost more than the luckiest rounding could make up.
fn Ripples.is_beyond_rounding(self, low: Int, high: Int) -> Bool {
  detour = @detour else return false
  had = @flow.permits[@rank]
  best = (detour.rounding - F64(low - had) * detour.cost).floor()
  had <= low and high - had <= detour.room and best <= F64(@gauges[detour.place].harmful)
}

// Whether the right could divert this much and do no harm, if it also returned `extra`.
fn Ripples.is_harmless(edit self, permit: Int, extra: Int = 0) -> Bool {
  demand = @district.demands[@rank]
  if not demand.diverts() { return permit <= @flow.supply[@rank] }

  @farthest = demand.place
  if demand.returns is some(back) { @add_return(back.place, extra) }
  var merged: (Size, Int)? = none
  is_harmless = @follow(permit, edit merged)
  if merged is some((place, change)) {
    if is_harmless { @gauges[place].harmless = change } else { @gauges[place].harmful = change }
  }

  for edit gauge in @gauges[demand.place..@farthest + 1] { gauge.returned = 0 }
  is_harmless
}

// Once every return is in, one change at one place decides the rest, and more water never hurts.
// The first such that isn't known yet is put in `merged`.
fn Ripples.follow(edit self, permit: Int, edit merged: (Size, Int)?) -> Bool {
  var place = @district.demands[@rank].place
  var leaving = @draw(place, 0, permit) else return false
  while leaving >= @gauges[place].reserved {
    below = @district.river.next[place] else return true
    was = @flow.accounts[place]
    passed = leaving - share(leaving, @district.river.junctions[place].loss_percent)
    change = passed - (was.leaving - was.lost) + @gauges[below].returned
    place = below
    if place >= @farthest {
      if change >= @gauges[place].harmless { return true }
      if change <= @gauges[place].harmful { return false }
      if merged is none { merged = (place, change) }
    }

    leaving = @flow.accounts[place].leaving + change
    if leaving < 0 { leaving = @draw(place, change, permit) else return false }
  }

  false
}

// What's left once the headgates at a place have drawn. It's none if that does harm.
fn Ripples.draw(edit self, place: Size, change: Int, permit: Int) -> Int? {
  var left = @flow.accounts[place].diverted + @flow.accounts[place].leaving + change
  for other in @district.headgates[place] {
    had = @flow.permits[other]
    wanted = if other == @rank { permit } else { had }
    if wanted > left and not @can_do_with(other, left) { return none }
    taken = min(wanted, left)
    left -= taken
    if taken != had and @district.demands[other].returns is some(back) {
      @add_return(back.place, share(taken, back.percent) - share(had, back.percent))
    }
  }

  left
}

fn Ripples.can_do_with(self, other: Size, less: Int) -> Bool {
  other > @last and not (@lifelines.has(other) and less < @district.demands[other].minimum_draw())
}

fn Ripples.add_return(edit self, place: Size, change: Int) {
  @gauges[place].returned += change
  @farthest = max(@farthest, place)
}
