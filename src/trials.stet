// Asks what would happen if one permit were changed.
import ./district { District }
import ./flow { Flow, is_true, route }
import ./reasons { draws_above, juniors_shut }
import ./supplies { can_be_met, same_supply, supply_under }

pub fn with_permit(district: District, flow: Flow, rank: Size, permit: Int) -> Flow {
  claim result.permits == flow.permits.with_item_at(rank, permit)
  claim is_true(district, result)

  var permits = copy flow.permits
  permits[rank] = permit
  route(district, permits)
}

pub fn with_one_more(district: District, flow: Flow, rank: Size) -> Flow {
  claim result.permits == flow.permits.with_item_at(rank, flow.permits[rank] + 1)
  claim is_true(district, result) and every water in result.supply { water >= 0 }

  with_permit(district, flow, rank, flow.permits[rank] + 1)
}

pub fn without_juniors(district: District, flow: Flow, rank: Size) -> Flow {
  claim is_true(district, result)
  claim result.permits == juniors_shut(flow.permits, rank)

  var permits = copy flow.permits[..rank + 1]
  permits.grow_to(flow.permits.size, 0)
  route(district, permits)
}

// Lowers each permit to what it receives. That moves no water, so the river isn't routed again.
pub fn as_received(district: District, take flow: Flow) -> Flow {
  proved require is_true(district, flow), every permit in flow.permits { permit >= 0 }
  claim is_true(district, result) and can_be_met(district, result.permits)

  received = List.filled_by(flow.permits.size, rank => flow.received(rank))
  prove every rank in 0..received.size {
    supply_under(district, received, rank) == flow.supply[rank]
  } by {
    same_supply(district, flow.permits, received, rank)
  }

  Flow { ..flow, permits: received }
}

// The oldest demand, of this rank or senior to it, that doesn't get all of its permit.
pub fn first_short(flow: Flow, rank: Size) -> Size? {
  claim if result is some(short) {
    short <= rank and flow.is_short(short) and every older in 0..short { not flow.is_short(older) }
  } else {
    every other in 0..=rank { not flow.is_short(other) }
  }

  for other in 0..=rank {
    if flow.is_short(other) { return other }
  }

  none
}

// Whether each lifeline gets its minimum draw.
pub fn keeps_open(district: District, flow: Flow, lifelines: [Size]) -> Bool {
  lifelines.all(ditch => flow.received(ditch) >= district.demands[ditch].minimum_draw())
}

// Whether a demand, its seniors and its peers get their permits, and each lifeline its minimum.
pub fn is_harmless(district: District, flow: Flow, rank: Size, lifelines: [Size]) -> Bool {
  first_short(flow, district.peers[rank].last) is none and keeps_open(district, flow, lifelines)
}

// The other rights that divert at a demand's junction or upstream of it, youngest first.
pub fn drawing_above(district: District, flow: Flow, rank: Size) -> List<Size> {
  claim every other in result { draws_above(district, flow.permits, other, rank) }
  claim every other in 0..district.demands.size {
    if draws_above(district, flow.permits, other, rank) { result.has(other) }
  }

  claim every later in 0..result.size {
    every earlier in 0..later { result[earlier] > result[later] }
  }

  place = district.demands[rank].place
  var ranks = List<Size>()
  for other, demand in reverse district.demands {
    is_drawing = other != rank and demand.diverts() and flow.permits[other] > 0
    if is_drawing and district.river.leads(demand.place, place) { ranks.push(other) }
  }

  ranks
}

// Given that `low` works, finds an amount that works and is `high`, or just below one that doesn't.
pub fn bisect(low: Int, high: Int, works: pure fn(Int) -> Bool) -> Int {
  require low <= high
  claim low <= result <= high

  var good = low, bad = high + 1
  while bad - good > 1 {
    middle = good + (bad - good) / 2
    if works(middle) { good = middle } else { bad = middle }
  }

  good
}
