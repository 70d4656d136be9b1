// The water that any set of permits would leave at each headgate, worked out from the district
// alone. It's never run: it's what the claims mean by "would have" and "would go short".
import ./district { Demand, District }
import ./river { flows_down, flows_on }
import ./units { rounded_share }

part proofs/supplies

// What's there for a demand to draw on. A minimum flow is measured below its junction's headgates.
pub spec fn supply_under(district: District, permits: [Int], rank: Int) -> Int {
  if not 0 <= rank < district.demands.size { return 0 }
  demand = district.demands[rank]
  water_at(district, permits, demand.place, if demand.diverts() { rank } else { permits.size })
}

pub spec fn goes_short(district: District, permits: [Int], rank: Int) -> Bool {
  0 <= rank < permits.size and supply_under(district, permits, rank) < permits[rank]
}

pub spec fn can_be_met(district: District, permits: [Int]) -> Bool {
  permits.size == district.demands.size
    and every rank in 0..permits.size { not goes_short(district, permits, rank) }
}

// Whether a right could draw its minimum, with every other permit unchanged.
pub spec fn has_room_for_minimum(district: District, permits: [Int], rank: Int) -> Bool {
  0 <= rank < min(permits.size, district.demands.size)
    and can_be_met(district, permits.with_item_at(rank, district.demands[rank].minimum_draw()))
}

// Whether a demand's return flow comes back at a place, or upstream of it.
pub spec fn returns_above(district: District, rank: Int, place: Int) -> Bool {
  0 <= rank < district.demands.size
    and district.demands[rank].returns is some(back)
    and back.percent > 0
    and flows_down(district.river.next, back.place, place)
}

// Whether a demand has a headgate at a place, or upstream of it.
pub spec fn diverts_above(district: District, rank: Int, place: Int) -> Bool {
  0 <= rank < district.demands.size
    and district.demands[rank].diverts()
    and flows_down(district.river.next, district.demands[rank].place, place)
}

// The water at a place, once the headgates there that are senior to `rank` have drawn.
pub spec fn water_at(district: District, permits: [Int], place: Int, rank: Int) -> Int {
  decreases (place, 1, rank)
  claim if permits.all(permit => permit >= 0) { result >= 0 }

  (river, demands) = (district.river, district.demands)
  if not (0 <= place < river.next.size
      and 0 <= rank <= demands.size
      and permits.size == demands.size) {
    return 0
  }

  if rank > 0 {
    water = water_at(district, permits, place, rank - 1)
    return if demands[rank - 1].diverts_at(place) {
      water - min(permits[rank - 1], water)
    } else {
      water
    }
  }

  river.junctions[place].inflow
    + from_reaches(district, permits, place, place)
    + from_returns(district, permits, place, demands.size)
}

// What the reaches below the first `count` places bring to a later one.
pub spec fn from_reaches(district: District, permits: [Int], place: Int, count: Int) -> Int {
  decreases (place, 0, count)
  claim if permits.all(permit => permit >= 0) { result >= 0 }

  if not 0 < count <= place { return 0 }
  above = count - 1
  leaving = water_at(district, permits, above, district.demands.size)
  from_reaches(district, permits, place, above) + reach_delivers(district, above, leaving, place)
}

// What the first `count` demands return at a place.
pub spec fn from_returns(district: District, permits: [Int], place: Int, count: Int) -> Int {
  decreases (place, 0, count)
  claim if permits.all(permit => permit >= 0) { result >= 0 }

  if place < 0 or not 0 < count <= permits.size { return 0 }
  rank = count - 1
  earlier = from_returns(district, permits, place, rank)
  if not is_headgate_before(district, rank, place) { return earlier }
  demand = district.demands[rank]
  earlier + return_flow(
    demand,
    min(permits[rank], water_at(district, permits, demand.place, rank)),
    place,
  )
}

pub spec fn is_headgate_before(district: District, rank: Int, place: Int) -> Bool {
  0 <= rank < district.demands.size
    and district.demands[rank].diverts()
    and district.demands[rank].place < place
}

// How much of what leaves one place its reach brings to another.
pub spec fn reach_delivers(district: District, above: Int, leaving: Int, place: Int) -> Int {
  river = district.river
  if 0 <= above < river.next.size and river.next[above] is some(below) and below == place {
    leaving - rounded_share(leaving, river.junctions[above].loss_percent)
  } else {
    0
  }
}

// How much of what a demand takes comes back at a place.
pub spec fn return_flow(demand: Demand, taken: Int, place: Int) -> Int {
  back = demand.returns else return 0
  if back.place == place { rounded_share(taken, back.percent) } else { 0 }
}
