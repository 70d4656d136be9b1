// Which changes of permits can't matter to the water at a place.
part of supplies

// Whether each headgate at or above a place would take the same under `after`, out of the water
// that it has under `before`.
pub spec fn takes_the_same(district: District, before: [Int], after: [Int], place: Int) -> Bool {
  before.size == district.demands.size
    and after.size == before.size
    and every rank in 0..before.size {
      if diverts_above(district, rank, place) {
        min(after[rank], supply_under(district, before, rank))
          == min(before[rank], supply_under(district, before, rank))
      }
    }
}

// By induction down the river as far as `end`, and then along each junction's headgates.
pub proof fn same_water(
  district: District,
  before: [Int],
  after: [Int],
  end: Int,
  place: Int,
  rank: Int,
) {
  require takes_the_same(district, before, after, end), flows_down(district.river.next, place, end)
  decreases (place, 1, rank)

  claim water_at(district, after, place, rank) == water_at(district, before, place, rank)

  if rank > 0 {
    same_water(district, before, after, end, place, rank - 1)
  } else if rank == 0 {
    same_reaches(district, before, after, end, place, place)
    same_returns(district, before, after, end, place, before.size)
  }
}

proof fn same_reaches(
  district: District,
  before: [Int],
  after: [Int],
  end: Int,
  place: Int,
  count: Int,
) {
  require takes_the_same(district, before, after, end), flows_down(district.river.next, place, end)
  decreases (place, 0, count)

  claim from_reaches(district, after, place, count) == from_reaches(district, before, place, count)

  if 0 < count <= place {
    above = count - 1
    same_reaches(district, before, after, end, place, above)
    if district.river.next[above] is some(below) and below == place {
      same_water(district, before, after, end, above, before.size)
    }
  }
}

proof fn same_returns(
  district: District,
  before: [Int],
  after: [Int],
  end: Int,
  place: Int,
  count: Int,
) {
  require takes_the_same(district, before, after, end), flows_down(district.river.next, place, end)
  decreases (place, 0, count)

  claim from_returns(district, after, place, count) == from_returns(district, before, place, count)

  if 0 < count <= before.size {
    rank = count - 1
    demand = district.demands[rank]
    same_returns(district, before, after, end, place, rank)
    if demand.diverts() and demand.returns is some(back) and back.place == place {
      flows_on(district.river.next, demand.place, place, end)
      same_water(district, before, after, end, demand.place, rank)
    }
  }
}

pub proof fn same_supply(district: District, before: [Int], after: [Int], rank: Int) {
  require 0 <= rank < district.demands.size
  require takes_the_same(district, before, after, district.demands[rank].place)

  claim supply_under(district, after, rank) == supply_under(district, before, rank)

  demand = district.demands[rank]
  same_water(
    district,
    before,
    after,
    demand.place,
    demand.place,
    if demand.diverts() { rank } else { before.size },
  )
}

// Whether `after` only lowers permits, and none whose return flow comes to this place.
pub spec fn keeps_returns(district: District, before: [Int], after: [Int], place: Int) -> Bool {
  before.size == district.demands.size
    and after.size == before.size
    and every rank, permit in after {
      permit == before[rank] or (permit < before[rank] and not returns_above(district, rank, place))
    }
}

// The same induction, for an inequality.
pub proof fn no_less_water(
  district: District,
  before: [Int],
  after: [Int],
  end: Int,
  place: Int,
  rank: Int,
) {
  require keeps_returns(district, before, after, end), flows_down(district.river.next, place, end)
  decreases (place, 1, rank)

  claim water_at(district, after, place, rank) >= water_at(district, before, place, rank)

  if rank > 0 {
    no_less_water(district, before, after, end, place, rank - 1)
  } else if rank == 0 {
    no_less_from_reaches(district, before, after, end, place, place)
    no_less_from_returns(district, before, after, end, place, before.size)
  }
}

proof fn no_less_from_reaches(
  district: District,
  before: [Int],
  after: [Int],
  end: Int,
  place: Int,
  count: Int,
) {
  require keeps_returns(district, before, after, end), flows_down(district.river.next, place, end)
  decreases (place, 0, count)

  claim from_reaches(district, after, place, count) >= from_reaches(district, before, place, count)

  if 0 < count <= place {
    above = count - 1
    no_less_from_reaches(district, before, after, end, place, above)
    if district.river.next[above] is some(below) and below == place {
      no_less_water(district, before, after, end, above, before.size)
    }
  }
}

proof fn no_less_from_returns(
  district: District,
  before: [Int],
  after: [Int],
  end: Int,
  place: Int,
  count: Int,
) {
  require keeps_returns(district, before, after, end), flows_down(district.river.next, place, end)
  decreases (place, 0, count)

  claim from_returns(district, after, place, count) >= from_returns(district, before, place, count)

  if 0 < count <= before.size {
    rank = count - 1
    demand = district.demands[rank]
    no_less_from_returns(district, before, after, end, place, rank)
    if demand.diverts()
        and demand.returns is some(back)
        and back.place == place
        and back.percent > 0 {
      flows_on(district.river.next, demand.place, place, end)
      no_less_water(district, before, after, end, demand.place, rank)
    }
  }
}

pub proof fn no_less_supply(district: District, before: [Int], after: [Int], rank: Int) {
  require 0 <= rank < district.demands.size

  spec demand = district.demands[rank]
  claim if keeps_returns(district, before, after, demand.place) {
    supply_under(district, after, rank) >= supply_under(district, before, rank)
  }

  if keeps_returns(district, before, after, demand.place) {
    no_less_water(
      district,
      before,
      after,
      demand.place,
      demand.place,
      if demand.diverts() { rank } else { before.size },
    )
  }
}
