// A river, and everything that has a call on its natural flow, in order of priority.
import ./basin { Basin, Junction, Problem, Right, SameDate }
import ./river { River, flows_down, is_named, is_river_of }
import ./units { Percent, Units, max_units, share }

pub type Purpose = minimum_flow | diversion(Right)
pub data ReturnFlow { place: Size, percent: Percent }

pub data Demand { purpose: Purpose, place: Size, amount: Units, returns: ReturnFlow? = none }

// The ranks of a date that's shared. Any other demand is its own only peer.
pub data Peers { first: Size, last: Size }

// A demand's rank is its index, so a lower rank is senior, except among peers.
pub type District {
  pub readonly river: River,
  pub readonly demands: List<Demand>,
  pub readonly headgates: List<List<Size>>,  // The ranks that divert at each place, oldest first.
  pub readonly peers: List<Peers>,           // By rank.
} where every demand in demands { demand.is_within(river.junctions.size) }
  claim @headgates.size == @river.junctions.size
  claim every place, ranks in @headgates { lists_headgates(ranks, @demands, place) }
  claim @peers.size == @demands.size
  claim every rank, peers in @peers { peers.first <= rank <= peers.last < @demands.size }
  claim every rank, peers in @peers { peers.first == peers.last or @demands[rank].diverts() }
  claim every demand in @demands { returns_downstream(@river, demand) }
  claim every demand in @demands {
    if demand.purpose is :diversion(right) { is_demand_of(@river, demand, right) }
  }

pub spec fn returns_downstream(river: River, demand: Demand) -> Bool {
  back = demand.returns else return true
  flows_down(river.next, demand.place, back.place)
}

// Whether these are the ranks of all the demands that divert at a place, once each, oldest first.
pub spec fn lists_headgates(ranks: [Size], demands: [Demand], place: Int) -> Bool {
  (every rank in ranks { rank < demands.size and demands[rank].diverts_at(place) })
    and (every rank, demand in demands {
      if demand.diverts_at(place) { ranks.has(rank) }
    })
    and (every later in 0..ranks.size {
      every earlier in 0..later { ranks[earlier] < ranks[later] }
    })
}

// Whether nobody is permitted less than nothing, or more than they have a right to.
pub spec fn is_within_rights(district: District, permits: [Int]) -> Bool {
  permits.size == district.demands.size
    and every rank, permit in permits { 0 <= permit <= district.demands[rank].amount }
}

// Whether a district has these junctions, and its demands are their minimum flows and then
// `rights`.
pub spec fn is_district_of(district: District, junctions: [Junction], rights: [Right]) -> Bool {
  opaque

  (river, demands) = (district.river, district.demands)
  first = demands.size - rights.size
  first >= 0
    and is_river_of(river, junctions)
    and has_distinct_rights(rights)
    and lists_minimum_flows(river, demands[..first], river.junctions.size)
    and every index, right in rights { is_demand_of(river, demands[first + index], right) }
}

// Whether each demand's peers are itself and, if dates are shared, all the rights of its date.
pub spec fn lists_peers(peers: [Peers], demands: [Demand], same_date: SameDate) -> Bool {
  peers.size == demands.size and every rank, range in peers {
    every other, demand in demands {
      (range.first <= other <= range.last)
        == (other == rank or (same_date is :shared and have_one_date(demands[rank], demand)))
    }
  }
}

pub spec fn have_one_date(one: Demand, other: Demand) -> Bool {
  one.purpose is :diversion(right) and other.purpose is :diversion(peer) and right.date == peer.date
}

pub spec fn has_distinct_rights(rights: [Right]) -> Bool {
  every later, right in rights {
    every earlier in 0..later { rights[earlier].name != right.name }
  }
}

// Whether `ranked` has just the listed rights, oldest first, and those of one date as they're
// listed.
pub spec fn is_oldest_first(ranked: [Right], listed: [Right]) -> Bool {
  opaque

  is_permutation(ranked, listed) and every later, junior in ranked {
    every senior in ranked[..later] {
      senior.date < junior.date
        or (senior.date == junior.date and appears_before(listed, senior, junior))
    }
  }
}

// Whether these are the minimum flows at the first `count` places, once each, headwaters first.
pub spec fn lists_minimum_flows(river: River, demands: [Demand], count: Int) -> Bool {
  count <= river.junctions.size
    and (every rank, demand in demands {
      not demand.diverts()
        and demand.place < count
        and demand.amount == river.junctions[demand.place].minimum_flow
        and every earlier in 0..rank { demands[earlier].place < demand.place }
    })
    and every place in 0..count {
      river.junctions[place].minimum_flow == 0 or any demand in demands { demand.place == place }
    }
}

pub spec fn is_demand_of(river: River, demand: Demand, right: Right) -> Bool {
  demand.purpose is :diversion(held)
    and held == right
    and demand.amount == right.amount
    and is_named(river, demand.place, right.at)
    and if right.returns is some(stated) {
      demand.returns is some(back)
        and back.percent == stated.percent
        and is_named(river, back.place, stated.at)
    } else {
      demand.returns is none
    }
}

pub fn District.new(basin: Basin) -> District {
  claim if succeeds {
    is_district_of(result, basin.junctions, oldest_first(basin.rights))
  }

  claim if succeeds { lists_peers(result.peers, result.demands, basin.same_date) }

  natural = basin.junctions.sum(junction => i128(junction.inflow))
  stored = basin.releases.sum(release => i128(release.amount))
  if natural + stored > max_units { fail Problem.too_much_water }

  river = River(basin.junctions)
  rights = oldest_first(basin.rights)
  demands = minimum_flows_of(river) + diversions_of(river, rights)
  headgates = headgates_by_place(demands, river.junctions.size)
  peers = List.filled_by(
    demands.size,
    rank => peers_of(rank, demands.size - rights.size, rights, basin.same_date),
  )

  District { river, demands, headgates, peers }
}

// Whether a demand has a peer to share with. A right of amount 0 takes no part.
pub fn District.shares(self, rank: Size) -> Bool {
  any peer in @peers[rank].first..=@peers[rank].last { peer != rank and @demands[peer].amount > 0 }
}

pub fn oldest_first(rights: [Right]) -> List<Right> {
  claim is_oldest_first(result, rights)

  rights.sorted_by(right => right.date)
}

fn minimum_flows_of(river: River) -> List<Demand> {
  claim lists_minimum_flows(river, result, river.junctions.size)
  claim every demand in result { demand.returns is none }

  var demands = List<Demand>()
  for place, junction in river.junctions {
    if junction.minimum_flow > 0 {
      demands.push(Demand { purpose: :minimum_flow, place, amount: junction.minimum_flow })
    }
  }

  demands
}

fn diversions_of(river: River, rights: [Right]) -> List<Demand> {
  claim if succeeds {
    result.size == rights.size and every index, demand in result {
      is_demand_of(river, demand, rights[index]) and returns_downstream(river, demand)
    }
  }

  claim if succeeds { has_distinct_rights(rights) }

  var demands = List<Demand>(), names = Set<Text>()
  for right in rights {
    if not names.add(right.name) { fail Problem.repeated_right(right.name) }
    demands.push(demand_of(river, right))
  }

  demands
}

fn demand_of(river: River, right: Right) -> Demand {
  claim if succeeds {
    is_demand_of(river, result, right) and returns_downstream(river, result)
  }

  if right.minimum_draw > right.amount { fail Problem.minimum_draw_too_large(right.name) }
  place = river.place_of(right.at)
  var demand = Demand { purpose: :diversion(right), place, amount: right.amount }
  if right.returns is some(returns) {
    to = river.place_of(returns.at)
    if to == place or not river.leads(place, to) { fail Problem.return_not_downstream(right.name) }
    demand.returns = ReturnFlow { place: to, percent: returns.percent }
  }

  demand
}

fn headgates_by_place(demands: [Demand], place_count: Size) -> List<List<Size>> {
  claim result.size == place_count
  claim every place, ranks in result { lists_headgates(ranks, demands, place) }

  var headgates = List.filled(place_count, List<Size>())
  for rank, demand in demands {
    if demand.diverts() { headgates[demand.place].push(rank) }
  }

  headgates
}

// The rights are oldest first, and their ranks follow those of the minimum flows.
fn peers_of(rank: Size, minimum_count: Size, rights: [Right], same_date: SameDate) -> Peers {
  if same_date is :as_listed or rank < minimum_count { return Peers { first: rank, last: rank } }
  date = rights[rank - minimum_count].date
  Peers {
    first: minimum_count + rights.partition_point(right => right.date < date),
    last: minimum_count + rights.partition_point(right => right.date <= date) - 1,
  }
}

pub fn Peers.has(self, rank: Int) -> Bool { @first <= rank <= @last }

pub fn Demand.diverts(self) -> Bool { @purpose is :diversion(_) }
pub fn Demand.diverts_at(self, place: Int) -> Bool { @diverts() and @place == place }

pub fn Demand.minimum_draw(self) -> Int {
  if @purpose is :diversion(right) { right.minimum_draw } else { 0 }
}

// Whether a permit is some water, but too little to use.
pub fn Demand.is_trickle(self, permit: Int) -> Bool { 0 < permit < @minimum_draw() }

// How much comes back to the river, if it diverts this amount.
pub fn Demand.returned(self, diverted: Int) -> Int {
  if @returns is some(returns) { share(diverted, returns.percent) } else { 0 }
}

fn Demand.is_within(self, place_count: Size) -> Bool {
  if @returns is some(returns) {
    @place < returns.place < place_count
  } else {
    @place < place_count
  }
}
