// A river, and everything that has a call on its natural flow, in order of priority.
import ./basin { Basin, Problem, Right }
import ./river { River, flows_down }
import ./units { Percent, Units, max_units, share }

pub type Purpose = minimum_flow | diversion(Right)
pub data ReturnFlow { place: Size, percent: Percent }

pub data Demand { purpose: Purpose, place: Size, amount: Units, returns: ReturnFlow? = none }

// A demand's rank is its index, so a lower rank is senior.
pub type District {
  pub readonly river: River,
  pub readonly demands: List<Demand>,
  pub readonly headgates: List<List<Size>>,  // The ranks that divert at each place, oldest first.
} where every demand in demands { demand.is_within(river.junctions.size) }
  claim @headgates.size == @river.junctions.size
  claim every place, ranks in @headgates { lists_headgates(ranks, @demands, place) }
  claim every demand in @demands { returns_downstream(@river, demand) }

pub spec fn returns_downstream(river: River, demand: Demand) -> Bool {
  back = demand.returns else return true
  flows_down(river.next, demand.place, back.place)
}

// Whether these are the ranks of all the demands that divert at a place, once each, oldest first.
pub spec fn lists_headgates(ranks: [Size], demands: [Demand], place: Int) -> Bool {
  (every rank in ranks { rank < demands.size and demands[rank].diverts_at(place) })
    and (every rank, demand in demands {
      if demand.diverts_at(place) { ranks.has(rank) }
    })
    and (every later in 0..ranks.size {
      every earlier in 0..later { ranks[earlier] < ranks[later] }
    })
}

// Whether nobody is permitted less than nothing, or more than they have a right to.
pub spec fn is_within_rights(district: District, permits: [Int]) -> Bool {
  permits.size == district.demands.size
    and every rank, permit in permits { 0 <= permit <= district.demands[rank].amount }
}

pub fn District.new(basin: Basin) -> District {
  natural = basin.junctions.sum(junction => i128(junction.inflow))
  stored = basin.releases.sum(release => i128(release.amount))
  if natural + stored > max_units { fail Problem.too_much_water }

  river = River(basin.junctions)
  var demands = List<Demand>(), names = Set<Text>()
  for place, junction in river.junctions {
    if junction.minimum_flow > 0 {
      demands.push(Demand { purpose: :minimum_flow, place, amount: junction.minimum_flow })
    }
  }

  // The sort is stable, so rights of one date stay in the order that they were listed in.
  for right in basin.rights.sorted_by(right => right.date) {
    if not names.add(right.name) { fail Problem.repeated_right(right.name) }
    demands.push(demand_of(river, right))
  }

  headgates = headgates_by_place(demands, river.junctions.size)
  District { river, demands, headgates }
}

fn demand_of(river: River, right: Right) -> Demand {
  claim if succeeds { returns_downstream(river, result) }

  place = river.place_of(right.at)
  var demand = Demand { purpose: :diversion(right), place, amount: right.amount }
  if right.returns is some(returns) {
    to = river.place_of(returns.at)
    if to == place or not river.leads(place, to) { fail Problem.return_not_downstream(right.name) }
    demand.returns = ReturnFlow { place: to, percent: returns.percent }
  }

  demand
}

fn headgates_by_place(demands: [Demand], place_count: Size) -> List<List<Size>> {
  claim result.size == place_count
  claim every place, ranks in result { lists_headgates(ranks, demands, place) }

  var headgates = List.filled(place_count, List<Size>())
  for rank, demand in demands {
    if demand.diverts() { headgates[demand.place].push(rank) }
  }

  headgates
}

pub fn Demand.diverts(self) -> Bool { @purpose is :diversion(_) }
pub fn Demand.diverts_at(self, place: Int) -> Bool { @diverts() and @place == place }

// How much comes back to the river, if it diverts this amount.
pub fn Demand.returned(self, diverted: Int) -> Int {
  if @returns is some(returns) { share(diverted, returns.percent) } else { 0 }
}

fn Demand.is_within(self, place_count: Size) -> Bool {
  if @returns is some(returns) {
    @place < returns.place < place_count
  } else {
    @place < place_count
  }
}
