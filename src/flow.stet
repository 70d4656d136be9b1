// Where the natural water goes, once each headgate has been given a permit. This decides nothing: a
// headgate takes what it's permitted, or what reaches it if that's less.
import ./basin { Junction }
import ./district { Demand, District }
import ./supplies {
  from_reaches, from_returns, is_headgate_before, reach_delivers, return_flow, supply_under,
  water_at,
}
import ./units { rounded_share, share }

part proofs/flow

// The natural water at one junction.
pub data Account {
  inflow: Int = 0,
  arriving: Int = 0,  // From the reaches above.
  returned: Int = 0,
  diverted: Int = 0,
  leaving: Int = 0,
  lost: Int = 0,  // The part of what leaves that the reach below loses.
}

pub data Flow {
  permits: List<Int>,       // By rank. For a minimum flow, this is how much of it is protected.
  supply: List<Int>,        // By rank, the water that's there for each demand to draw on.
  taken: List<Int>,         // By rank. A minimum flow takes nothing out.
  accounts: List<Account>,  // By place.
}

pub fn Flow.received(self, rank: Size) -> Int { min(@permits[rank], @supply[rank]) }

pub fn Flow.is_short(self, rank: Size) -> Bool {
  claim result == (@received(rank) != @permits[rank])

  @supply[rank] < @permits[rank]
}

// Gives `visit` the place of each minimum flow of this rank or senior to it, and the water that it
// reserves there. Every search begins with this, so it builds no list.
pub fn Flow.each_reserve(self, district: District, rank: Size, visit: fn(Size, Int)) {
  for other, demand in district.demands[..rank + 1] {
    if demand.diverts() { break }
    visit(demand.place, @permits[other])
  }
}

pub fn route(district: District, take permits: List<Int>) -> Flow {
  require permits.size == district.demands.size, every permit in permits { permit >= 0 }
  claim result.permits == old permits
  claim is_routed(district, result.permits, result)
  claim is_true(district, result)

  river = district.river
  var supply = List.filled(permits.size, 0), taken = List.filled(permits.size, 0)
  var accounts = List.filled(river.junctions.size, Account {})
  spec var passed = accounts.map(_ => 0)
  spec var entered = passed[..0]
  for place, junction in river.junctions {
    invariant passed.size == accounts.size
    invariant every account in accounts { account.arriving >= 0 and account.returned >= 0 }
    invariant every water in supply { water >= 0 }
    invariant every at, account in accounts { passed[at] == account.leaving - account.lost }
    invariant every at, account in accounts { has_totals(district, account, passed, taken, at) }
    invariant every at in 0..place { adds_up(accounts[at], river.junctions[at]) }
    invariant every at in place..passed.size { passed[at] == 0 }
    invariant entered.size == place
      and every at in 0..place { entered[at] == entering(accounts[at]) }
    invariant has_supplies(district, entered, supply, taken, place, 0)
    invariant every rank, demand in district.demands {
      taken[rank]
        == if demand.diverts() and demand.place < place {
          min(permits[rank], supply[rank])
        } else {
          0
        }
    }

    inflow = junction.inflow
    var leaving = inflow + accounts[place].arriving + accounts[place].returned
    prove diverted_at(district, taken, place) == 0
    spec entered = entered + [leaving]
    for index, rank in district.headgates[place] {
      invariant every account in accounts { account.arriving >= 0 and account.returned >= 0 }
      invariant leaving >= 0 and every water in supply { water >= 0 }
      invariant every at, account in accounts { passed[at] == account.leaving - account.lost }
      invariant every at, account in accounts { has_totals(district, account, passed, taken, at) }
      invariant every at in 0..place { adds_up(accounts[at], river.junctions[at]) }
      invariant leaving + accounts[place].diverted
        == inflow + accounts[place].arriving + accounts[place].returned
      invariant every other, demand in district.demands {
        taken[other]
          == if (demand.diverts() and demand.place < place)
              or district.headgates[place][..index].has(other) {
                min(permits[other], supply[other])
              } else {
                0
              }
      }

      invariant every at in 0..=place {
        entered[at]
          == accounts[at].diverted + if at == place { leaving } else { accounts[at].leaving }
      }

      invariant has_supplies(district, entered, supply, taken, place, index)

      amount = min(permits[rank], leaving)
      proof one_more_supply(district, entered, supply, taken, place, index, leaving, amount)
      proof one_more_headgate(district, taken, rank, amount)
      supply[rank] = leaving
      taken[rank] = amount
      leaving -= amount
      accounts[place].diverted += amount
      if district.demands[rank].returns is some(returns) {
        accounts[returns.place].returned += share(amount, returns.percent)
      }
    }

    lost = share(leaving, junction.loss_percent)
    accounts[place] = Account { ..accounts[place], inflow, leaving, lost }
    if river.next[place] is some(below) { accounts[below].arriving += leaving - lost }
    proof one_more_reach(district, passed, place, leaving - lost)
    spec passed = passed.with_item_at(place, leaving - lost)
  }

  spec at_headgates = supply
  for rank, demand in district.demands {
    invariant every other, each_demand in district.demands {
      supply[other]
        == if other < rank and not each_demand.diverts() {
          accounts[each_demand.place].leaving
        } else {
          at_headgates[other]
        }
    }

    if not demand.diverts() { supply[rank] = accounts[demand.place].leaving }
  }

  flow = Flow { permits, supply, taken, accounts }
  proof supplies_are_true(district, flow.permits, flow)
  flow
}

// Whether each demand's supply is the water that the flow's permits really leave there.
pub spec fn is_true(district: District, flow: Flow) -> Bool {
  flow.permits.size == district.demands.size
    and flow.supply.size == district.demands.size
    and every rank, water in flow.supply { water == supply_under(district, flow.permits, rank) }
}

// Whether a flow's figures are those of a river with these permits. Each headgate has what enters
// its junction, less what older ones take there, and takes as much of that as it's permitted.
pub spec fn is_routed(district: District, permits: [Int], flow: Flow) -> Bool {
  permits.size == district.demands.size
    and flow.supply.size == permits.size
    and balances(district, flow.accounts, flow.taken)
    and every rank, demand in district.demands {
      flow.supply[rank] >= 0
        and if demand.diverts() {
          flow.supply[rank]
              == entering(flow.accounts[demand.place])
                - diverted_before(district, flow.taken, demand.place, rank)
            and flow.taken[rank] == min(permits[rank], flow.supply[rank])
        } else {
          flow.supply[rank] == flow.accounts[demand.place].leaving and flow.taken[rank] == 0
        }
    }
}

pub spec fn entering(account: Account) -> Int {
  account.inflow + account.arriving + account.returned
}

// What comes into each junction goes out again, and each figure is the total of what the reaches
// above it and the headgates really pass.
pub spec fn balances(district: District, accounts: [Account], taken: [Int]) -> Bool {
  passed = accounts.map(account => account.leaving - account.lost)
  accounts.size == district.river.junctions.size
    and taken.size == district.demands.size
    and every place, account in accounts {
      adds_up(account, district.river.junctions[place])
        and has_totals(district, account, passed, taken, place)
    }
}

spec fn adds_up(account: Account, junction: Junction) -> Bool {
  account.inflow + account.arriving + account.returned == account.diverted + account.leaving
    and account.inflow == junction.inflow
    and account.leaving >= 0
    and account.lost == rounded_share(account.leaving, junction.loss_percent)
}

// `passed` is what each place's reach delivers.
spec fn has_totals(
  district: District,
  account: Account,
  passed: [Int],
  taken: [Int],
  place: Int,
) -> Bool {
  account.arriving == arriving_at(district, passed, place)
    and account.returned == returned_at(district, taken, place)
    and account.diverted == diverted_at(district, taken, place)
}

spec fn arriving_at(district: District, passed: [Int], place: Int) -> Int {
  next = district.river.next
  range_list(0, min(passed.size, next.size))
    .sum(above => arrival(next[above], passed[above], place))
}

spec fn returned_at(district: District, taken: [Int], place: Int) -> Int {
  demands = district.demands
  range_list(0, min(taken.size, demands.size))
    .sum(rank => return_flow(demands[rank], taken[rank], place))
}

spec fn diverted_at(district: District, taken: [Int], place: Int) -> Int {
  diverted_before(district, taken, place, taken.size)
}

// What the demands that are senior to a rank take out at a place.
pub spec fn diverted_before(district: District, taken: [Int], place: Int, rank: Int) -> Int {
  demands = district.demands
  range_list(0, min(rank, min(taken.size, demands.size)))
    .sum(senior => diversion(demands[senior], taken[senior], place))
}

spec fn arrival(next: Size?, amount: Int, place: Int) -> Int {
  if next is some(below) and below == place { amount } else { 0 }
}

spec fn diversion(demand: Demand, taken: Int, place: Int) -> Int {
  if demand.place == place { taken } else { 0 }
}
