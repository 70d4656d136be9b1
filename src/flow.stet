// Where the natural water goes, once each headgate has been given a permit. This decides nothing: a
// headgate takes what it's permitted, or what reaches it if that's less.
import ./district { Demand, District }
import ./units { rounded_share, share }

// The natural water at one junction.
pub data Account {
  inflow: Int = 0,
  arriving: Int = 0,  // From the reaches above.
  returned: Int = 0,
  diverted: Int = 0,
  leaving: Int = 0,
  lost: Int = 0,  // The part of what leaves that the reach below loses.
}

pub data Flow {
  permits: List<Int>,       // By rank. For a minimum flow, this is how much of it is protected.
  supply: List<Int>,        // By rank, the water that's there for each demand to draw on.
  accounts: List<Account>,  // By place.
}

// Imaginary water, for asking what would happen if a junction had more.
pub data ExtraInflow { place: Size = 0, amount: Int = 0 } where amount >= 0

pub fn Flow.received(self, rank: Size) -> Int { min(@permits[rank], @supply[rank]) }
pub fn Flow.is_short(self, rank: Size) -> Bool { @supply[rank] < @permits[rank] }

pub fn route(
  district: District,
  take permits: List<Int>,
  extra: ExtraInflow = ExtraInflow {},
) -> Flow {
  require permits.size == district.demands.size

  river = district.river
  var supply = List.filled(permits.size, 0)
  var accounts = List.filled(river.junctions.size, Account {})
  for place, junction in river.junctions {
    inflow = junction.inflow + if place == extra.place { extra.amount } else { 0 }
    var leaving = inflow + accounts[place].arriving + accounts[place].returned
    for rank in district.headgates[place] {
      supply[rank] = leaving
      taken = min(permits[rank], leaving)
      leaving -= taken
      accounts[place].diverted += taken
      if district.demands[rank].returns is some(returns) {
        accounts[returns.place].returned += share(taken, returns.percent)
      }
    }

    lost = share(leaving, junction.loss_percent)
    accounts[place] = Account { ..accounts[place], inflow, leaving, lost }
    if river.next[place] is some(below) { accounts[below].arriving += leaving - lost }
  }

  for rank, demand in district.demands {
    if not demand.diverts() { supply[rank] = accounts[demand.place].leaving }
  }

  Flow { permits, supply, accounts }
}
