// Carries released storage to its owners. It has accounts of its own, apart from the natural flow,
// so no right can draw on it.
import ./basin { Problem, Release }
import ./river { River }
import ./units { share }

// The stored water at one junction.
pub data Account {
  released: Int = 0,
  arriving: Int = 0,  // From the reaches above.
  delivered: Int = 0,
  leaving: Int = 0,
  lost: Int = 0,  // The part of what leaves that the reach below loses.
}

// The accounts are by place.
pub type Ledger { pub readonly accounts: List<Account> }

pub fn Ledger.new(river: River) -> Ledger {
  Ledger { accounts: List.filled(river.junctions.size, Account {}) }
}

// Returns how much reaches the owner. Each release's losses are rounded by themselves, so that one
// owner's delivery doesn't depend on another's.
pub fn Ledger.carry(edit self, river: River, release: Release) -> Int {
  require @accounts.size == river.junctions.size

  from = river.place_of(release.from)
  to = river.place_of(release.to)
  if not river.leads(from, to) { fail Problem.owner_not_downstream(release.owner) }

  var place = from, left: Int = release.amount
  @accounts[from].released += left
  while place != to {
    below = river.next[place] else panic("the river leads to the owner")
    lost = share(left, river.junctions[place].loss_percent)
    @accounts[place].leaving += left
    @accounts[place].lost += lost
    left -= lost
    @accounts[below].arriving += left
    place = below
  }

  @accounts[to].delivered += left
  left
}
