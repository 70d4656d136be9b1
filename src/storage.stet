// Carries released storage to its owners. It has accounts of its own, apart from the natural flow,
// so no right can draw on it.
import ./basin { Problem, Release }
import ./river { River }
import ./units { rounded_share, share }

// The stored water at one junction.
pub data Account {
  released: Int = 0,
  arriving: Int = 0,  // From the reaches above.
  delivered: Int = 0,
  leaving: Int = 0,
  lost: Int = 0,  // The part of what leaves that the reach below loses.
}

// The accounts are by place.
pub type Ledger { pub readonly accounts: List<Account> }
  claim every account in @accounts { surplus(account) == 0 }

spec fn surplus(account: Account) -> Int {
  account.released + account.arriving - account.delivered - account.leaving
}

// What's left of an amount after the stated loss in each reach between two places.
pub spec fn after_losses(river: River, from: Int, to: Int, amount: Int) -> Int? {
  decreases river.next.size - from

  if from == to { return amount }
  if not 0 <= from < river.next.size { return none }
  below = try river.next[from]
  after_losses(river, below, to, amount - rounded_share(amount, river.junctions[from].loss_percent))
}

pub fn Ledger.new(river: River) -> Ledger {
  Ledger { accounts: List.filled(river.junctions.size, Account {}) }
}

// Returns how much reaches the owner. Each release's losses are rounded by themselves, so that one
// owner's delivery doesn't depend on another's.
pub fn Ledger.carry(edit self, river: River, release: Release) -> Int {
  require @accounts.size == river.junctions.size
  claim if succeeds {
    after_losses(river, river.place_of(release.from), river.place_of(release.to), release.amount)
      == result
  }

  from = river.place_of(release.from)
  to = river.place_of(release.to)
  if not river.leads(from, to) { fail Problem.owner_not_downstream(release.owner) }

  var place = from, left: Int = release.amount
  @accounts[from].released += left
  while place != to {
    invariant after_losses(river, place, to, left) == after_losses(river, from, to, release.amount)
    invariant every at, account in @accounts {
      surplus(account) == if at == place { left } else { 0 }
    }

    below = river.next[place] else panic("the river leads to the owner")
    lost = share(left, river.junctions[place].loss_percent)
    @accounts[place].leaving += left
    @accounts[place].lost += lost
    left -= lost
    @accounts[below].arriving += left
    place = below
  }

  @accounts[to].delivered += left
  left
}
