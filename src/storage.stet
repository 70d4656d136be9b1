// Carries released storage to its owners. It has accounts of its own, apart from the natural flow,
// so no right can draw on it.
import ./basin { Problem, Release }
import ./river { River, is_named }
import ./units { rounded_share, share }

// The stored water at one junction.
pub data Account {
  released: Int = 0,
  arriving: Int = 0,  // From the reaches above.
  delivered: Int = 0,
  leaving: Int = 0,
  lost: Int = 0,  // The part of what leaves that the reach below loses.
}

// The accounts are by place.
pub type Ledger { pub readonly accounts: List<Account> }
  claim every account in @accounts { surplus(account) == 0 }

// Whether what arrives at each junction is what left those just above it, less what was lost.
pub spec fn is_connected(river: River, accounts: [Account]) -> Bool {
  accounts.size == river.next.size
    and every place, account in accounts { account.arriving == sent_to(river, accounts, place) }
}

spec fn sent_to(river: River, accounts: [Account], place: Int) -> Int {
  range_list(0, min(accounts.size, river.next.size))
    .sum(above => sent(river.next[above], accounts[above], place))
}

spec fn sent(next: Size?, account: Account, place: Int) -> Int {
  if next is some(below) and below == place { account.leaving - account.lost } else { 0 }
}

spec fn surplus(account: Account) -> Int {
  account.released + account.arriving - account.delivered - account.leaving
}

// What's left of an amount after the stated loss in each reach between two places.
pub spec fn after_losses(river: River, from: Int, to: Int, amount: Int) -> Int? {
  decreases river.next.size - from

  if from == to { return amount }
  if not 0 <= from < river.next.size { return none }
  below = try river.next[from]
  after_losses(river, below, to, amount - rounded_share(amount, river.junctions[from].loss_percent))
}

// Whether this is what's left of a release, between the junctions that it names.
pub spec fn arrives_as(river: River, release: Release, delivered: Int) -> Bool {
  opaque

  any from in 0..river.junctions.size {
    is_named(river, from, release.from) and any to in 0..river.junctions.size {
      is_named(river, to, release.to)
        and after_losses(river, from, to, release.amount) is some(left)
        and left == delivered
    }
  }
}

pub fn Ledger.new(river: River) -> Ledger {
  claim is_connected(river, result.accounts)
  claim every account in result.accounts { account == Account {} }

  Ledger { accounts: List.filled(river.junctions.size, Account {}) }
}

// Returns how much reaches the owner. Each release's losses are rounded by themselves, so that one
// owner's delivery doesn't depend on another's.
pub fn Ledger.carry(edit self, river: River, release: Release) -> Int {
  require @accounts.size == river.junctions.size
  claim if succeeds { arrives_as(river, release, result) }
  claim if is_connected(river, old @accounts) { is_connected(river, @accounts) }

  // The books show it released and delivered at the right places.
  claim @accounts.size == old @accounts.size
  claim if succeeds {
    every place, account in @accounts {
      account.released
          == (old @accounts)[place].released
            + (if is_named(river, place, release.from) { release.amount } else { 0 })
        and account.delivered
          == (old @accounts)[place].delivered
            + (if is_named(river, place, release.to) { result } else { 0 })
    }
  }

  from = river.place_of(release.from)
  to = river.place_of(release.to)
  if not river.leads(from, to) { fail Problem.owner_not_downstream(release.owner) }

  var place = from, left: Int = release.amount
  spec was_connected = is_connected(river, @accounts)
  @accounts[from].released += left
  while place != to {
    invariant after_losses(river, place, to, left) == after_losses(river, from, to, release.amount)
    invariant every at, account in @accounts {
      surplus(account) == if at == place { left } else { 0 }
    }

    invariant if was_connected { is_connected(river, @accounts) }

    spec before = @accounts
    below = river.next[place] else panic("the river leads to the owner")
    lost = share(left, river.junctions[place].loss_percent)
    @accounts[place].leaving += left
    @accounts[place].lost += lost
    left -= lost
    @accounts[below].arriving += left
    proof one_reach_differs(river, before, @accounts, place)
    place = below
  }

  spec carried = @accounts
  @accounts[to].delivered += left
  proof one_reach_differs(river, carried, @accounts, to)
  left
}

proof fn one_reach_differs(river: River, before: [Account], after: [Account], above: Int) {
  require before.size == river.next.size, after.size == before.size, 0 <= above < before.size
  require every at, account in after {
    at == above or (account.leaving == before[at].leaving and account.lost == before[at].lost)
  }

  claim every place in 0..before.size {
    sent_to(river, after, place) - sent_to(river, before, place)
      == sent(river.next[above], after[above], place)
        - sent(river.next[above], before[above], place)
  } by {
    sum_differs_at(
      range_list(0, before.size),
      above,
      at => sent(river.next[at], after[at], place),
      at => sent(river.next[at], before[at], place),
    )
  }
}
