// Holds `allocate` to the rules in NOTES.md, by a slow river that shares none of its code.
import ./allocation { Allocation, Permit, Senior, allocate }
import ./basin { Basin, Junction, Release }
import ./batches { each_day, each_day_shared_or_not }
import ./helpers { on_shared_dates, random_basin }
import ./units { Percent }

// An amount for each right and minimum flow.
pub type Amounts = Map<Senior, Int>

fn part(amount: Int, percent: Percent) -> Int {
  amount.mul_div(percent.units, 10_000, :half_up) else panic("test amounts are small")
}

// What each holder gets if the headgates are set like this, in order of priority. The junctions of
// a random basin are listed headwaters first.
pub fn run(basin: Basin, gates: Amounts) -> Amounts {
  rights = basin.rights.sorted_by(right => right.date)
  var got = Amounts()
  var water = Map.of(basin.junctions, junction => (junction.name, Int(junction.inflow)))
  for junction in basin.junctions { got[:minimum_flow(junction.name)] = 0 }
  for right in rights { got[:right(right.name)] = 0 }

  for junction in basin.junctions {
    var here = water[junction.name]
    for right in rights.filter(each => each.at == junction.name) {
      taken = min(here, gates[:right(right.name)])
      got[:right(right.name)] = taken
      here -= taken
      if right.returns is some(back) { water[back.at] += part(taken, back.percent) }
    }

    got[:minimum_flow(junction.name)] = min(here, junction.minimum_flow)
    if junction.flows_to is some(below) { water[below] += here - part(here, junction.loss_percent) }
  }

  got
}

// The same, once each ditch that's left a trickle has been shut, but for the one that's `asking`.
fn run_shutting(basin: Basin, take gates: Amounts, asking: Senior) -> Amounts {
  loop {
    got = run(basin, gates)
    trickles = basin.rights.filter(right => {
      asking != :right(right.name) and 0 < got[:right(right.name)] < right.minimum_draw
    })

    if trickles.is_empty() { return got }
    for right in trickles { gates[:right(right.name)] = 0 }
  }
}

// `got` is what the slow river gives each holder under the allocation's permits.
pub data ModelDay { basin: Basin, allocation: Allocation, got: Amounts }

pub fn ModelDay.new(take basin: Basin) -> ModelDay {
  allocation = allocate(Basin { ..basin, junctions: basin.junctions.reversed() })
  gates = Map.of(allocation.permits, permit => (Senior.right(permit.right), permit.permitted))
  got = run(basin, gates)
  ModelDay { basin, allocation, got }
}

// What everyone would get if these headgates were set otherwise.
fn ModelDay.what_if(self, changes: [(Senior, Int)]) -> Amounts {
  var gates = copy @got
  for (holder, amount) in changes { gates[holder] = amount }
  run(@basin, gates)
}

fn ModelDay.rank(self, holder: Senior) -> Int {
  @got.keys().find(holder) else panic("no such holder")
}

fn ModelDay.wanted(self, holder: Senior) -> Int {
  match holder {
    :right(name) => @basin.rights.filter(each => each.name == name)[0].amount
    :minimum_flow(name) => @basin.junctions.filter(each => each.name == name)[0].minimum_flow
  }
}

// A shut right has no call on the water, and its reason is about a day on which it's open.
fn ModelDay.is_shut(self, holder: Senior) -> Bool {
  @allocation.permits.any(
    permit => holder == :right(permit.right) and permit.too_little is not none
  )
}

fn ModelDay.harms_a_senior(self, holder: Senior, other: Amounts) -> Bool {
  @got.keys()[..@rank(holder)].any(senior => other[senior] < @got[senior])
}

// Whether the holder would get more at no senior's expense, and still would once the ditches that
// it left a trickle were shut.
fn ModelDay.is_better(self, holder: Senior, changes: [(Senior, Int)]) -> Bool {
  other = @what_if(changes)
  if other[holder] <= @got[holder] or @harms_a_senior(holder, other) { return false }
  after = run_shutting(@basin, other, holder)
  after[holder] > @got[holder] and not @harms_a_senior(holder, after)
}

// Whether one more unit for the right would shut a ditch that's at its minimum, or within rounding
// of it, and the holder that its row names would then go short.
pub fn ModelDay.gives_way(self, permit: Permit) -> Bool {
  named = match permit.cut else return false {
    :left_for(holder) | :shared_with(holder) => holder
    else => return false
  }

  ditches = @basin.rights.filter(ditch => {
    ditch.name != permit.right
      and ditch.date >= permit.date
      and ditch.returns is not none
      and 0 < ditch.minimum_draw <= @got[:right(ditch.name)] < ditch.minimum_draw + 10
  })

  (ditches.map(ditch => List.filled(1, ditch)) + [ditches]).any(shut => {
    var gates = copy @got
    gates[:right(permit.right)] += 1
    for ditch in shut { gates[:right(ditch.name)] = 0 }
    not shut.is_empty() and run_shutting(@basin, gates, :right(permit.right))[named] < @got[named]
  })
}

// The junctions that water passes from this one on, starting with itself.
fn ModelDay.course(self, from: Str) -> List<Text> {
  var names: List<Text> = [from]
  for junction in @basin.junctions {
    if names.has(junction.name) and junction.flows_to is some(below) { names.push(below) }
  }

  names
}

fn ModelDay.junction_of(self, holder: Senior) -> Text {
  match holder {
    :right(name) => @basin.rights.filter(each => each.name == name)[0].at
    :minimum_flow(name) => name
  }
}

// Whether a junior's ditch takes water around the holder's headgate, and returns it above a senior.
fn ModelDay.is_bypassed(self, holder: Senior, senior: Senior) -> Bool {
  @basin.rights.any(ditch => {
    back = ditch.returns else return false
    junior = Senior.right(ditch.name)
    @rank(junior) > @rank(holder)
      and part(@got[junior], back.percent) > 0
      and @course(ditch.at).has(@junction_of(holder))
      and not @course(back.at).has(@junction_of(holder))
      and @course(back.at).has(@junction_of(senior))
  })
}

test "every right gets what it's permitted, and has a reason if that's less than it wants" (
  batch: u32,
) {
  each_day_shared_or_not(batch, day => {
    rights = day.basin.rights.sorted_by(right => right.date)
    expect day.allocation.permits.map(permit => permit.right) == rights.map(right => right.name)
    for index, permit in day.allocation.permits {
      expect 0 <= permit.permitted <= rights[index].amount
      expect day.got[:right(permit.right)] == permit.permitted
      expect (permit.cut is none) == (permit.permitted == rights[index].amount)
    }
  })
}

test "no right could draw any larger amount without costing a senior" (batch: u32) {
  each_day(
    batch,
    day => for permit in day.allocation.permits {
      holder = Senior.right(permit.right)
      if day.is_shut(holder) { continue }
      for amount in permit.permitted + 1..=permit.wanted {
        expect not day.is_better(holder, [(holder, amount)])
      }
    },
  )
}

test "the reason for each cut is true" (batch: u32) {
  each_day(
    batch,
    day => for permit in day.allocation.permits {
      holder = Senior.right(permit.right)
      if day.is_shut(holder) or day.gives_way(permit) { continue }
      more = (holder, permit.permitted + 1)
      asked = day.what_if([more])
      others = day.got.keys().filter(other => other != holder)
      shut = others.map(other => (other, 0))

      // What happens when each other holder is shut, alone and then with all who are younger.
      alone = shut.map(one => day.what_if([more, one]))
      together = List.filled_by(shut.size, index => day.what_if(shut[index..] + [more]))
      match permit.cut else continue {
        :left_for(senior) => {
          expect day.rank(senior) < day.rank(holder)
          expect asked[holder] == more.1 and asked[senior] < day.got[senior]
        }
        :carried_past_for(senior) => {
          expect day.rank(senior) < day.rank(holder) and asked[holder] < more.1
          expect day.is_bypassed(holder, senior)
          expect (alone + together).any(
            got => got[holder] == more.1 and got[senior] < day.got[senior]
          )
        }
        :taken_by(senior) => {
          rank = day.rank(senior)
          expect rank < day.rank(holder) and asked[holder] < more.1
          without = day.what_if(shut[rank + 1..] + [more])
          expect alone[rank][holder] == more.1 or together[rank][holder] > without[holder]
        }
        :shared_with(_) => panic("shared days are in shared_model.tests")
        :no_water => expect (alone + together + [asked]).all(got => got[holder] < more.1)
      }
    },
  )
}

test "water balances at every junction" (batch: u32) {
  each_day_shared_or_not(batch, day => {
    accounts = Map.of(day.allocation.balances, balance => (balance.junction, balance.natural))
    for junction in day.basin.junctions {
      account = accounts[junction.name]
      above = day.basin.junctions.filter(other => other.flows_to == junction.name)
      expect account.inflow == junction.inflow
      expect account.arriving
        == above.sum(other => accounts[other.name].leaving - accounts[other.name].lost)
      expect account.returned == day.basin.rights.sum(right => {
        back = right.returns else return 0
        if back.at == junction.name { part(day.got[:right(right.name)], back.percent) } else { 0 }
      })

      expect account.diverted
        == day.allocation.permits
          .filter(permit => permit.at == junction.name)
          .sum(permit => permit.permitted)
      expect account.inflow + account.arriving + account.returned
        == account.diverted + account.leaving
      expect account.leaving >= 0 and account.lost == part(account.leaving, junction.loss_percent)
    }
  })
}

test "releases arrive less their losses, and change no permit" (seed: u64, amounts: List<u16>) {
  basin = each(random_basin(seed, 40), on_shared_dates(random_basin(seed, 40), seed))
  var releases = List<Release>(), expected = List<Int>()
  var lost = Map.of(basin.junctions, junction => (junction.name, 0))
  for index, amount in amounts {
    from = basin.junctions[index % basin.junctions.size].name
    var to = from, left = Int(amount)
    for junction in basin.junctions.first_items(index) {
      if junction.name == to and junction.flows_to is some(below) {
        lost[to] += part(left, junction.loss_percent)
        left -= part(left, junction.loss_percent)
        to = below
      }
    }

    releases.push(Release { owner: "r0", from, to, amount })
    expected.push(left)
  }

  allocation = allocate(Basin { ..basin, releases })
  expect allocation.deliveries.map(delivery => delivery.delivered) == expected
  expect allocation.permits == allocate(basin).permits
  for balance in allocation.balances { expect balance.stored.lost == lost[balance.junction] }
  for stored in allocation.balances.map(balance => balance.stored) {
    expect stored.released + stored.arriving == stored.delivered + stored.leaving
  }
}

test "nobody could get more by shutting down one junior, or all of them" (batch: u32) {
  each_day(
    batch,
    day => for rank, holder in day.got.keys() {
      if day.got[holder] == day.wanted(holder) or day.is_shut(holder) { continue }
      more = (holder, day.got[holder] + 1)
      shut = day.got.keys()[rank + 1..].map(junior => (junior, 0))
      expect not shut.any(one => day.is_better(holder, [more, one]))
      expect not day.is_better(holder, shut + [more])
    },
  )
}
