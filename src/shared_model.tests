// Holds `allocate` to the rules of sharing in README.md, by the slow river in model.tests.
import time
import ./allocation { Cut, Permit, Senior, allocate }
import ./basin { Basin, Right }
import ./batches { each_shared_day }
import ./helpers { on_shared_dates, outlet, random_basin, reach, right }
import ./model { Amounts, ModelDay, run }

// Where a right's unit stands in line, once it has had this many. Floats are exact enough to
// compare the shares of small amounts.
fn place_in_line(basin: Basin, name: Str, had: Int) -> (time.Date, F64, Int) {
  index = basin.rights.find_where(right => right.name == name) else panic("no such right")
  right = basin.rights[index]
  (right.date, F64(had) / F64(right.amount), index)
}

fn is_met(gates: Amounts, got: Amounts) -> Bool { gates.all((holder, gate) => got[holder] >= gate) }

// Hands out every unit in its turn. With no return flows, a right that's passed over stays so.
fn one_at_a_time(basin: Basin) -> Amounts {
  var gates = run(basin, Map.of(basin.rights, right => (Senior.right(right.name), 0)))
  var waiting = basin.rights.filter(right => right.amount > 0).map(right => right.name)
  while waiting.find_min_by(name => place_in_line(basin, name, gates[:right(name)])) is some(next) {
    holder = Senior.right(waiting[next])
    gates[holder] += 1
    is_within =
      basin.rights.any(right => right.name == waiting[next] and gates[holder] <= right.amount)
    if not is_within or not is_met(gates, run(basin, gates)) {
      gates[holder] -= 1
      _ = waiting.remove(next)
    }
  }

  gates
}

test "with no return flows, the permits are those of handing out one unit at a time" (seed: u32) {
  basin = on_shared_dates(random_basin(seed, each(40, 1_000)), seed)
  plain = Basin { ..basin, rights: basin.rights.map(right => Right { ..right, returns: none }) }
  expect ModelDay(plain).got == one_at_a_time(plain)
}

test "sharing changes nothing where the dates differ, and a right of 0 takes no part" (seed: u32) {
  basin = random_basin(seed, each(40, 1_000_000))
  var rights = basin.rights.sorted_by(right => right.date)
  rights.dedup_by(right => right.date)
  rights.append(rights.map(right => Right { ..right, name: "idle {right.name}", amount: 0 }))
  expect allocate(Basin { ..basin, rights, same_date: :shared })
    == allocate(Basin { ..basin, rights })
}

// A right that's cut, asking for one more unit. The `basin` lists it last, so that its peers are
// served first.
data Asking { day: read ModelDay, permit: read Permit, basin: Basin }

fn Asking.new(day: ModelDay, permit: Permit) -> Asking {
  rights = day.basin.rights.sorted_by(right => right.name == permit.right)
  Asking { day, permit, basin: Basin { ..day.basin, rights } }
}

fn each_cut(batch: u32, check: fn(Asking)) {
  each_shared_day(
    batch,
    day => for permit in day.allocation.permits {
      if permit.cut is not none and permit.too_little is none { check(Asking(day, permit)) }
    },
  )
}

data Outcome { arrives: Bool, oldest_short: Senior? }

// What comes of the unit, if these headgates are set otherwise.
fn Asking.what_if(self, changes: [(Text, Int)]) -> Outcome {
  holder = Senior.right(@permit.right)
  var gates = copy @day.got
  gates[holder] += 1
  for (name, amount) in changes { gates[:right(name)] = amount }
  got = run(@basin, gates)
  served_first = got.keys()[..got.keys().find(holder) else panic("the right is in the basin")]
  Outcome {
    arrives: got[holder] == gates[holder],
    oldest_short: served_first.first_where(other => got[other] < gates[other]),
  }
}

fn Asking.is_freed_by(self, changes: [(Text, Int)]) -> Bool {
  @what_if(changes) == Outcome { arrives: true, oldest_short: none }
}

// A right gives way if the unit is only freed by leaving a ditch a trickle, and not once it's shut.
fn Asking.gains_by(self, changes: [(Text, Int)]) -> Bool {
  if not @is_freed_by(changes) { return false }
  var gates = copy @day.got
  gates[:right(@permit.right)] += 1
  for (name, amount) in changes { gates[:right(name)] = amount }
  got = run(@basin, gates)
  ditches = @basin.rights.filter(right => 0 < got[:right(right.name)] < right.minimum_draw)
  shut = ditches.filter(ditch => ditch.name != @permit.right).map(ditch => ("{ditch.name}", 0))
  @is_freed_by(changes + shut) and shut.all(one => @is_freed_by(changes + [one]))
}

fn Asking.is_older(self, holder: Senior) -> Bool {
  :right(name) = holder else return true
  @day.allocation.permits.any(other => other.right == name and other.date < @permit.date)
}

fn Asking.others(self) -> List<Permit> {
  @day.allocation.permits.filter(other => other.right != @permit.right and other.permitted > 0)
}

// How many of another right's units stand in line before the one that's asked for.
fn Asking.owed_first(self, other: Permit) -> Int {
  asked = place_in_line(@day.basin, @permit.right, @permit.permitted)
  var units = other.permitted
  while units > 0 and place_in_line(@day.basin, other.right, units - 1) > asked { units -= 1 }
  units
}

test "no right goes short for units that are owed after its own" (batch: u32) {
  each_cut(batch, asking => {
    shut = asking.others().map(other => (other.right, asking.owed_first(other)))
    expect not asking.gains_by(shut)
    for index, other in asking.others() {
      expect not asking.gains_by([shut[index]])
      if other.date == asking.permit.date and shut[index].1 < other.permitted {
        expect not asking.gains_by([(other.right, other.permitted - 1)])
      }
    }
  })
}

test "no right that shares could draw any larger amount at no senior's or peer's cost" (
  batch: u32,
) {
  each_cut(
    batch,
    asking => for amount in asking.permit.permitted + 1..=asking.permit.wanted {
      expect not asking.gains_by([(asking.permit.right, amount)])
    },
  )
}

// The reason that names a minimum flow or an older right, if the unit or one shutdown shows one.
fn Asking.older_reason(self) -> Cut? {
  asked = @what_if([])
  if asked.arrives {
    senior = try asked.oldest_short
    return if @is_older(senior) { :left_for(senior) } else { none }
  }

  for _, other in reverse @others() {
    shut = @what_if([(other.right, 0)])
    if not shut.arrives or other.date == @permit.date { continue }
    if other.date < @permit.date { return :taken_by(:right(other.right)) }
    if shut.oldest_short is some(senior) and @is_older(senior) { return :carried_past_for(senior) }
  }

  none
}

// What comes of shutting each of these alone, and then with all that are younger.
fn Asking.shutdowns(self, permits: [Permit]) -> List<(Text, Outcome)> {
  shut = permits.map(other => (other.right, 0))
  shut.map(one => (one.0, @what_if([one])))
    + List.filled_by(shut.size, index => (shut[index].0, @what_if(shut[index..])))
}

fn expect_true_reason(asking: Asking) {
  cut = asking.permit.cut else panic("the right is cut")
  if asking.day.gives_way(asking.permit) { return }
  if asking.older_reason() is some(reason) {
    expect cut == reason
    return
  }

  peers = asking.others().filter(other => other.date == asking.permit.date)
  outsiders = asking.others().filter(other => other.date != asking.permit.date)
  brought = (asking.shutdowns(outsiders) + asking.shutdowns(asking.others())).filter(
    tried => tried.1.arrives
  )
  match cut {
    :shared_with(holder) => {
      :right(name) = holder else panic("a minimum flow shares with nobody")
      expect peers.any(peer => peer.right == name)
      largest = peers
        .filter(peer => asking.is_freed_by([(peer.right, 0)]))
        .min_by(peer => -F64(peer.permitted) / F64(peer.wanted))
      if largest is some(peer) {
        expect name == peer.right
      } else {
        expect asking.what_if([]).oldest_short == holder
          or brought.any(tried => tried.0 == name or tried.1.oldest_short == holder)
      }
    }
    :taken_by(senior) =>
      expect asking.is_older(senior) and brought.any(tried => senior == :right(tried.0))
    :carried_past_for(senior) =>
      expect asking.is_older(senior) and brought.any(tried => tried.1.oldest_short == senior)
    :left_for(_) => panic("the unit shows no older right that would go without")
    :no_water => expect not asking.what_if([]).arrives and brought.is_empty()
  }
}

test "the reason for each shared cut is true, and names an older right if it can" (batch: u32) {
  each_cut(batch, expect_true_reason)
}

// Random basins hardly ever come to this. Neither ditch's 50 units would bring one to "ford".
test "water is carried past for an older right by ditches that only matter together" {
  day = ModelDay(Basin {
    junctions: [reach("top", "ford", 100, loss: 99.25), reach("ford", "mouth"), outlet("mouth")],
    rights: [
      right("town", 1880, "mouth", 100),
      right("Alder", 1890, "ford", 10),
      right("Birch", 1890, "ford", 10),
      right("canal", 1900, "top", 50, (100, "mouth")),
      right("flume", 1910, "top", 50, (100, "mouth")),
    ],
    same_date: :shared,
  })

  asking = Asking(day, day.allocation.permits[each(1, 2)])
  expect asking.permit.cut == :carried_past_for(:right("town"))
  expect asking.older_reason() is none
  expect_true_reason(asking)
}
