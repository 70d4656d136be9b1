// Holds `allocate` to the rules of minimum draws in README.md. What a right would get is worked out
// afresh each time, from a basin that has no minimum draws.
import ./allocation { Allocation, Cut, Permit, allocate }
import ./basin { Basin, Right }
import ./batches { each_basin, each_day_shared_or_not, each_tangled_basin }
import ./model { ModelDay, run }

fn minimum_of(basin: Basin, name: Str) -> Int {
  basin.rights.filter(right => right.name == name)[0].minimum_draw
}

fn is_too_little(basin: Basin, permit: Permit) -> Bool {
  0 < permit.permitted < minimum_of(basin, permit.right)
}

// Floats are exact enough to compare the parts of small amounts.
fn part_of_minimum(basin: Basin, permit: Permit) -> F64 {
  F64(permit.permitted) / F64(minimum_of(basin, permit.right))
}

// Everyone's permits, if these rights wanted nothing and nobody had a minimum draw.
fn without(basin: Basin, shut: [Text]) -> List<Permit> {
  rights = basin.rights.map(right => {
    Right { ..right, minimum_draw: 0, amount: if shut.has(right.name) { 0 } else { right.amount } }
  })

  allocate(Basin { ..basin, rights }).permits
}

// If it would have enough, but leave others a trickle, it's what it would have once they were shut.
fn if_opened(basin: Basin, shut: [Text], name: Str) -> Permit {
  var others = shut.filter(other => other != name)
  var permits = without(basin, others)
  index = permits.find_where(permit => permit.right == name) else panic("no such right")
  if is_too_little(basin, permits[index]) { return permits[index] }
  while first_to_shut(basin, permits) is some(permit) and permit.right != name {
    others.push(permit.right)
    permits = without(basin, others)
  }

  permits[index]
}

fn first_to_shut(basin: Basin, permits: [Permit]) -> Permit? {
  short = permits.filter(permit => is_too_little(basin, permit))
  oldest = try short.first()
  if basin.same_date is :as_listed { return oldest }
  peers = short.filter(permit => permit.date == oldest.date)
  peers.reversed().min_by(permit => part_of_minimum(basin, permit))
}

fn shut_one_at_a_time(basin: Basin) -> List<Text> {
  var shut = List<Text>()
  while first_to_shut(basin, without(basin, shut)) is some(permit) { shut.push(permit.right) }
  shut
}

// Return flows are left out, since with them several answers can meet the rules.
test "with no return flows, just the trickles are shut, and each row is what it would have had" (
  batch: u32,
) {
  each_basin(batch, drawn => {
    basin = Basin { ..drawn, rights: drawn.rights.map(right => Right { ..right, returns: none }) }
    permits = allocate(basin).permits
    shut = permits.filter(permit => permit.too_little is not none).map(permit => permit.right)
    for permit in permits {
      alone = if_opened(basin, shut, permit.right)
      expect permit
        == if is_too_little(basin, alone) {
          Permit { ..alone, permitted: 0, too_little: alone.permitted }
        } else {
          alone
        }
    }

    // The order of the shutdowns decides who they are, unless they leave enough for one of them.
    in_order = shut_one_at_a_time(basin)
    if in_order.all(name => is_too_little(basin, if_opened(basin, in_order, name))) {
      expect shut.sorted() == in_order.sorted()
    }
  })
}

test "minimum draws that would be met anyway change nothing" (batch: u32) {
  each_basin(batch, basin => {
    permits = without(basin, [])
    rights = basin.rights.map(right => {
      got = permits.filter(permit => permit.right == right.name)[0].permitted
      Right { ..right, minimum_draw: if got > 0 { got } else { right.amount } }
    })

    expect allocate(Basin { ..basin, rights }).permits == permits
  })
}

// What the minimum flows and the rights of earlier dates get, in order of priority.
fn older_amounts(allocation: Allocation, than: Permit) -> List<Int> {
  older = allocation.permits.filter(permit => permit.date < than.date)
  allocation.minimum_flows.map(minimum => min(minimum.required, minimum.flowing))
    + older.map(permit => permit.permitted)
}

test "if only one right has a minimum draw, its row is the one it had without, or it's a lifeline" (
  batch: u32,
) {
  each_basin(
    batch,
    basin => for index, before in without(basin, []) {
      if not 0 < before.permitted < before.wanted { continue }
      rights = basin.rights.map(right => {
        Right { ..right, minimum_draw: if right.name == before.right { right.amount } else { 0 } }
      })

      today = allocate(Basin { ..basin, rights })
      if today.permits[index].too_little is not none {
        expect today.permits[index]
          == Permit { ..before, permitted: 0, returned: 0, too_little: before.permitted }
        continue
      }

      // Nobody gives way who would have had more with it shut, unless for an older holder's sake.
      shut = allocate(Basin { ..basin, rights: rights.filter(right => right.name != before.right) })
      expect today.permits[index].permitted == before.wanted
      expect older_amounts(today, before) >= older_amounts(shut, before)
    },
  )
}

test "no permit is a trickle, and no cut names a right that's shut" (batch: u32) {
  each_day_shared_or_not(batch, day => {
    shut = day.allocation.permits.filter(permit => permit.too_little is not none)
    for permit in day.allocation.permits {
      expect not is_too_little(day.basin, permit)
      match permit.cut else continue {
        :left_for(holder) | :carried_past_for(holder) | :taken_by(holder) | :shared_with(holder) =>
          expect not shut.any(other => holder == :right(other.right))
        :no_water => {}
      }
    }
  })
}

test "a shut right's row is what it would get if it alone were opened" (batch: u32) {
  each_tangled_basin(batch, basin => {
    permits = allocate(basin).permits
    shut = permits.filter(permit => permit.too_little is not none).map(permit => permit.right)
    has_lifelines = without(basin, shut).map(permit => permit.permitted)
      != permits.map(permit => permit.permitted)
    for index, permit in permits {
      if permit.too_little is none or has_lifelines { continue }
      alone = without(basin, shut.filter(other => other != permit.right))[index]
      if is_too_little(basin, alone) {
        expect permit == Permit { ..alone, permitted: 0, returned: 0, too_little: alone.permitted }
      }
    }
  })
}

test "no right is shut that could draw enough with everyone else getting what they do" (
  batch: u32,
) {
  each_tangled_basin(batch, basin => {
    day = ModelDay(basin)
    for permit in day.allocation.permits {
      if permit.too_little is none { continue }
      for amount in minimum_of(basin, permit.right)..=permit.wanted {
        var gates = copy day.got
        gates[:right(permit.right)] = amount
        expect run(basin, gates).any((holder, got) => got < gates[holder])
      }
    }
  })
}
