import ./allocation { allocate }
import ./basin { Basin, Junction }
import ./batches { each_tangled_basin }
import ./circles { first_free }
import ./helpers { needing, outlet, reach, right, rows }

// Whether starting afresh leaves a right shut for nothing, so that it has to be forced open.
fn is_circle(basin: Basin) -> Bool {
  district = District(basin)
  day = settle_and_rehear(district, List.filled(district.demands.size, none))
  first_free(district, day) is not none
}

test "leaving the shut rights out of the basin changes nobody else's permit" (batch: u32) {
  each_tangled_basin(batch, basin => {
    open = allocate(basin).permits.filter(permit => permit.too_little is none)
    rights = basin.rights.filter(right => open.any(permit => permit.right == right.name))
    expect allocate(Basin { ..basin, rights }).permits == open or is_circle(basin)
  })
}

// Whichever one is shut here, a fresh start leaves another a trickle.
test "in a circle, nobody is shut for nothing" {
  junctions = [
    Junction { ..reach("top", "ford", 100, loss: 50), minimum_flow: 7 },
    Junction { ..reach("ford", "weir", loss: 50), minimum_flow: 18 },
    reach("weir", "gap", loss: 90),
    Junction { ..reach("gap", "mouth", loss: 50), minimum_flow: 8 },
    outlet("mouth", minimum: 15),
  ]
  rights = [
    needing(12, right("farm", 1880, "top", 100)),
    needing(5, right("flume", 1880, "top", 5, (100, "weir"))),
    needing(29, right("canal", 1880, "ford", 56, (80, "weir"))),
  ]
  expect is_circle(Basin { junctions, rights, same_date: :shared })
  expect rows(junctions, rights, :shared).map(row => row.0) == [0, 5, 29]
}

test "a ditch that's forced open and then done without isn't forced open forever" {
  junctions = [
    Junction { ..reach("top", "ford", 30, loss: 75), minimum_flow: 3 },
    Junction { ..reach("ford", "weir", loss: 50), minimum_flow: 2 },
    reach("weir", "gap", loss: 75),
    Junction { ..reach("gap", "mouth", loss: 90), minimum_flow: 9 },
    Junction { ..reach("mouth", "sea", loss: 75), minimum_flow: 2 },
    outlet("sea"),
  ]
  rights = [
    right("farm", 1870, "top", 30),
    needing(4, right("ditch", 1881, "ford", 20, (80, "weir"))),
    needing(1, right("canal", 1882, "weir", 19, (60, "mouth"))),
    right("flume", 1883, "weir", 2, (100, "gap")),
  ]
  expect is_circle(Basin { junctions, rights })
  expect rows(junctions, rights).map(row => row.0) == [15, 0, 0, 2]
}

test "a ditch that's forced open isn't shut again because another lifeline was done without" {
  junctions = [
    Junction { ..reach("top", "ford", 30, loss: 50), minimum_flow: 8 },
    reach("ford", "weir", loss: 90),
    reach("weir", "gap", loss: 50),
    Junction { ..reach("gap", "mouth", loss: 75), minimum_flow: 9 },
    outlet("mouth"),
  ]
  rights = [
    needing(2, right("farm", 1870, "ford", 30)),
    right("flume", 1881, "top", 28, (100, "weir")),
    needing(22, right("canal", 1882, "ford", 29, (60, "gap"))),
    right("lateral", 1883, "ford", 12, (60, "weir")),
    needing(5, right("ditch", 1884, "top", 5, (100, "ford"))),
    needing(2, right("mill", 1885, "gap", 9, (100, "mouth"))),
    needing(24, right("race", 1886, "weir", 27, (100, "mouth"))),
    right("drain", 1887, "ford", 9, (100, "gap")),
  ]
  expect is_circle(Basin { junctions, rights })
  expect rows(junctions, rights).map(row => row.0) == [6, 18, 0, 0, 0, 0, 0, 0]
}
