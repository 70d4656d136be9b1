import ./allocation { allocate }
import ./basin { Basin }
import ./helpers { left_at, left_for, needing, outlet, reach, right, rows, taken_by }

test "a right stops at the last unit that leaves the ditch it lives on its minimum" {
  junctions = [reach("Top", "Low", 600, loss: 90), outlet("Low", minimum: 30)]
  rights = [
    right("Farm", 1880, "Top", 500),
    needing(200, right("Mill", 1890, "Top", 200, (100, "Low"))),
  ]
  expect rows(junctions, rights) == [(400, none, left_at("Low")), (200, none, none)]
}

test "a right isn't shut for a senior that a ditch could keep full" {
  rights = [
    right("Town", 1880, "Low", 500),
    needing(100, right("Hill", 1890, "Top", 1_000, (40, "Low"))),
    needing(250, right("Mill", 1900, "Top", 300, (100, "Low"))),
  ]
  expect rows([reach("Top", "Low", 1_000, loss: 50), outlet("Low")], rights)
    == [(500, none, none), (750, none, left_for("Town")), (250, none, taken_by("Hill"))]
}

test "a minimum flow isn't left short by a shutdown that gains nobody anything" {
  junctions = [
    reach("Top", "Mid", 1_400, loss: 50),
    reach("Mid", "Low", loss: 50),
    outlet("Low", minimum: 500),
  ]
  rights = [
    right("Canal", 1880, "Top", 900, (40, "Low")),
    right("Farm", 1890, "Top", 200),
    needing(400, right("Ditch", 1900, "Top", 500, (40, "Low"))),
  ]
  expect rows(junctions, rights)
    == [(900, none, none), (100, none, left_at("Low")), (400, none, taken_by("Farm"))]
  expect allocate(Basin { junctions, rights }).minimum_flows[0].flowing == 520
}

test "a senior isn't shut if it has enough once it gives way" {
  junctions = [reach("Top", "Low", 100, loss: 90), outlet("Low", minimum: 5)]
  rights = [
    needing(60, right("Farm", 1880, "Top", 100)),
    needing(10, right("Ditch", 1890, "Top", 100, (100, "Low"))),
  ]
  expect rows(junctions, rights) == [(90, none, left_at("Low")), (10, none, taken_by("Farm"))]
}

test "a peer's one unit of rounding doesn't shut the ditch that it lives on" {
  rights = [
    right("Town", 1880, "Low", 8_000),
    needing(971, right("Ditch", 1880, "Top", 971, (40, "Low"))),
  ]
  expect rows([reach("Top", "Low", 4_096, loss: 90), outlet("Low")], rights, :shared)
    == [(700, none, :no_water), (971, none, none)]
}
