import ./allocation { allocate }
import ./basin { Basin, Junction, Right }
import ./helpers { left_at, left_for, needing, outlet, reach, right, rows, taken_by }

test "a right stops at the last unit that leaves the ditch it lives on its minimum" {
  junctions = [reach("Top", "Low", 600, loss: 90), outlet("Low", minimum: 30)]
  rights = [
    right("Farm", 1880, "Top", 500),
    needing(200, right("Mill", 1890, "Top", 200, (100, "Low"))),
  ]
  expect rows(junctions, rights) == [(400, none, left_at("Low")), (200, none, none)]
}

test "a right isn't shut for a senior that a ditch could keep full" {
  rights = [
    right("Town", 1880, "Low", 500),
    needing(100, right("Hill", 1890, "Top", 1_000, (40, "Low"))),
    needing(250, right("Mill", 1900, "Top", 300, (100, "Low"))),
  ]
  expect rows([reach("Top", "Low", 1_000, loss: 50), outlet("Low")], rights)
    == [(500, none, none), (750, none, left_for("Town")), (250, none, taken_by("Hill"))]
}

test "a minimum flow isn't left short by a shutdown that gains nobody anything" {
  junctions = [
    reach("Top", "Mid", 1_400, loss: 50),
    reach("Mid", "Low", loss: 50),
    outlet("Low", minimum: 500),
  ]
  rights = [
    right("Canal", 1880, "Top", 900, (40, "Low")),
    right("Farm", 1890, "Top", 200),
    needing(400, right("Ditch", 1900, "Top", 500, (40, "Low"))),
  ]
  expect rows(junctions, rights)
    == [(900, none, none), (100, none, left_at("Low")), (400, none, taken_by("Farm"))]
  expect allocate(Basin { junctions, rights }).minimum_flows[0].flowing == 520
}

test "a senior isn't shut if it has enough once it gives way" {
  junctions = [reach("Top", "Low", 100, loss: 90), outlet("Low", minimum: 5)]
  rights = [
    needing(60, right("Farm", 1880, "Top", 100)),
    needing(10, right("Ditch", 1890, "Top", 100, (100, "Low"))),
  ]
  expect rows(junctions, rights) == [(90, none, left_at("Low")), (10, none, taken_by("Farm"))]
}

test "a peer's one unit of rounding doesn't shut the ditch that it lives on" {
  rights = [
    right("Town", 1880, "Low", 8_000),
    needing(971, right("Ditch", 1880, "Top", 971, (40, "Low"))),
  ]
  expect rows([reach("Top", "Low", 4_096, loss: 90), outlet("Low")], rights, :shared)
    == [(700, none, :no_water), (971, none, none)]
}

fn farm_and_mill(year: Int = 1890) -> List<Right> {
  [right("Farm", 1880, "Top", 500), needing(200, right("Mill", year, "Top", 200, (100, "Low")))]
}

test "a peer that gives way names whoever would go short with the ditch shut" {
  junctions = [reach("Top", "Low", 600, loss: 90), outlet("Low", minimum: 30)]
  expect rows(junctions, farm_and_mill(1880), :shared)
    == [(400, none, left_at("Low")), (200, none, none)]
}

test "the row names who needs the ditch, and not who would lack the unit beside it" {
  junctions = [
    Junction { ..reach("Top", "Low", 610, loss: 90), minimum_flow: 10 },
    outlet("Low", minimum: 30),
  ]
  expect rows(junctions, farm_and_mill()) == [(400, none, left_at("Low")), (200, none, none)]
}

test "a right that a ditch goes around gives way too" {
  junctions = [reach("Top", "Mid", 600), reach("Mid", "Low", loss: 90), outlet("Low", minimum: 30)]
  rights = [right("Farm", 1880, "Mid", 500), farm_and_mill()[1]]
  expect rows(junctions, rights)
    == [(400, none, :carried_past_for(:minimum_flow("Low"))), (200, none, none)]
}

test "a right needn't give way if it would have more with the ditch shut" {
  junctions = [reach("Top", "Low", 600, loss: 90), outlet("Low", minimum: 15)]
  expect rows(junctions, farm_and_mill())
    == [(454, none, left_at("Low")), (0, 100, taken_by("Farm"))]
}

test "a right that loses nothing needn't give way, though a senior lives on the ditch" {
  junctions = [reach("Top", "Low", 600, loss: 100), outlet("Low", minimum: 30)]
  expect rows(junctions, farm_and_mill()) == [(500, none, none), (0, 100, taken_by("Farm"))]
}

test "a right that stands between a senior and its ditch needn't give way" {
  junctions = [reach("Top", "Low", 300, loss: 100), outlet("Low", 40)]
  rights = [
    right("Farm", 1880, "Low", 200),
    right("Orchard", 1890, "Top", 200),
    needing(200, right("Mill", 1900, "Top", 200, (100, "Low"))),
  ]
  expect rows(junctions, rights)
    == [(40, none, :no_water), (200, none, none), (0, 100, taken_by("Orchard"))]
}

test "a ditch whose minimum isn't there is still shut" {
  junctions = [reach("Top", "Low", 199, loss: 90), outlet("Low", minimum: 30)]
  expect rows(junctions, farm_and_mill()).map(row => (row.0, row.1)) == [(3, none), (0, 30)]
}

test "a right gives way to the older of two ditches that could stand in for each other" {
  junctions = [reach("Top", "Low", 600, loss: 90), outlet("Low", minimum: 30)]
  rights = farm_and_mill() + [needing(150, right("Flume", 1885, "Top", 200, (100, "Low")))]
  expect rows(junctions, rights).map(row => (row.0, row.1)) == [(450, none), (150, none), (0, none)]
}

test "a shut right's figure counts on the ditches that are kept open today" {
  junctions = [reach("Top", "Low", 600, loss: 90), outlet("Low", minimum: 30)]
  rights = farm_and_mill() + [needing(500, right("Orchard", 1900, "Low", 500))]
  expect rows(junctions, rights)[2] == (0, 170, left_at("Low"))
}

test "in its figure, a shut right doesn't give way to a ditch that needs no keeping open today" {
  junctions = [reach("Top", "Low", 400, loss: 25), outlet("Low", minimum: 240)]
  farm = right("Farm", 1880, "Top", 340)
  mill = needing(280, right("Mill", 1890, "Top", 900, (100, "Low")))
  expect rows(junctions, [needing(260, farm), mill])[0] == (0, 160, left_at("Low"))
  expect rows(junctions, [farm, mill])[0] == (120, none, left_at("Low"))
}

test "a right gives way to the very unit at the largest amounts" {
  unit = 1_000_000_000_000_000
  junctions = [reach("Top", "Low", 600 * unit, loss: 90), outlet("Low", minimum: 30 * unit)]
  rights = farm_and_mill(each(1880, 1890)).map(held => {
    Right { ..held, amount: held.amount * unit, minimum_draw: held.minimum_draw * unit }
  })

  expect rows(junctions, rights, :shared)
    == [(400 * unit, none, left_at("Low")), (200 * unit, none, none)]
}
