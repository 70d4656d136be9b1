import ./basin { Junction, Right }
import ./helpers {
  Row, left_at, left_for, needing, outlet, reach, right, rows, shared_with, taken_by,
}

test "a trickle is shut, exactly the minimum is enough, and nothing at all is an ordinary cut" {
  (inflow, row) = each<(Int, Row)>(
    (50, (0, none, left_for("town"))),
    (51, (0, 1, left_for("town"))),
    (59, (0, 9, left_for("town"))),
    (60, (10, none, left_for("town"))),
  )
  rights = [
    needing(50, right("town", 1880, "town", 50)),
    needing(10, right("hill", 1910, "ford", 40)),
  ]
  expect rows([reach("ford", "town", inflow), outlet("town")], rights) == [(50, none, none), row]
}

test "a shut right's water goes to the oldest who can use it, and no cut names a shut right" {
  rights = [
    needing(10, right("oldest", 1880, "ford", 40)),
    needing(9, right("older", 1890, "ford", 40)),
    needing(8, right("young", 1900, "ford", 40)),
    right("youngest", 1910, "ford", 40),
  ]
  expect rows([outlet("ford", 8)], rights)
    == [(0, 8, :no_water), (0, 8, :no_water), (8, none, :no_water), (0, none, taken_by("young"))]
}

test "the older of two trickles is shut first, and the younger may then have enough" {
  junctions = [reach("top", "mouth", 4), outlet("mouth", 3)]
  rights = [needing(5, right("old", 1880, "top", 9)), needing(7, right("new", 1890, "mouth", 9))]
  expect rows(junctions, rights) == [(0, 4, :no_water), (7, none, :no_water)]
}

test "a senior isn't shut if a junior's ditch brings it enough" {
  junctions = [reach("top", "mouth", 100, loss: 95), outlet("mouth")]
  rights = [
    needing(50, right("town", 1880, "mouth", 80)),
    right("ditch", 1890, "top", 100, (80, "mouth")),
  ]
  expect rows(junctions, rights) == [(80, none, none), (100, none, none)]
}

test "of peers with too little, the one with the smallest part of its minimum is shut first" {
  rights = [
    needing(30, right("Alder", 1889, "Ford", 40)),
    needing(16, right("Birch", 1889, "Ford", 20)),
  ]
  expect rows([outlet("Ford", 30)], rights, :shared)
    == [(30, none, :no_water), (0, 10, shared_with("Alder"))]
  expect rows([outlet("Ford", 30)], rights.reversed(), :shared)
    == [(0, 10, shared_with("Alder")), (30, none, :no_water)]
}

test "on a tie, the last listed is shut" {
  scale = each(1, 10_000_000_000_000_000)
  rights = [
    needing(15 * scale, right("Birch", 1889, "Ford", 20 * scale)),
    needing(30 * scale, right("Alder", 1889, "Ford", 40 * scale)),
  ]
  expect rows([outlet("Ford", 30 * scale)], rights, :shared)
    == [(20 * scale, none, none), (0, 20 * scale, shared_with("Birch"))]
}

test "a peer on a dry wash is shut, and the others share as before" {
  junctions = [reach("Wash", "Ford", 6, loss: 100), outlet("Ford", 80)]
  rights = [
    needing(50, right("Alder", 1889, "Ford", 100)),
    needing(20, right("Birch", 1889, "Ford", 60)),
    needing(8, right("Mesa", 1889, "Wash", 30)),
  ]
  expect rows(junctions, rights, :shared)
    == [(50, none, shared_with("Birch")), (30, none, shared_with("Alder")), (0, 6, :no_water)]
}

test "each shut right's row says what it would have had, with the others still shut" {
  rights = ["Alder", "Birch", "Cedar"].map(name => needing(25, right(name, 1889, "Ford", 100)))
  expect rows([outlet("Ford", 30)], rights, :shared)
    == [(30, none, :no_water), (0, 15, shared_with("Alder")), (0, 15, shared_with("Alder"))]
  expect rows([outlet("Ford", 20)], rights, :shared)
    == [(0, 20, :no_water), (0, 20, :no_water), (0, 20, :no_water)]
}

test "a right isn't held back for a peer that's shut later" {
  rights = [
    needing(10, right("garden", 1889, "Ford", 10)),
    needing(90, right("canal", 1889, "Ford", 100)),
    right("junior", 1900, "Ford", 30),
  ]
  expect rows([outlet("Ford", 33)], rights, :shared)
    == [(10, none, none), (0, 30, shared_with("garden")), (23, none, taken_by("garden"))]
}

test "if only one of two shut peers can be opened, it's the one that was nearer to enough" {
  rights = [
    needing(20, right("Alder", 1889, "Ford", 20)),
    needing(19, right("Birch", 1889, "Ford", 20)),
    needing(90, right("canal", 1889, "Ford", 200)),
  ]
  expect rows([outlet("Ford", 24)], rights, :shared).map(row => row.0) == [0, 20, 0]
}

test "a senior is opened once a junior's shutdown lets a ditch bring it enough" {
  junctions = [reach("top", "mouth", 50, loss: 100), outlet("mouth", 2)]
  rights = [
    needing(10, right("town", 1880, "mouth", 40)),
    needing(60, right("farm", 1890, "top", 60)),
    right("ditch", 1900, "top", 50, (80, "mouth")),
  ]
  expect rows(junctions, rights) == [(40, none, none), (0, 50, :no_water), (50, none, none)]
}

test "a senior that lived on a trickle's return is shut too, or has an ordinary cut" {
  (inflow, town) = each<(Int, Row)>((0, (0, none, :no_water)), (3, (0, 3, :no_water)))
  junctions = [reach("top", "mouth", 8, loss: 100), outlet("mouth", inflow)]
  rights = [
    needing(each(5, 20), right("town", 1880, "mouth", 40)),
    needing(10, right("ditch", 1890, "top", 50, (100, "mouth"))),
  ]
  expect rows(junctions, rights) == [town, (0, 8, :no_water)]
}

// Rounding would make the ditch a trickle whenever the town draws, and the town needs its return.
test "a senior has enough, although rounding would shut the ditch that it lives on" {
  var junctions = List<Junction>(), rights = List<Right>()
  count = each(1, 20)
  for river in 0..count {
    (top, mouth) = ("top {river}", "mouth {river}")
    junctions.append([
      Junction { ..reach(top, mouth, 12, loss: 90), minimum_flow: 3 },
      outlet(mouth),
    ])
    rights.append([
      needing(3, right("town {river}", 1880 + 2 * river, mouth, 3)),
      needing(3, right("ditch {river}", 1881 + 2 * river, top, 3, (75, mouth))),
      right("farm {river}", 1881 + 2 * river, top, 6),
    ])
  }

  for index, river in rows(junctions, rights, :shared).chunks(3).list() {
    expect river == [(3, none, none), (3, none, none), (3, none, left_for("town {index}"))]
  }
}

test "a shut right isn't credited with the units that a peer needs above a heavy loss" {
  junctions = [
    reach("east", "creek", 605, loss: 25),
    reach("creek", "mouth", loss: 75),
    reach("west", "mouth", 465, loss: 90),
    outlet("mouth"),
  ]
  rights = [
    needing(135, right("Alder", 1880, "west", 327)),
    right("Birch", 1880, "creek", 413),
    needing(80, right("Cedar", 1880, "west", 323)),
    needing(124, right("town", 1880, "mouth", 754)),
  ]
  expect rows(junctions, rights, :shared)[0] == (0, 59, shared_with("Birch"))
}

test "a right stays shut if its own opening would leave it too little in the end" {
  junctions = [reach("top", "mouth", 6, loss: 33.33), outlet("mouth")]
  rights = [
    needing(3, right("Alder", 1880, "mouth", 10)),
    right("Birch", 1880, "mouth", 7),
    needing(4, right("Cedar", 1880, "top", 19)),
    needing(2, right("Dogwood", 1880, "top", 3)),
  ]

  // Cedar's 4 units would leave Dogwood 1. With Dogwood shut, Birch is owed a second before that.
  expect rows(junctions, rights, :shared)[2..]
    == [(0, 3, shared_with("Birch")), (2, none, shared_with("Birch"))]
}

// Whoever is shut here, one of them would have enough if it were opened.
test "rights that shut and open one another in a circle still end with no trickle" {
  junctions = [
    Junction { ..reach("top", "ford", 100, loss: 50), minimum_flow: 2 },
    Junction { ..reach("ford", "mouth", loss: 90), minimum_flow: 19 },
    outlet("mouth", minimum: 18),
  ]
  rights = [
    needing(6, right("farm", 1880, "ford", 100)),
    right("lateral", 1880, "top", 19, (80, "ford")),
    needing(64, right("canal", 1880, "ford", 91, (100, "mouth"))),
    needing(35, right("mill", 1880, "ford", 52, (100, "mouth"))),
    needing(2, right("flume", 1881, "top", 10, (100, "mouth"))),
  ]
  for index, (permitted, too_little, _) in rows(junctions, rights, :shared) {
    least = rights[index].minimum_draw
    expect if too_little is some(had) {
      permitted == 0 and 0 < had < least
    } else {
      permitted == 0 or permitted >= least
    }
  }
}

test "a shut right moves no water from a senior to a junior" {
  junctions = [
    reach("Top", "Mid", 233, loss: 2),
    Junction { ..reach("Mid", "Low", 266), minimum_flow: 300 },
    outlet("Low", 200),
  ]
  rights = [
    right("Town", 1880, "Low", 600),
    needing(240, right("Orchard", 1890, "Low", 300)),
    right("Farm", 1900, "Mid", 300),
    needing(10, right("Hatchery", 1910, "Mid", 100, (100, "Low"))),
    right("Mill", 1920, "Top", 900, (100, "Low")),
  ]
  expect rows(junctions, rights) == [
    (600, none, none),
    (0, 96, taken_by("Town")),
    (94, none, left_at("Mid")),
    (100, none, none),
    (0, none, left_at("Mid")),
  ]
}

test "a shut right moves no water from one peer to another" {
  junctions = [reach("Top", "Mid", 6_000, loss: 3), reach("Mid", "Low"), outlet("Low")]
  rights = [
    right("Alder", 1880, "Top", 4_000, (100, "Low")),
    needing(1_000, right("Birch", 1880, "Mid", 2_000, (100, "Low"))),
    right("Cedar", 1880, "Low", 4_000),
    right("Dogwood", 1880, "Low", 6_000),
    right("Elm", 1880, "Mid", 5_000),
    needing(3_500, right("Fir", 1880, "Low", 7_000)),
  ]
  expect rows(junctions, rights, :shared) == [
    (2_622, none, shared_with("Birch")),
    (1_311, none, shared_with("Elm")),
    (1_573, none, shared_with("Dogwood")),
    (2_360, none, shared_with("Cedar")),
    (1_966, none, shared_with("Alder")),
    (0, 1_881, shared_with("Cedar")),
  ]
}

test "a shut right's figure is with today's open rights drawing" {
  rights = [
    right("Town", 1870, "Low", 500),
    needing(60, right("Alder", 1880, "Top", 200, (40, "Low"))),
    needing(200, right("Birch", 1880, "Top", 800, (25, "Low"))),
  ]
  expect rows([reach("Top", "Low", 600), outlet("Low")], rights, :shared)
    == [(500, none, none), (167, none, left_for("Town")), (0, 111, left_for("Town"))]
}

test "a shut right's row may name a right that draws only on the day that it's opened" {
  rights = [
    right("Town", 1880, "Low", 50),
    right("Farm", 1890, "Top", 30),
    needing(120, right("Mill", 1900, "Top", 150, (100, "Low"))),
  ]
  expect rows([reach("Top", "Low", 100, loss: 50), outlet("Low")], rights)
    == [(50, none, none), (0, none, left_for("Town")), (0, 70, taken_by("Farm"))]
}
