import ./allocation { Cut, allocate }
import ./basin { Basin, Junction, Release, Right }
import ./helpers { outlet, reach, right }

// Each right's permit and reason, in the order of the rows.
fn shared_out(junctions: List<Junction>, rights: List<Right>) -> List<(Int, Cut?)> {
  allocate(Basin { junctions, rights, same_date: :shared }).permits
    .map(permit => (permit.permitted, permit.cut))
}

fn sharing(name: Str) -> Cut { :shared_with(:right(name)) }

test "rights of one date share pro rata, and leave nothing for a younger one" {
  rights = [
    right("Alder", 1889, "Ford", 20),
    right("Birch", 1889, "Ford", 12),
    right("Cedar", 1889, "Ford", 8),
    right("Newcomer", 1950, "Ford", 5),
  ]
  expect shared_out([outlet("Ford", 20)], rights) == [
    (10, sharing("Birch")),
    (6, sharing("Alder")),
    (4, sharing("Alder")),
    (0, :taken_by(:right("Cedar"))),
  ]
}

test "an older right comes first, a tie goes to the first listed, and 0 takes no part" {
  rights = [
    right("Cedar", 1889, "Ford", 5),
    right("Idle", 1889, "Ford", 0),
    right("Birch", 1889, "Ford", 10),
    right("Alder", 1889, "Ford", 30),
    right("Pioneer", 1871, "Ford", 4),
  ]
  taken = Cut.taken_by(:right("Pioneer"))
  expect shared_out([outlet("Ford", 14)], rights)
    == [(4, none), (2, taken), (0, none), (2, taken), (6, taken)]
}

test "shares allow for losses and returned water" {
  junctions = [reach("Upper", "Lower", 90, loss: 20), outlet("Lower")]
  rights = [right("Birch", 1889, "Lower", 100), right("Alder", 1889, "Upper", 80, (25, "Lower"))]
  expect shared_out(junctions, rights) == [(50, sharing("Alder")), (40, sharing("Birch"))]
}

test "a right on a dry creek holds nobody back" {
  junctions = [
    reach("Creek", "Forks", 2),
    reach("Wash", "Forks", 9, loss: 100),
    reach("Upper", "Forks", 18),
    outlet("Forks"),
  ]
  rights = [
    right("Aspen", 1889, "Creek", 10),
    right("Mesa", 1889, "Wash", 6),
    right("Alder", 1889, "Upper", 20),
    right("Birch", 1889, "Forks", 10),
    right("Sage", 1950, "Wash", 5),
  ]
  expect shared_out(junctions, rights) == [
    (2, :no_water),
    (6, none),
    (12, sharing("Birch")),
    (6, sharing("Alder")),
    (3, :taken_by(:right("Mesa"))),
  ]
}

test "a minimum flow comes first, and a release isn't shared" {
  allocation = allocate(Basin {
    junctions: [reach("Dam", "Forks", 70), reach("Forks", "Town"), outlet("Town", minimum: 10)],
    rights: [
      right("Alder", 1889, "Dam", 40),
      right("Birch", 1889, "Forks", 20),
      right("Pioneer", 1871, "Town", 30),
    ],
    releases: [Release { owner: "Birch", from: "Dam", to: "Forks", amount: 25 }],
    same_date: :shared,
  })

  left = Cut.left_for(:minimum_flow("Town"))
  expect allocation.permits.map(permit => (permit.permitted, permit.cut))
    == [(30, none), (20, left), (10, left)]
  expect allocation.deliveries[0].delivered == 25
}

test "a right that was passed over gets the water that a peer's ditch brings later" {
  junctions = [reach("top", "mouth", 100, loss: 100), outlet("mouth")]
  rights = [
    right("town", 1890, "mouth", 100),
    right("farm", 1890, "top", 100),
    right("ditch", 1890, "top", 100, (80, "mouth")),
  ]

  // The ditch isn't opened any wider for the town's sake.
  expect shared_out(junctions, rights).map(row => row.0) == [40, 50, 50]
}

test "a larger share gives up a unit if rounding keeps up the return that a senior needs" {
  junctions = [reach("top", "mouth", 159, loss: 50), outlet("mouth")]
  rights = [
    right("town", 1880, "mouth", 58),
    right("mill", 1880, "top", 17),
    right("farm", 1881, "top", 119),
    right("ditch", 1881, "top", 81, (80, "mouth")),
  ]

  // The ditch returns 58 units, whether it draws 72 or 73.
  expect shared_out(junctions, rights).map(row => row.0) == [58, 17, 70, 72]
}
