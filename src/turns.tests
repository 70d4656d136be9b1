import ./allocation { Cut, allocate }
import ./basin { Basin, Release }
import ./helpers { outlet, reach, right, rows, shared_with, taken_by }

test "rights of one date share pro rata, and leave nothing for a younger one" {
  rights = [
    right("Alder", 1889, "Ford", 20),
    right("Birch", 1889, "Ford", 12),
    right("Cedar", 1889, "Ford", 8),
    right("Newcomer", 1950, "Ford", 5),
  ]
  expect rows([outlet("Ford", 20)], rights, :shared) == [
    (10, none, shared_with("Birch")),
    (6, none, shared_with("Alder")),
    (4, none, shared_with("Alder")),
    (0, none, taken_by("Cedar")),
  ]
}

test "an older right comes first, a tie goes to the first listed, and 0 takes no part" {
  rights = [
    right("Cedar", 1889, "Ford", 5),
    right("Idle", 1889, "Ford", 0),
    right("Birch", 1889, "Ford", 10),
    right("Alder", 1889, "Ford", 30),
    right("Pioneer", 1871, "Ford", 4),
  ]
  taken = taken_by("Pioneer")
  expect rows([outlet("Ford", 14)], rights, :shared)
    == [(4, none, none), (2, none, taken), (0, none, none), (2, none, taken), (6, none, taken)]
}

test "shares allow for losses and returned water" {
  junctions = [reach("Upper", "Lower", 90, loss: 20), outlet("Lower")]
  rights = [right("Birch", 1889, "Lower", 100), right("Alder", 1889, "Upper", 80, (25, "Lower"))]
  expect rows(junctions, rights, :shared)
    == [(50, none, shared_with("Alder")), (40, none, shared_with("Birch"))]
}

test "a right on a dry creek holds nobody back" {
  junctions = [
    reach("Creek", "Forks", 2),
    reach("Wash", "Forks", 9, loss: 100),
    reach("Upper", "Forks", 18),
    outlet("Forks"),
  ]
  rights = [
    right("Aspen", 1889, "Creek", 10),
    right("Mesa", 1889, "Wash", 6),
    right("Alder", 1889, "Upper", 20),
    right("Birch", 1889, "Forks", 10),
    right("Sage", 1950, "Wash", 5),
  ]
  expect rows(junctions, rights, :shared) == [
    (2, none, :no_water),
    (6, none, none),
    (12, none, shared_with("Birch")),
    (6, none, shared_with("Alder")),
    (3, none, taken_by("Mesa")),
  ]
}

test "a minimum flow comes first, and a release isn't shared" {
  allocation = allocate(Basin {
    junctions: [reach("Dam", "Forks", 70), reach("Forks", "Town"), outlet("Town", minimum: 10)],
    rights: [
      right("Alder", 1889, "Dam", 40),
      right("Birch", 1889, "Forks", 20),
      right("Pioneer", 1871, "Town", 30),
    ],
    releases: [Release { owner: "Birch", from: "Dam", to: "Forks", amount: 25 }],
    same_date: :shared,
  })

  left = Cut.left_for(:minimum_flow("Town"))
  expect allocation.permits.map(permit => (permit.permitted, permit.cut))
    == [(30, none), (20, left), (10, left)]
  expect allocation.deliveries[0].delivered == 25
}

test "a right that was passed over gets the water that a peer's ditch brings later" {
  junctions = [reach("top", "mouth", 100, loss: 100), outlet("mouth")]
  rights = [
    right("town", 1890, "mouth", 100),
    right("farm", 1890, "top", 100),
    right("ditch", 1890, "top", 100, (80, "mouth")),
  ]

  // The ditch isn't opened any wider for the town's sake.
  expect rows(junctions, rights, :shared).map(row => row.0) == [40, 50, 50]
}

test "a larger share gives up a unit if rounding keeps up the return that a senior needs" {
  junctions = [reach("top", "mouth", 159, loss: 50), outlet("mouth")]
  rights = [
    right("town", 1880, "mouth", 58),
    right("mill", 1880, "top", 17),
    right("farm", 1881, "top", 119),
    right("ditch", 1881, "top", 81, (80, "mouth")),
  ]

  // The ditch returns 58 units, whether it draws 72 or 73.
  expect rows(junctions, rights, :shared).map(row => row.0) == [58, 17, 70, 72]
}
