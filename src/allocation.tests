import ./basin { Junction }
import ./helpers { outlet, reach, right, rows, taken_by }
import ./units { max_units }

test "each cut is named for what's behind it" {
  allocation = allocate(Basin {
    junctions: [
      reach("creek", "mouth", 5),
      reach("top", "ford", 100),
      reach("ford", "mouth"),
      outlet("mouth", minimum: 30),
    ],
    rights: [
      right("orchard", 1910, "top", 10),
      right("ranch", 1880, "ford", 100, (25, "mouth")),
      right("cabin", 1870, "creek", 8),
      right("garden", 1920, "creek", 1),
      right("idle", 9999, "creek", 0),
    ],
  })

  expect allocation.permits.map(
    permit => (permit.right, permit.permitted, permit.returned, permit.cut)
  )
    == [
      ("cabin", 5, 0, :no_water),
      ("ranch", 94, 24, :left_for(:minimum_flow("mouth"))),
      ("orchard", 0, 0, :left_for(:minimum_flow("mouth"))),
      ("garden", 0, 0, :taken_by(:right("cabin"))),
      ("idle", 0, 0, none),
    ]
  expect allocation.minimum_flows == [MinimumFlow { at: "mouth", required: 30, flowing: 30 }]
}

test "no junior's ditch is opened for a senior's sake" {
  rights = [
    right("Town", 1880, "Low", 80),
    right("Farm", 1890, "Top", 100),
    right("Ditch", 1900, "Top", 100, (80, "Low")),
  ]
  expect rows([reach("Top", "Low", 100, loss: 100), outlet("Low")], rights)
    == [(0, none, :no_water), (100, none, none), (0, none, taken_by("Farm"))]
}

test "stored water passes a dry senior, and doesn't count toward a minimum flow" {
  release = Release { owner: "town", from: "dam", to: "town", amount: 100 }
  allocation = allocate(Basin {
    junctions: [
      reach("dam", "ford", loss: 10),
      Junction { ..reach("ford", "town"), minimum_flow: 5 },
      outlet("town"),
    ],
    rights: [right("oldest", 1860, "ford", 50)],
    releases: [release],
  })

  expect allocation.deliveries == [Delivery { release, delivered: 90 }]
  expect allocation.permits[0].permitted == 0
  expect allocation.minimum_flows[0].flowing == 0
}

test "an empty basin has nothing to share" {
  expect allocate(Basin { junctions: [] })
    == Allocation { permits: [], minimum_flows: [], deliveries: [], balances: [] }
}

test "the largest amounts are exact" {
  allocation = allocate(Basin {
    junctions: [reach("top", "mouth", max_units), outlet("mouth", minimum: max_units / 4 * 3)],
    rights: [right("canal", 1900, "top", max_units, (50, "mouth"))],
  })

  expect allocation.permits[0].permitted == max_units / 2 + 1
}

test "the README's library example" {
  date = time.Date.of(1890, 3, 1) else panic("that's a date")
  today = allocate(Basin {
    junctions: [Junction { name: "Ford", inflow: 10, minimum_flow: 4 }],
    rights: [Right { name: "Farm", date, at: "Ford", amount: 9 }],
  })

  expect today.permits[0].permitted == 6
  expect today.permits[0].cut == :left_for(:minimum_flow("Ford"))
}
