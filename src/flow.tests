import ./basin { Basin }
import ./helpers { outlet, reach, right }

fn valley() -> District {
  District(Basin {
    junctions: [
      reach("east", "mouth", 100, loss: 10),
      reach("west", "mouth", 7),
      outlet("mouth", 1, minimum: 30),
    ],
    rights: [
      right("upper", 1880, "east", 60, (50, "mouth")),
      right("lower", 1890, "mouth", 500),
      right("last", 1900, "east", 60),
    ],
  })
}

test "branches, losses and returns meet at a junction" {
  flow = route(valley(), [30, 60, 50, 0])
  expect flow.accounts == [
    Account { inflow: 100, diverted: 60, leaving: 40, lost: 4 },
    Account { inflow: 7, leaving: 7 },
    Account { inflow: 1, arriving: 43, returned: 30, diverted: 50, leaving: 24 },
  ]
  expect flow.received(0) == 24
}

test "a headgate can't take more than reaches it, and the oldest at a junction goes first" {
  flow = route(valley(), [0, 60, 500, 60])
  expect [flow.received(1), flow.received(2), flow.received(3)] == [60, 38, 40]
}

test "a minimum flow reserves as much as it's been granted, at its own junction" {
  district = valley()
  flow = route(district, [20, 60, 0, 0])
  var reserved = [0, 0, 0]
  flow.each_reserve(district, each(0, 3), (place, water) => { reserved[place] += water })
  expect reserved == [0, 0, 20]
}
