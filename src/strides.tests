import ./basin { Basin }
import ./helpers { outlet, reach, right, rows }
import ./units { max_units }

const million = 1_000_000

test "the largest amounts are shared exactly" {
  rights = [right("Alder", 1889, "Ford", max_units - 1), right("Birch", 1889, "Ford", max_units)]
  expect rows([outlet("Ford", max_units - 1)], rights, :shared).map(row => row.0)
    == [max_units / 2 - 1, max_units / 2]
}

test "a tiny right keeps its place beside a huge one" {
  rights = [right("canal", 1889, "ford", max_units), right("garden", 1889, "ford", 4)]
  expect rows([outlet("ford", max_units / 2 + 4)], rights, :shared).map(row => row.0)
    == [max_units / 2 + 1, 3]
}

test "a stride doesn't open a ditch for a smaller share's sake" {
  junctions = [reach("top", "mouth", 1_000 * million, loss: 100), outlet("mouth")]
  rights = [
    right("town", each(1880, 1890), "mouth", 1_100 * million),
    right("ditch", 1890, "top", 1_300 * million, (80, "mouth")),
    right("farm", 1890, "top", 1_300 * million),
  ]
  expect rows(junctions, rights, :shared).map(row => row.0)
    == [400 * million, 500 * million, 500 * million]
}

test "water that a younger ditch saves is shared by the older date" {
  junctions = [reach("top", "mouth", 900 * million, loss: 100), outlet("mouth")]
  rights = [
    right("small", 1880, "mouth", 1_000 * million),
    right("large", 1880, "mouth", 2_000 * million),
    right("ditch", 1890, "top", 1_000 * million, (100, "mouth")),
  ]
  expect rows(junctions, rights, :shared).map(row => row.0)
    == [300 * million, 600 * million, 900 * million]
}

test "peers take a junior's water in step" {
  district = District(Basin {
    junctions: [reach("top", "mouth", 90), outlet("mouth")],
    rights: [
      right("small", 1880, "mouth", 6_400),
      right("large", 1880, "mouth", 12_800),
      right("junior", 1890, "top", 90),
    ],
    same_date: :shared,
  })

  expect stride(district, route(district, [0, 0, 90]), 1, [0, 1], lifelines: [])?.permits
    is some([30, 60, 0])
}

test "ditches that return just what the river would deliver share without costing a senior" {
  junctions = [reach("top", "mouth", 1_000 * million, loss: 50), outlet("mouth")]
  rights = [
    right("town", 1880, "mouth", 500 * million),
    right("a", 1890, "top", 1_000 * million, (50, "mouth")),
    right("b", 1890, "top", 3_000 * million, (50, "mouth")),
  ]
  expect rows(junctions, rights, :shared).map(row => row.0)
    == [500 * million, 250 * million, 750 * million]
}
