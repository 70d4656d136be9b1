import ./basin { Basin, Junction, Right }
import ./helpers { outlet, reach, right, settle_all }

// Returns the permits, oldest first.
fn permits(junctions: List<Junction>, rights: List<Right>) -> List<Int> {
  settle_all(District(Basin { junctions, rights })).flow.permits
}

test "older rights are served first, wherever they are" {
  junctions = [reach("top", "mouth", 100), outlet("mouth", minimum: 10)]
  rights = [right("a", 1880, "mouth", 60), right("b", 1890, "top", 60), right("c", 1900, "top", 60)]
  settlement = settle_all(District(Basin { junctions, rights }))
  expect settlement.flow.permits == [10, 60, 30, 0]
  expect settlement.standings == [:served, :served, :refused(:left_for(0)), :refused(:left_for(0))]
}

test "a short senior doesn't cut a junior on another branch, downstream or above a dry reach" {
  junctions = [
    reach("wash", "east", 50, loss: 100),
    reach("east", "mouth", 10),
    reach("west", "mouth", 50),
    outlet("mouth"),
  ]
  junior = right("junior", 1900, each("west", "mouth", "wash"), 50)
  expect permits(junctions, [right("senior", 1880, "east", 40), junior]) == [10, 50]
}

test "returned water counts only if it comes back above the senior" {
  junctions = [reach("top", "ford", 100), reach("ford", "mouth"), outlet("mouth")]
  senior = right("senior", 1880, "ford", 80)
  expect permits(junctions, [senior, right("junior", 1900, "top", 100, (60, "ford"))]) == [80, 51]
  expect permits(junctions, [senior, right("junior", 1900, "top", 100, (60, "mouth"))]) == [80, 20]
}

test "water that a ditch saves from a losing reach goes to the oldest who is short" {
  junctions = [reach("top", "mouth", 100, loss: 50), outlet("mouth")]
  rights = [
    right("senior", 1880, "mouth", 70),
    right("ditch", 1890, "top", 100, (80, "mouth")),
    right("junior", 1900, "mouth", 70),
  ]
  expect permits(junctions, rights) == [70, 100, 10]
}

test "a ditch is cut back for a right that it bypasses, as far as the oldest can spare its return" {
  junctions = [reach("top", "ford", 100), reach("ford", "mouth", loss: 50), outlet("mouth")]
  rights = [
    right("oldest", 1870, "mouth", 40),
    right("bypassed", 1880, "ford", 100),
    right("ditch", 1890, "top", 100, (100, "mouth")),
    right("youngest", 1900, "mouth", 100),
  ]
  settlement = settle_all(District(Basin { junctions, rights }))
  expect settlement.flow.permits == [40, 60, 40, 0]
  expect settlement.standings[1..3] == [:refused(:carried_past_for(0)), :refused(:left_for(1))]
}

test "a ditch is cut back even if rounding makes the first unit costly" {
  junctions = [
    reach("top", "ford", 3_055),
    reach("ford", "weir", loss: 50),
    Junction { ..reach("weir", "mouth", loss: 90), minimum_flow: 1_671 },
    outlet("mouth", minimum: 2_461),
  ]
  rights = [
    right("weir", 1870, "weir", 7_130),
    right("bypassed", 1880, "ford", 1_774, (33.33, "mouth")),
    right("ditch", 1890, "top", 1_735, (100, "weir")),
  ]

  // The ditch keeps just the minimum flow at the weir, and the mouth gets a third of the rest.
  expect permits(junctions, rights) == [1_671, 628, 0, 1_384, 1_671]
}

test "a junior who lives on a ditch's return flow gives way when the ditch is cut" {
  junctions = [
    Junction { ..reach("top", "ford", 540), minimum_flow: 310 },
    reach("ford", "mouth", 210, loss: 90),
    outlet("mouth", minimum: 310),
  ]
  rights = [
    right("senior", 1870, "top", 280),
    right("ditch", 1880, "top", 370, (75, "mouth")),
    right("canal", 1890, "ford", 890, (33.33, "mouth")),
    right("youngest", 1900, "mouth", 680),
  ]

  // The canal returns 173, so the minimum flow at the mouth needs 137 from the ditch.
  expect permits(junctions, rights) == [310, 310, 48, 182, 520, 0]
}

test "a junior whose return flow a senior needs is the last to give way" {
  junctions = [
    Junction { ..reach("east", "fork", 65_735, loss: 90), minimum_flow: 18_785 },
    reach("west", "fork", 56_141, loss: 33.33),
    Junction { ..reach("fork", "mouth", loss: 90), minimum_flow: 28_357 },
    outlet("mouth", minimum: 2_710),
  ]
  rights = [
    right("town", 1860, "fork", 5_512),
    right("port", 1865, "mouth", 11_029),
    right("caller", 1870, "east", 40_392),
    right("farm", 1880, "fork", 6_651),
    right("ditch", 1890, "east", 30_034, (75, "fork")),
    right("needed", 1900, "fork", 15_920, (100, "mouth")),
  ]

  // The fork needs 44,772 units and its branches bring 39,307, so the ditch has to return 5,465.
  expect permits(junctions, rights)[3..] == [5_512, 11_029, 39_664, 0, 7_286, 10_903]
}

test "two juniors are each cut partway, where shutting either or both would cost a minimum flow" {
  junctions = [
    Junction { ..reach("top", "ford", 490_000, loss: 50), minimum_flow: 140_000 },
    reach("ford", "weir", loss: 50),
    Junction { ..reach("weir", "mouth", loss: 50), minimum_flow: 90_000 },
    outlet("mouth", minimum: 170_000),
  ]
  rights = [
    right("oldest", 1880, "top", 200_000, (40, "ford")),
    right("farm", 1881, "ford", 240_000, (40, "mouth")),
    right("ditch", 1882, "top", 360_000, (100, "weir")),
    right("canal", 1885, "weir", 200_000, (60, "mouth")),
  ]

  // The mouth has 229,000 less 0.44 of what the oldest draws, and needs 170,000.
  expect permits(junctions, rights)[3..] == [134_090, 123_636, 215_910, 125_910]
}

test "a senior gets the water that three juniors in a row can spare" {
  junctions = [
    reach("east", "fork", 870_000, loss: 87.5),
    Junction { ..reach("fork", "weir", 205_000), minimum_flow: 240_000 },
    Junction { ..reach("weir", "mouth", loss: 50), minimum_flow: 120_000 },
    outlet("mouth", minimum: 160_000),
  ]
  rights = [
    right("oldest", 1882, "east", 850_000),
    right("mill", 1884, "fork", 90_000, (100, "weir")),
    right("ditch", 1887, "east", 580_000, (60, "fork")),
    right("canal", 1888, "weir", 370_000, (100, "mouth")),
  ]

  // The fork lacks 35,000, which the ditch returns from 58,333. The oldest has all the rest.
  expect permits(junctions, rights)[3..] == [811_667, 0, 58_333, 120_000]
}

test "ditches that trade water a few units at a time are settled at a billion units" {
  million = 1_000_000
  junctions = [
    reach("top", "ford", 1_000 * million, loss: 90),
    reach("ford", "weir", loss: 90),
    Junction { ..reach("weir", "mouth", loss: 90), minimum_flow: 40 * million },
    outlet("mouth", minimum: 200 * million),
  ]
  rights = [
    right("oldest", 1881, "ford", 900 * million, (80, "mouth")),
    right("lateral", 1882, "top", 10 * million, (80, "weir")),
    right("flume", 1883, "ford", 200 * million, (100, "mouth")),
    right("mill", 1884, "weir", 800 * million, (100, "mouth")),
    right("canal", 1887, "top", 800 * million, (100, "weir")),
  ]

  // In thousands, which leaves out rounding. The lateral and the canal return 43,000 at the weir.
  thousands = permits(junctions, rights).map(permit => (permit + 500) / 1_000)
  expect thousands == [40_000, 98_500, 20_000, 10_000, 75_500, 3_000, 35_000]
}
