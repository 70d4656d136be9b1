import ./basin { Basin, Junction, Right }
import ./helpers { outlet, reach, right }

// Returns the permits, oldest first.
fn permits(junctions: List<Junction>, rights: List<Right>) -> List<Int> {
  settle(District(Basin { junctions, rights })).flow.permits
}

test "older rights are served first, wherever they are" {
  junctions = [reach("top", "mouth", 100), outlet("mouth", minimum: 10)]
  rights = [right("a", 1880, "mouth", 60), right("b", 1890, "top", 60), right("c", 1900, "top", 60)]
  settlement = settle(District(Basin { junctions, rights }))
  expect settlement.flow.permits == [10, 60, 30, 0]
  expect settlement.standings == [:served, :served, :refused(:left_for(0)), :refused(:left_for(0))]
}

test "a short senior doesn't cut a junior on another branch, downstream or above a dry reach" {
  junctions = [
    reach("wash", "east", 50, loss: 100),
    reach("east", "mouth", 10),
    reach("west", "mouth", 50),
    outlet("mouth"),
  ]
  junior = right("junior", 1900, each("west", "mouth", "wash"), 50)
  expect permits(junctions, [right("senior", 1880, "east", 40), junior]) == [10, 50]
}

test "returned water counts only if it comes back above the senior" {
  junctions = [reach("top", "ford", 100), reach("ford", "mouth"), outlet("mouth")]
  senior = right("senior", 1880, "ford", 80)
  expect permits(junctions, [senior, right("junior", 1900, "top", 100, (60, "ford"))]) == [80, 51]
  expect permits(junctions, [senior, right("junior", 1900, "top", 100, (60, "mouth"))]) == [80, 20]
}

test "water that a ditch saves from a losing reach goes to the oldest who is short" {
  junctions = [reach("top", "mouth", 100, loss: 50), outlet("mouth")]
  rights = [
    right("senior", 1880, "mouth", 70),
    right("ditch", 1890, "top", 100, (80, "mouth")),
    right("junior", 1900, "mouth", 70),
  ]
  expect permits(junctions, rights) == [70, 100, 10]
}
