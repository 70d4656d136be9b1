import ./basin { Right }
import ./flow { route }
import ./helpers { ford_district, right }
import ./units { Percent }

// Hears one right, where everyone has these permits so far.
fn ruling(loss: Percent, rights: List<Right>, permits: List<Int>, rank: Size) -> Ruling {
  district = ford_district(loss, rights, :as_listed)
  hear(district, route(district, permits), rank)
}

test "a junior gets what a senior downstream can spare, and no more" {
  rights = [right("senior", 1880, "mouth", 30), right("junior", 1900, "top", 100)]
  expect ruling(0, rights, [30, 0], 1) is :granted(flow) and flow.permits == [30, 70]
  expect ruling(0, rights, [30, 70], 1) == :refused(:left_for(0))
}

test "a dry headgate names a senior who uses the water up, and not one who returns it all" {
  rights = [
    right("farm", 1880, "top", 60),
    right("mill", 1890, "top", 40, (100, "ford")),
    right("junior", 1900, "mouth", 100),
  ]
  expect ruling(0, rights, [60, 40, 40], 2) == :refused(:taken_by(0))
}

test "nobody is blamed for water that couldn't have arrived" {
  rights = [right("senior", 1880, "top", 100), right("junior", 1900, "mouth", 10)]
  expect ruling(100, rights, [100, 0], 1) == :refused(:no_water)
}

test "seniors who only matter together are still found" {
  rights = [
    right("a", 1880, "top", 50),
    right("b", 1890, "top", 50),
    right("junior", 1900, "mouth", 10),
  ]
  expect ruling(99.25, rights, [50, 50, 0], 2) == :refused(:taken_by(0))
}

test "a junior's ditch keeps water from a right only for the sake of an older one" {
  rights = [
    right("oldest", 1870, "mouth", 100),
    right("ford", 1880, "ford", 10),
    right("ditch", 1900, "top", 100, (100, "mouth")),
  ]
  expect ruling(50, rights, [100, 0, 100], 1) == :refused(:carried_past_for(0))
  expect ruling(50, rights, [20, 0, 100], 1) is :granted(_)
}

test "water can be carried past a right even where the river loses nothing" {
  rights = [
    right("oldest", 1870, "mouth", 100),
    right("ford", 1880, "ford", 10),
    right("ditch", 1900, "top", 100, (100, "mouth")),
  ]
  expect ruling(0, rights, [100, 0, 100], 1) == :refused(:carried_past_for(0))
}
