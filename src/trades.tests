import ./basin { Basin }
import ./helpers { outlet, right }

test "a change is repeated only within everyone's rights, and the water that's there" {
  district = District(Basin {
    junctions: [outlet("ford", 100)],
    rights: [right("senior", 1880, "ford", 50), right("junior", 1900, "ford", 90)],
  })

  expect as_much_again(district, [10, 70], [30, 60], lifelines: []) is some([50, 50])
  expect as_much_again(district, [9, 70], [30, 60], lifelines: []) is none
  expect as_much_again(district, [10, 21], [30, 10], lifelines: []) is none
  expect as_much_again(district, [10, 69], [30, 60], lifelines: []) is none
}

test "a change isn't repeated once it would leave shares less fair" {
  district = District(Basin {
    junctions: [outlet("ford", 100)],
    rights: [right("a", 1890, "ford", 100), right("b", 1890, "ford", 100)],
    same_date: :shared,
  })

  expect as_much_again(district, [10, 90], [30, 70], lifelines: []) is some([50, 50])
  expect as_much_again(district, [25, 75], [45, 55], lifelines: []) is none
}
