import ./basin { Basin }
import ./chains { cut_in_chain, cut_toward }
import ./helpers { outlet, reach, right }
import ./trials { with_one_more }

fn two_ditches() -> District {
  District(Basin {
    junctions: [reach("top", "mouth", 100), outlet("mouth")],
    rights: [right("upper", 1890, "top", 100), right("lower", 1890, "mouth", 100)],
    same_date: :shared,
  })
}

test "a peer is shut only as far as the units that it's owed first" {
  district = two_ditches()
  asked = with_one_more(district, route(district, [70, 30]), 1)
  expect call_on_juniors(district, asked, 1, 1)?.permits is some([31, 31])

  level = with_one_more(district, route(district, [50, 50]), 0)
  expect call_on_juniors(district, level, 0, 1) is none
}

test "a chain cuts a peer only as far as the units that it's owed first" {
  district = two_ditches()
  expect cut_toward(district, route(district, [30, 70]), 0, [45, 44], lifelines: [])?.permits
    is some([45, 55])
  expect cut_in_chain(district, route(district, [50, 50]), each(0, 1), lifelines: []) is none
}
