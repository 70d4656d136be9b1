import ./basin { Release }
import ./helpers { outlet, reach, right }

fn forked(rights: List<Right>) -> Basin {
  Basin {
    junctions: [reach("east", "mouth"), reach("west", "mouth"), outlet("mouth", minimum: 5)],
    rights,
  }
}

test "minimum flows come first, then rights by date, and then as they were listed" {
  district = District(forked([
    right("c", 1900, "east", 1),
    right("b", 1880, "east", 1),
    right("a", 1900, "mouth", 1),
  ]))
  names = district.demands.map(demand => if demand.purpose is :diversion(held) {
    held.name
  } else {
    "minimum"
  })

  expect names == ["minimum", "b", "c", "a"]
  expect district.headgates == [[1, 2], [], [3]]
}

test "rights of one date are peers only in a basin that shares" {
  basin = forked([
    right("c", 1900, "east", 1),
    right("b", 1880, "east", 1),
    right("idle", 1880, "east", 0),
    right("a", 1900, "mouth", 1),
  ])
  for rank in 0..5 {
    expect District(basin).peers[rank] == Peers { first: rank, last: rank }
  }

  district = District(Basin { ..basin, same_date: :shared })
  expect district.peers.map(peers => (peers.first, peers.last))
    == [(0, 0), (1, 2), (1, 2), (3, 4), (3, 4)]
  expect not district.shares(1) and district.shares(3) and district.shares(4)
}

test "a right needs a name of its own, and junctions that exist" {
  expect District(forked([
    right("a", 1900, "east", 1),
    right("a", 1901, "west", 1),
  ])) fails :repeated_right("a")
  expect District(forked([right("a", 1900, "north", 1)])) fails :unknown_junction("north")
  expect District(forked([right("a", 1900, "east", 1, (50, "sea"))])) fails :unknown_junction("sea")
}

test "a minimum draw can be as large as the right, and no larger" {
  held = right("a", 1900, "east", 40)
  expect District(forked([Right { ..held, minimum_draw: 40 }])).demands.size == 2
  expect District(forked([Right { ..held, minimum_draw: 41 }])) fails :minimum_draw_too_large("a")
}

test "water can't return upstream, on another branch or where it was taken" {
  (at, to) = each(("mouth", "east"), ("east", "west"), ("east", "east"))
  expect District(forked([right("a", 1900, at, 1, (50, to))])) fails :return_not_downstream("a")
}

test "a basin's water has to fit in the totals" {
  full = Basin { junctions: [outlet("a", max_units - 1), outlet("b", 1)] }
  expect District(full).demands.is_empty()

  release = Release { owner: "town", from: "a", to: "a", amount: 1 }
  expect District(Basin { ..full, releases: [release] }) fails :too_much_water
  expect District(Basin {
    junctions: List.filled_by(20, i => outlet("{i}", max_units)),
  }) fails :too_much_water
}
