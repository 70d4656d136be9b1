import ./basin { Right }
import ./flow { route }
import ./helpers { ford_district, right }
import ./rulings { Refusal }
import ./trials { with_one_more }
import ./units { Percent }

// Explains the cut of one right that shares, where everyone has these permits.
fn reason(loss: Percent, rights: List<Right>, permits: List<Int>, rank: Size) -> Refusal {
  district = ford_district(loss, rights, :shared)
  asked = with_one_more(district, route(district, permits), rank)
  short = first_short(asked, district.peers[rank].last) else panic("the unit isn't free")
  :refused(refusal) = explain(district, asked, rank, short) else panic("no junior has it")
  refusal
}

test "the peer with the largest share is named, and the first listed on a tie" {
  rights = [
    right("a", 1890, "top", 100),
    right("b", 1890, "ford", 50),
    right("c", 1890, "mouth", 50),
  ]
  expect reason(0, rights, [50, 25, 25], 0) == :shared_with(1)
  expect reason(0, rights, [50, 25, 25], 2) == :shared_with(0)
  expect reason(0, rights, [49, 25, 26], 1) == :shared_with(2)
}

test "a peer whose shutdown wouldn't free the unit isn't named, however large its share" {
  rights = [
    right("mill", 1890, "top", 10, (100, "ford")),
    right("a", 1890, "ford", 100),
    right("b", 1890, "mouth", 100),
  ]
  expect reason(0, rights, [10, 50, 50], 1) == :shared_with(2)
  expect reason(0, rights, [10, 50, 50], 2) == :shared_with(1)
}

test "peers at the same junction are served first, even if they're listed later" {
  rights = [
    right("town", 1880, "mouth", 50),
    right("farm", 1890, "top", 100),
    right("ditch", 1890, "top", 100, (100, "mouth")),
  ]

  // The unit isn't there to be left for the town, and shutting the ditch wouldn't free it.
  expect reason(100, rights, [50, 50, 50], 1) == :shared_with(2)
}

test "an older right is named before a peer" {
  peers = [right("a", 1890, "ford", 100), right("b", 1890, "ford", 100)]
  rank = each(1, 2)
  expect reason(0, peers + [right("old", 1880, "top", 20)], [20, 40, 40], rank) == :taken_by(0)
  expect reason(0, peers + [right("old", 1880, "mouth", 20)], [20, 40, 40], rank) == :left_for(0)
}

test "a junior's ditch is carried past for an older right, or else for a peer" {
  others = [right("ford", 1890, "ford", 10), right("ditch", 1900, "top", 100, (100, "mouth"))]
  older = [right("town", 1880, "mouth", 100), right("peer", 1890, "ford", 10)]
  expect reason(50, older[..] + others, [100, 0, 0, 100], 1) == :carried_past_for(0)
  expect reason(50, [right("town", 1890, "mouth", 100)] + others, [100, 0, 100], 1)
    == :shared_with(0)
}

test "peers who only matter together are still found, unless the unit couldn't arrive" {
  rights = [right("a", 1890, "top", 50), right("b", 1890, "top", 50), right("c", 1890, "mouth", 10)]
  expect reason(99.75, rights, [50, 50, 0], 2) == :no_water
  expect reason(99.25, rights, [50, 50, 0], 2) == :shared_with(0)
}
