// The order in which units are owed. Among peers, the next goes to the one with the smallest share
// so far, and on a tie to the one that's listed first.
import ./district { District }
import ./shared_reasons { later_units_shut, owed_first }

// Whether the unit that `other` would get after `held` is owed before the one that `rank` would get
// after `permit`.
pub fn is_owed_first(district: District, other: Size, held: Int, rank: Size, permit: Int) -> Bool {
  if not district.peers[rank].has(other) { return other < rank }
  theirs = i128(held) * district.demands[rank].amount
  ours = i128(permit) * district.demands[other].amount
  theirs < ours or (theirs == ours and other < rank)
}

// How many of a peer's units are owed before the one that `rank` would get after `permit`.
pub fn units_ahead(district: District, peer: Size, rank: Size, permit: Int) -> Int {
  require 0 <= permit < district.demands[rank].amount
  claim if district.peers[rank].has(peer) {
    result == owed_first(
      district.demands[peer].amount,
      permit,
      district.demands[rank].amount,
      peer < rank,
    )
  }

  amount = district.demands[peer].amount
  level = Int(i128(permit) * amount / district.demands[rank].amount)
  if level < amount and is_owed_first(district, peer, level, rank, permit) {
    level + 1
  } else {
    level
  }
}

// The permits if a demand were given `most`, and every unit that's junior to the last of those were
// shut off.
pub fn seniors_only(district: District, permits: [Int], rank: Size, most: Int) -> List<Int> {
  require permits.size == district.demands.size
  claim result == later_units_shut(district, permits.with_item_at(rank, most), rank)

  peers = district.peers[rank]
  var kept = copy permits[..peers.last + 1]
  kept.grow_to(permits.size, 0)
  for peer in peers.first..peers.last + 1 {
    kept[peer] = min(permits[peer], units_ahead(district, peer, rank, most - 1))
  }

  kept[rank] = most
  kept
}

// Sorts some peers by their shares, and on a tie as they're listed.
pub fn largest_share_first(
  district: District,
  permits: [Int],
  take peers: List<Size>,
) -> List<Size> {
  claim every peer in result { (old peers).has(peer) }

  peers.sort()
  peers.sort_with((one, other) => {
    i128(permits[one]) * district.demands[other].amount
      > i128(permits[other]) * district.demands[one].amount
  })

  peers
}

// Whether the most senior unit that's in just one of two sets of permits is in the first.
pub fn is_fairer(district: District, permits: [Int], others: [Int]) -> Bool {
  lower = List.filled_by(permits.size, rank => min(permits[rank], others[rank]))
  var senior: Size? = none
  for rank, permit in permits {
    if permit == others[rank] { continue }
    if senior is some(best) and is_owed_first(district, best, lower[best], rank, lower[rank]) {
      continue
    }

    senior = rank
  }

  senior is some(rank) and permits[rank] > others[rank]
}
