// Shuts the rights that would only get a trickle, which is less than their minimum draw.
import ./district { District }
import ./rulings { Refusal }
import ./settlement { Settlement, resettle, settle }

// What a right that's shut would have had, and why it couldn't have had more.
pub data Trickle { amount: Int, refusal: Refusal }

// The trickles are by rank, and there's one for each right that's shut.
pub data Day { settlement: Settlement, trickles: List<Trickle?> }

pub fn settle_day(district: District) -> Day {
  var day = Day { settlement: settle(district), trickles: List.filled(district.demands.size, none) }
  while next_to_shut(district, day.settlement.flow.permits) is some(rank) {
    day.trickles[rank] = trickle_of(day.settlement, rank)
    day.settlement = resettle(district, day.settlement.flow.permits, day.shut())
  }

  day
}

fn Day.shut(self) -> List<Bool> { @trickles.map(trickle => trickle is not none) }

fn trickle_of(settlement: Settlement, rank: Size) -> Trickle {
  :refused(refusal) = settlement.standings[rank] else panic("a trickle is less than the right")
  Trickle { amount: settlement.flow.permits[rank], refusal }
}

// The oldest goes first, since its water may be enough for a junior. Among peers, it's the one with
// the smallest part of its minimum draw, and the last listed on a tie.
fn next_to_shut(district: District, permits: [Int]) -> Size? {
  var next: Size? = none
  for rank, demand in district.demands {
    if not demand.is_trickle(permits[rank]) { continue }
    if next is some(other) {
      if not district.peers[other].has(rank) { break }
      ours = i128(permits[rank]) * district.demands[other].minimum_draw()
      theirs = i128(permits[other]) * demand.minimum_draw()
      if ours > theirs { continue }
    }

    next = rank
  }

  next
}
