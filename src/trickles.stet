// Shuts the rights that would only get a trickle, which is less than their minimum draw.
import ./district { District }
import ./rulings { Refusal }
import ./settlement { Settlement, resettle, settle }

// Everyone's permits with a shut right open, and why it couldn't have had more.
pub data Trickle { permits: List<Int>, refusal: Refusal }

// The trickles are by rank, and there's one for each right that's shut.
pub data Day { settlement: Settlement, trickles: List<Trickle?> }

// A later shutdown can change what a right would have had, so the shut rights are heard again until
// none is opened. That ends because no opening leads to the same set of shut rights twice.
pub fn settle_day(district: District) -> Day {
  trickles = List<Trickle?>.filled(district.demands.size, none)
  var day = without_trickles(district, Day { settlement: settle(district), trickles })
  var seen = Set<List<Bool>>()
  loop {
    var has_opened = false
    for rank in rehearing_order(district, day) {
      var trial = with_open(district, day, rank)
      if district.demands[rank].is_trickle(trial.permit(rank)) {
        day.trickles[rank] = trickle_of(trial.settlement, rank)
        continue
      }

      trial = without_trickles(district, trial)
      if trial.trickles[rank] is not none {
        day.trickles[rank] = trial.trickles[rank]
      } else if seen.add(trial.shut()) {
        day = trial
        has_opened = true
      }
    }

    if not has_opened { return day }
  }
}

// Shuts them one at a time, since the water of one may be enough for another.
fn without_trickles(district: District, take day: Day) -> Day {
  while next_to_shut(district, day.settlement.flow.permits) is some(rank) {
    day.trickles[rank] = trickle_of(day.settlement, rank)
    day.settlement = resettle(district, day.settlement.flow.permits, day.shut())
  }

  day
}

// The day as it would be if one shut right were open.
fn with_open(district: District, day: Day, rank: Size) -> Day {
  var trickles = copy day.trickles
  trickle = trickles[rank].take() else panic("only a shut right is opened")
  is_shut = trickles.map(other => other is not none)
  var settlement = resettle(district, day.settlement.flow.permits, is_shut)

  // A junior may have taken its water, and keeps that if a senior now lives on the return flow.
  if settlement.flow.permits[rank] < trickle.permits[rank] {
    never_shut = resettle(district, trickle.permits, is_shut)
    if never_shut.flow.permits[rank] > settlement.flow.permits[rank] { settlement = never_shut }
  }

  Day { settlement, trickles }
}

fn Day.shut(self) -> List<Bool> { @trickles.map(trickle => trickle is not none) }

fn Day.permit(self, rank: Size) -> Int { @settlement.flow.permits[rank] }

fn trickle_of(settlement: Settlement, rank: Size) -> Trickle {
  :refused(refusal) = settlement.standings[rank] else panic("a trickle is less than the right")
  Trickle { permits: settlement.flow.permits, refusal }
}

// The oldest goes first. Among peers, it's the one with the smallest part of its minimum draw, and
// the last listed on a tie.
fn next_to_shut(district: District, permits: [Int]) -> Size? {
  var next: Size? = none
  for rank, demand in district.demands {
    if not demand.is_trickle(permits[rank]) { continue }
    if next is some(other) {
      if not district.peers[other].has(rank) { break }
      if is_nearer_enough(district, (rank, permits[rank]), (other, permits[other])) { continue }
    }

    next = rank
  }

  next
}

// The shut rights, oldest first, and among peers the one that was nearest to having enough.
fn rehearing_order(district: District, day: Day) -> List<Size> {
  var shut = List<(Size, Int)>()
  for rank, trickle in day.trickles {
    if trickle is some(had) { shut.push((rank, had.permits[rank])) }
  }

  shut.sort_with((one, other) => if district.peers[one.0].has(other.0) {
    is_nearer_enough(district, one, other)
  } else {
    one.0 < other.0
  })

  shut.map(((rank, _)) => rank)
}

// Whether one right has a larger part of its minimum draw. Each is a rank and a permit.
fn is_nearer_enough(district: District, one: (Size, Int), other: (Size, Int)) -> Bool {
  i128(one.1) * district.demands[other.0].minimum_draw()
    > i128(other.1) * district.demands[one.0].minimum_draw()
}
