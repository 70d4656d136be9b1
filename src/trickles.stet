// Shuts the rights that would only get a trickle, which is less than their minimum draw.
import ./district { District, is_within_rights }
import ./guesses { Pace, guess_shutdowns, should_guess }
import ./lifelines { with_minimum }
import ./rulings { Refusal, is_justified }
import ./settlement { Settlement, is_settled, resettle, settle }
import ./supplies { can_be_met }

// Everyone's permits with a shut right open, and why it couldn't have had more.
pub data Trickle { permits: List<Int>, refusal: Refusal }

// A day's work so far, which `settle_day` takes through its steps. The trickles are by rank, and
// there's one for each right that's shut. The lifelines are the ranks of the ditches being kept
// open.
pub data Day { settlement: Settlement, trickles: List<Frozen<Trickle>?>, lifelines: List<Size> }

pub spec fn is_final(district: District, day: Day) -> Bool {
  is_recorded(district, day) and every rank, permit in day.settlement.flow.permits {
    not district.demands[rank].is_trickle(permit)
  }
}

// Whether the day is settled, and just the rights that are shut have a true trickle on record.
pub spec fn is_recorded(district: District, day: Day) -> Bool {
  is_settled(district, day.settlement)
    and has_true_trickles(district, day.trickles)
    and every rank, standing in day.settlement.standings {
      (standing is :shut) == (day.trickles[rank] is not none)
    }
}

pub spec fn has_true_trickles(district: District, trickles: [Frozen<Trickle>?]) -> Bool {
  trickles.size == district.demands.size and every rank, trickle in trickles {
    if trickle is some(had) { is_true_trickle(district, rank, had) }
  }
}

// Whether the river could meet those permits, and under them the right has a trickle for that
// reason.
pub spec fn is_true_trickle(district: District, rank: Int, trickle: Trickle) -> Bool {
  0 <= rank < district.demands.size
    and is_within_rights(district, trickle.permits)
    and can_be_met(district, trickle.permits)
    and district.demands[rank].is_trickle(trickle.permits[rank])
    and is_justified(district, trickle.permits, rank, trickle.refusal)
}

// A lifeline can be shut and rescued in a circle, so while the trickles are being shut, each ditch
// is only rescued this often.
const max_rescues = 3

// The day of a basin that leaves out the rights on record, and any more that have to be shut.
pub fn settle_without(district: District, trickles: [Frozen<Trickle>?], pace: Pace) -> Day {
  proved require has_true_trickles(district, trickles)
  claim is_final(district, result)

  var day = Day(district, trickles, lifelines: [])
  var was_shut = day.shut_flags()
  day.shut_trickles(district, pace)

  // Which ditches are lifelines mustn't depend on rights that were shut along the way.
  while day.shut_flags() != was_shut and not day.lifelines.is_empty() {
    was_shut = day.shut_flags()
    day = Day(district, day.trickles, lifelines: [])
    day.shut_trickles(district, :careful)
  }

  day
}

// With return flows, several answers can meet the rules, and which is reached depends on the way
// there. So a day starts afresh, as if its shut rights weren't in the basin. A lifeline only gets
// its minimum from what the others leave while it's shut.
pub fn Day.new(
  district: District,
  take trickles: List<Frozen<Trickle>?>,
  take lifelines: List<Size>,
) -> Day {
  proved require has_true_trickles(district, trickles)
  claim is_recorded(district, result)

  is_shut = trickles.map(trickle => trickle is not none)
  waiting = lifelines.filter(ditch => not is_shut[ditch])
  if waiting.is_empty() {
    return Day { settlement: settle(district, is_shut), trickles, lifelines }
  }

  var flow =
    settle(district, List.filled_by(is_shut.size, rank => is_shut[rank] or waiting.has(rank))).flow
  for ditch in waiting {
    if with_minimum(district, flow, ditch, lifelines) is some(opened) { flow = opened }
  }

  Day { settlement: resettle(district, flow.permits, is_shut, lifelines), trickles, lifelines }
}

// Shuts them one at a time, since the water of one may be enough for another. One that could then
// have its minimum after all was shut for nothing, and becomes a lifeline.
fn Day.shut_trickles(edit self, district: District, pace: Pace) {
  proved require is_recorded(district, self)
  claim is_final(district, self)

  var shut_ranks = List<Size>(), rescues = List.filled(@trickles.size, 0)
  loop {
    invariant is_recorded(district, self)

    next = next_to_shut(district, @permits())
    if next is some(rank) {
      if should_guess(district, pace, shut_ranks.size) {
        guess_shutdowns(district, edit self)
      } else {
        @trickles[rank] = @trickle_of(rank)
      }

      self = Day(district, @trickles, @lifelines)
      shut_ranks.push(rank)
    }

    // A ditch is tried at once, before a right that lived on it is shut too. It's tried again at
    // the end, since another trickle may have stood in for it.
    found = shut_ranks.find_where(rank => {
      rescues[rank] < max_rescues
        and if next is none {
          @is_shut_in_vain(district, rank)
        } else {
          next == rank and @could_have_minimum(district, rank)
        }
    })

    if found is some(index) {
      rescues[shut_ranks[index]] += 1
      @open_as_lifeline(district, shut_ranks.split_off(index))
    } else if next is none {
      return
    }
  }
}

// Whether a right is shut, and could have its minimum at the cost of nothing but junior units.
pub fn Day.could_have_minimum(self, district: District, rank: Size) -> Bool {
  proved require is_recorded(district, self)

  @trickles[rank] is not none
    and with_minimum(district, @settlement.flow, rank, @lifelines) is not none
}

// Whether a shut ditch has room for its minimum, and yet would be cut to a trickle again.
fn Day.is_shut_in_vain(self, district: District, rank: Size) -> Bool {
  proved require is_recorded(district, self)

  demand = district.demands[rank]
  demand.returns is not none
    and @could_have_minimum(district, rank)
    and demand.is_trickle(Day(district, @all_but(rank), @lifelines).permits()[rank])
}

// Replaces what a shut right would have had.
pub fn Day.record(edit self, rank: Size, take trickle: Frozen<Trickle>) {
  require @trickles[rank] is not none

  @trickles[rank] = trickle
}

// The record, with one right opened.
pub fn Day.all_but(self, rank: Size) -> List<Frozen<Trickle>?> {
  var trickles = copy @trickles
  trickles[rank] = none
  trickles
}

// Rescues the first of these rights, by making it a lifeline. The others were shut after it, and
// are heard again.
fn Day.open_as_lifeline(edit self, district: District, ranks: [Size]) {
  proved require is_recorded(district, self)
  claim is_recorded(district, self)

  opened = with_minimum(district, @settlement.flow, ranks[0], @lifelines) else panic("it has room")
  for rank in ranks { @trickles[rank] = none }
  @lifelines.push_unique(ranks[0])
  @settlement = resettle(district, opened.permits, @shut_flags(), @lifelines)
}

// By rank, whether each right is shut.
pub fn Day.shut_flags(self) -> List<Bool> { @trickles.map(trickle => trickle is not none) }

pub fn Day.permits(self) -> [Int] { @settlement.flow.permits }

pub fn Day.trickle_of(self, rank: Size) -> Frozen<Trickle> {
  :refused(refusal) = @settlement.standings[rank] else panic("a trickle is less than the right")
  Frozen.of(Trickle { permits: @permits(), refusal })
}

// The oldest goes first. Among peers, it's the one with the smallest part of its minimum draw, and
// the last listed on a tie.
pub fn next_to_shut(district: District, permits: [Int]) -> Size? {
  claim if result is some(rank) {
    rank < district.demands.size and district.demands[rank].is_trickle(permits[rank])
  } else {
    every rank, demand in district.demands { not demand.is_trickle(permits[rank]) }
  }

  var next: Size? = none
  for rank, demand in district.demands {
    if not demand.is_trickle(permits[rank]) { continue }
    if next is some(other) {
      if not district.peers[other].has(rank) { break }
      if is_nearer_enough(district, (rank, permits[rank]), (other, permits[other])) { continue }
    }

    next = rank
  }

  next
}

// Whether one right has a larger part of its minimum draw. Each is a rank and a permit.
pub fn is_nearer_enough(district: District, one: (Size, Int), other: (Size, Int)) -> Bool {
  i128(one.1) * district.demands[other.0].minimum_draw()
    > i128(other.1) * district.demands[one.0].minimum_draw()
}
