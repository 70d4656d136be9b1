// Shuts the rights that would only get a trickle, which is less than their minimum draw.
import parallel
import ./district { District, is_within_rights }
import ./rulings { Refusal, is_justified }
import ./settlement { Settlement, is_settled, is_under_way, revise, settle }
import ./supplies { can_be_met }

// Everyone's permits with a shut right open, and why it couldn't have had more.
pub data Trickle { permits: List<Int>, refusal: Refusal }

// The trickles are by rank, and there's one for each right that's shut.
pub data Day { settlement: Settlement, trickles: List<Frozen<Trickle>?> }

pub spec fn is_final(district: District, day: Day) -> Bool {
  is_recorded(district, day) and every rank, permit in day.settlement.flow.permits {
    not district.demands[rank].is_trickle(permit)
  }
}

// Whether the day is settled, and just the rights that are shut have a true trickle on record.
pub spec fn is_recorded(district: District, day: Day) -> Bool {
  is_settled(district, day.settlement)
    and has_true_trickles(district, day.trickles)
    and every rank, standing in day.settlement.standings {
      (standing is :shut) == (day.trickles[rank] is not none)
    }
}

pub spec fn has_true_trickles(district: District, trickles: [Frozen<Trickle>?]) -> Bool {
  trickles.size == district.demands.size and every rank, trickle in trickles {
    if trickle is some(had) { is_true_trickle(district, rank, had) }
  }
}

// Whether the river could meet those permits, and under them the right has a trickle for that
// reason.
pub spec fn is_true_trickle(district: District, rank: Int, trickle: Trickle) -> Bool {
  0 <= rank < district.demands.size
    and is_within_rights(district, trickle.permits)
    and can_be_met(district, trickle.permits)
    and district.demands[rank].is_trickle(trickle.permits[rank])
    and is_justified(district, trickle.permits, rank, trickle.refusal)
}

// Rights can shut and open one another in a circle. One that has been opened this often stays shut.
const patience = 3

// Settling afresh after every shutdown is slow, so after this many the rest are guessed.
const careful_shutdowns = 3

pub fn settle_day(district: District) -> Day {
  claim is_final(district, result)

  count = district.demands.size
  var day = Day(district, List.filled(count, none))
  day.shut_trickles(district, may_guess: true)
  var openings = List.filled(count, 0)
  while day.rehear(district, edit openings) {}
  day
}

// With return flows, several answers can meet the rules, and which is reached depends on the way
// there. So a day starts afresh, as if its shut rights weren't in the basin.
fn Day.new(district: District, take trickles: List<Frozen<Trickle>?>) -> Day {
  proved require has_true_trickles(district, trickles)
  claim is_recorded(district, result)

  Day { settlement: settle(district, trickles.map(trickle => trickle is not none)), trickles }
}

// Shuts them one at a time, since the water of one may be enough for another.
fn Day.shut_trickles(edit self, district: District, may_guess: Bool = false) {
  proved require is_recorded(district, self)
  claim is_final(district, self)

  var count = 0
  while next_to_shut(district, @permits()) is some(rank) {
    invariant is_recorded(district, self)

    if may_guess and count == careful_shutdowns {
      @guess_shutdowns(district)
    } else {
      @trickles[rank] = @trickle_of(rank)
    }

    self = Day(district, @trickles)
    count += 1
  }
}

// Goes on from the permits so far. A right that's wrongly shut is opened when it's heard again.
fn Day.guess_shutdowns(edit self, district: District) {
  proved require is_recorded(district, self)
  claim has_true_trickles(district, @trickles)

  while next_to_shut(district, @permits()) is some(rank) {
    invariant is_under_way(district, @settlement.flow, @settlement.standings)
    invariant has_true_trickles(district, @trickles)

    // The last revision was about another right, so this one may still be owed more.
    @settlement = revise(district, @settlement, @permits(), rank, is_shut: false)
    if next_to_shut(district, @permits()) != rank { continue }
    @trickles[rank] = @trickle_of(rank)
    @settlement = revise(district, @settlement, @permits(), rank, is_shut: true)
  }
}

// A later shutdown can change what a right would have had, so this asks again, and opens one that
// would no longer get a trickle. Returns whether it opened any.
fn Day.rehear(edit self, district: District, edit openings: List<Int>) -> Bool {
  proved require is_final(district, self)
  claim is_final(district, self)

  var has_opened = false
  for rank in @update_trickles(district) {
    invariant is_final(district, self)

    // An earlier opening may have taken its water.
    var trial = @with_open(district, rank)
    if district.demands[rank].is_trickle(trial.permits()[rank]) { continue }

    // It may leave another right a trickle, and not have enough once that one is shut.
    trial.shut_trickles(district)
    if trial.trickles[rank] is not none {
      @trickles[rank] = trial.trickles[rank]
    } else if openings[rank] < patience {
      self = trial
      openings[rank] += 1
      has_opened = true
    }
  }

  has_opened
}

// Returns the shut rights that would no longer get a trickle. Each takes a whole settlement, so
// they're heard side by side.
fn Day.update_trickles(edit self, district: District) -> List<Size> {
  proved require is_final(district, self)
  claim is_final(district, self)

  ranks = rehearing_order(district, @trickles)
  trickles = parallel.map(ranks, rank => @trickle_if_open(district, rank))
  var others = List<Size>()
  for index, rank in ranks {
    invariant is_final(district, self)

    if trickles[index] is some(trickle) { @trickles[rank] = trickle } else { others.push(rank) }
  }

  others
}

fn Day.trickle_if_open(self, district: District, rank: Size) -> Frozen<Trickle>? {
  proved require has_true_trickles(district, @trickles)
  claim if result is some(trickle) { is_true_trickle(district, rank, trickle) }

  trial = @with_open(district, rank)
  if district.demands[rank].is_trickle(trial.permits()[rank]) {
    trial.trickle_of(rank)
  } else {
    none
  }
}

// The day as it would be if one shut right were open.
fn Day.with_open(self, district: District, rank: Size) -> Day {
  proved require has_true_trickles(district, @trickles)
  claim is_recorded(district, result)

  var trickles = copy @trickles
  trickles[rank] = none
  Day(district, trickles)
}

fn Day.permits(self) -> [Int] { @settlement.flow.permits }

fn Day.trickle_of(self, rank: Size) -> Frozen<Trickle> {
  :refused(refusal) = @settlement.standings[rank] else panic("a trickle is less than the right")
  Frozen.of(Trickle { permits: @permits(), refusal })
}

// The oldest goes first. Among peers, it's the one with the smallest part of its minimum draw, and
// the last listed on a tie.
fn next_to_shut(district: District, permits: [Int]) -> Size? {
  claim if result is some(rank) {
    rank < district.demands.size and district.demands[rank].is_trickle(permits[rank])
  } else {
    every rank, demand in district.demands { not demand.is_trickle(permits[rank]) }
  }

  var next: Size? = none
  for rank, demand in district.demands {
    if not demand.is_trickle(permits[rank]) { continue }
    if next is some(other) {
      if not district.peers[other].has(rank) { break }
      if is_nearer_enough(district, (rank, permits[rank]), (other, permits[other])) { continue }
    }

    next = rank
  }

  next
}

// The shut rights, oldest first, and among peers the one that was nearest to having enough.
fn rehearing_order(district: District, trickles: [Frozen<Trickle>?]) -> List<Size> {
  var shut = List<(Size, Int)>()
  for rank, trickle in trickles {
    if trickle is some(had) { shut.push((rank, had.permits[rank])) }
  }

  shut.sort_with((one, other) => if district.peers[one.0].has(other.0) {
    is_nearer_enough(district, one, other)
  } else {
    one.0 < other.0
  })

  shut.map(((rank, _)) => rank)
}

// Whether one right has a larger part of its minimum draw. Each is a rank and a permit.
fn is_nearer_enough(district: District, one: (Size, Int), other: (Size, Int)) -> Bool {
  i128(one.1) * district.demands[other.0].minimum_draw()
    > i128(other.1) * district.demands[one.0].minimum_draw()
}
