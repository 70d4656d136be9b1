// Settling afresh after every shutdown is slow, so in a large district most are guessed at first.
// A right that's wrongly shut is opened when it's heard again.
import ./district { District }
import ./settlement { revise_for, revise_without }
import ./trickles { Day, has_true_trickles, is_recorded, next_to_shut }

// Only a pass that's `hasty` may guess, so it has to be followed by rehearings.
pub type Pace = careful | hasty

// A district of this many demands is quick enough without guessing.
const few_demands = 30

// So is one that needs no more shutdowns than this.
const careful_shutdowns = 3

// Whether to guess the rest of the shutdowns, once this many have been made one at a time.
pub fn should_guess(district: District, pace: Pace, shutdown_count: Size) -> Bool {
  pace is :hasty and district.demands.size > few_demands and shutdown_count == careful_shutdowns
}

// Puts all the remaining trickles on record, going on from the permits so far. The day has to be
// started afresh afterward.
pub fn guess_shutdowns(district: District, edit day: Day) {
  proved require is_recorded(district, day)
  claim has_true_trickles(district, day.trickles)

  while next_to_shut(district, day.permits()) is some(rank) {
    // The last revision was about another right, so this one may still be owed more.
    day.settlement = revise_for(district, day.settlement, rank)
    if next_to_shut(district, day.permits()) != rank { continue }
    day.trickles[rank] = day.trickle_of(rank)
    day.settlement = revise_without(district, day.settlement, rank)
  }
}
