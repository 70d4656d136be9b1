// Hurries along a trade that keeps repeating.
//
// A ditch takes a few spare units, its return lets a senior draw more, and that leaves a few more
// for the ditch. A grant at a time, this would take as many steps as there are units.
import ./district { District, is_within_rights }
import ./flow { route }
import ./shares { is_fairer }
import ./strides { strides_per_right }
import ./trials { is_harmless }

// A demand isn't taken to be trading until it has had this many grants.
const ordinary_grants = 20

// Rounding makes one turn of a trade differ from the next, so this many are kept to choose from.
const turns_kept = 32

// By rank, how many grants each demand has had, and everyone's permits after its latest ones.
// `marks` has the permit at which each right that shares last got a whole stride farther.
pub type Trades { grant_counts: List<Int>, turns: List<Deque<List<Int>>>, marks: List<Int> }

pub fn Trades.new(district: District) -> Trades {
  Trades {
    grant_counts: List.filled(district.demands.size, 0),
    turns: List.filled(district.demands.size, Deque()),
    marks: List.filled(district.demands.size, 0),
  }
}

// Records a grant. If all that has changed since one of the demand's earlier grants could change as
// much again, returns the permits after that. Each leap counts toward the next, so they grow.
pub fn Trades.leap(
  edit self,
  district: District,
  rank: Size,
  permits: List<Int>,
  takes_turns: Bool,
  lifelines: [Size],
) -> List<Int>? {
  claim if result is some(later) { is_within_rights(district, later) }

  // Rights that share have many grants as a matter of course, so long as they're making headway.
  stride = district.demands[rank].amount / strides_per_right
  if takes_turns and permits[rank] - @marks[rank] >= max(stride, 1) {
    @marks[rank] = permits[rank]
    self = Trades { ..Trades(district), marks: @marks }
  }

  @grant_counts[rank] += 1
  if @grant_counts[rank] <= ordinary_grants { return none }

  edit turns = @turns[rank]
  var later: List<Int>? = none
  for before in turns {
    later = as_much_again(district, before, permits, lifelines)
    if later is not none { break }
  }

  turns.push_back(later else permits)
  if turns.size > turns_kept { _ = turns.pop_front() }
  later
}

// Repeats a change in the permits, unless that would exceed a right, leave anyone short, starve a
// lifeline or cost a smaller share for the sake of a larger.
fn as_much_again(district: District, before: [Int], now: [Int], lifelines: [Size]) -> List<Int>? {
  claim if result is some(later) { is_within_rights(district, later) }

  later = List.filled_by(district.demands.size, rank => now[rank] + (now[rank] - before[rank]))
  is_allowed = every rank, permit in later { 0 <= permit <= district.demands[rank].amount }
  if is_allowed
      and is_fairer(district, later, now)
      and is_harmless(district, route(district, later), later.size - 1, lifelines) {
    later
  } else {
    none
  }
}
