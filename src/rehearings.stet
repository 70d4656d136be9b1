// Hears the shut rights again, since a later shutdown can change what one would have had.
import parallel
import ./district { District }
import ./lifelines { with_at_least }
import ./trickles {
  Day, Trickle, has_true_trickles, is_final, is_nearer_enough, is_true_trickle, settle_without,
}

// Rights can shut and open one another in a circle, so rehearings only open each this often.
const max_openings = 3

// Opens the shut rights that would no longer get a trickle, and brings the others' figures up to
// date. Those that are on record in `left_out` aren't heard.
pub fn rehear(district: District, edit day: Day, left_out: [Frozen<Trickle>?]) {
  proved require is_final(district, day)
  claim is_final(district, day)

  var openings = List.filled(left_out.size, 0)
  loop {
    // Each opening puts every figure out of date, so those that are quick to spot go first.
    shut_ranks = rehearing_order(district, day.trickles).filter(rank => left_out[rank] is none)
    likely = shut_ranks.filter(rank => day.could_have_minimum(district, rank))
    if open_if_enough(district, edit day, likely, edit openings) { continue }
    if open_if_dry(district, edit day, shut_ranks, edit openings) { continue }
    hopeful = update_trickles(district, edit day, shut_ranks)
    if not open_if_enough(district, edit day, hopeful, edit openings) { return }
  }
}

// Opens those of these shut rights that would now have enough, or nothing at all. Returns whether
// it opened any.
fn open_if_enough(
  district: District,
  edit day: Day,
  ranks: [Size],
  edit openings: List<Int>,
) -> Bool {
  proved require is_final(district, day)
  claim is_final(district, day)

  var has_opened = false
  for rank in ranks {
    // An earlier opening may have taken its water.
    if has_opened
        and not day.could_have_minimum(district, rank)
        and trickle_if_open(district, day, rank) is not none {
      continue
    }

    // It may leave another right a trickle, and not have enough once that one is shut.
    trial = settle_without(district, day.all_but(rank), :careful)
    if trial.trickles[rank] is some(trickle) {
      day.record(rank, trickle)
    } else if openings[rank] < max_openings {
      day = trial
      openings[rank] += 1
      has_opened = true
    }
  }

  has_opened
}

// A right that would get nothing isn't shut. There can be many, so this tries them all at once.
fn open_if_dry(district: District, edit day: Day, ranks: [Size], edit openings: List<Int>) -> Bool {
  proved require is_final(district, day)
  claim is_final(district, day)

  dry = ranks.filter(rank => {
    openings[rank] == 0
      and with_at_least(district, day.settlement.flow, rank, 1, day.lifelines) is none
  })

  if dry.size < 2 { return false }
  var trickles = copy day.trickles
  for rank in dry {
    trickles[rank] = none
    openings[rank] += 1
  }

  day = settle_without(district, trickles, :careful)
  true
}

// Records what each of these shut rights would get, and returns those for which it's no trickle.
// Each takes a whole settlement, so they're heard side by side.
pub fn update_trickles(district: District, edit day: Day, ranks: [Size]) -> List<Size> {
  proved require is_final(district, day)
  claim is_final(district, day)

  trickles = parallel.map(ranks, rank => trickle_if_open(district, day, rank))
  var others = List<Size>()
  for index, rank in ranks {
    if trickles[index] is some(trickle) { day.record(rank, trickle) } else { others.push(rank) }
  }

  others
}

// What a shut right would get if it alone were opened. Today's lifelines stay open if they can.
fn trickle_if_open(district: District, day: Day, rank: Size) -> Frozen<Trickle>? {
  proved require has_true_trickles(district, day.trickles)
  claim if result is some(trickle) { is_true_trickle(district, rank, trickle) }

  trial = Day(district, day.all_but(rank), day.lifelines)
  if district.demands[rank].is_trickle(trial.permits()[rank]) {
    trial.trickle_of(rank)
  } else {
    none
  }
}

// The shut rights, oldest first, and among peers the one that was nearest to having enough.
pub fn rehearing_order(district: District, trickles: [Frozen<Trickle>?]) -> List<Size> {
  var figures = List<(Size, Int)>()
  for rank, trickle in trickles {
    if trickle is some(had) { figures.push((rank, had.permits[rank])) }
  }

  figures.sort_with((one, other) => if district.peers[one.0].has(other.0) {
    is_nearer_enough(district, one, other)
  } else {
    one.0 < other.0
  })

  figures.map(((rank, _)) => rank)
}
