// Hears the rights of a date that's shared, which take turns.
import ./calls { call_on_juniors }
import ./chains { cut_in_chain, cut_toward }
import ./district { District }
import ./flow { Flow }
import ./objections { explain }
import ./rulings { Ruling }
import ./shares { seniors_only }
import ./trials {
  drawing_above, first_short, largest_raise, largest_up_to, with_one_more, with_permit,
}

// Gives a right its next unit, unless only a full hearing could find it.
pub fn take_turn(district: District, flow: Flow, rank: Size) -> Flow? {
  raise_toward(district, flow, rank, flow.permits[rank] + 1)
}

// Either finds a right more, or says why there's none. It's for when no peer can take a turn.
pub fn hear_passed_over(district: District, flow: Flow, rank: Size) -> Ruling {
  asked = with_one_more(district, flow, rank)
  short = first_short(asked, district.peers[rank].last) else return :granted(asked)
  if from_one_peer(district, asked, rank, short) is some(trial) { return :granted(trial) }
  if call_on_juniors(district, asked, rank, short) is some(trial) { return :granted(trial) }
  if small_raise(district, flow, rank) is some(trial) { return :granted(trial) }
  explain(district, asked, rank, short)
}

// Takes one junior unit from a peer. By rounding, that can be harmless where taking them all isn't.
fn from_one_peer(district: District, asked: Flow, rank: Size, short: Size) -> Flow? {
  peers = district.peers[rank]
  kept = seniors_only(district, asked.permits, rank, asked.permits[rank])
  for peer in drawing_above(district, asked, short) + [short] {
    if not peers.has(peer) or asked.permits[peer] == kept[peer] { continue }
    trial = with_permit(district, asked, peer, asked.permits[peer] - 1)
    if first_short(trial, peers.last) is none { return trial }
  }

  none
}

// Rounding can make one unit cost a senior where several cost nothing. This looks for a few before
// it looks for more, so that the right doesn't get far ahead of its peers.
fn small_raise(district: District, flow: Flow, rank: Size) -> Flow? {
  if largest_raise(district, flow, rank) is none and cut_in_chain(district, flow, rank) is none {
    return none
  }

  amount = district.demands[rank].amount
  var raise = 1
  loop {
    most = min(flow.permits[rank] + raise, amount)
    if raise_toward(district, flow, rank, most) is some(trial) { return trial }
    if most == amount { return none }
    raise *= 2
  }
}

// Raises a permit to `most` or less, from spare water or from units that are junior to all of that.
fn raise_toward(district: District, flow: Flow, rank: Size, most: Int) -> Flow? {
  if largest_up_to(district, flow, rank, most) is some(permit) {
    return with_permit(district, flow, rank, permit)
  }

  cut_toward(district, flow, rank, seniors_only(district, flow.permits, rank, most))
}
