// Says why a right that shares can't have one more unit, once its peers have had their permits.
import ./district { District, Peers }
import ./flow { Flow }
import ./rulings { Ruling }
import ./shares { largest_share_first }
import ./trials { drawing_above, first_short, with_permit }

// In `asked`, the right has asked for that unit, and `short` is the oldest who goes short. A reason
// that names a minimum flow or an older right comes before one that names a peer.
pub fn explain(district: District, asked: Flow, rank: Size, short: Size) -> Ruling {
  peers = district.peers[rank]
  if not is_dry(district, asked, rank) {
    if short < peers.first { return :refused(:left_for(short)) }
    return :refused(:shared_with(largest_that_frees(district, asked, rank, short) else short))
  }

  suspects = drawing_above(district, asked, rank)
  outsiders = suspects.filter(other => not peers.has(other))
  ruling = shut_off(district, asked, rank, outsiders)
  if ruling is not :refused(:shared_with(_) | :no_water) { return ruling }
  if largest_that_frees(district, asked, rank, rank) is some(peer) {
    return :refused(:shared_with(peer))
  }

  shut_off(district, asked, rank, suspects)
}

// Whether a right's junction hasn't enough for it, after its peers there.
fn is_dry(district: District, flow: Flow, rank: Size) -> Bool {
  peers = district.peers[rank]
  district.headgates[district.demands[rank].place].any(
    other => peers.has(other) and flow.is_short(other)
  )
}

// The peer with the largest share whose shutdown alone would leave nobody short. Only those that
// draw where `short` does, or upstream, could.
fn largest_that_frees(district: District, asked: Flow, rank: Size, short: Size) -> Size? {
  peers = district.peers[rank]
  near = (drawing_above(district, asked, short) + [short]).filter(
    other => other != rank and peers.has(other)
  )
  for peer in largest_share_first(district, asked.permits, near) {
    if first_short(with_permit(district, asked, peer, 0), peers.last) is none { return peer }
  }

  none
}

// Shuts each of these headgates alone, and then all of them in turn, until the unit arrives. The
// search goes on past one that only points to a peer, in case another points to an older right.
fn shut_off(district: District, asked: Flow, rank: Size, suspects: [Size]) -> Ruling {
  peers = district.peers[rank]
  var in_the_way: Size? = none
  for other in suspects {
    trial = with_permit(district, asked, other, 0)
    if is_dry(district, trial, rank) { continue }
    ruling = after_shutdown(trial, peers, other)
    :refused(:shared_with(peer)) = ruling else return ruling
    in_the_way = peer
  }

  if in_the_way is some(peer) { return :refused(:shared_with(peer)) }

  var together = copy asked
  for other in suspects {
    together = with_permit(district, together, other, 0)
    if not is_dry(district, together, rank) { return after_shutdown(together, peers, other) }
  }

  :refused(:no_water)
}

// Rules on a trial in which shutting `other` has brought the unit. A junior keeps that water only
// if a senior or a peer lives on its return flow.
fn after_shutdown(take trial: Flow, peers: Peers, other: Size) -> Ruling {
  if other < peers.first { return :refused(:taken_by(other)) }
  if other <= peers.last { return :refused(:shared_with(other)) }
  short = first_short(trial, peers.last) else return :granted(trial)
  :refused(if short < peers.first { :carried_past_for(short) } else { :shared_with(short) })
}
